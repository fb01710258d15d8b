// Finds the moves of a single function that would remove the most violations.

part proofs/moves

import ./design { Design }
import ./diagram { Diagram }
import ./functions { ComponentId, Function, FunctionId, are_sources }
import ./meaning {
  callbacks_to, caller_at, count_with, home, is_helper, is_moved, passes, route_of, sources,
}
import ./recording { Traffic, accounts_for }
import ./totals { charge, counts_by_name, is_violation, violations }
import ./trees { Call }

pub data Relocation { function: FunctionId, from: ComponentId, to: ComponentId, removes: Int }

// How far the violation count would fall if one function were moved, and everything counted again.
pub spec fn gain(
  diagram: Diagram,
  functions: [Function],
  traffic: [Traffic],
  id: FunctionId,
  to: ComponentId,
) -> Int {
  violations(diagram, functions, traffic) - violations(diagram, moved(functions, id, to), traffic)
}

pub spec fn moved(functions: [Function], id: FunctionId, to: ComponentId) -> [Function] {
  function = functions.get(id) else return functions
  if function.home is none { return functions }
  functions.with_item_at(id, Function { ..function, home: to })
}

pub spec fn are_best_moves(
  moves: [Relocation],
  diagram: Diagram,
  functions: [Function],
  traffic: [Traffic],
) -> Bool {
  // A move reduces the violation count by exactly the amount stated.
  (every move in moves {
    0 < move.removes == gain(diagram, functions, traffic, move.function, move.to)
      and move.function < functions.size
      and functions[move.function].home == move.from
      and move.to < diagram.components.size
  })
    and moves.all_distinct(move => move.function)
    // Whatever move would help, one that's at least as good is suggested for that function.
    and every id in 0..functions.size {
      every to in 0..diagram.components.size {
        gain(diagram, functions, traffic, id, to) <= 0 or any move in moves {
          move.function == id and move.removes >= gain(diagram, functions, traffic, id, to)
        }
      }
    }
}

// Returns the best move of each function that has one that helps.
pub fn best_moves(diagram: Diagram, functions: [Function], traffic: [Traffic]) -> List<Relocation> {
  claim are_best_moves(result, diagram, functions, traffic)

  var trial = Trial(diagram, functions, traffic), moves = List<Relocation>()
  for id in 0..functions.size {
    invariant trial.is_of(diagram, functions, traffic)
    invariant moves.all_distinct(move => move.function)
      and every move in moves { move.function < id }

    if trial.best_move(id) is some(move) { moves.push(move) }
  }

  moves
}

// Returns how many of some traffic's calls each move would leave forbidden. The moves may have been
// chosen for other traffic.
pub fn violations_after(
  moves: [Relocation],
  diagram: Diagram,
  functions: [Function],
  traffic: [Traffic],
) -> List<Int> {
  claim result.size == moves.size and every at, move in moves {
    result[at]
      == violations(diagram, functions, traffic)
        - gain(diagram, functions, traffic, move.function, move.to)
  }

  total = count_violations(diagram, functions, traffic)
  var trial = Trial(diagram, functions, traffic), left = List<Int>()
  for nth, move in moves {
    invariant trial.is_of(diagram, functions, traffic)
    invariant left.size == nth and every at, done in moves[..nth] {
      left[at] == total - gain(diagram, functions, traffic, done.function, done.to)
    }

    affected = trial.affected_by(move.function)
    unaffected = total - count_violations(diagram, functions, affected)
    left.push(unaffected + trial.violations_if_moved(affected, move.function, move.to))
  }

  left
}

// Tries moves on a copy of the functions, and judges again only the traffic that each one affects.
type Trial {
  diagram: read Diagram,
  functions: List<Function>,
  traffic: [Traffic],
  // For each function, the positions of the traffic whose verdict depends on where it lives.
  touching: List<List<Size>>,
  // For each position, its `two_culprits`.
  culprits: List<List<FunctionId>>,
}
  claim @touching.size == @functions.size and every id, positions in @touching {
    positions == positions_touching(@traffic, @traffic.size, id)
  }
  claim @culprits.size == @traffic.size
    and every at, found in @culprits { are_culprits(found, @diagram, @functions, @traffic[at]) }

spec fn Trial.is_of(self, diagram: Diagram, functions: [Function], traffic: [Traffic]) -> Bool {
  identical(@diagram, diagram) and identical(@functions, functions) and identical(@traffic, traffic)
}

fn Trial.new(diagram: Diagram, functions: [Function], traffic: [Traffic]) -> Trial {
  claim result.is_of(diagram, functions, traffic)

  touching = index_by_function(functions.size, traffic)
  culprits = traffic.map(calls => two_culprits(diagram, functions, calls))
  Trial { diagram, functions, traffic, touching, culprits }
}

// Returns all that has to be judged again if this function is moved.
fn Trial.affected_by(self, id: FunctionId) -> List<Traffic> {
  claim every to: ComponentId {
    gain(@diagram, @functions, result, id, to) == gain(@diagram, @functions, @traffic, id, to)
  }

  affected = @touching[id].map(at => narrowed(@traffic[at], id, @culprits[at]))
  proof narrowed_gain_alike(@diagram, @functions, @traffic, @culprits, @touching[id], affected, id)
  affected
}

// Counts with a function in another component, and then puts it back.
inline fn Trial.violations_if_moved(
  edit self,
  affected: [Traffic],
  id: FunctionId,
  to: ComponentId,
) -> Int {
  claim identical(self, old self)
  claim result == violations(@diagram, moved(@functions, id, to), affected)

  from = @functions[id].home else panic("only a function that has a component is moved")
  @functions[id].home = to
  count = count_violations(@diagram, @functions, affected)
  @functions[id].home = from
  count
}

// Tries a function in each component. A tie goes to the first.
fn Trial.best_move(edit self, id: FunctionId) -> Relocation? {
  claim identical(self, old self)
  claim if result is some(move) {
    move.function == id
      and @functions[id].home == move.from
      and move.to < @diagram.components.size
      and 0 < move.removes == gain(@diagram, @functions, @traffic, id, move.to)
  }

  claim every to in 0..@diagram.components.size {
    gain(@diagram, @functions, @traffic, id, to) <= (result?.removes else 0)
  }

  from = try @functions[id].home
  affected = @affected_by(id)
  before = count_violations(@diagram, @functions, affected)
  var best = from, fewest = before
  for to in 0..@diagram.components.size {
    invariant identical(self, old self) and fewest <= before
    invariant fewest == before
      or (best < @diagram.components.size
        and fewest == violations(@diagram, moved(@functions, id, best), affected))
    invariant every tried in 0..to {
      fewest <= violations(@diagram, moved(@functions, id, tried), affected)
    }

    if fewest == 0 { break }

    left = @violations_if_moved(affected, id, to)
    if left < fewest { (best, fewest) = (to, left) }
  }

  if fewest == before { return none }
  Relocation { function: id, from, to: best, removes: before - fewest }
}

// Returns the first two sources that some calls are forbidden to, or as many as there are. If one
// is moved, the other shows that the calls are still forbidden.
fn two_culprits(diagram: Diagram, functions: [Function], calls: Traffic) -> List<FunctionId> {
  claim are_culprits(result, diagram, functions, calls)

  target = functions[calls.route.target]
  var found = List<FunctionId>()
  for source in calls.sources {
    if found.size < 2 and diagram.judge(functions[source], target) is :forbidden {
      found.push_unique(source)
    }
  }

  found
}

// Leaves out the sources that don't matter to one function's move, since a callback may have
// hundreds, and each of them is tried in every component.
fn narrowed(calls: Traffic, id: FunctionId, culprits: [FunctionId]) -> Traffic {
  claim is_narrowed(result, calls, id, culprits)

  if id == calls.route.target { return calls }
  Traffic { route: calls.route, count: calls.count, sources: [id] + culprits }
}

// This is inline because the search calls it for every function in every component.
inline fn count_violations(diagram: Diagram, functions: [Function], traffic: [Traffic]) -> Int {
  claim result == violations(diagram, functions, traffic)

  var total = 0
  for calls in traffic {
    if charge(diagram, functions, calls).verdict is :forbidden { total += calls.count }
  }

  total
}

fn index_by_function(function_count: Size, traffic: [Traffic]) -> List<List<Size>> {
  claim result.size == function_count
  claim every id, positions in result { positions == positions_touching(traffic, traffic.size, id) }

  var touching = List.filled(function_count, List<Size>())
  for at, calls in traffic {
    invariant every id, positions in touching { positions == positions_touching(traffic, at, id) }

    push_to_each(edit touching, Set.of(calls.sources + [calls.route.target]), at)
  }

  touching
}

fn push_to_each(edit lists: List<List<Size>>, ids: Set<FunctionId>, position: Size) {
  claim lists.size == (old lists).size
  claim every id, list in lists {
    list == (old lists)[id] + if ids.has(id) { [position] } else { [] }
  }

  for next in ids {
    invariant every id, list in lists {
      list == (old lists)[id] + if ids.has(id) and not _rest.has(id) { [position] } else { [] }
    }

    lists[next].push(position)
  }
}
