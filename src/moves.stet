// Finds the moves of a single function that would remove the most violations.

import ./diagram { Diagram }
import ./functions { ComponentId, Function, FunctionId }
import ./recording { Traffic }
import ./totals { charge, is_violation, violations }

pub data Relocation { function: FunctionId, from: ComponentId, to: ComponentId, removes: Int }

// Returns the best move of each function that has one that helps.
pub fn best_moves(diagram: Diagram, functions: [Function], traffic: [Traffic]) -> List<Relocation> {
  touching = index_by_function(functions.size, traffic)
  var trial = copy functions, moves = List<Relocation>()
  for id, positions in touching {
    affected = positions.map(at => traffic[at])
    if best_move(diagram, edit trial, affected, id) is some(move) { moves.push(move) }
  }

  moves
}

// Tries a function in each component, and then puts it back. A tie goes to the first component.
fn best_move(
  diagram: Diagram,
  edit functions: List<Function>,
  affected: [Traffic],
  id: FunctionId,
) -> Relocation? {
  from = try functions[id].home
  before = count_violations(diagram, functions, affected)
  var best = from, fewest = before
  for to in 0..diagram.components.size {
    if fewest == 0 { break }

    functions[id].home = to
    left = count_violations(diagram, functions, affected)
    if left < fewest { (best, fewest) = (to, left) }
    functions[id].home = from
  }

  if fewest == before { return none }
  Relocation { function: id, from, to: best, removes: before - fewest }
}

fn count_violations(diagram: Diagram, functions: [Function], traffic: [Traffic]) -> Int {
  var total = 0
  for calls in traffic {
    if charge(diagram, functions, calls).verdict is :forbidden { total += calls.count }
  }

  total
}

// Lists, for each function, the positions of the traffic whose verdict depends on where it lives.
fn index_by_function(function_count: Size, traffic: [Traffic]) -> List<List<Size>> {
  var touching = List.filled(function_count, List<Size>())
  for at, calls in traffic {
    for id in Set.of(calls.sources + [calls.route.target]) { touching[id].push(at) }
  }

  touching
}
