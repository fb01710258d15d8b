// Finds who's at fault for the recorded calls, and compares that with a baseline.

part proofs/faults

import ./baseline { Baseline, Entry }
import ./design { Design }
import ./diagram { Diagram, Verdict }
import ./functions { Function, FunctionId, FunctionTable, are_sources }
import ./lines {
  Line, Section, are_lines, count_listed, line_by_name, line_of, lines_in, names_by_name,
}
import ./links { Link, is_under, links_with, lists_lines }
import ./meaning { count_new, count_with, is_at_fault, is_fault_in, is_new, judgment }
import ./moves { Relocation, moved, violations_after }
import ./promises { are_stale, has_right_reason, is_line_for, is_new_in, lists_new_calls }
import ./recording { Recording, Traffic, accounts_for, each_call_is_merged, merging_keeps_counts }
import ./totals { count_verdicts, counts_by_name, is_violation, violations }
import ./trees { Call, Times }

// What the design makes of a stale entry's function answering for a call to its target. If it's
// `not_seen`, that's still forbidden.
pub type Staleness = not_seen | now_internal | now_permitted | now_unassigned

// An entry that taking a baseline now wouldn't give.
pub data Stale { entry: Entry, reason: Staleness }

// What a report finds against a baseline.
pub data Comparison {
  // These add up to the violation count. A call is known if everyone at fault for it has an entry.
  new: Int,
  known: Int,
  // The new calls, like the report's `forbidden`. Each is under the first at fault with no entry.
  new_links: List<Link>,
  // In order of function and then target.
  stale: List<Stale>,
  // For the function of each of the report's moves, how many calls would be new after that move.
  new_after_move: Map<Text, Int>,
}

// Returns the baseline that has an entry for everyone at fault for any call, and no others.
pub fn faults_in(diagram: Diagram, functions: [Function], traffic: [Traffic]) -> Baseline {
  claim every entry: Entry {
    result.has(entry) == has_fault(entry, diagram, functions, traffic)
  }

  var entries = Set<Entry>()
  for at, calls in traffic {
    invariant every entry: Entry {
      entries.has(entry) == has_fault(entry, diagram, functions, traffic[..at])
    }

    target = functions[calls.route.target]
    spec before = entries
    for nth, id in calls.sources {
      invariant every entry: Entry {
        entries.has(entry)
          == (before.has(entry) or any done in calls.sources[..nth] {
            fault_of(done, diagram, functions, calls) == entry
          })
      }

      if diagram.judge(functions[id], target) is :forbidden {
        entries.put(Entry { function: functions[id].name, target: target.name })
      }
    }
  }

  Baseline(entries.into_list())
}

pub fn compare(
  accepted: Baseline,
  moves: [Relocation],
  diagram: Diagram,
  recorded: Recording,
  traffic: [Traffic],
) -> Comparison {
  spec design = recorded.table.design
  spec calls = recorded.calls
  spec is_whole =
    diagram.follows(design) and accounts_for(design, recorded.functions(), traffic, calls)

  claim states_each(result.new_after_move, moves, accepted, diagram, recorded.functions(), traffic)
  claim if is_whole {
    result.new == count_new(design, accepted, calls)
      and result.new + result.known == count_with(design, calls, :forbidden)
      and lists_new_calls(result.new_links, accepted, design, calls)
      and are_stale(result.stale, accepted, design, calls)
  }

  functions = recorded.functions()
  lines = lines_in(:new(accepted), diagram, functions, traffic)
  new = lines.sum(line => line.1)
  new_links = links_with(:forbidden, diagram, functions, lines)
  current = faults_in(diagram, functions, traffic)
  proof if is_whole {
    counts_by_name(design, diagram, functions, traffic, calls, :forbidden)
    new_links_by_name(new_links, lines, accepted, design, diagram, functions, traffic, calls)
    faults_by_name(design, diagram, functions, traffic, calls)
  }

  Comparison {
    new,
    known: count_verdicts(diagram, functions, traffic).forbidden - new,
    new_links,
    stale: stale_entries(accepted, current, recorded.table.design, diagram),
    new_after_move: new_after(moves, accepted, diagram, functions, traffic),
  }
}

fn new_after(
  moves: [Relocation],
  accepted: Baseline,
  diagram: Diagram,
  functions: [Function],
  traffic: [Traffic],
) -> Map<Text, Int> {
  claim states_each(result, moves, accepted, diagram, functions, traffic)

  unaccepted = traffic.filter_map(calls => without_accepted(calls, accepted, functions))
  left = violations_after(moves, diagram, functions, unaccepted)
  prove every at, move in moves {
    left[at] == new_in(accepted, diagram, moved(functions, move.function, move.to), traffic)
  } by {
    what_is_left_is_new(
      accepted,
      diagram,
      functions,
      moved(functions, move.function, move.to),
      traffic,
    )
  }

  var counts = Map<Text, Int>()
  for at, move in moves { counts[functions[move.function].name] = left[at] }
  counts
}

// Leaves out the sources that have an entry, whether or not they're at fault today. Wherever a
// function is moved, the calls are then new just if what's left of them is forbidden.
fn without_accepted(calls: Traffic, accepted: Baseline, functions: [Function]) -> Traffic? {
  claim result == unaccepted_part(calls, accepted, functions)

  target = functions[calls.route.target].name
  sources =
    calls.sources.filter(id => not accepted.has(Entry { function: functions[id].name, target }))
  if sources.is_empty() {
    none
  } else {
    Traffic { route: calls.route, count: calls.count, sources }
  }
}

fn stale_entries(
  accepted: Baseline,
  current: Baseline,
  design: Design,
  diagram: Diagram,
) -> List<Stale> {
  claim every entry: Entry {
    (any stale in result { stale.entry == entry })
      == (accepted.has(entry) and not current.has(entry))
  }

  claim if diagram.follows(design) {
    every stale in result { has_right_reason(stale, design) }
  }

  // A stale entry may name functions that were never recorded, so they get a table of their own.
  var table = FunctionTable(design), stale = List<Stale>()
  entries = accepted.entries().filter(entry => not current.has(entry))
  for at, entry in entries {
    invariant stale.size == at and every done, found in stale { found.entry == entries[done] }

    function = table.id_of(entry.function)
    target = table.id_of(entry.target)
    verdict = diagram.judge(table.functions[function], table.functions[target])
    proof if diagram.follows(design) {
      diagram.judges_by_name(design, table.functions[function], table.functions[target])
    }

    stale.push(Stale { entry, reason: staleness(verdict) })
  }

  stale
}

table staleness(verdict: Verdict) -> Staleness {
  :forbidden  => :not_seen
  :internal   => :now_internal
  :permitted  => :now_permitted
  :unassigned => :now_unassigned
}

// The rest of this file is the terms of the claims above.

// The entry that would accept one source of some calls, if it's at fault for them.
spec fn fault_of(
  id: FunctionId,
  diagram: Diagram,
  functions: [Function],
  calls: Traffic,
) -> Entry? {
  source = try functions.get(id)
  target = try functions.get(calls.route.target)
  if diagram.forbids(source, target) {
    Entry { function: source.name, target: target.name }
  } else {
    none
  }
}

pub spec fn has_fault(
  entry: Entry,
  diagram: Diagram,
  functions: [Function],
  traffic: [Traffic],
) -> Bool {
  any calls in traffic {
    any id in calls.sources { fault_of(id, diagram, functions, calls) == entry }
  }
}

spec fn is_unaccepted(
  accepted: Baseline,
  diagram: Diagram,
  functions: [Function],
  calls: Traffic,
) -> Bool {
  any id in calls.sources {
    fault_of(id, diagram, functions, calls) is some(entry) and not accepted.has(entry)
  }
}

pub spec fn new_in(
  accepted: Baseline,
  diagram: Diagram,
  functions: [Function],
  traffic: [Traffic],
) -> Int {
  traffic.sum(calls => if is_unaccepted(accepted, diagram, functions, calls) {
    calls.count
  } else {
    0
  })
}

spec fn unaccepted_part(calls: Traffic, accepted: Baseline, functions: [Function]) -> Traffic? {
  target = try functions.get(calls.route.target)
  sources = calls.sources.filter(
    id => functions.get(id) is some(source)
      and not accepted.has(Entry { function: source.name, target: target.name })
  )
  if sources.size == 0 { none } else { Traffic { ..calls, sources } }
}

// Whether each move's function has the number of calls that would be new after it.
pub spec fn states_each(
  stated: Map<Text, Int>,
  moves: [Relocation],
  accepted: Baseline,
  diagram: Diagram,
  functions: [Function],
  traffic: [Traffic],
) -> Bool {
  not (functions.all_distinct(function => function.name)
      and moves.all_distinct(move => move.function))
    or every move in moves {
      functions.get(move.function) is some(function)
        and stated.get(function.name) is some(left)
        and left == new_in(accepted, diagram, moved(functions, move.function, move.to), traffic)
    }
}
