// Finds who's at fault for the recorded calls, and compares that with a baseline.

import ./baseline { Baseline, Entry }
import ./design { Design }
import ./diagram { Diagram, Verdict }
import ./functions { Function, FunctionTable }
import ./lines { lines_in }
import ./links { Link, links_with }
import ./moves { Relocation, violations_after }
import ./recording { Traffic }
import ./totals { count_verdicts }

// What the design makes of a stale entry's function answering for a call to its target. If it's
// `not_seen`, that's still forbidden.
pub type Staleness = not_seen | now_internal | now_permitted | now_unassigned

// An entry that taking a baseline now wouldn't give.
pub data Stale { entry: Entry, reason: Staleness }

// What a report finds against a baseline.
pub data Comparison {
  // These add up to the violation count. A call is known if everyone at fault for it has an entry.
  new: Int,
  known: Int,
  // The new calls, like the report's `forbidden`. Each is under the first at fault with no entry.
  new_links: List<Link>,
  // In order of function and then target.
  stale: List<Stale>,
  // For the function of each of the report's moves, how many calls would be new after that move.
  new_after_move: Map<Text, Int>,
}

// Returns the baseline that has an entry for everyone at fault for any call, and no others.
pub fn faults_in(diagram: Diagram, functions: [Function], traffic: [Traffic]) -> Baseline {
  var entries = Set<Entry>()
  for calls in traffic {
    target = functions[calls.route.target]
    for id in calls.sources {
      if diagram.judge(functions[id], target) is :forbidden {
        entries.put(Entry { function: functions[id].name, target: target.name })
      }
    }
  }

  Baseline(entries.into_list())
}

pub fn compare(
  accepted: Baseline,
  moves: [Relocation],
  design: Design,
  diagram: Diagram,
  functions: [Function],
  traffic: [Traffic],
) -> Comparison {
  lines = lines_in(:new(accepted), diagram, functions, traffic)
  new = lines.sum(line => line.1)
  Comparison {
    new,
    known: count_verdicts(diagram, functions, traffic).forbidden - new,
    new_links: links_with(:forbidden, diagram, functions, lines),
    stale: stale_entries(accepted, faults_in(diagram, functions, traffic), design, diagram),
    new_after_move: new_after(moves, accepted, diagram, functions, traffic),
  }
}

fn new_after(
  moves: [Relocation],
  accepted: Baseline,
  diagram: Diagram,
  functions: [Function],
  traffic: [Traffic],
) -> Map<Text, Int> {
  unaccepted = traffic.filter_map(calls => without_accepted(calls, accepted, functions))
  left = violations_after(moves, diagram, functions, unaccepted)
  var counts = Map<Text, Int>()
  for at, move in moves { counts[functions[move.function].name] = left[at] }
  counts
}

// Leaves out the sources that have an entry, whether or not they're at fault today. Wherever a
// function is moved, the calls are then new just if what's left of them is forbidden.
fn without_accepted(calls: Traffic, accepted: Baseline, functions: [Function]) -> Traffic? {
  target = functions[calls.route.target].name
  sources =
    calls.sources.filter(id => not accepted.has(Entry { function: functions[id].name, target }))
  if sources.is_empty() {
    none
  } else {
    Traffic { route: calls.route, count: calls.count, sources }
  }
}

fn stale_entries(
  accepted: Baseline,
  current: Baseline,
  design: Design,
  diagram: Diagram,
) -> List<Stale> {
  // A stale entry may name functions that were never recorded, so they get a table of their own.
  var table = FunctionTable(design), stale = List<Stale>()
  for entry in accepted.entries() {
    if current.has(entry) { continue }

    function = table.id_of(entry.function)
    target = table.id_of(entry.target)
    verdict = diagram.judge(table.functions[function], table.functions[target])
    stale.push(Stale { entry, reason: staleness(verdict) })
  }

  stale
}

table staleness(verdict: Verdict) -> Staleness {
  :forbidden  => :not_seen
  :internal   => :now_internal
  :permitted  => :now_permitted
  :unassigned => :now_unassigned
}
