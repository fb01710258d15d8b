// Finds who's at fault for the recorded calls, and compares that with a baseline.

import ./baseline { Baseline, Entry }
import ./diagram { Diagram }
import ./functions { Function }
import ./lines { lines_in }
import ./links { Link, links_with }
import ./recording { Traffic }
import ./totals { count_verdicts }

// What a report finds against a baseline.
pub data Comparison {
  // These add up to the violation count. A call is known if everyone at fault for it has an entry.
  new: Int,
  known: Int,
  // The new calls, like the report's `forbidden`. Each is under the first at fault with no entry.
  new_links: List<Link>,
}

// Returns the baseline that has an entry for everyone at fault for any call, and no others.
pub fn faults_in(diagram: Diagram, functions: [Function], traffic: [Traffic]) -> Baseline {
  var entries = Set<Entry>()
  for calls in traffic {
    target = functions[calls.route.target]
    for id in calls.sources {
      if diagram.judge(functions[id], target) is :forbidden {
        entries.put(Entry { function: functions[id].name, target: target.name })
      }
    }
  }

  Baseline(entries.into_list())
}

pub fn compare(
  accepted: Baseline,
  diagram: Diagram,
  functions: [Function],
  traffic: [Traffic],
) -> Comparison {
  lines = lines_in(:new(accepted), diagram, functions, traffic)
  new = lines.sum(line => line.1)
  Comparison {
    new,
    known: count_verdicts(diagram, functions, traffic).forbidden - new,
    new_links: links_with(:forbidden, diagram, functions, lines),
  }
}
