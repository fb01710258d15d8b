// Finds who's at fault for the recorded calls, and compares that with a baseline.

import ./baseline { Baseline, Entry }
import ./diagram { Diagram }
import ./functions { Function }
import ./recording { Traffic }

// Returns the baseline that has an entry for everyone at fault for any call, and no others.
pub fn faults_in(diagram: Diagram, functions: [Function], traffic: [Traffic]) -> Baseline {
  var entries = Set<Entry>()
  for calls in traffic {
    target = functions[calls.route.target]
    for id in calls.sources {
      if diagram.judge(functions[id], target) is :forbidden {
        entries.put(Entry { function: functions[id].name, target: target.name })
      }
    }
  }

  Baseline(entries.into_list())
}
