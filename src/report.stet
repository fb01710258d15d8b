// What a check finds.

import ./diagram { Diagram }
import ./recording { Recording }
import ./totals { Totals, count_verdicts }

pub data Report {
  // These add up to the number of recorded calls. `forbidden` is the violation count.
  totals: Totals,
  // The recorded functions that no rule matches, in order of name.
  unassigned: List<Text>,
}

pub fn report_on(diagram: Diagram, recorded: Recording) -> Report {
  claim result.totals.sum() == recorded.total

  functions = recorded.functions()
  traffic = recorded.traffic()
  unassigned = functions.filter(function => function.home is none and not function.is_helper)
  Report {
    totals: count_verdicts(diagram, functions, traffic),
    unassigned: unassigned.map(function => function.name).sorted(),
  }
}
