// What a check finds.

import ./design { Permission }
import ./diagram { Diagram }
import ./links { Bypass, Link, bypasses, links_with, unseen_links }
import ./recording { Recording }
import ./totals { Totals, count_verdicts }

pub data Report {
  // These add up to the number of recorded calls. `forbidden` is the violation count.
  totals: Totals,
  // The permitted calls and the forbidden ones, by pair of components, busiest first.
  confirmed: List<Link>,
  forbidden: List<Link>,
  // Those of the forbidden calls that went round an entry point, by component.
  bypasses: List<Bypass>,
  // The links that were allowed and never used.
  unseen: List<Permission>,
  // The recorded functions that no rule matches, in order of name.
  unassigned: List<Text>,
}

pub fn report_on(diagram: Diagram, recorded: Recording) -> Report {
  claim result.totals.sum() == recorded.total

  functions = recorded.functions()
  traffic = recorded.traffic()
  unassigned = functions.filter(function => function.home is none and not function.is_helper)
  Report {
    totals: count_verdicts(diagram, functions, traffic),
    confirmed: links_with(:permitted, diagram, functions, traffic),
    forbidden: links_with(:forbidden, diagram, functions, traffic),
    bypasses: bypasses(diagram, functions, traffic),
    unseen: unseen_links(diagram, functions, traffic),
    unassigned: unassigned.map(function => function.name).sorted(),
  }
}
