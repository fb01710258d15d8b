// Chooses who each call is listed under, and adds up the calls that would be shown alike.

part proofs/lines

import ./baseline { Baseline, Entry }
import ./design { Design }
import ./diagram { Diagram, Verdict }
import ./functions { Function, FunctionId, are_sources }
import ./links { Evidence, shows }
import ./meaning { could_be_named, judgment, named_in }
import ./promises { is_line_for, is_recorded }
import ./recording { Traffic, accounts_for, merging_keeps_counts }
import ./totals { charge, charges_by_name, worst_verdict }
import ./trees { Call, Times }

// A part of the report that lists calls: the links with one verdict, the bypasses, or the forbidden
// calls that a baseline doesn't accept.
pub type Section = links(Verdict) | bypasses | new(Baseline)

// All that's shown of some calls but their number. They're listed under `source`.
pub data Line { source: FunctionId, caller: FunctionId, helper: FunctionId?, target: FunctionId }

// Returns each line of a section once, with the number of calls behind it.
pub fn lines_in(
  section: Section,
  diagram: Diagram,
  functions: [Function],
  traffic: [Traffic],
) -> List<(Line, Times)> {
  claim are_lines(result, section, diagram, functions, traffic)

  var counts = Map<Line, Times>()
  for at, calls in traffic {
    invariant counts.values().sum() == count_listed(section, diagram, functions, traffic[..at])
    invariant every line: Line {
      (counts.get(line) else 0) == count_in(line, section, diagram, functions, traffic[..at])
    }

    source = listed_under(section, diagram, functions, calls) else continue
    route = calls.route
    line = Line { source, caller: route.caller, helper: route.helper, target: route.target }
    counts[line] = calls.count + (counts.get(line) else 0)
  }

  counts.into_list()
}

// A call is listed once, under the first of its sources that puts it in the section.
fn listed_under(
  section: Section,
  diagram: Diagram,
  functions: [Function],
  calls: Traffic,
) -> FunctionId? {
  claim result == first_named(section, diagram, functions, calls)

  match section {
    :links(verdict) => {
      charged = charge(diagram, functions, calls)
      if charged.verdict == verdict { charged.source } else { none }
    }
    :bypasses => calls.sources.first_where(source => {
      diagram.bypassed(functions[source], functions[calls.route.target]) is not none
    })
    :new(accepted) => calls.sources.first_where(id => {
      source = functions[id]
      target = functions[calls.route.target]
      diagram.judge(source, target) is :forbidden
        and not accepted.has(Entry { function: source.name, target: target.name })
    })
  }
}

// The rest of this file is the terms of the claims above.

pub spec fn could_name(
  id: FunctionId,
  section: Section,
  diagram: Diagram,
  functions: [Function],
  calls: Traffic,
) -> Bool {
  (some(source), some(target)) =
    (functions.get(id), functions.get(calls.route.target)) else return false
  match section {
    :links(verdict) => worst_verdict(diagram, functions, calls) == verdict
      and diagram.verdict(source, target) == verdict
    :bypasses => any gate in 0..diagram.components.size { diagram.goes_round(source, target, gate) }
    :new(accepted) => diagram.forbids(source, target)
      and not accepted.has(Entry { function: source.name, target: target.name })
  }
}

pub spec fn first_named(
  section: Section,
  diagram: Diagram,
  functions: [Function],
  calls: Traffic,
) -> FunctionId? {
  opaque

  at = try calls.sources.find_where(id => could_name(id, section, diagram, functions, calls))
  calls.sources[at]
}

pub spec fn line_of(
  section: Section,
  diagram: Diagram,
  functions: [Function],
  calls: Traffic,
) -> Line? {
  source = try first_named(section, diagram, functions, calls)
  Line {
    source,
    caller: calls.route.caller,
    helper: calls.route.helper,
    target: calls.route.target,
  }
}

pub spec fn count_listed(
  section: Section,
  diagram: Diagram,
  functions: [Function],
  traffic: [Traffic],
) -> Int {
  traffic.sum(calls => if line_of(section, diagram, functions, calls) is none {
    0
  } else {
    calls.count
  })
}

pub spec fn count_in(
  line: Line,
  section: Section,
  diagram: Diagram,
  functions: [Function],
  traffic: [Traffic],
) -> Int {
  traffic.sum(calls => if line_of(section, diagram, functions, calls) == line {
    calls.count
  } else {
    0
  })
}

// Whether some lines have all of a section's traffic and no other, each with its whole count.
pub spec fn are_lines(
  lines: [(Line, Times)],
  section: Section,
  diagram: Diagram,
  functions: [Function],
  traffic: [Traffic],
) -> Bool {
  lines.sum(entry => entry.1) == count_listed(section, diagram, functions, traffic)
    and every entry in lines {
      entry.1 == count_in(entry.0, section, diagram, functions, traffic)
    }
    and every calls in traffic {
      if line_of(section, diagram, functions, calls) is some(line) {
        any entry in lines { entry.0 == line }
      }
    }
}
