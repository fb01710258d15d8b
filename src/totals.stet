// Gives each recorded call one verdict, and counts them.

part proofs/totals

import ./design { Design }
import ./diagram { Diagram, Verdict }
import ./functions { Function, FunctionId, are_sources }
import ./meaning { count_with, verdict_on }
import ./recording { Traffic, accounts_for, merging_keeps_counts }
import ./trees { Call }

pub data Totals { internal: Int = 0, permitted: Int = 0, forbidden: Int = 0, unassigned: Int = 0 }

pub spec fn Totals.sum(self) -> Int { @internal + @permitted + @forbidden + @unassigned }

pub spec fn total_of(totals: Totals, verdict: Verdict) -> Int {
  match verdict {
    :internal => totals.internal
    :permitted => totals.permitted
    :forbidden => totals.forbidden
    :unassigned => totals.unassigned
  }
}

pub data Charge { source: FunctionId, verdict: Verdict }

// Charges calls to the first of their sources that has the worst verdict, so that a registrant who
// may use a callback never covers for one who may not.
pub fn charge(diagram: Diagram, functions: [Function], calls: Traffic) -> Charge {
  claim result.verdict == worst_verdict(diagram, functions, calls)
  claim calls.sources.has(result.source) and result.source < functions.size
  claim result.verdict == diagram.verdict(functions[result.source], functions[calls.route.target])
  claim any at, id in calls.sources {
    id == result.source and every earlier in calls.sources[..at] {
      diagram.verdict(functions[earlier], functions[calls.route.target]) != result.verdict
    }
  }

  target = functions[calls.route.target]
  var worst = Charge { source: calls.sources[0], verdict: :internal }
  for source in calls.sources {
    verdict = diagram.judge(functions[source], target)
    if verdict.severity > worst.verdict.severity { worst = Charge { source, verdict } }
  }

  worst
}

pub fn count_verdicts(diagram: Diagram, functions: [Function], traffic: [Traffic]) -> Totals {
  claim result.sum() == traffic.sum(calls => calls.count)
  claim result.internal >= 0 and result.permitted >= 0 and result.unassigned >= 0
  claim result.forbidden == violations(diagram, functions, traffic)
  claim every verdict: Verdict {
    total_of(result, verdict) == charged_with(diagram, functions, traffic, verdict)
  }

  var totals = Totals {}
  for calls in traffic {
    match charge(diagram, functions, calls).verdict {
      :internal => totals.internal += calls.count
      :permitted => totals.permitted += calls.count
      :forbidden => totals.forbidden += calls.count
      :unassigned => totals.unassigned += calls.count
    }
  }

  totals
}

pub spec fn violations(diagram: Diagram, functions: [Function], traffic: [Traffic]) -> Int {
  claim result >= 0

  traffic.sum(calls => if is_violation(diagram, functions, calls) { calls.count } else { 0 })
}

pub spec fn is_violation(diagram: Diagram, functions: [Function], calls: Traffic) -> Bool {
  target = functions.get(calls.route.target) else return false
  any id in calls.sources {
    functions.get(id) is some(source) and diagram.forbids(source, target)
  }
}

pub spec fn worst_verdict(diagram: Diagram, functions: [Function], calls: Traffic) -> Verdict {
  if is_violation(diagram, functions, calls) { return :forbidden }
  if has_verdict(diagram, functions, calls, :unassigned) { return :unassigned }
  if has_verdict(diagram, functions, calls, :permitted) { :permitted } else { :internal }
}

spec fn has_verdict(
  diagram: Diagram,
  functions: [Function],
  calls: Traffic,
  verdict: Verdict,
) -> Bool {
  target = functions.get(calls.route.target) else return false
  any id in calls.sources {
    functions.get(id) is some(source) and diagram.verdict(source, target) == verdict
  }
}

pub spec fn charged_with(
  diagram: Diagram,
  functions: [Function],
  traffic: [Traffic],
  verdict: Verdict,
) -> Int {
  traffic.sum(calls => if worst_verdict(diagram, functions, calls) == verdict {
    calls.count
  } else {
    0
  })
}
