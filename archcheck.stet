// Compares recorded calls with an intended diagram of components.

pub module

import ./src/baseline
import ./src/baseline_text
import ./src/design
import ./src/diagram { Diagram }
import ./src/faults { faults_by_name, faults_in }
import ./src/links
import ./src/meaning { matches }
import ./src/patterns
import ./src/promises { is_baseline_of, is_true_against, is_true_of }
import ./src/recording { Recording }
import ./src/report { report_on }
import ./src/suggestions
import ./src/totals
import ./src/trees

pub type Design = design.Design
pub type Component = design.Component
pub type Rule = design.Rule
pub type Role = design.Role
pub type Permission = design.Permission
pub type Effect = design.Effect
pub type Callback = design.Callback
pub type DesignError = design.DesignError

pub type CallTree = trees.CallTree
pub type Times = trees.Times
pub type TooManyCalls = recording.TooManyCalls

pub type Report = report.Report
pub type Totals = totals.Totals
pub type Link = links.Link
pub type Reason = links.Reason
pub type Bypass = links.Bypass
pub type Evidence = links.Evidence
pub type Move = suggestions.Move

pub type Baseline = baseline.Baseline
pub type Entry = baseline.Entry
pub type Comparison = faults.Comparison
pub type Stale = faults.Stale
pub type Staleness = faults.Staleness
pub type InvalidLine = baseline_text.InvalidLine

// Declares a component, such as "shop" or its part "shop/orders". If it has entry points, calls
// from outside may only reach the functions that match one of those patterns.
pub fn component(path: Str, take entry_points: List<Text> = []) -> Component {
  Component { path, entry_points }
}

// Puts the functions that match a pattern, such as "db.*", in the component with this path.
pub fn assign(pattern: Str, path: Str) -> Rule { Rule { pattern, role: :member(path) } }

// Makes the functions that match a pattern transparent: their calls count as their caller's.
pub fn helper(pattern: Str) -> Rule { Rule { pattern, role: :helper } }

// Returns the pattern that matches this name and no other, whatever its characters. A wildcard may
// be joined to either end, as in `exact("db.(*Conn).") + "*"`.
pub fn exact(name: Str) -> Text {
  claim every other: Text { matches(result, other) == (other == name) }

  patterns.exact(name)
}

// Lets one component and its parts call another and its parts.
pub fn allow(from: Str, to: Str) -> Permission { Permission { effect: :allow, from, to } }

// Makes an exception to a wider `allow`.
pub fn deny(from: Str, to: Str) -> Permission { Permission { effect: :deny, from, to } }

// Says that the function named `registered_by` handed the functions that match `pattern` to those
// that match `called_by`. Their calls of it are then judged as the registrant's. A helper's are
// judged as its own caller's too.
pub fn callback(pattern: Str, registered_by: Str, called_by: Str) -> Callback {
  Callback { pattern, registered_by, called_by }
}

// Builds a node of a call tree: a function, the calls that it made, and how often it was called.
pub fn call(function: Str, take calls: List<CallTree> = [], times: Times = 1) -> CallTree {
  CallTree { function, calls, times }
}

// Compares call trees with a design, and their violations with a baseline if there's one. For more
// trees than you'd hold at once, use a Checker.
pub fn check(intended: Design, recorded: [CallTree], against: read Baseline? = none) -> Report
    fails DesignError | TooManyCalls {
  // Every recorded call is counted once.
  claim if succeeds {
    result.totals.sum() == recorded.sum(tree => trees.call_count(tree))
  }

  claim if succeeds { is_true_of(result, intended, trees.all_calls(recorded)) }
  claim if succeeds {
    is_true_against(result, against, intended, trees.all_calls(recorded))
  }

  checker_of(intended, recorded).report(against)
}

// Returns the baseline that accepts just the violations in these trees.
pub fn take_baseline(intended: Design, recorded: [CallTree]) -> Baseline
    fails DesignError | TooManyCalls {
  claim if succeeds { is_baseline_of(result, intended, trees.all_calls(recorded)) }

  checker_of(intended, recorded).take_baseline()
}

fn checker_of(intended: Design, recorded: [CallTree]) -> Checker {
  claim if succeeds {
    result.call_count() == recorded.sum(tree => trees.call_count(tree))
      and identical(result.design(), intended)
      and identical(result.calls(), trees.all_calls(recorded))
  }

  var checker = Checker(intended)
  for at, tree in recorded {
    invariant identical(checker.calls(), trees.all_calls(recorded[..at]))

    checker.record(tree)
  }

  checker
}

// Takes call trees one at a time, and keeps only a count for each distinct call.
pub type Checker { diagram: Diagram, recorded: Recording }
  claim @diagram.follows(@recorded.table.design)

spec fn Checker.design(self) -> Design { @recorded.table.design }

// All the calls recorded so far.
spec fn Checker.calls(self) -> [trees.Call] { @recorded.calls }

pub fn Checker.new(intended: Design) -> Checker fails DesignError {
  claim if succeeds { result.call_count() == 0 }
  claim if succeeds {
    identical(result.design(), intended) and result.calls().size == 0
  }

  intended.validate()
  Checker { diagram: Diagram(intended), recorded: Recording(intended) }
}

// Adds all of a tree's calls, or none of them if it fails.
pub fn Checker.record(edit self, tree: CallTree) fails TooManyCalls {
  spec total = (old self).call_count() + trees.call_count(tree)

  claim fails == (total > Int.max_value())
  claim if succeeds { @call_count() == total } else { identical(self, old self) }
  claim if succeeds {
    identical(@calls(), (old self).calls() + trees.calls_in(tree, []))
  }

  claim identical(@design(), (old self).design())

  @recorded.add(tree)
}

// The number of calls recorded so far.
pub fn Checker.call_count(self) -> Int { @recorded.total }

// Reports on the calls recorded so far. More may be recorded afterward.
pub fn Checker.report(self, against: read Baseline? = none) -> Report {
  claim result.totals.sum() == @call_count()
  claim is_true_of(result, @design(), @calls())
  claim is_true_against(result, against, @design(), @calls())

  report_on(@diagram, @recorded, against)
}

// Returns the baseline that accepts just the violations recorded so far.
pub fn Checker.take_baseline(self) -> Baseline {
  claim is_baseline_of(result, @design(), @calls())

  traffic = @recorded.traffic()
  proof faults_by_name(@design(), @diagram, @recorded.functions(), traffic, @calls())
  faults_in(@diagram, @recorded.functions(), traffic)
}
