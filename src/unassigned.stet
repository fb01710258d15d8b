// Finds the functions that leave calls unassigned.

part proofs/unassigned

import ./design { Design }
import ./diagram { Diagram }
import ./functions { Function, FunctionId }
import ./meaning { is_unjudged_for, verdict_on }
import ./promises { are_unassigned }
import ./recording { Traffic, accounts_for, each_call_is_merged }
import ./totals { charge, charges_by_name, worst_verdict }
import ./trees { Call }

// Returns the functions that no rule matches, and the helpers that answer for an unassigned call,
// in order of name.
pub fn unassigned_names(diagram: Diagram, functions: [Function], traffic: [Traffic]) -> List<Text> {
  claim lists_unassigned(result, diagram, functions, traffic)

  answering = unjudged_sources(diagram, functions, traffic)
  var names = List<Text>()
  for id, function in functions {
    invariant every name: Text {
      names.has(name) == any done in 0..id {
        functions[done].name == name and is_listed(done, diagram, functions, traffic)
      }
    }

    // A helper only answers for a call if it's the root of that call's tree.
    if function.home is none and (not function.is_helper or answering.has(id)) {
      names.push(function.name)
    }
  }

  names.sorted()
}

// Returns the functions that answer for an unassigned call.
fn unjudged_sources(
  diagram: Diagram,
  functions: [Function],
  traffic: [Traffic],
) -> Set<FunctionId> {
  claim every id: FunctionId {
    result.has(id) == answers_unjudged(id, diagram, functions, traffic)
  }

  var found = Set<FunctionId>()
  for calls in traffic {
    if charge(diagram, functions, calls).verdict is :unassigned { found.extend(calls.sources) }
  }

  found
}

// The rest of this file is the terms of the claims above.

spec fn answers_unjudged(
  id: FunctionId,
  diagram: Diagram,
  functions: [Function],
  traffic: [Traffic],
) -> Bool {
  any calls in traffic {
    worst_verdict(diagram, functions, calls) is :unassigned and calls.sources.has(id)
  }
}

spec fn is_listed(
  id: FunctionId,
  diagram: Diagram,
  functions: [Function],
  traffic: [Traffic],
) -> Bool {
  function = functions.get(id) else return false
  function.home is none
    and (not function.is_helper or answers_unjudged(id, diagram, functions, traffic))
}

pub spec fn lists_unassigned(
  names: [Text],
  diagram: Diagram,
  functions: [Function],
  traffic: [Traffic],
) -> Bool {
  every name: Text {
    names.has(name) == any id, function in functions {
      function.name == name and is_listed(id, diagram, functions, traffic)
    }
  }
}
