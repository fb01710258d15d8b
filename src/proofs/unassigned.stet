// Why the functions that are listed are the reasons for the unassigned calls.

part of unassigned

pub proof fn unassigned_by_name(
  names: [Text],
  design: Design,
  diagram: Diagram,
  functions: [Function],
  traffic: [Traffic],
  calls: [Call],
) {
  require diagram.follows(design), accounts_for(design, functions, traffic, calls)
  require lists_unassigned(names, diagram, functions, traffic)

  claim are_unassigned(names, design, calls)

  each_call_is_merged(design, functions, traffic, calls)
  prove every merged in traffic {
    worst_verdict(diagram, functions, merged) == verdict_on(design, merged.route.named(functions))
  } by {
    charges_by_name(design, diagram, functions, merged)
  }

  prove every merged in traffic {
    every name: Text {
      if is_unjudged_for(design, merged.route.named(functions), name) { names.has(name) }
    }
  } by {
    prove name == functions[merged.route.target].name
      or not is_unjudged_for(design, merged.route.named(functions), name)
      or any id in merged.sources {
        id < functions.size and functions[id].name == name and functions[id].home is none
      }
  }
}
