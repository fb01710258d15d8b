// Why the totals are those that the design gives to the recorded calls.

part of totals

// Charging by the tables gives the verdict that the design gives to the route's two names.
pub proof fn charges_by_name(
  design: Design,
  diagram: Diagram,
  functions: [Function],
  calls: Traffic,
) {
  require diagram.follows(design), every function in functions { function.follows(design) }
  require are_sources(calls.sources, design, functions, calls.route)

  claim worst_verdict(diagram, functions, calls) == verdict_on(design, calls.route.named(functions))

  target = functions[calls.route.target]
  prove every id in calls.sources {
    diagram.verdict(functions[id], target)
      == meaning.judgment(design, functions[id].name, target.name)
  } by {
    // Each source gets the verdict that its name does, and so the worst of them agree.
    diagram.judges_by_name(design, functions[id], target)
  }
}

// Counting the merged traffic gives what judging each recorded call by itself would.
pub proof fn counts_by_name(
  design: Design,
  diagram: Diagram,
  functions: [Function],
  traffic: [Traffic],
  calls: [Call],
  verdict: Verdict,
) {
  require diagram.follows(design), accounts_for(design, functions, traffic, calls)

  claim charged_with(diagram, functions, traffic, verdict) == count_with(design, calls, verdict)
  claim violations(diagram, functions, traffic)
    == charged_with(diagram, functions, traffic, :forbidden)

  prove every merged in traffic {
    worst_verdict(diagram, functions, merged) == verdict_on(design, merged.route.named(functions))
  } by {
    charges_by_name(design, diagram, functions, merged)
  }

  merging_keeps_counts(
    design,
    functions,
    traffic,
    calls,
    route => verdict_on(design, route) == verdict,
  )
}
