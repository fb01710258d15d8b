// Why a line is for just those calls that the design lists under its source.

part of lines

// Choosing a source by the tables gives the one that the design gives to the route.
pub proof fn names_by_name(
  section: Section,
  design: Design,
  diagram: Diagram,
  functions: [Function],
  merged: Traffic,
) {
  require diagram.follows(design), every function in functions { function.follows(design) }
  require are_sources(merged.sources, design, functions, merged.route)

  spec route = merged.route.named(functions)

  claim if first_named(section, diagram, functions, merged) is some(id) {
    id < functions.size
      and named_in(design, route, section) == functions[id].name
      and could_be_named(design, route, section, functions[id].name)
  } else {
    named_in(design, route, section) is none
  }

  claim if section is :links(verdict) {
    (first_named(section, diagram, functions, merged) is not none)
      == (worst_verdict(diagram, functions, merged) == verdict)
  }

  charges_by_name(design, diagram, functions, merged)
  prove every id in merged.sources {
    could_name(id, section, diagram, functions, merged)
      == could_be_named(design, route, section, functions[id].name)
  } by {
    // Each source is judged as its name is, and they're in the same order, so the first agree.
    diagram.judges_by_name(design, functions[id], functions[merged.route.target])
  }
}

// Evidence that shows a line is for the same calls as the line, and so has their number.
pub proof fn line_by_name(
  seen: Evidence,
  entry: (Line, Times),
  section: Section,
  design: Design,
  diagram: Diagram,
  functions: [Function],
  traffic: [Traffic],
  calls: [Call],
) {
  require diagram.follows(design), accounts_for(design, functions, traffic, calls)
  require functions.all_distinct(function => function.name)
  require shows(seen, functions, entry),
    entry.1 == count_in(entry.0, section, diagram, functions, traffic)

  claim is_recorded(seen, section, design, calls)
  claim every merged in traffic {
    (line_of(section, diagram, functions, merged) == entry.0)
      == is_line_for(seen, section, design, merged.route.named(functions))
  }

  claim if section is :links(verdict) { judgment(design, seen.caller, seen.target) == verdict }

  prove every merged in traffic {
    (line_of(section, diagram, functions, merged) == entry.0)
      == is_line_for(seen, section, design, merged.route.named(functions))
  } by {
    names_by_name(section, design, diagram, functions, merged)
  }

  merging_keeps_counts(
    design,
    functions,
    traffic,
    calls,
    route => is_line_for(seen, section, design, route),
  )
  if traffic.first_where(merged => line_of(section, diagram, functions, merged) == entry.0)
      is some(merged) {
    names_by_name(section, design, diagram, functions, merged)
  }
}
