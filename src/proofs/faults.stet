// Why the faults that are found in the package's tables are those of the user's design and calls.

part of faults

proof fn sources_at_fault(
  design: Design,
  diagram: Diagram,
  functions: [Function],
  merged: Traffic,
) {
  require diagram.follows(design), every function in functions { function.follows(design) }
  require are_sources(merged.sources, design, functions, merged.route)

  spec route = merged.route.named(functions)

  claim every entry: Entry {
    (any id in merged.sources { fault_of(id, diagram, functions, merged) == entry })
      == (route.target == entry.target and is_at_fault(design, route, entry.function))
  }

  prove every id in merged.sources {
    diagram.verdict(functions[id], functions[merged.route.target])
      == judgment(design, functions[id].name, route.target)
  } by {
    // Each source is judged as its name is, so the same ones are at fault.
    diagram.judges_by_name(design, functions[id], functions[merged.route.target])
  }
}

pub proof fn faults_by_name(
  design: Design,
  diagram: Diagram,
  functions: [Function],
  traffic: [Traffic],
  calls: [Call],
) {
  require diagram.follows(design), accounts_for(design, functions, traffic, calls)

  claim every entry: Entry {
    has_fault(entry, diagram, functions, traffic) == is_fault_in(design, calls, entry)
  }

  each_call_is_merged(design, functions, traffic, calls)
  prove every merged in traffic {
    every entry: Entry {
      route = merged.route.named(functions)
      (any id in merged.sources { fault_of(id, diagram, functions, merged) == entry })
        == (route.target == entry.target and is_at_fault(design, route, entry.function))
    }
  } by {
    sources_at_fault(design, diagram, functions, merged)
  }
}

proof fn new_by_name(
  accepted: Baseline,
  design: Design,
  diagram: Diagram,
  functions: [Function],
  merged: Traffic,
) {
  require diagram.follows(design), every function in functions { function.follows(design) }
  require are_sources(merged.sources, design, functions, merged.route)

  spec is_listed = line_of(:new(accepted), diagram, functions, merged) is not none

  claim is_unaccepted(accepted, diagram, functions, merged) == is_listed
  claim is_new(design, accepted, merged.route.named(functions)) == is_listed

  names_by_name(:new(accepted), design, diagram, functions, merged)
}

pub proof fn counts_new_by_name(
  accepted: Baseline,
  design: Design,
  diagram: Diagram,
  functions: [Function],
  traffic: [Traffic],
  calls: [Call],
) {
  require diagram.follows(design), accounts_for(design, functions, traffic, calls)

  claim new_in(accepted, diagram, functions, traffic) == count_new(design, accepted, calls)
  claim count_listed(:new(accepted), diagram, functions, traffic)
    == count_new(design, accepted, calls)

  prove every merged in traffic {
    is_listed = line_of(:new(accepted), diagram, functions, merged) is not none
    is_unaccepted(accepted, diagram, functions, merged) == is_listed
      and is_new(design, accepted, merged.route.named(functions)) == is_listed
  } by {
    new_by_name(accepted, design, diagram, functions, merged)
  }

  merging_keeps_counts(design, functions, traffic, calls, route => is_new(design, accepted, route))
}

proof fn new_links_by_name(
  links: [Link],
  lines: [(Line, Times)],
  accepted: Baseline,
  design: Design,
  diagram: Diagram,
  functions: [Function],
  traffic: [Traffic],
  calls: [Call],
) {
  require diagram.follows(design), accounts_for(design, functions, traffic, calls)
  require functions.all_distinct(function => function.name)
  require are_lines(lines, :new(accepted), diagram, functions, traffic)
  require lists_lines(links, diagram, functions, lines)

  claim lines.sum(line => line.1) == count_new(design, accepted, calls)
  claim lists_new_calls(links, accepted, design, calls)

  counts_new_by_name(accepted, design, diagram, functions, traffic, calls)
  each_call_is_merged(design, functions, traffic, calls)
  section = Section.new(accepted)
  prove every merged in traffic {
    (line_of(section, diagram, functions, merged) is not none)
      == is_new(design, accepted, merged.route.named(functions))
  } by {
    new_by_name(accepted, design, diagram, functions, merged)
  }

  prove every link in links {
    every seen in link.calls {
      every entry in lines {
        if is_under(link, seen, diagram, functions, entry) {
          is_new_in(link, seen, accepted, design, calls) and every merged in traffic {
            if line_of(section, diagram, functions, merged) == entry.0 {
              is_line_for(seen, section, design, merged.route.named(functions))
            }
          }
        }
      }
    }
  } by {
    line_by_name(seen, entry, section, design, diagram, functions, traffic, calls)
  }
}

// Who has an entry depends on names alone, so it holds wherever the functions are placed.
proof fn what_is_left_is_new(
  accepted: Baseline,
  diagram: Diagram,
  functions: [Function],
  placed: [Function],
  traffic: [Traffic],
) {
  require placed.size == functions.size
  require every id, function in placed { function.name == functions[id].name }

  claim violations(
    diagram,
    placed,
    traffic.filter_map(calls => unaccepted_part(calls, accepted, functions)),
  ) == new_in(accepted, diagram, placed, traffic)

  if traffic.last() is some(calls) {
    what_is_left_is_new(accepted, diagram, functions, placed, traffic[..traffic.size - 1])
    prove is_unaccepted(accepted, diagram, placed, calls)
      == (unaccepted_part(calls, accepted, functions) is some(left)
        and is_violation(diagram, placed, left))
  }
}
