// Why what's found in the package's tables is true of the user's design and calls.

part of report

proof fn moves_by_name(
  moves: [Move],
  design: Design,
  diagram: Diagram,
  functions: [Function],
  traffic: [Traffic],
  calls: [Call],
) {
  require diagram.follows(design), accounts_for(design, functions, traffic, calls)
  require functions.all_distinct(function => function.name)
  require every move in moves { is_exact(move, diagram, functions, traffic) }
  require misses_none(moves, diagram, functions, traffic)

  claim are_exact(moves, design, calls)
  claim are_best(moves, design, calls)

  counts_by_name(design, diagram, functions, traffic, calls, :forbidden)
  prove every name: Text {
    every to, component in design.components {
      every after: Design {
        if home(design, name) is not none and is_moved(after, design, name, component.path) {
          removed(design, after, calls)
            == if functions.find_where(function => function.name == name) is some(id) {
              gain(diagram, functions, traffic, id, to)
            } else {
              0
            }
        }
      }
    }
  } by {
    // The moved table follows the moved design, so counting with it counts for that design.
    moving_follows(design, after, functions, name, to)
    recounts_by_name(
      design,
      after,
      diagram,
      functions,
      moved_by_name(functions, name, to),
      traffic,
      calls,
    )
  }
}

proof fn leaves_by_name(
  moves: [Move],
  relocations: [Relocation],
  stated: Map<Text, Int>,
  accepted: Baseline,
  design: Design,
  diagram: Diagram,
  functions: [Function],
  traffic: [Traffic],
  calls: [Call],
) {
  require diagram.follows(design), accounts_for(design, functions, traffic, calls)
  require functions.all_distinct(function => function.name)
  require are_best_moves(relocations, diagram, functions, traffic)
  require every move in moves {
    any relocation in relocations { is_named(move, relocation, diagram, functions) }
  }

  require states_each(stated, relocations, accepted, diagram, functions, traffic)

  claim leave_as_stated(moves, stated, accepted, design, calls)

  prove every move in relocations {
    every after: Design {
      if is_moved(after, design, functions[move.function].name, design.components[move.to].path) {
        count_new(after, accepted, calls)
          == new_in(accepted, diagram, moved(functions, move.function, move.to), traffic)
      }
    }
  } by {
    // The same traffic stands for the same calls in the moved design, so its new calls are those.
    placed = moved_by_name(functions, functions[move.function].name, move.to)
    moving_follows(design, after, functions, functions[move.function].name, move.to)
    recounts_by_name(design, after, diagram, functions, placed, traffic, calls)
    counts_new_by_name(accepted, after, diagram, placed, traffic, calls)
  }
}

proof fn links_by_name(
  links: [Link],
  lines: [(Line, Times)],
  verdict: Verdict,
  design: Design,
  diagram: Diagram,
  functions: [Function],
  traffic: [Traffic],
  calls: [Call],
) {
  require diagram.follows(design), accounts_for(design, functions, traffic, calls)
  require functions.all_distinct(function => function.name)
  require are_lines(lines, :links(verdict), diagram, functions, traffic)
  require lists_lines(links, diagram, functions, lines)

  claim lists_calls(links, verdict, design, calls)

  counts_by_name(design, diagram, functions, traffic, calls, verdict)
  each_call_is_merged(design, functions, traffic, calls)
  section = Section.links(verdict)
  prove every merged in traffic {
    (line_of(section, diagram, functions, merged) is not none)
        == (worst_verdict(diagram, functions, merged) == verdict)
      and worst_verdict(diagram, functions, merged)
        == verdict_on(design, merged.route.named(functions))
  } by {
    names_by_name(section, design, diagram, functions, merged)
    charges_by_name(design, diagram, functions, merged)
  }

  prove count_listed(section, diagram, functions, traffic)
    == charged_with(diagram, functions, traffic, verdict)
  prove every link in links {
    every seen in link.calls {
      every entry in lines {
        if is_under(link, seen, diagram, functions, entry) {
          belongs_in(link, seen, verdict, design, calls) and every merged in traffic {
            if line_of(section, diagram, functions, merged) == entry.0 {
              is_line_for(seen, section, design, merged.route.named(functions))
            }
          }
        }
      }
    }
  } by {
    line_by_name(seen, entry, section, design, diagram, functions, traffic, calls)
  }
}

proof fn bypasses_by_name(
  found: [Bypass],
  lines: [(Line, Times)],
  design: Design,
  diagram: Diagram,
  functions: [Function],
  traffic: [Traffic],
  calls: [Call],
) {
  require diagram.follows(design), accounts_for(design, functions, traffic, calls)
  require functions.all_distinct(function => function.name)
  require are_lines(lines, :bypasses, diagram, functions, traffic)
  require lists_bypasses(found, diagram, functions, lines)

  claim are_bypasses(found, design, calls)

  each_call_is_merged(design, functions, traffic, calls)
  prove every merged in traffic {
    (line_of(:bypasses, diagram, functions, merged) is none)
      == (named_in(design, merged.route.named(functions), :bypasses) is none)
  } by {
    names_by_name(:bypasses, design, diagram, functions, merged)
  }

  prove every bypass in found {
    every seen in bypass.calls {
      every entry in lines {
        if is_behind(bypass, seen, diagram, functions, entry) {
          belongs_under(bypass, seen, design, calls) and every merged in traffic {
            if line_of(:bypasses, diagram, functions, merged) == entry.0 {
              is_line_for(seen, :bypasses, design, merged.route.named(functions))
            }
          }
        }
      }
    }
  } by {
    line_by_name(seen, entry, :bypasses, design, diagram, functions, traffic, calls)
    diagram.judges_by_name(design, functions[entry.0.source], functions[entry.0.target])
  }
}

proof fn unassigned_by_name(
  names: [Text],
  design: Design,
  diagram: Diagram,
  functions: [Function],
  traffic: [Traffic],
  calls: [Call],
) {
  require diagram.follows(design), accounts_for(design, functions, traffic, calls)
  require lists_unassigned(names, diagram, functions, traffic)

  claim are_unassigned(names, design, calls)

  each_call_is_merged(design, functions, traffic, calls)
  prove every merged in traffic {
    worst_verdict(diagram, functions, merged) == verdict_on(design, merged.route.named(functions))
  } by {
    charges_by_name(design, diagram, functions, merged)
  }

  prove every merged in traffic {
    every name: Text {
      if is_unjudged_for(design, merged.route.named(functions), name) { names.has(name) }
    }
  } by {
    prove name == functions[merged.route.target].name
      or not is_unjudged_for(design, merged.route.named(functions), name)
      or any id in merged.sources {
        id < functions.size and functions[id].name == name and functions[id].home is none
      }
  }
}

// If the unseen links are deleted, each call keeps its verdict, and is new just if it was.
pub proof fn no_verdict_changes(
  design: Design,
  after: Design,
  unseen: [Permission],
  calls: [Call],
  accepted: Baseline,
) {
  require not takes_a_link(design, calls, unseen), every p in unseen { p.effect is :allow }
  require identical(after, Design { ..design, permissions: after.permissions })
  require every p: Permission {
    after.permissions.has(p) == (design.permissions.has(p) and not unseen.has(p))
  }

  claim every call in calls {
    is_new(after, accepted, route_of(after, call))
      == is_new(design, accepted, route_of(design, call))
  }

  claim count_new(after, accepted, calls) == count_new(design, accepted, calls)

  claim every verdict: Verdict {
    count_with(after, calls, verdict) == count_with(design, calls, verdict)
  }

  prove every call in calls {
    verdict_on(after, route_of(after, call)) == verdict_on(design, route_of(design, call))
      and is_new(after, accepted, route_of(after, call))
        == is_new(design, accepted, route_of(design, call))
  } by {
    route_keeps_verdict(design, after, unseen, route_of(design, call), accepted)
  }
}

proof fn route_keeps_verdict(
  design: Design,
  after: Design,
  unseen: [Permission],
  route: NamedRoute,
  accepted: Baseline,
) {
  require identical(after, Design { ..design, permissions: after.permissions })
  require every p in unseen { p.effect is :allow }
  require every p: Permission {
    after.permissions.has(p) == (design.permissions.has(p) and not unseen.has(p))
  }

  require not loses_link(design, route, unseen)

  claim verdict_on(after, route) == verdict_on(design, route)
  claim is_new(after, accepted, route) == is_new(design, accepted, route)

  prove sources(after, route) == sources(design, route)

  // Nobody loses a link, and deleting allows gives nobody one.
  prove every source in sources(design, route) {
    judgment(after, source, route.target) == judgment(design, source, route.target)
  } by {
    if home(design, source) is some(from) and home(design, route.target) is some(to) {
      more_allow_more(after.permissions, design.permissions, from, to)
      more_allow_more(
        design.permissions.filter(p => not unseen.has(p)),
        after.permissions,
        from,
        to,
      )
    }
  }
}
