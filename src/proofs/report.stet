// Why what's found in the package's tables is true of the user's design and calls.

part of report

proof fn moves_by_name(
  moves: [Move],
  design: Design,
  diagram: Diagram,
  functions: [Function],
  traffic: [Traffic],
  calls: [Call],
) {
  require diagram.follows(design), accounts_for(design, functions, traffic, calls)
  require functions.all_distinct(function => function.name)
  require every move in moves { is_exact(move, diagram, functions, traffic) }
  require misses_none(moves, diagram, functions, traffic)

  claim are_exact(moves, design, calls)
  claim are_best(moves, design, calls)

  counts_by_name(design, diagram, functions, traffic, calls, :forbidden)
  prove every name: Text {
    every to, component in design.components {
      every after: Design {
        if home(design, name) is not none and is_moved(after, design, name, component.path) {
          removed(design, after, calls)
            == if functions.find_where(function => function.name == name) is some(id) {
              gain(diagram, functions, traffic, id, to)
            } else {
              0
            }
        }
      }
    }
  } by {
    // The moved table follows the moved design, so counting with it counts for that design.
    moving_follows(design, after, functions, name, to)
    recounts_by_name(
      design,
      after,
      diagram,
      functions,
      moved_by_name(functions, name, to),
      traffic,
      calls,
    )
  }
}

proof fn leaves_by_name(
  moves: [Move],
  relocations: [Relocation],
  stated: Map<Text, Int>,
  accepted: Baseline,
  design: Design,
  diagram: Diagram,
  functions: [Function],
  traffic: [Traffic],
  calls: [Call],
) {
  require diagram.follows(design), accounts_for(design, functions, traffic, calls)
  require functions.all_distinct(function => function.name)
  require are_best_moves(relocations, diagram, functions, traffic)
  require every move in moves {
    any relocation in relocations { is_named(move, relocation, diagram, functions) }
  }

  require states_each(stated, relocations, accepted, diagram, functions, traffic)

  claim leave_as_stated(moves, stated, accepted, design, calls)

  prove every move in relocations {
    every after: Design {
      if is_moved(after, design, functions[move.function].name, design.components[move.to].path) {
        count_new(after, accepted, calls)
          == new_in(accepted, diagram, moved(functions, move.function, move.to), traffic)
      }
    }
  } by {
    // The same traffic stands for the same calls in the moved design, so its new calls are those.
    placed = moved_by_name(functions, functions[move.function].name, move.to)
    moving_follows(design, after, functions, functions[move.function].name, move.to)
    recounts_by_name(design, after, diagram, functions, placed, traffic, calls)
    counts_new_by_name(accepted, after, diagram, placed, traffic, calls)
  }
}

proof fn links_by_name(
  links: [Link],
  lines: [(Line, Times)],
  verdict: Verdict,
  design: Design,
  diagram: Diagram,
  functions: [Function],
  traffic: [Traffic],
  calls: [Call],
) {
  require diagram.follows(design), accounts_for(design, functions, traffic, calls)
  require functions.all_distinct(function => function.name)
  require are_lines(lines, :links(verdict), diagram, functions, traffic)
  require lists_lines(links, diagram, functions, lines)

  claim lists_calls(links, verdict, design, calls)

  counts_by_name(design, diagram, functions, traffic, calls, verdict)
  each_call_is_merged(design, functions, traffic, calls)
  section = Section.links(verdict)
  prove every merged in traffic {
    (line_of(section, diagram, functions, merged) is not none)
        == (worst_verdict(diagram, functions, merged) == verdict)
      and worst_verdict(diagram, functions, merged)
        == verdict_on(design, merged.route.named(functions))
  } by {
    names_by_name(section, design, diagram, functions, merged)
    charges_by_name(design, diagram, functions, merged)
  }

  prove count_listed(section, diagram, functions, traffic)
    == charged_with(diagram, functions, traffic, verdict)
  prove every link in links {
    every seen in link.calls {
      every entry in lines {
        if is_under(link, seen, diagram, functions, entry) {
          belongs_in(link, seen, verdict, design, calls) and every merged in traffic {
            if line_of(section, diagram, functions, merged) == entry.0 {
              is_line_for(seen, section, design, merged.route.named(functions))
            }
          }
        }
      }
    }
  } by {
    line_by_name(seen, entry, section, design, diagram, functions, traffic, calls)
  }
}

proof fn bypasses_by_name(
  found: [Bypass],
  lines: [(Line, Times)],
  design: Design,
  diagram: Diagram,
  functions: [Function],
  traffic: [Traffic],
  calls: [Call],
) {
  require diagram.follows(design), accounts_for(design, functions, traffic, calls)
  require functions.all_distinct(function => function.name)
  require are_lines(lines, :bypasses, diagram, functions, traffic)
  require lists_bypasses(found, diagram, functions, lines)

  claim are_bypasses(found, design, calls)

  each_call_is_merged(design, functions, traffic, calls)
  prove every merged in traffic {
    (line_of(:bypasses, diagram, functions, merged) is none)
      == (named_in(design, merged.route.named(functions), :bypasses) is none)
  } by {
    names_by_name(:bypasses, design, diagram, functions, merged)
  }

  prove every bypass in found {
    every seen in bypass.calls {
      every entry in lines {
        if is_behind(bypass, seen, diagram, functions, entry) {
          belongs_under(bypass, seen, design, calls) and every merged in traffic {
            if line_of(:bypasses, diagram, functions, merged) == entry.0 {
              is_line_for(seen, :bypasses, design, merged.route.named(functions))
            }
          }
        }
      }
    }
  } by {
    line_by_name(seen, entry, :bypasses, design, diagram, functions, traffic, calls)
    diagram.judges_by_name(design, functions[entry.0.source], functions[entry.0.target])
  }
}

proof fn unassigned_by_name(
  names: [Text],
  design: Design,
  diagram: Diagram,
  functions: [Function],
  traffic: [Traffic],
  calls: [Call],
) {
  require diagram.follows(design), accounts_for(design, functions, traffic, calls)
  require lists_unassigned(names, diagram, functions, traffic)

  claim are_unassigned(names, design, calls)

  each_call_is_merged(design, functions, traffic, calls)
  prove every merged in traffic {
    worst_verdict(diagram, functions, merged) == verdict_on(design, merged.route.named(functions))
  } by {
    charges_by_name(design, diagram, functions, merged)
  }

  prove every merged in traffic {
    every name: Text {
      if is_unjudged_for(design, merged.route.named(functions), name) { names.has(name) }
    }
  } by {
    prove name == functions[merged.route.target].name
      or not is_unjudged_for(design, merged.route.named(functions), name)
      or any id in merged.sources {
        id < functions.size and functions[id].name == name and functions[id].home is none
      }
  }
}

proof fn unseen_by_name(
  unseen: [Permission],
  design: Design,
  diagram: Diagram,
  functions: [Function],
  traffic: [Traffic],
  calls: [Call],
) {
  require diagram.follows(design), accounts_for(design, functions, traffic, calls)
  require every p: Permission {
    unseen.has(p)
      == (diagram.permissions.has(p)
        and p.effect is :allow
        and not is_used(p, diagram, functions, traffic))
  }

  claim are_unseen(unseen, design, calls)

  each_call_is_merged(design, functions, traffic, calls)

  prove every p: Permission {
    every merged in traffic {
      relies_on(design, merged.route.named(functions), p) == uses(p, diagram, functions, merged)
    }
  } by {
    uses_by_name(p, design, diagram, functions, merged)
  }
}

spec fn uses(p: Permission, diagram: Diagram, functions: [Function], merged: Traffic) -> Bool {
  any ends: (ComponentId, ComponentId) {
    decides_between(p, diagram, ends)
      and any source in merged.sources { joins(ends, functions, source, merged) }
  }
}

proof fn uses_by_name(
  p: Permission,
  design: Design,
  diagram: Diagram,
  functions: [Function],
  merged: Traffic,
) {
  require diagram.follows(design), every function in functions { function.follows(design) }
  require are_sources(merged.sources, design, functions, merged.route)

  claim relies_on(design, merged.route.named(functions), p) == uses(p, diagram, functions, merged)

  target = functions[merged.route.target]
  prove every id in merged.sources {
    if functions[id].home is some(from) and target.home is some(to) {
      joins((from, to), functions, id, merged)
          == (design.components[from].path != design.components[to].path)
        and decides_between(p, diagram, (from, to)) == decides(
          p,
          design.permissions,
          design.components[from].path,
          design.components[to].path,
        )
    }
  }
}

// Each call keeps its verdict if the unseen links are deleted.
pub proof fn no_verdict_changes(
  design: Design,
  after: Design,
  unseen: [Permission],
  calls: [Call],
) {
  require are_unseen(unseen, design, calls)
  require identical(after, Design { ..design, permissions: after.permissions })
  require every p: Permission {
    after.permissions.has(p) == (design.permissions.has(p) and not unseen.has(p))
  }

  claim every call in calls {
    verdict_on(after, route_of(after, call)) == verdict_on(design, route_of(design, call))
  }

  claim every verdict: Verdict {
    count_with(after, calls, verdict) == count_with(design, calls, verdict)
  }

  prove every call in calls {
    verdict_on(after, route_of(after, call)) == verdict_on(design, route_of(design, call))
  } by {
    route_keeps_verdict(design, after, route_of(design, call))
  }
}

proof fn route_keeps_verdict(design: Design, after: Design, route: NamedRoute) {
  require identical(after, Design { ..design, permissions: after.permissions })
  require every p in after.permissions { design.permissions.has(p) }
  require every p in design.permissions {
    after.permissions.has(p) or (p.effect is :allow and not relies_on(design, route, p))
  }

  claim verdict_on(after, route) == verdict_on(design, route)

  prove every source in sources(design, route) {
    judgment(after, source, route.target) == judgment(design, source, route.target)
  } by {
    if home(design, source) is some(from)
        and home(design, route.target) is some(to)
        and from != to {
      only_deciders_matter(design.permissions, after.permissions, from, to)
    }
  }
}
