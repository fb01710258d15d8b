// Why what's found in the package's tables is true of the user's design and calls.

part of report

proof fn moves_by_name(
  moves: [Move],
  design: Design,
  diagram: Diagram,
  functions: [Function],
  traffic: [Traffic],
  calls: [Call],
) {
  require diagram.follows(design), accounts_for(design, functions, traffic, calls)
  require functions.all_distinct(function => function.name)
  require every move in moves { is_exact(move, diagram, functions, traffic) }
  require misses_none(moves, diagram, functions, traffic)

  claim are_exact(moves, design, calls)
  claim are_best(moves, design, calls)

  counts_by_name(design, diagram, functions, traffic, calls, :forbidden)
  prove every name: Text {
    every to, component in design.components {
      every after: Design {
        if home(design, name) is not none and is_moved(after, design, name, component.path) {
          removed(design, after, calls)
            == if functions.find_where(function => function.name == name) is some(id) {
              gain(diagram, functions, traffic, id, to)
            } else {
              0
            }
        }
      }
    }
  } by {
    moving_follows(design, after, functions, name, to)
    recounts_by_name(
      design,
      after,
      diagram,
      functions,
      moved_by_name(functions, name, to),
      traffic,
      calls,
    )
  }
}

proof fn links_by_name(
  links: [Link],
  verdict: Verdict,
  design: Design,
  diagram: Diagram,
  functions: [Function],
  traffic: [Traffic],
  calls: [Call],
) {
  require diagram.follows(design), accounts_for(design, functions, traffic, calls)
  require lists_traffic(links, verdict, diagram, functions, traffic)

  claim lists_calls(links, verdict, design, calls)

  counts_by_name(design, diagram, functions, traffic, calls, verdict)
  each_call_is_merged(design, functions, traffic, calls)
  prove every merged in traffic {
    worst_verdict(diagram, functions, merged) == verdict_on(design, merged.route.named(functions))
  } by {
    charges_by_name(design, diagram, functions, merged)
  }

  prove every link in links {
    every seen in link.calls {
      every merged in traffic {
        if is_under(link, seen, verdict, diagram, functions, merged) {
          route_shown(seen) == merged.route.named(functions)
            and belongs_in(link, seen, verdict, design, calls)
        }
      }
    }
  } by {
    prove every id in merged.sources {
      diagram.verdict(functions[id], functions[merged.route.target])
        == judgment(design, functions[id].name, functions[merged.route.target].name)
    } by {
      diagram.judges_by_name(design, functions[id], functions[merged.route.target])
    }
  }
}
