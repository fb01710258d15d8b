// Why what's found in the package's tables is true of the user's design and calls.

part of report

proof fn moves_by_name(
  moves: [Move],
  design: Design,
  diagram: Diagram,
  functions: [Function],
  traffic: [Traffic],
  calls: [Call],
) {
  require diagram.follows(design), accounts_for(design, functions, traffic, calls)
  require functions.all_distinct(function => function.name)
  require every move in moves { is_exact(move, diagram, functions, traffic) }
  require misses_none(moves, diagram, functions, traffic)

  claim are_exact(moves, design, calls)
  claim are_best(moves, design, calls)

  counts_by_name(design, diagram, functions, traffic, calls, :forbidden)
  prove every name: Text {
    every to, component in design.components {
      every after: Design {
        if home(design, name) is not none and is_moved(after, design, name, component.path) {
          removed(design, after, calls)
            == if functions.find_where(function => function.name == name) is some(id) {
              gain(diagram, functions, traffic, id, to)
            } else {
              0
            }
        }
      }
    }
  } by {
    moving_follows(design, after, functions, name, to)
    recounts_by_name(
      design,
      after,
      diagram,
      functions,
      moved_by_name(functions, name, to),
      traffic,
      calls,
    )
  }
}
