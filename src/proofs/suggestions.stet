// Why each suggested move does what it states in the user's design.

part of suggestions

pub proof fn moves_by_name(
  moves: [Move],
  design: Design,
  diagram: Diagram,
  functions: [Function],
  traffic: [Traffic],
  calls: [Call],
) {
  require diagram.follows(design), accounts_for(design, functions, traffic, calls)
  require functions.all_distinct(function => function.name)
  require every move in moves { gains_as_stated(move, diagram, functions, traffic) }
  require misses_none(moves, diagram, functions, traffic)

  claim remove_as_stated(moves, design, calls)
  claim are_best(moves, design, calls)

  counts_by_name(design, diagram, functions, traffic, calls, :forbidden)
  prove every name: Text {
    every to, component in design.components {
      every after: Design {
        if home(design, name) is not none and is_moved(after, design, name, component.path) {
          removed(design, after, calls)
            == if functions.find_where(function => function.name == name) is some(id) {
              gain(diagram, functions, traffic, id, to)
            } else {
              0
            }
        }
      }
    }
  } by {
    // The moved table follows the moved design, so counting with it counts for that design.
    moving_follows(design, after, functions, name, to)
    recounts_by_name(
      design,
      after,
      diagram,
      functions,
      moved_by_name(functions, name, to),
      traffic,
      calls,
    )
  }
}

pub proof fn leaves_by_name(
  moves: [Move],
  relocations: [Relocation],
  stated: Map<Text, Int>,
  accepted: Baseline,
  design: Design,
  diagram: Diagram,
  functions: [Function],
  traffic: [Traffic],
  calls: [Call],
) {
  require diagram.follows(design), accounts_for(design, functions, traffic, calls)
  require functions.all_distinct(function => function.name)
  require are_best_moves(relocations, diagram, functions, traffic)
  require every move in moves {
    any relocation in relocations { is_named(move, relocation, diagram, functions) }
  }

  require states_each(stated, relocations, accepted, diagram, functions, traffic)

  claim leave_as_stated(moves, stated, accepted, design, calls)

  prove every move in relocations {
    every after: Design {
      if is_moved(after, design, functions[move.function].name, design.components[move.to].path) {
        count_new(after, accepted, calls)
          == new_in(accepted, diagram, moved(functions, move.function, move.to), traffic)
      }
    }
  } by {
    // The same traffic stands for the same calls in the moved design, so its new calls are those.
    placed = moved_by_name(functions, functions[move.function].name, move.to)
    moving_follows(design, after, functions, functions[move.function].name, move.to)
    recounts_by_name(design, after, diagram, functions, placed, traffic, calls)
    counts_new_by_name(accepted, after, diagram, placed, traffic, calls)
  }
}
