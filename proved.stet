// The rules that take two checks to state, each as a user would try it.

import ./archcheck { CallTree, Design, check }

// Taking a suggested move, and checking the same trees again, removes exactly what it states.
pub proof fn a_move_removes_what_it_states(design: Design, trees: [CallTree], at: Size) {
  claim if check(design, trees) returns before {
    if before.moves.get(at) is some(move) and not move.function.has('?') {
      if check(design.with_function_in(move.function, move.to), trees) returns after {
        after.totals.forbidden == before.totals.forbidden - move.removes
      }
    }
  }
}
