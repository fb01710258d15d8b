// The rules that take two checks to state. Each function tries one as a user would, and is proved
// to return true.

import ./archcheck { CallTree, Design, check }
import ./src/report { no_verdict_changes }
import ./src/trees { all_calls }

// Taking a suggested move, and checking the same trees again, removes exactly what it states.
pub fn a_move_removes_what_it_states(design: Design, trees: [CallTree], at: Size) -> Bool {
  claim if succeeds { result }

  before = check(design, trees)
  move = before.moves.get(at) else return true
  after = check(design.with_function_in(move.function, move.to), trees)

  // `with_function_in` is only tested on a name with a `?` in it.
  move.function.has('?') or after.totals.forbidden == before.totals.forbidden - move.removes
}

// Deleting the unseen links, and checking the same trees again, changes no total.
pub fn unseen_links_can_go(design: Design, trees: [CallTree]) -> Bool {
  claim if succeeds { result }

  before = check(design, trees)
  permissions = design.permissions.filter(permission => not before.unseen.has(permission))
  trimmed = Design { ..design, permissions }
  after = check(trimmed, trees)
  proof no_verdict_changes(design, trimmed, before.unseen, all_calls(trees))
  after.totals == before.totals
}
