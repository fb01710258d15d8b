// Puts the moves that src/moves.stet finds in terms of names, as the report suggests them.

part proofs/suggestions

import ./baseline { Baseline }
import ./design { Design }
import ./diagram { Diagram }
import ./faults { counts_new_by_name, new_in, states_each }
import ./functions { Function }
import ./meaning { count_new, home, is_moved }
import ./moves {
  Relocation, are_best_moves, gain, moved, moved_by_name, moving_follows, recounts_by_name,
}
import ./promises { are_best, leave_as_stated, remove_as_stated, removed }
import ./recording { Traffic, accounts_for }
import ./totals { counts_by_name }
import ./trees { Call }

// Moving this one function would lower the violation count by `removes`, after allowing for any
// violations that the move would add.
pub data Move { function: Text, from: Text, to: Text, removes: Int }

// The best comes first.
pub fn suggest_moves(
  relocations: [Relocation],
  diagram: Diagram,
  functions: [Function],
) -> List<Move> {
  claim every traffic: List<Traffic> {
    if are_best_moves(relocations, diagram, functions, traffic) {
      misses_none(result, diagram, functions, traffic)
        and every move in result { gains_as_stated(move, diagram, functions, traffic) }
    }
  }

  claim every move in result {
    any relocation in relocations { is_named(move, relocation, diagram, functions) }
  }

  var suggested = relocations.map(move => Move {
    function: functions[move.function].name,
    from: diagram.components[move.from].path,
    to: diagram.components[move.to].path,
    removes: move.removes,
  })

  suggested.sort_by(move => (-move.removes, move.function[..]))
  suggested
}

// The rest of this file is the terms of the claims above.

pub spec fn is_named(
  move: Move,
  relocation: Relocation,
  diagram: Diagram,
  functions: [Function],
) -> Bool {
  functions.get(relocation.function)?.name == move.function
    and diagram.components.get(relocation.to)?.path == move.to
}

// Moving the function that's named to the component that's named removes what the move says.
pub spec fn gains_as_stated(
  move: Move,
  diagram: Diagram,
  functions: [Function],
  traffic: [Traffic],
) -> Bool {
  opaque

  any id, function in functions {
    function.name == move.function
      and function.home is some(from)
      and diagram.components.get(from)?.path == move.from
      and any to, component in diagram.components {
        component.path == move.to and 0 < move.removes == gain(diagram, functions, traffic, id, to)
      }
  }
}

pub spec fn misses_none(
  moves: [Move],
  diagram: Diagram,
  functions: [Function],
  traffic: [Traffic],
) -> Bool {
  opaque

  every id, function in functions {
    every to in 0..diagram.components.size {
      gain(diagram, functions, traffic, id, to) <= 0 or any move in moves {
        move.function == function.name and move.removes >= gain(diagram, functions, traffic, id, to)
      }
    }
  }
}
