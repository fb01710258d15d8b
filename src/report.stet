// What a check finds.

part proofs/report

import ./baseline { Baseline }
import ./design { Design, Permission }
import ./diagram { Diagram, Verdict }
import ./display { report_text }
import ./faults { Comparison, compare, counts_new_by_name, new_in, states_each }
import ./functions { ComponentId, Function, FunctionId, are_sources }
import ./lines {
  Line, Section, are_lines, count_listed, line_by_name, line_of, lines_in, names_by_name,
}
import ./links {
  Bypass, Link, bypasses, is_behind, is_under, links_with, lists_bypasses, lists_lines,
}
import ./meaning {
  NamedRoute, count_new, count_with, home, is_moved, is_new, is_unjudged_for, judgment, named_in,
  loses_link, takes_a_link, route_of, sources, verdict_on,
}
import ./moves {
  Relocation, are_best_moves, best_moves, gain, moved, moved_by_name, moving_follows,
  recounts_by_name,
}
import ./permissions { more_allow_more }
import ./promises {
  are_best, are_bypasses, are_exact, are_unassigned, are_unseen, belongs_in, belongs_under,
  is_line_for, is_true_against, is_true_of, leave_as_stated, lists_calls, removed,
}
import ./recording { Recording, Traffic, accounts_for, each_call_is_merged }
import ./totals {
  Totals, charge, charged_with, charges_by_name, count_verdicts, counts_by_name, worst_verdict,
}
import ./trees { Call, Times }
import ./unseen { unseen_by_name, unseen_links, used_by_name, used_links }

// Moving this one function would lower the violation count by `removes`, after allowing for any
// violations that the move would add.
pub data Move { function: Text, from: Text, to: Text, removes: Int }

pub data Report {
  // These add up to the number of recorded calls. `forbidden` is the violation count.
  totals: Totals,
  // The permitted calls and the forbidden ones, by pair of components, busiest first.
  confirmed: List<Link>,
  forbidden: List<Link>,
  // Those of the forbidden calls that went round an entry point, by component.
  bypasses: List<Bypass>,
  // The allows that no call relied on, and the spare ones. They can all be deleted together.
  unseen: List<Permission>,
  // Those of the unseen links that calls relied on, but that other permissions would stand in for.
  spare: List<Permission> = [],
  // The recorded functions that no rule matches, and the helpers that leave calls unassigned by
  // being a tree's root, in order of name.
  unassigned: List<Text>,
  // Each function's best move, if it helps, best first. They're alternatives, and don't add up.
  moves: List<Move>,
  // This is there if a baseline was given, and is all that a baseline changes.
  comparison: Comparison? = none,
}

Report is Shown {
  fn text(self) -> Text { report_text(self) }
}

pub fn report_on(diagram: Diagram, recorded: Recording, against: read Baseline?) -> Report {
  spec design = recorded.table.design
  spec calls = recorded.calls

  claim result.totals.sum() == recorded.total

  // As a `proved require`, this condition would be proved again by each program that imports us.
  claim if diagram.follows(design) { is_true_of(result, design, calls) }
  claim if diagram.follows(design) { is_true_against(result, against, design, calls) }

  functions = recorded.functions()
  traffic = recorded.traffic()
  permitted_lines = lines_in(:links(:permitted), diagram, functions, traffic)
  forbidden_lines = lines_in(:links(:forbidden), diagram, functions, traffic)
  bypass_lines = lines_in(:bypasses, diagram, functions, traffic)
  confirmed = links_with(:permitted, diagram, functions, permitted_lines)
  forbidden = links_with(:forbidden, diagram, functions, forbidden_lines)
  bypassed = bypasses(diagram, functions, bypass_lines)
  used = used_links(diagram, functions, traffic)
  unseen = unseen_links(diagram.coverage.permissions, used)
  unassigned = unassigned_names(diagram, functions, traffic)
  relocations = best_moves(diagram, functions, traffic)
  moves = suggest_moves(relocations, diagram, functions)
  comparison = against.map(accepted => compare(accepted, relocations, diagram, recorded, traffic))

  // Each finding was claimed of the package's tables, and these carry it over to names.
  proof if diagram.follows(design) {
    prove every verdict: Verdict {
      charged_with(diagram, functions, traffic, verdict) == count_with(design, calls, verdict)
    } by {
      counts_by_name(design, diagram, functions, traffic, calls, verdict)
    }

    links_by_name(
      confirmed, permitted_lines, :permitted, design, diagram, functions, traffic, calls,
    )
    links_by_name(
      forbidden, forbidden_lines, :forbidden, design, diagram, functions, traffic, calls,
    )
    bypasses_by_name(bypassed, bypass_lines, design, diagram, functions, traffic, calls)
    used_by_name(used, design, diagram, functions, traffic, calls)
    unseen_by_name(unseen, diagram.coverage.permissions, used, design, calls)
    unassigned_by_name(unassigned, design, diagram, functions, traffic, calls)
    moves_by_name(moves, design, diagram, functions, traffic, calls)
    if against is some(accepted) and comparison is some(compared) {
      leaves_by_name(
        moves, relocations, compared.new_after_move, accepted, design, diagram, functions, traffic,
        calls,
      )
    }
  }

  Report {
    totals: count_verdicts(diagram, functions, traffic),
    confirmed,
    forbidden,
    bypasses: bypassed,
    unseen: unseen.links,
    spare: unseen.spare,
    unassigned,
    moves,
    comparison,
  }
}

fn unassigned_names(diagram: Diagram, functions: [Function], traffic: [Traffic]) -> List<Text> {
  claim lists_unassigned(result, diagram, functions, traffic)

  answering = unjudged_sources(diagram, functions, traffic)
  var names = List<Text>()
  for id, function in functions {
    invariant every name: Text {
      names.has(name) == any done in 0..id {
        functions[done].name == name and is_listed(done, diagram, functions, traffic)
      }
    }

    // A helper only answers for a call if it's the root of that call's tree.
    if function.home is none and (not function.is_helper or answering.has(id)) {
      names.push(function.name)
    }
  }

  names.sorted()
}

// Returns the functions that answer for an unassigned call.
fn unjudged_sources(
  diagram: Diagram,
  functions: [Function],
  traffic: [Traffic],
) -> Set<FunctionId> {
  claim every id: FunctionId {
    result.has(id) == answers_unjudged(id, diagram, functions, traffic)
  }

  var found = Set<FunctionId>()
  for calls in traffic {
    if charge(diagram, functions, calls).verdict is :unassigned { found.extend(calls.sources) }
  }

  found
}

fn suggest_moves(relocations: [Relocation], diagram: Diagram, functions: [Function]) -> List<Move> {
  claim every traffic: List<Traffic> {
    if are_best_moves(relocations, diagram, functions, traffic) {
      misses_none(result, diagram, functions, traffic)
        and every move in result { is_exact(move, diagram, functions, traffic) }
    }
  }

  claim every move in result {
    any relocation in relocations { is_named(move, relocation, diagram, functions) }
  }

  var suggested = relocations.map(move => Move {
    function: functions[move.function].name,
    from: diagram.components[move.from].path,
    to: diagram.components[move.to].path,
    removes: move.removes,
  })

  suggested.sort_by(move => (-move.removes, move.function[..]))
  suggested
}

spec fn answers_unjudged(
  id: FunctionId,
  diagram: Diagram,
  functions: [Function],
  traffic: [Traffic],
) -> Bool {
  any calls in traffic {
    worst_verdict(diagram, functions, calls) is :unassigned and calls.sources.has(id)
  }
}

spec fn is_listed(
  id: FunctionId,
  diagram: Diagram,
  functions: [Function],
  traffic: [Traffic],
) -> Bool {
  function = functions.get(id) else return false
  function.home is none
    and (not function.is_helper or answers_unjudged(id, diagram, functions, traffic))
}

spec fn lists_unassigned(
  names: [Text],
  diagram: Diagram,
  functions: [Function],
  traffic: [Traffic],
) -> Bool {
  every name: Text {
    names.has(name) == any id, function in functions {
      function.name == name and is_listed(id, diagram, functions, traffic)
    }
  }
}

spec fn is_named(
  move: Move,
  relocation: Relocation,
  diagram: Diagram,
  functions: [Function],
) -> Bool {
  functions.get(relocation.function)?.name == move.function
    and diagram.components.get(relocation.to)?.path == move.to
}

// Moving the function that's named to the component that's named removes what the move says.
spec fn is_exact(move: Move, diagram: Diagram, functions: [Function], traffic: [Traffic]) -> Bool {
  opaque

  any id, function in functions {
    function.name == move.function
      and function.home is some(from)
      and diagram.components.get(from)?.path == move.from
      and any to, component in diagram.components {
        component.path == move.to and 0 < move.removes == gain(diagram, functions, traffic, id, to)
      }
  }
}

spec fn misses_none(
  moves: [Move],
  diagram: Diagram,
  functions: [Function],
  traffic: [Traffic],
) -> Bool {
  opaque

  every id, function in functions {
    every to in 0..diagram.components.size {
      gain(diagram, functions, traffic, id, to) <= 0 or any move in moves {
        move.function == function.name and move.removes >= gain(diagram, functions, traffic, id, to)
      }
    }
  }
}
