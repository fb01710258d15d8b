// Defines the report, and assembles it from what the other modules find.

part proofs/report

import ./baseline { Baseline }
import ./design { Design, Permission }
import ./diagram { Diagram, Verdict }
import ./display { report_text }
import ./faults { Comparison, compare }
import ./functions { Function }
import ./lines {
  Line, Section, are_lines, count_listed, line_by_name, line_of, lines_in, names_by_name,
}
import ./links {
  Bypass, Link, bypasses, is_behind, is_under, links_with, lists_bypasses, lists_lines,
}
import ./meaning { count_with, named_in, verdict_on }
import ./moves { best_moves }
import ./promises {
  are_bypasses, belongs_in, belongs_under, is_line_for, is_true_against, is_true_of, lists_calls,
}
import ./recording { Recording, Traffic, accounts_for, each_call_is_merged }
import ./suggestions { Move, leaves_by_name, moves_by_name, suggest_moves }
import ./totals {
  Totals, charged_with, charges_by_name, count_verdicts, counts_by_name, worst_verdict,
}
import ./trees { Call, Times }
import ./unassigned { unassigned_by_name, unassigned_names }
import ./unseen { unseen_by_name, unseen_links, used_by_name, used_links }

pub data Report {
  // These add up to the number of recorded calls. `forbidden` is the violation count.
  totals: Totals,
  // The permitted calls and the forbidden ones, by pair of components, busiest first.
  confirmed: List<Link>,
  forbidden: List<Link>,
  // Those of the forbidden calls that went round an entry point, by component.
  bypasses: List<Bypass>,
  // The allows that no call relied on, and the spare ones. They can all be deleted together.
  unseen: List<Permission>,
  // Those of the unseen links that calls relied on, but that other permissions would stand in for.
  spare: List<Permission> = [],
  // The recorded functions that no rule matches, and the helpers that leave calls unassigned by
  // being a tree's root, in order of name.
  unassigned: List<Text>,
  // Each function's best move, if it helps, best first. They're alternatives, and don't add up.
  moves: List<Move>,
  // This is there if a baseline was given, and is all that a baseline changes.
  comparison: Comparison? = none,
}

Report is Shown {
  fn text(self) -> Text { report_text(self) }
}

pub fn report_on(diagram: Diagram, recorded: Recording, against: read Baseline?) -> Report {
  spec design = recorded.table.design
  spec calls = recorded.calls

  claim result.totals.sum() == recorded.total

  // As a `proved require`, this condition would be proved again by each program that imports us.
  claim if diagram.follows(design) { is_true_of(result, design, calls) }
  claim if diagram.follows(design) { is_true_against(result, against, design, calls) }

  functions = recorded.functions()
  traffic = recorded.traffic()
  permitted_lines = lines_in(:links(:permitted), diagram, functions, traffic)
  forbidden_lines = lines_in(:links(:forbidden), diagram, functions, traffic)
  bypass_lines = lines_in(:bypasses, diagram, functions, traffic)
  confirmed = links_with(:permitted, diagram, functions, permitted_lines)
  forbidden = links_with(:forbidden, diagram, functions, forbidden_lines)
  bypassed = bypasses(diagram, functions, bypass_lines)
  used = used_links(diagram, functions, traffic)
  unseen = unseen_links(diagram.coverage.permissions, used)
  unassigned = unassigned_names(diagram, functions, traffic)
  relocations = best_moves(diagram, functions, traffic)
  moves = suggest_moves(relocations, diagram, functions)
  comparison = against.map(accepted => compare(accepted, relocations, diagram, recorded, traffic))

  // Each finding was claimed of the package's tables, and these carry it over to names.
  proof if diagram.follows(design) {
    prove every verdict: Verdict {
      charged_with(diagram, functions, traffic, verdict) == count_with(design, calls, verdict)
    } by {
      counts_by_name(design, diagram, functions, traffic, calls, verdict)
    }

    links_by_name(
      confirmed, permitted_lines, :permitted, design, diagram, functions, traffic, calls,
    )
    links_by_name(
      forbidden, forbidden_lines, :forbidden, design, diagram, functions, traffic, calls,
    )
    bypasses_by_name(bypassed, bypass_lines, design, diagram, functions, traffic, calls)
    used_by_name(used, design, diagram, functions, traffic, calls)
    unseen_by_name(unseen, diagram.coverage.permissions, used, design, calls)
    unassigned_by_name(unassigned, design, diagram, functions, traffic, calls)
    moves_by_name(moves, design, diagram, functions, traffic, calls)
    if against is some(accepted) and comparison is some(compared) {
      leaves_by_name(
        moves, relocations, compared.new_after_move, accepted, design, diagram, functions, traffic,
        calls,
      )
    }
  }

  Report {
    totals: count_verdicts(diagram, functions, traffic),
    confirmed,
    forbidden,
    bypasses: bypassed,
    unseen: unseen.links,
    spare: unseen.spare,
    unassigned,
    moves,
    comparison,
  }
}
