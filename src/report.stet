// What a check finds.

part proofs/report

import ./design { Design, Permission }
import ./diagram { Diagram, Verdict }
import ./display { report_text }
import ./functions { ComponentId, Function, are_sources }
import ./links {
  Bypass, Evidence, Link, bypasses, decides_between, is_behind, is_bypass, is_under, lists_bypasses,
  is_used, joins, links_with, lists_traffic, route_shown, unseen_links,
}
import ./meaning {
  count_on, count_with, home, is_moved, NamedRoute, goes_round, judgment, relies_on, route_of,
  sources, verdict_on,
}
import ./moves { best_moves, gain, moved_by_name, moving_follows, recounts_by_name }
import ./permissions { decides, only_deciders_matter }
import ./recording { Recording, Traffic, accounts_for, each_call_is_merged }
import ./totals {
  Totals, charged_with, charges_by_name, count_verdicts, counts_by_name, total_of, violations,
  worst_verdict,
}
import ./trees { Call }

// Moving this one function would lower the violation count by `removes`, after allowing for any
// violations that the move would add.
pub data Move { function: Text, from: Text, to: Text, removes: Int }

pub data Report {
  // These add up to the number of recorded calls. `forbidden` is the violation count.
  totals: Totals,
  // The permitted calls and the forbidden ones, by pair of components, busiest first.
  confirmed: List<Link>,
  forbidden: List<Link>,
  // Those of the forbidden calls that went round an entry point, by component.
  bypasses: List<Bypass>,
  // The links that were allowed and never used.
  unseen: List<Permission>,
  // The recorded functions that no rule matches, in order of name.
  unassigned: List<Text>,
  // Each function's best move, if it helps, best first. They're alternatives, and don't add up.
  moves: List<Move>,
}

Report is Shown {
  fn text(self) -> Text { report_text(self) }
}

// All that's proved of a report, in terms of the user's own design and calls.
pub spec fn is_true_of(found: Report, design: Design, calls: [Call]) -> Bool {
  counts_each_call(found.totals, design, calls)
    and lists_calls(found.forbidden, :forbidden, design, calls)
    and lists_calls(found.confirmed, :permitted, design, calls)
    and are_bypasses(found.bypasses, design, calls)
    and are_unseen(found.unseen, design, calls)
    and are_exact(found.moves, design, calls)
    and are_best(found.moves, design, calls)
}

// Each call is in the total for its own verdict, and in no other.
spec fn counts_each_call(totals: Totals, design: Design, calls: [Call]) -> Bool {
  every verdict: Verdict {
    total_of(totals, verdict) == count_with(design, calls, verdict)
  }
}

// Each call with a verdict is listed under its own route, through however many helpers it went.
// Nothing else is listed, and the counts add up.
pub spec fn lists_calls(links: [Link], verdict: Verdict, design: Design, calls: [Call]) -> Bool {
  opaque

  links.sum(link => link.count) == count_with(design, calls, verdict)
    and every call in calls {
      verdict_on(design, route_of(design, call)) != verdict or any link in links {
        any seen in link.calls { route_shown(seen) == route_of(design, call) }
      }
    }
    and every link in links {
      link.calls.size > 0
        and link.count == link.calls.sum(seen => seen.count)
        and every seen in link.calls { belongs_in(link, seen, verdict, design, calls) }
    }
}

spec fn belongs_in(
  link: Link,
  seen: Evidence,
  verdict: Verdict,
  design: Design,
  calls: [Call],
) -> Bool {
  is_recorded(seen, design, calls)
    and verdict_on(design, route_shown(seen)) == verdict
    and judgment(design, seen.caller, seen.target) == verdict
    and home(design, seen.caller) == link.from
    and home(design, seen.target) == link.to
}

// Evidence gives the number of calls on its route, and names someone who answers for them.
spec fn is_recorded(seen: Evidence, design: Design, calls: [Call]) -> Bool {
  route = route_shown(seen)
  0 < seen.count == count_on(design, calls, route)
    and sources(design, route.caller, route.target).has(seen.caller)
}

// Each call that goes round an entry point is listed, and each that's listed does go round those of
// the component that it's under.
spec fn are_bypasses(found: [Bypass], design: Design, calls: [Call]) -> Bool {
  opaque

  (every call in calls {
    not is_bypassing(design, route_of(design, call)) or any bypass in found {
      any seen in bypass.calls { route_shown(seen) == route_of(design, call) }
    }
  })
    and every bypass in found {
      every seen in bypass.calls { belongs_under(bypass, seen, design, calls) }
    }
}

spec fn is_bypassing(design: Design, route: NamedRoute) -> Bool {
  any source in sources(design, route.caller, route.target) {
    any entered in design.components { goes_round(design, entered, source, route.target) }
  }
}

spec fn belongs_under(bypass: Bypass, seen: Evidence, design: Design, calls: [Call]) -> Bool {
  is_recorded(seen, design, calls) and any entered in design.components {
    entered.path == bypass.component and goes_round(design, entered, seen.caller, seen.target)
  }
}

// These are just the allowing permissions that no call relies on.
pub spec fn are_unseen(unseen: [Permission], design: Design, calls: [Call]) -> Bool {
  opaque

  every p: Permission {
    unseen.has(p)
      == (design.permissions.has(p)
        and p.effect is :allow
        and every call in calls { not relies_on(design, route_of(design, call), p) })
  }
}

// Each move is from the function's own component to a declared one. In any design that differs by
// just that move, the calls have exactly as many fewer violations as it says.
spec fn are_exact(moves: [Move], design: Design, calls: [Call]) -> Bool {
  opaque

  every move in moves {
    move.removes > 0
      and home(design, move.function) == move.from
      and design.components.any(component => component.path == move.to)
      and every after: Design {
        if is_moved(after, design, move.function, move.to) {
          removed(design, after, calls) == move.removes
        }
      }
  }
}

// Whatever move of a function would help, one that's at least as good is suggested for it.
spec fn are_best(moves: [Move], design: Design, calls: [Call]) -> Bool {
  opaque

  every name: Text {
    every to in design.components {
      every after: Design {
        if home(design, name) is not none and is_moved(after, design, name, to.path) {
          removed(design, after, calls) <= 0 or any move in moves {
            move.function == name and move.removes >= removed(design, after, calls)
          }
        }
      }
    }
  }
}

spec fn removed(before: Design, after: Design, calls: [Call]) -> Int {
  count_with(before, calls, :forbidden) - count_with(after, calls, :forbidden)
}

pub fn report_on(diagram: Diagram, recorded: Recording) -> Report {
  spec design = recorded.table.design
  spec calls = recorded.calls
  proved require diagram.follows(design)

  claim result.totals.sum() == recorded.total
  claim is_true_of(result, design, calls)

  functions = recorded.functions()
  traffic = recorded.traffic()
  prove every verdict: Verdict {
    charged_with(diagram, functions, traffic, verdict) == count_with(design, calls, verdict)
  } by {
    counts_by_name(design, diagram, functions, traffic, calls, verdict)
  }

  confirmed = links_with(:permitted, diagram, functions, traffic)
  proof links_by_name(confirmed, :permitted, design, diagram, functions, traffic, calls)
  forbidden = links_with(:forbidden, diagram, functions, traffic)
  proof links_by_name(forbidden, :forbidden, design, diagram, functions, traffic, calls)
  bypassed = bypasses(diagram, functions, traffic)
  proof bypasses_by_name(bypassed, design, diagram, functions, traffic, calls)
  unseen = unseen_links(diagram, functions, traffic)
  proof unseen_by_name(unseen, design, diagram, functions, traffic, calls)
  moves = suggest_moves(diagram, functions, traffic)
  proof moves_by_name(moves, design, diagram, functions, traffic, calls)
  unassigned = functions.filter(function => function.home is none and not function.is_helper)
  Report {
    totals: count_verdicts(diagram, functions, traffic),
    confirmed,
    forbidden,
    bypasses: bypassed,
    unseen,
    unassigned: unassigned.map(function => function.name).sorted(),
    moves,
  }
}

fn suggest_moves(diagram: Diagram, functions: [Function], traffic: [Traffic]) -> List<Move> {
  claim every move in result { is_exact(move, diagram, functions, traffic) }
  claim misses_none(result, diagram, functions, traffic)

  var suggested = best_moves(diagram, functions, traffic).map(move => Move {
    function: functions[move.function].name,
    from: diagram.components[move.from].path,
    to: diagram.components[move.to].path,
    removes: move.removes,
  })

  suggested.sort_by(move => (-move.removes, move.function[..]))
  suggested
}

// Moving the function that's named to the component that's named removes what the move says.
spec fn is_exact(move: Move, diagram: Diagram, functions: [Function], traffic: [Traffic]) -> Bool {
  opaque

  any id, function in functions {
    function.name == move.function
      and function.home is some(from)
      and diagram.components.get(from)?.path == move.from
      and any to, component in diagram.components {
        component.path == move.to and 0 < move.removes == gain(diagram, functions, traffic, id, to)
      }
  }
}

spec fn misses_none(
  moves: [Move],
  diagram: Diagram,
  functions: [Function],
  traffic: [Traffic],
) -> Bool {
  opaque

  every id, function in functions {
    every to in 0..diagram.components.size {
      gain(diagram, functions, traffic, id, to) <= 0 or any move in moves {
        move.function == function.name and move.removes >= gain(diagram, functions, traffic, id, to)
      }
    }
  }
}
