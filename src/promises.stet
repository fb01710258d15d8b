// What's proved of a report, in terms of the user's own design and calls. README.md has it in
// words.

import ./baseline { Baseline, Entry }
import ./design { Design, Permission }
import ./diagram { Verdict }
import ./faults { Stale }
import ./lines { Section }
import ./links { Bypass, Evidence, Link }
import ./meaning {
  NamedRoute, count_new, count_with, is_fault_in, is_new, goes_round, home, is_moved,
  is_unjudged_for, judgment, named_in, takes_a_link, is_spare, is_unused, role, route_of,
  verdict_on,
}
import ./report { Report }
import ./suggestions { Move }
import ./totals { Totals, total_of }
import ./trees { Call }

pub spec fn is_true_of(found: Report, design: Design, calls: [Call]) -> Bool {
  counts_each_call(found.totals, design, calls)
    and lists_calls(found.forbidden, :forbidden, design, calls)
    and lists_calls(found.confirmed, :permitted, design, calls)
    and are_bypasses(found.bypasses, design, calls)
    and are_unseen(found.unseen, found.spare, design, calls)
    and are_unassigned(found.unassigned, design, calls)
    and remove_as_stated(found.moves, design, calls)
    and are_best(found.moves, design, calls)
}

// Each call is in the total for its own verdict, and in no other.
spec fn counts_each_call(totals: Totals, design: Design, calls: [Call]) -> Bool {
  every verdict: Verdict {
    total_of(totals, verdict) == count_with(design, calls, verdict)
  }
}

// Each call with a verdict is listed under its own route, through however many helpers it went.
// Nothing else is listed, and the counts add up.
pub spec fn lists_calls(links: [Link], verdict: Verdict, design: Design, calls: [Call]) -> Bool {
  opaque

  links.sum(link => link.count) == count_with(design, calls, verdict)
    and every call in calls {
      verdict_on(design, route_of(design, call)) != verdict or any link in links {
        any seen in link.calls {
          is_line_for(seen, :links(verdict), design, route_of(design, call))
        }
      }
    }
    and every link in links {
      link.calls.size > 0
        and link.count == link.calls.sum(seen => seen.count)
        and every seen in link.calls { belongs_in(link, seen, verdict, design, calls) }
    }
}

pub spec fn belongs_in(
  link: Link,
  seen: Evidence,
  verdict: Verdict,
  design: Design,
  calls: [Call],
) -> Bool {
  is_recorded(seen, :links(verdict), design, calls)
    and judgment(design, seen.caller, seen.target) == verdict
    and home(design, seen.caller) == link.from
    and home(design, seen.target) == link.to
}

// Whether evidence shows a route's caller, first helper and target, under the right function.
pub spec fn is_line_for(
  seen: Evidence,
  section: Section,
  design: Design,
  route: NamedRoute,
) -> Bool {
  named_in(design, route, section) == seen.caller
    and (seen.dispatcher else seen.caller) == route.caller
    and seen.helper == route.helper
    and seen.target == route.target
}

// Evidence gives the number of all the calls that it's the line for. It names a dispatcher only if
// that's another function.
pub spec fn is_recorded(seen: Evidence, section: Section, design: Design, calls: [Call]) -> Bool {
  opaque

  seen.dispatcher != seen.caller
    and 0 < seen.count == calls.sum(call => {
      if is_line_for(seen, section, design, route_of(design, call)) { call.node.times } else { 0 }
    })
}

// Each call that goes round an entry point is listed, and each that's listed does go round those of
// the component that it's under, whose count is the sum of those listed.
pub spec fn are_bypasses(found: [Bypass], design: Design, calls: [Call]) -> Bool {
  opaque

  (every call in calls {
    named_in(design, route_of(design, call), :bypasses) is none or any bypass in found {
      any seen in bypass.calls { is_line_for(seen, :bypasses, design, route_of(design, call)) }
    }
  })
    and every bypass in found {
      bypass.calls.size > 0
        and bypass.count == bypass.calls.sum(seen => seen.count)
        and every seen in bypass.calls { belongs_under(bypass, seen, design, calls) }
    }
}

pub spec fn belongs_under(bypass: Bypass, seen: Evidence, design: Design, calls: [Call]) -> Bool {
  is_recorded(seen, :bypasses, design, calls) and any entered in design.components {
    entered.path == bypass.component
      and entered.entry_points == bypass.entry_points
      and goes_round(design, entered, seen.caller, seen.target)
  }
}

// The unseen links are the unused allows, and spare ones. They can all be deleted together, and a
// spare one is only left out if it couldn't be deleted along with them.
pub spec fn are_unseen(
  unseen: [Permission],
  spare: [Permission],
  design: Design,
  calls: [Call],
) -> Bool {
  opaque

  (every p: Permission {
    unseen.has(p) == (is_unused(design, calls, p) or spare.has(p))
  })
    and (every p in spare { is_spare(design, calls, p) })
    and not takes_a_link(design, calls, unseen)
    and every p in design.permissions {
      if is_spare(design, calls, p) { spare.has(p) or takes_a_link(design, calls, unseen + [p]) }
    }
}

// Each function that's the reason for an unassigned call is listed. Any other that's listed is one
// that no rule matches.
pub spec fn are_unassigned(names: [Text], design: Design, calls: [Call]) -> Bool {
  opaque

  (every call in calls {
    every name: Text {
      if is_unjudged_for(design, route_of(design, call), name) { names.has(name) }
    }
  })
    and every name in names {
      role(design, name) is none
        or any call in calls { is_unjudged_for(design, route_of(design, call), name) }
    }
}

// Each move is from the function's own component to a declared one. In any design that differs by
// just that move, the calls have exactly as many fewer violations as it says.
pub spec fn remove_as_stated(moves: [Move], design: Design, calls: [Call]) -> Bool {
  opaque

  every move in moves {
    move.removes > 0
      and home(design, move.function) == move.from
      and design.components.any(component => component.path == move.to)
      and every after: Design {
        if is_moved(after, design, move.function, move.to) {
          removed(design, after, calls) == move.removes
        }
      }
  }
}

// Whatever move of a function would help, one that's at least as good is suggested for it.
pub spec fn are_best(moves: [Move], design: Design, calls: [Call]) -> Bool {
  opaque

  every name: Text {
    every to in design.components {
      every after: Design {
        if home(design, name) is not none and is_moved(after, design, name, to.path) {
          removed(design, after, calls) <= 0 or any move in moves {
            move.function == name and move.removes >= removed(design, after, calls)
          }
        }
      }
    }
  }
}

pub spec fn removed(before: Design, after: Design, calls: [Call]) -> Int {
  count_with(before, calls, :forbidden) - count_with(after, calls, :forbidden)
}

// A baseline that's taken has an entry for everyone at fault for any call, and no others.
pub spec fn is_baseline_of(taken: Baseline, design: Design, calls: [Call]) -> Bool {
  every entry: Entry { taken.has(entry) == is_fault_in(design, calls, entry) }
}

// A report has a comparison just if it's against a baseline.
pub spec fn is_true_against(
  found: Report,
  against: read Baseline?,
  design: Design,
  calls: [Call],
) -> Bool {
  accepted = against else return found.comparison is none
  found.comparison is some(compared)
    and compared.new == count_new(design, accepted, calls)
    and compared.new + compared.known == count_with(design, calls, :forbidden)
    and lists_new_calls(compared.new_links, accepted, design, calls)
    and are_stale(compared.stale, accepted, design, calls)
    and leave_as_stated(found.moves, compared.new_after_move, accepted, design, calls)
}

// Each new call is listed under the first at fault who has no entry. Nothing else is listed, and
// the counts add up.
pub spec fn lists_new_calls(
  links: [Link],
  accepted: Baseline,
  design: Design,
  calls: [Call],
) -> Bool {
  opaque

  links.sum(link => link.count) == count_new(design, accepted, calls)
    and every call in calls {
      not is_new(design, accepted, route_of(design, call)) or any link in links {
        any seen in link.calls {
          is_line_for(seen, :new(accepted), design, route_of(design, call))
        }
      }
    }
    and every link in links {
      link.calls.size > 0
        and link.count == link.calls.sum(seen => seen.count)
        and every seen in link.calls { is_new_in(link, seen, accepted, design, calls) }
    }
}

pub spec fn is_new_in(
  link: Link,
  seen: Evidence,
  accepted: Baseline,
  design: Design,
  calls: [Call],
) -> Bool {
  is_recorded(seen, :new(accepted), design, calls)
    and home(design, seen.caller) == link.from
    and home(design, seen.target) == link.to
}

// These are just the entries that taking a baseline wouldn't give, each with the design's verdict.
pub spec fn are_stale(found: [Stale], accepted: Baseline, design: Design, calls: [Call]) -> Bool {
  opaque

  (every entry: Entry {
    (any stale in found { stale.entry == entry })
      == (accepted.has(entry) and not is_fault_in(design, calls, entry))
  }) and every stale in found { has_right_reason(stale, design) }
}

pub spec fn has_right_reason(stale: Stale, design: Design) -> Bool {
  verdict = judgment(design, stale.entry.function, stale.entry.target)
  match stale.reason {
    :not_seen => verdict is :forbidden
    :now_internal => verdict is :internal
    :now_permitted => verdict is :permitted
    :now_unassigned => verdict is :unassigned
  }
}

// In any design that differs by just one of the moves, exactly as many calls are new as it says.
pub spec fn leave_as_stated(
  moves: [Move],
  stated: Map<Text, Int>,
  accepted: Baseline,
  design: Design,
  calls: [Call],
) -> Bool {
  opaque

  every move in moves {
    stated.get(move.function) is some(left) and every after: Design {
      if is_moved(after, design, move.function, move.to) {
        count_new(after, accepted, calls) == left
      }
    }
  }
}
