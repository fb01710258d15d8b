// The harms that must never happen, each put to the real `check` as a user would see it.

import ./archcheck {
  Baseline, CallTree, Callback, Design, Entry, Evidence, Report, check, take_baseline,
}
import ./src/meaning {
  callbacks_to, caller_at, count_new, count_with, home, is_allowed, is_fault_in, is_helper, is_new,
  is_unjudged_for, judgment, matches, named_in, route_of, sources, verdict_on,
}
import ./src/permissions { is_within }
import ./src/promises { is_line_for, is_recorded }
import ./src/trees { Call, all_calls }
import ./src/unseen { same_verdicts_and_new_calls }

// Take any call with only helpers between it and some function above it. If that function may not
// call the target, and it isn't a callback, the report names the two of them.
pub proof fn no_helper_hides_a_link(design: Design, trees: [CallTree], index: Size, at: Size) {
  spec calls = all_calls(trees)

  require index < calls.size, at < calls[index].stack.size

  spec stack = calls[index].stack
  spec caller = stack[at].function
  spec target = calls[index].node.function

  require every node in stack[at + 1..] { is_helper(design, node.function) }
  require judgment(design, caller, target) is :forbidden
  require every callback in design.callbacks {
    not (matches(callback.pattern, target) and matches(callback.called_by, caller))
  }

  claim if check(design, trees) returns report {
    report.totals.forbidden > 0 and any link in report.forbidden {
      any seen in link.calls { seen.caller == caller and seen.target == target }
    }
  }

  route = route_of(design, calls[index])
  prove not is_helper(design, caller)
  prove caller_at(design, calls[index]) == at
  prove route.caller == caller and route.target == target
  prove sources(design, route).first() == caller
  prove verdict_on(design, route) is :forbidden
  prove named_in(design, route, :links(:forbidden)) == caller
}

// Take any call with only helpers between it and some function above it, which may be a helper too.
// If someone who may not call the target registered it with that function, the call is reported.
pub proof fn no_helper_hides_a_registrant(
  design: Design,
  trees: [CallTree],
  index: Size,
  at: Size,
  callback: Callback,
) {
  spec calls = all_calls(trees)

  require index < calls.size, at < calls[index].stack.size

  spec stack = calls[index].stack
  spec target = calls[index].node.function

  require every node in stack[at + 1..] { is_helper(design, node.function) }
  require design.callbacks.has(callback)
  require matches(callback.pattern, target), matches(callback.called_by, stack[at].function)
  require judgment(design, callback.registered_by, target) is :forbidden

  claim if check(design, trees) returns report {
    report.totals.forbidden >= calls[index].node.times and any link in report.forbidden {
      any seen in link.calls {
        seen.target == target and seen.count >= calls[index].node.times
      }
    }
  }

  registrant_answers(design, calls[index], at, callback)
  forbidden_call_is_reported(design, trees, index)
}

proof fn registrant_answers(design: Design, call: Call, at: Size, callback: Callback) {
  require at < call.stack.size, matches(callback.called_by, call.stack[at].function)
  require every node in call.stack[at + 1..] { is_helper(design, node.function) }
  require callbacks_to(design, call.node.function).has(callback)

  claim sources(design, route_of(design, call)).has(callback.registered_by)

  route = route_of(design, call)
  fired = callbacks_to(design, route.target).filter(
    other => matches(other.called_by, route.caller) or route.helper_registrations.has(other)
  )
  prove fired.has(callback)
  prove fired.map(other => other.registered_by).has(callback.registered_by)
}

proof fn forbidden_call_is_reported(design: Design, trees: [CallTree], index: Size) {
  spec calls = all_calls(trees)

  require index < calls.size, verdict_on(design, route_of(design, calls[index])) is :forbidden

  spec node = calls[index].node

  claim if check(design, trees) returns report {
    report.totals.forbidden >= node.times and any link in report.forbidden {
      any seen in link.calls { seen.target == node.function and seen.count >= node.times }
    }
  }

  route = route_of(design, calls[index])
  prove route.target == node.function
  prove count_with(design, calls, :forbidden) >= node.times
  prove every seen: Evidence {
    if is_recorded(seen, :links(:forbidden), design, calls)
        and is_line_for(seen, :links(:forbidden), design, route) {
      seen.count >= node.times
    }
  }
}

// If any call went unjudged, the report names a function that the user could assign.
pub proof fn no_call_is_unjudged_silently(design: Design, trees: [CallTree]) {
  claim if check(design, trees) returns report {
    report.totals.unassigned == 0 or any name in report.unassigned { home(design, name) is none }
  }

  calls = all_calls(trees)
  if calls.first_where(call => verdict_on(design, route_of(design, call)) is :unassigned)
      is some(call) {
    route = route_of(design, call)
    prove is_unjudged_for(design, route, route.target)
      or any source in sources(design, route) { is_unjudged_for(design, route, source) }
  } else {
    prove count_with(design, calls, :unassigned) == 0
  }
}

// Each call of a confirmed link is permitted, and is between that link's components.
proof fn confirmed_calls_are_permitted(design: Design, trees: [CallTree]) {
  claim if check(design, trees) returns report {
    every link in report.confirmed {
      link.calls.size > 0 and every seen in link.calls {
        judgment(design, seen.caller, seen.target) is :permitted
          and home(design, seen.caller) == link.from
          and home(design, seen.target) == link.to
      }
    }
  }
}

// No link is confirmed unless an `allow` covers it, or if that very link is denied.
pub proof fn no_link_is_confirmed_unasked(design: Design, trees: [CallTree]) {
  claim if check(design, trees) returns report {
    every link in report.confirmed {
      (any p in design.permissions {
        p.effect is :allow and is_within(link.from, p.from) and is_within(link.to, p.to)
      })
        and every p in design.permissions {
          not (p.effect is :deny and p.from == link.from and p.to == link.to)
        }
    }
  }

  confirmed_calls_are_permitted(design, trees)  // This keeps the search short.
}

// A confirmed call that enters a component with entry points is to a function that one matches.
pub proof fn no_confirmed_call_goes_round(design: Design, trees: [CallTree]) {
  claim if check(design, trees) returns report {
    every link in report.confirmed {
      every entered in design.components {
        if is_within(link.to, entered.path) and not is_within(link.from, entered.path) {
          entered.entry_points.size == 0 or every seen in link.calls {
            any pattern in entered.entry_points { matches(pattern, seen.target) }
          }
        }
      }
    }
  }

  confirmed_calls_are_permitted(design, trees)  // This keeps the search short.
}

// Taking a suggested move, and checking the same trees again, removes exactly what it states.
pub fn a_move_removes_what_it_states(design: Design, trees: [CallTree], at: Size) -> Bool {
  claim if succeeds { result }

  before = check(design, trees)
  move = before.moves.get(at) else return true
  after = check(design.with_function_in(move.function, move.to), trees)
  after.totals.forbidden == before.totals.forbidden - move.removes
}

// Deleting the unseen links, and checking the same trees against any baseline again, changes no
// total, and nor does it change how many calls are new.
pub fn unseen_links_can_go(design: Design, trees: [CallTree], accepted: Baseline) -> Bool {
  claim if succeeds { result }

  before = check(design, trees, accepted)
  permissions = design.permissions.filter(permission => not before.unseen.has(permission))
  trimmed = Design { ..design, permissions }
  after = check(trimmed, trees, accepted)
  proof same_verdicts_and_new_calls(design, trimmed, before.unseen, all_calls(trees), accepted)
  after.totals == before.totals and after.comparison?.new == before.comparison?.new
}

// Deleting them takes no allowed link from anyone who answers for a call, even a forbidden one, and
// the very same calls are new.
pub proof fn unseen_links_take_no_link(
  design: Design,
  trimmed: Design,
  trees: [CallTree],
  accepted: Baseline,
) {
  require identical(trimmed, Design { ..design, permissions: trimmed.permissions })

  claim if check(design, trees) returns report {
    if trimmed.permissions == design.permissions.filter(p => not report.unseen.has(p)) {
      every call in all_calls(trees) {
        route = route_of(design, call)
        is_new(trimmed, accepted, route_of(trimmed, call)) == is_new(design, accepted, route)
          and every source in sources(design, route) {
            if home(design, source) is some(from) and home(design, route.target) is some(to) {
              from == to
                or not is_allowed(design.permissions, from, to)
                or is_allowed(trimmed.permissions, from, to)
            }
          }
      }
    }
  }

  if check(design, trees) returns report {
    if trimmed.permissions == design.permissions.filter(p => not report.unseen.has(p)) {
      same_verdicts_and_new_calls(design, trimmed, report.unseen, all_calls(trees), accepted)
    }
  }
}

// Take any call with only helpers between it and some function above it. If that function may not
// call the target, it isn't a callback, and the baseline doesn't have the two of them, the call is
// among the new ones, whatever else the baseline has.
pub proof fn no_baseline_hides_a_link(
  design: Design,
  trees: [CallTree],
  accepted: Baseline,
  index: Size,
  at: Size,
) {
  spec calls = all_calls(trees)

  require index < calls.size, at < calls[index].stack.size

  spec stack = calls[index].stack
  spec caller = stack[at].function
  spec target = calls[index].node.function

  require every node in stack[at + 1..] { is_helper(design, node.function) }
  require judgment(design, caller, target) is :forbidden
  require every callback in design.callbacks {
    not (matches(callback.pattern, target) and matches(callback.called_by, caller))
  }

  require not accepted.has(Entry { function: caller, target })

  claim if check(design, trees, accepted) returns report {
    report.comparison is some(compared) and compared.new >= calls[index].node.times
  }

  route = route_of(design, calls[index])
  prove not is_helper(design, caller)
  prove caller_at(design, calls[index]) == at
  prove route.caller == caller and route.target == target
  prove sources(design, route).first() == caller
  prove is_new(design, accepted, route)
  prove count_new(design, accepted, calls) >= calls[index].node.times
}

// Nor does an entry for the caller, or for another registrant, cover for a registrant without one.
pub proof fn no_baseline_hides_a_registrant(
  design: Design,
  trees: [CallTree],
  accepted: Baseline,
  index: Size,
  at: Size,
  callback: Callback,
) {
  spec calls = all_calls(trees)

  require index < calls.size, at < calls[index].stack.size

  spec stack = calls[index].stack
  spec target = calls[index].node.function

  require every node in stack[at + 1..] { is_helper(design, node.function) }
  require design.callbacks.has(callback)
  require matches(callback.pattern, target), matches(callback.called_by, stack[at].function)
  require judgment(design, callback.registered_by, target) is :forbidden
  require not accepted.has(Entry { function: callback.registered_by, target })

  claim if check(design, trees, accepted) returns report {
    report.comparison is some(compared) and compared.new >= calls[index].node.times
  }

  registrant_answers(design, calls[index], at, callback)
  prove count_new(design, accepted, calls) >= calls[index].node.times
}

// A baseline that's taken leaves nothing new or stale in that recording.
pub fn a_fresh_baseline_fits(design: Design, trees: [CallTree]) -> Bool {
  claim if succeeds { result }

  taken = take_baseline(design, trees)
  compared = check(design, trees, taken).comparison else return false
  prove every call in all_calls(trees) { not is_new(design, taken, route_of(design, call)) }
  prove count_new(design, taken, all_calls(trees)) == 0
  prove if compared.stale.first() is some(stale) {
    taken.has(stale.entry) and not is_fault_in(design, all_calls(trees), stale.entry)
  }

  prove every link in compared.new_links { link.count > 0 } by {
    prove every seen in link.calls {
      is_recorded(seen, :new(taken), design, all_calls(trees)) and seen.count > 0
    }
  }

  compared.new == 0 and compared.new_links.is_empty() and compared.stale.is_empty()
}

// Tightening adds no entry and makes no recorded call new. It leaves nothing stale unless asked to.
pub fn tightening_is_safe(
  design: Design,
  trees: [CallTree],
  accepted: Baseline,
  keep_not_seen: Bool,
) -> Bool {
  claim if succeeds { result }

  before = check(design, trees, accepted).comparison else return false
  tightened = accepted.tightened(before, keep_not_seen)
  after = check(design, trees, tightened).comparison else return false
  prove every entry: Entry {
    if is_fault_in(design, all_calls(trees), entry) { tightened.has(entry) == accepted.has(entry) }
  }

  prove every call in all_calls(trees) {
    is_new(design, tightened, route_of(design, call))
      == is_new(design, accepted, route_of(design, call))
  }

  prove count_new(design, tightened, all_calls(trees))
    == count_new(design, accepted, all_calls(trees))

  // What's stale afterward was stale before, for the same reason, and so was kept on purpose.
  prove every stale in after.stale {
    tightened.has(stale.entry)
      and any was in before.stale { was.entry == stale.entry and was.reason == stale.reason }
  }

  after.new == before.new
    and tightened.entries().all(entry => accepted.has(entry))
    and after.stale.all(stale => keep_not_seen and stale.reason is :not_seen)
}

// Taking a suggested move, and checking the same trees against the same baseline, leaves exactly as
// many new calls as it states.
pub fn a_move_leaves_what_it_states(
  design: Design,
  trees: [CallTree],
  accepted: Baseline,
  at: Size,
) -> Bool {
  claim if succeeds { result }

  before = check(design, trees, accepted)
  compared = before.comparison else return false
  move = before.moves.get(at) else return true
  after = check(design.with_function_in(move.function, move.to), trees, accepted).comparison
    else return false
  compared.new_after_move.get(move.function) == after.new
}

// A baseline changes no total, list or move.
pub fn a_baseline_only_adds(design: Design, trees: [CallTree], accepted: Baseline) -> Bool {
  claim if succeeds { result }

  Report { ..check(design, trees, accepted), comparison: none } == check(design, trees)
}
