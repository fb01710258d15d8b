// What a design says about a call, in terms of names alone. The claims compare the package's
// tables and reports with these definitions, which are never built, and so can be slow and plain.

import glob
import ./baseline { Baseline, Entry }
import ./design { Callback, Component, Design, Permission, Role }
import ./diagram { Verdict }
import ./lines { Section }
import ./permissions { is_within }
import ./trees { Call }

// glob gives a definition of matching, which the claims use except for a pattern that has both a
// wildcard and a `?`, on a name that isn't ASCII. There, they take its answer as it is.
pub spec fn matches(pattern: Str, name: Str) -> Bool {
  opaque

  if is_exact(pattern) or not pattern.has('?') or name.is_ascii() {
    glob.matches_bytewise(pattern, name)
  } else {
    glob.matches_wildcard(pattern, name)
  }
}

// Whether each `*` and `?` in a pattern is escaped.
pub spec fn is_exact(pattern: [u8]) -> Bool {
  first = pattern.first() else return true
  first is not '*' | '?'
    and is_exact(pattern[if first == '\\' and pattern.size > 1 { 2 } else { 1 }..])
}

// The first rule that matches a name decides.
pub spec fn role(design: Design, name: Str) -> Role? {
  at = try design.rules.find_where(rule => matches(rule.pattern, name))
  design.rules[at].role
}

pub spec fn is_helper(design: Design, name: Str) -> Bool { role(design, name) is some(:helper) }

// The path of a function's component.
pub spec fn home(design: Design, name: Str) -> Text? {
  if role(design, name) is some(:member(path)) { path } else { none }
}

// A permission covers the links from its first component, or any part of it, to its second, or any
// part of that.
pub spec fn applies(p: Permission, from: Str, to: Str) -> Bool {
  is_within(from, p.from) and is_within(to, p.to)
}

// Of two paths that enclose the same component, the longer is the deeper.
pub spec fn is_deeper(p: Permission, other: Permission) -> Bool {
  p.from.size >= other.from.size
    and p.to.size >= other.to.size
    and p.from.size + p.to.size > other.from.size + other.to.size
}

// A link is allowed if something allows it, and every denial of it has a deeper exception.
pub spec fn is_allowed(permissions: [Permission], from: Str, to: Str) -> Bool {
  // A denial of this very link can't be got round.
  claim if permissions.any(p => p.effect is :deny and p.from == from and p.to == to) { not result }

  // A permission that's more specific than all that disagree with it decides.
  claim every p in permissions {
    if applies(p, from, to) and is_deeper_than_opponents(p, permissions, from, to) {
      result == (p.effect is :allow)
    }
  }

  (any p in permissions { p.effect is :allow and applies(p, from, to) })
    and every denial in permissions {
      if denial.effect is :deny and applies(denial, from, to) {
        any p in permissions {
          p.effect is :allow and applies(p, from, to) and is_deeper(p, denial)
        }
      }
    }
}

spec fn is_deeper_than_opponents(p: Permission, all: [Permission], from: Str, to: Str) -> Bool {
  every other in all {
    if other.effect != p.effect and applies(other, from, to) { is_deeper(p, other) }
  }
}

// Whether a permission is among the most specific for a link, and is on the side that won.
pub spec fn decides(p: Permission, all: [Permission], from: Str, to: Str) -> Bool {
  opaque

  all.has(p)
    and applies(p, from, to)
    and (p.effect is :allow) == is_allowed(all, from, to)
    and every other in all { not (applies(other, from, to) and is_deeper(other, p)) }
}

// Whether a link would be allowed if some permissions were deleted, with any repeats of them.
pub spec fn survives(all: [Permission], deleted: [Permission], from: Str, to: Str) -> Bool {
  opaque

  is_allowed(all.filter(p => not deleted.has(p)), from, to)
}

pub spec fn is_entry_point(component: Component, name: Str) -> Bool {
  any pattern in component.entry_points { matches(pattern, name) }
}

// Whether a call enters a component that has entry points by some other function.
pub spec fn goes_round(design: Design, entered: Component, caller: Str, target: Str) -> Bool {
  (some(from), some(to)) = (home(design, caller), home(design, target)) else return false
  is_within(to, entered.path)
    and not is_within(from, entered.path)
    and entered.entry_points.size > 0
    and not is_entry_point(entered, target)
}

// The verdict on a call that one function answers for.
pub spec fn judgment(design: Design, source: Str, target: Str) -> Verdict {
  opaque

  from = home(design, source) else return :unassigned
  if is_helper(design, target) { return :internal }
  to = home(design, target) else return :unassigned
  if from == to { return :internal }

  is_bypass = any entered in design.components { goes_round(design, entered, source, target) }
  if is_allowed(design.permissions, from, to) and not is_bypass { :permitted } else { :forbidden }
}

// The registrations that make a function a callback, which a helper can't be.
pub spec fn callbacks_to(design: Design, target: Str) -> [Callback] {
  if is_helper(design, target) { return [] }
  design.callbacks.filter(callback => matches(callback.pattern, target))
}

// The registrant of each registration that applies answers for a call. So does its caller, who
// comes first, unless one of those registrations matches it or it's a helper at the root.
pub spec fn sources(design: Design, route: NamedRoute) -> [Text] {
  opaque

  claim every source in result { source.size <= Size.max_items() }

  fired = callbacks_to(design, route.target).filter(
    callback => matches(callback.called_by, route.caller)
      or route.helper_registrations.has(callback)
  )
  is_excused = any callback in fired {
    matches(callback.called_by, route.caller) or is_helper(design, route.caller)
  }

  registrants = fired.map(callback => callback.registered_by)
  if is_excused { registrants } else { [route.caller] + registrants }
}

// A call gets the worst verdict of those who answer for it.
pub spec fn verdict_on(design: Design, route: NamedRoute) -> Verdict {
  opaque

  if gets(design, route, :forbidden) { return :forbidden }
  if gets(design, route, :unassigned) { return :unassigned }
  if gets(design, route, :permitted) { :permitted } else { :internal }
}

pub spec fn gets(design: Design, route: NamedRoute, verdict: Verdict) -> Bool {
  any source in sources(design, route) { judgment(design, source, route.target) == verdict }
}

// Whether a function answers for a call and may not make it, by its link or by a bypass.
pub spec fn is_at_fault(design: Design, route: NamedRoute, function: Text) -> Bool {
  sources(design, route).has(function) and judgment(design, function, route.target) is :forbidden
}

// Whether a function that answers for a call is a reason for listing it in a section.
pub spec fn could_be_named(
  design: Design,
  route: NamedRoute,
  section: Section,
  source: Text,
) -> Bool {
  match section {
    :links(verdict) =>
      verdict_on(design, route) == verdict and judgment(design, source, route.target) == verdict
    :bypasses => any entered in design.components {
      goes_round(design, entered, source, route.target)
    }
    :new(accepted) => is_at_fault(design, route, source)
      and not accepted.has(Entry { function: source, target: route.target })
  }
}

// A call is listed under the first function that could be named, and isn't listed if none could.
pub spec fn named_in(design: Design, route: NamedRoute, section: Section) -> Text? {
  opaque

  answering = sources(design, route)
  at = try answering.find_where(source => could_be_named(design, route, section, source))
  answering[at]
}

// Whether a call is unassigned because no rule matches this function, its target, or because this
// function answers for it and has no component.
pub spec fn is_unjudged_for(design: Design, route: NamedRoute, name: Text) -> Bool {
  opaque

  verdict_on(design, route) is :unassigned
    and ((name == route.target and role(design, name) is none)
      or (sources(design, route).has(name) and home(design, name) is none))
}

// A route as the user would write it.
pub data NamedRoute {
  caller: Text,
  // The first of the helpers between the caller and the target.
  helper: Text?,
  target: Text,
  // The target's registrations whose `called_by` matches any of those helpers.
  helper_registrations: List<Callback>,
}

// However many helpers come between, a call's caller is the nearest function above it that isn't
// one, or the root if they all are.
pub spec fn caller_at(design: Design, call: Call) -> Int {
  call.stack.find_last_where(node => not is_helper(design, node.function)) else 0
}

// Whether a pattern matches any of the helpers between a call's caller and its target.
pub spec fn passes(design: Design, call: Call, pattern: Str) -> Bool {
  any at in caller_at(design, call) + 1..call.stack.size {
    matches(pattern, call.stack[at].function)
  }
}

pub spec fn route_of(design: Design, call: Call) -> NamedRoute {
  opaque

  at = caller_at(design, call)
  NamedRoute {
    caller: (call.stack.get(at) else call.node).function,
    helper: call.stack.get(at + 1)?.function,
    target: call.node.function,
    helper_registrations: callbacks_to(design, call.node.function)
      .filter(callback => passes(design, call, callback.called_by)),
  }
}

// The number of calls that took a route.
pub spec fn count_on(design: Design, calls: [Call], route: NamedRoute) -> Int {
  calls.sum(call => if route_of(design, call) == route { call.node.times } else { 0 })
}

// The number of calls that get a verdict, with each judged by itself.
pub spec fn count_with(design: Design, calls: [Call], verdict: Verdict) -> Int {
  opaque

  calls.sum(call => if verdict_on(design, route_of(design, call)) == verdict {
    call.node.times
  } else {
    0
  })
}

// Whether a baseline that's taken from some calls has an entry.
pub spec fn is_fault_in(design: Design, calls: [Call], entry: Entry) -> Bool {
  opaque

  any call in calls {
    route = route_of(design, call)
    route.target == entry.target and is_at_fault(design, route, entry.function)
  }
}

// A call is new if anyone at fault for it has no entry for its target.
pub spec fn is_new(design: Design, accepted: Baseline, route: NamedRoute) -> Bool {
  opaque

  any function in sources(design, route) {
    is_at_fault(design, route, function)
      and not accepted.has(Entry { function, target: route.target })
  }
}

pub spec fn count_new(design: Design, accepted: Baseline, calls: [Call]) -> Int {
  opaque

  calls.sum(call => if is_new(design, accepted, route_of(design, call)) {
    call.node.times
  } else {
    0
  })
}

// Whether two designs differ only in that the second has one function in this component.
pub spec fn is_moved(after: Design, before: Design, function: Str, path: Str) -> Bool {
  opaque

  identical(after, Design { ..before, rules: after.rules }) and every name: Text {
    if name == function {
      home(after, name) == path
    } else {
      role(after, name) == role(before, name)
    }
  }
}

// Whether a permission decides a call's link, for any of those who answer for the call.
pub spec fn relies_on(design: Design, route: NamedRoute, permission: Permission) -> Bool {
  opaque

  any source in sources(design, route) {
    home(design, source) is some(from)
      and home(design, route.target) is some(to)
      and from != to
      and decides(permission, design.permissions, from, to)
  }
}

// Whether deleting some permissions would take away a call's link, for any of those who answer for
// the call.
pub spec fn loses_link(design: Design, route: NamedRoute, deleted: [Permission]) -> Bool {
  opaque

  any source in sources(design, route) {
    home(design, source) is some(from)
      and home(design, route.target) is some(to)
      and from != to
      and is_allowed(design.permissions, from, to)
      and not survives(design.permissions, deleted, from, to)
  }
}

pub spec fn is_unused(design: Design, calls: [Call], p: Permission) -> Bool {
  design.permissions.has(p)
    and p.effect is :allow
    and every call in calls { not relies_on(design, route_of(design, call), p) }
}

// An allow is spare if calls rely on it, and none would lose its link without it.
pub spec fn is_spare(design: Design, calls: [Call], p: Permission) -> Bool {
  p.effect is :allow
    and (any call in calls { relies_on(design, route_of(design, call), p) })
    and not takes_a_link(design, calls, [p])
}

// Whether deleting some permissions would take away the link of any call, even a forbidden one.
pub spec fn takes_a_link(design: Design, calls: [Call], deleted: [Permission]) -> Bool {
  any call in calls { loses_link(design, route_of(design, call), deleted) }
}
