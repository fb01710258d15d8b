// Groups calls into links between components, and compares those with the declared ones.

import ./design { Permission }
import ./diagram { Diagram, Verdict, decides_between }
import ./functions { ComponentId, Function, FunctionId }
import ./meaning { NamedRoute }
import ./recording { Traffic }
import ./totals { charge, charged_with, worst_verdict }

// The recorded calls from one function to another, by one route.
pub data Evidence {
  // For a callback, this is the function that registered it.
  caller: Text,
  target: Text,
  count: Int,
  // The function that ran the target as a callback, on the caller's behalf.
  dispatcher: Text? = none,
  // The first of the helpers that the calls went through.
  helper: Text? = none,
}

// Why a link is confirmed or forbidden, with the most specific permissions that say so. A bypass is
// a link that's allowed, but whose calls went round an entry point.
pub type Reason = allowed(List<Permission>) | denied(List<Permission>) | undeclared | bypass

pub data Link { from: Text, to: Text, reason: Reason, count: Int, calls: List<Evidence> }

// The calls that entered a component by some other way than its entry points.
pub data Bypass { component: Text, entry_points: List<Text>, count: Int, calls: List<Evidence> }

// Returns the links whose calls are permitted, or those whose calls are forbidden, busiest first.
pub fn links_with(
  verdict: Verdict,
  diagram: Diagram,
  functions: [Function],
  traffic: [Traffic],
) -> List<Link> {
  require verdict is :permitted | :forbidden

  claim lists_traffic(result, verdict, diagram, functions, traffic)

  groups = group_by_ends(verdict, diagram, functions, traffic).into_list()
  spec all = groups
  var links = List<Link>()
  for at, ((from, to), calls) in take groups {
    invariant links.size == at and every done, link in links {
      link.from == diagram.components[all[done].0.0].path
        and link.to == diagram.components[all[done].0.1].path
        and link.count == all[done].1.sum(seen => seen.count)
        and is_permutation(link.calls, all[done].1)
    }

    invariant links.sum(link => link.count)
      == all[..at].sum(group => group.1.sum(seen => seen.count))

    links.push(Link {
      from: diagram.components[from].path,
      to: diagram.components[to].path,
      reason: reason_for(verdict, diagram, from, to),
      count: calls.sum(call => call.count),
      calls: busiest_first(calls),
    })
  }

  prove lists_traffic(links, verdict, diagram, functions, traffic)
  links.sort_by(link => (-link.count, link.from[..], link.to[..]))
  links
}

fn group_by_ends(
  verdict: Verdict,
  diagram: Diagram,
  functions: [Function],
  traffic: [Traffic],
) -> Map<(ComponentId, ComponentId), List<Evidence>> {
  claim result.values().sum(group => group.sum(seen => seen.count))
    == charged_with(diagram, functions, traffic, verdict)
  claim every _, group in result { group.size > 0 }
  claim every ends, group in result {
    every seen in group {
      any calls in traffic { is_charged(seen, ends, verdict, diagram, functions, calls) }
    }
  }

  claim every calls in traffic {
    worst_verdict(diagram, functions, calls) != verdict or any ends, group in result {
      any seen in group { is_charged(seen, ends, verdict, diagram, functions, calls) }
    }
  }

  var groups = Map<(ComponentId, ComponentId), List<Evidence>>()
  for at, calls in traffic {
    invariant groups.values().sum(group => group.sum(seen => seen.count))
      == charged_with(diagram, functions, traffic[..at], verdict)
    invariant every _, group in groups { group.size > 0 }
    invariant every ends, group in groups {
      every seen in group {
        any done in traffic { is_charged(seen, ends, verdict, diagram, functions, done) }
      }
    }

    invariant every done in traffic[..at] {
      worst_verdict(diagram, functions, done) != verdict or any ends, group in groups {
        any seen in group { is_charged(seen, ends, verdict, diagram, functions, done) }
      }
    }

    charged = charge(diagram, functions, calls)
    if charged.verdict != verdict { continue }

    ends = ends_of(functions[charged.source], functions[calls.route.target])
      else panic("a call that's permitted or forbidden is between two components")
    seen = evidence(functions, calls, charged.source)
    prove is_charged(seen, ends, verdict, diagram, functions, calls)
    groups.get_or_insert(ends, []).push(seen)
  }

  groups
}

// Returns the bypassed components, busiest first. That includes calls whose link isn't allowed
// either, since allowing the link wouldn't mend them.
pub fn bypasses(diagram: Diagram, functions: [Function], traffic: [Traffic]) -> List<Bypass> {
  claim lists_bypasses(result, diagram, functions, traffic)

  groups = group_by_gate(diagram, functions, traffic).into_list()
  spec all = groups
  var found = List<Bypass>()
  for at, (gate, calls) in take groups {
    invariant found.size == at and every done, bypass in found {
      bypass.component == diagram.components[all[done].0].path
        and bypass.entry_points == diagram.components[all[done].0].entry_points
        and bypass.count == all[done].1.sum(seen => seen.count)
        and is_permutation(bypass.calls, all[done].1)
    }

    found.push(Bypass {
      component: diagram.components[gate].path,
      entry_points: diagram.components[gate].entry_points,
      count: calls.sum(call => call.count),
      calls: busiest_first(calls),
    })
  }

  prove lists_bypasses(found, diagram, functions, traffic)
  found.sort_by(bypass => (-bypass.count, bypass.component[..]))
  found
}

fn group_by_gate(
  diagram: Diagram,
  functions: [Function],
  traffic: [Traffic],
) -> Map<ComponentId, List<Evidence>> {
  claim every _, group in result { group.size > 0 }
  claim every gate, group in result {
    every seen in group {
      any calls in traffic { shows_bypass(seen, gate, diagram, functions, calls) }
    }
  }

  claim every calls in traffic {
    not is_bypass(diagram, functions, calls) or any gate, group in result {
      any seen in group { shows_bypass(seen, gate, diagram, functions, calls) }
    }
  }

  var groups = Map<ComponentId, List<Evidence>>()
  for calls in traffic {
    (gate, seen) = first_bypass(diagram, functions, calls) else continue
    groups.get_or_insert(gate, []).push(seen)
  }

  groups
}

// A callback is listed once, under the first registrant whose call would go round an entry point.
fn first_bypass(
  diagram: Diagram,
  functions: [Function],
  calls: Traffic,
) -> (ComponentId, Evidence)? {
  claim if result is some((gate, seen)) {
    shows_bypass(seen, gate, diagram, functions, calls)
  } else {
    not is_bypass(diagram, functions, calls)
  }

  for source in calls.sources {
    gate = diagram.bypassed(functions[source], functions[calls.route.target]) else continue
    return (gate, evidence(functions, calls, source))
  }

  none
}

// Returns the allowing permissions that no call relied on, in the order that they were declared. A
// callback relies on the permission of each of its registrants, and a bypass still uses its link.
pub fn unseen_links(
  diagram: Diagram,
  functions: [Function],
  traffic: [Traffic],
) -> List<Permission> {
  claim every p: Permission {
    result.has(p)
      == (diagram.permissions.has(p)
        and p.effect is :allow
        and not is_used(p, diagram, functions, traffic))
  }

  seen = ends_seen(functions, traffic)
  var used = Set<Permission>()
  for (from, to) in seen {
    invariant every p: Permission {
      used.has(p) == any ends in seen { not _rest.has(ends) and decides_between(p, diagram, ends) }
    }

    used.extend(diagram.deciders(from, to))
  }

  prove every p: Permission { used.has(p) == is_used(p, diagram, functions, traffic) }
  Set.of(diagram.permissions.filter(p => p.effect is :allow and not used.has(p))).keys()
}

fn ends_seen(functions: [Function], traffic: [Traffic]) -> Set<(ComponentId, ComponentId)> {
  claim every ends: (ComponentId, ComponentId) {
    result.has(ends) == any calls in traffic {
      any source in calls.sources { joins(ends, functions, source, calls) }
    }
  }

  var seen = Set<(ComponentId, ComponentId)>()
  for calls in traffic {
    for source in calls.sources {
      if ends_of(functions[source], functions[calls.route.target]) is some(ends) { seen.add(ends) }
    }
  }

  seen
}

// Returns the components at the ends of a call, if it goes from one to another.
fn ends_of(caller: Function, target: Function) -> (ComponentId, ComponentId)? {
  if caller.home == target.home { none } else { (try caller.home, try target.home) }
}

fn reason_for(verdict: Verdict, diagram: Diagram, from: ComponentId, to: ComponentId) -> Reason {
  deciders = diagram.deciders(from, to)
  if verdict is :permitted { return :allowed(deciders) }
  if diagram.allows(from, to) { return :bypass }
  if deciders.is_empty() { :undeclared } else { :denied(deciders) }
}

fn evidence(functions: [Function], calls: Traffic, source: FunctionId) -> Evidence {
  claim shows(result, functions, calls, source)

  route = calls.route
  caller = functions[source].name
  dispatcher = functions[route.caller].name
  Evidence {
    caller,
    target: functions[route.target].name,
    count: calls.count,
    dispatcher: if dispatcher == caller { none } else { dispatcher },
    helper: route.helper.map(id => functions[id].name),
  }
}

fn busiest_first(take calls: List<Evidence>) -> List<Evidence> {
  claim is_permutation(result, old calls)

  calls.sort_by(call => {
    (
      -call.count,
      call.caller[..],
      call.target[..],
      name_key(call.dispatcher),
      name_key(call.helper),
    )
  })

  calls
}

// No name comes before every name, even the empty one that a tracer may give to a closure.
fn name_key(name: Text?) -> (Bool, Str) { (name is not none, name else "") }

// The rest of this file is the terms of the claims above.

// The route that a piece of evidence is about.
pub spec fn route_shown(seen: Evidence) -> NamedRoute {
  NamedRoute { caller: seen.dispatcher else seen.caller, helper: seen.helper, target: seen.target }
}

pub spec fn shows(
  seen: Evidence,
  functions: [Function],
  calls: Traffic,
  source: FunctionId,
) -> Bool {
  functions.get(source)?.name == seen.caller
    and route_shown(seen) == calls.route.named(functions)
    and seen.dispatcher != seen.caller
    and seen.count == calls.count
}

// Whether evidence shows some calls, under a source that gets their verdict and under its link.
pub spec fn is_charged(
  seen: Evidence,
  ends: (ComponentId, ComponentId),
  verdict: Verdict,
  diagram: Diagram,
  functions: [Function],
  calls: Traffic,
) -> Bool {
  opaque

  target = functions.get(calls.route.target) else return false
  worst_verdict(diagram, functions, calls) == verdict and any id in calls.sources {
    shows(seen, functions, calls, id)
      and functions.get(id) is some(source)
      and diagram.verdict(source, target) == verdict
      and source.home == ends.0
      and target.home == ends.1
  }
}

pub spec fn is_under(
  link: Link,
  seen: Evidence,
  verdict: Verdict,
  diagram: Diagram,
  functions: [Function],
  calls: Traffic,
) -> Bool {
  any from in 0..diagram.components.size {
    any to in 0..diagram.components.size {
      link.from == diagram.components[from].path
        and link.to == diagram.components[to].path
        and is_charged(seen, (from, to), verdict, diagram, functions, calls)
    }
  }
}

// Whether some links have all the traffic with a verdict, and no other.
pub spec fn lists_traffic(
  links: [Link],
  verdict: Verdict,
  diagram: Diagram,
  functions: [Function],
  traffic: [Traffic],
) -> Bool {
  links.sum(link => link.count) == charged_with(diagram, functions, traffic, verdict)
    and every link in links {
      link.calls.size > 0
        and link.count == link.calls.sum(seen => seen.count)
        and every seen in link.calls {
          any calls in traffic { is_under(link, seen, verdict, diagram, functions, calls) }
        }
    }
    and every calls in traffic {
      worst_verdict(diagram, functions, calls) != verdict or any link in links {
        any seen in link.calls { is_under(link, seen, verdict, diagram, functions, calls) }
      }
    }
}

// Whether some calls, as one of their sources answers for them, go from one component to another.
pub spec fn joins(
  ends: (ComponentId, ComponentId),
  functions: [Function],
  source: FunctionId,
  calls: Traffic,
) -> Bool {
  (some(caller), some(target)) =
    (functions.get(source), functions.get(calls.route.target)) else return false
  ends.0 != ends.1 and caller.home == ends.0 and target.home == ends.1
}

pub spec fn is_used(
  p: Permission,
  diagram: Diagram,
  functions: [Function],
  traffic: [Traffic],
) -> Bool {
  any ends: (ComponentId, ComponentId) {
    decides_between(p, diagram, ends) and any calls in traffic {
      any source in calls.sources { joins(ends, functions, source, calls) }
    }
  }
}

pub spec fn is_bypass(diagram: Diagram, functions: [Function], calls: Traffic) -> Bool {
  opaque

  target = functions.get(calls.route.target) else return false
  any id in calls.sources {
    functions.get(id) is some(source)
      and any gate in 0..diagram.components.size { diagram.goes_round(source, target, gate) }
  }
}

pub spec fn shows_bypass(
  seen: Evidence,
  gate: ComponentId,
  diagram: Diagram,
  functions: [Function],
  calls: Traffic,
) -> Bool {
  opaque

  target = functions.get(calls.route.target) else return false
  any id in calls.sources {
    shows(seen, functions, calls, id)
      and functions.get(id) is some(source)
      and diagram.goes_round(source, target, gate)
  }
}

pub spec fn is_behind(
  bypass: Bypass,
  seen: Evidence,
  diagram: Diagram,
  functions: [Function],
  calls: Traffic,
) -> Bool {
  any gate, component in diagram.components {
    bypass.component == component.path
      and bypass.entry_points == component.entry_points
      and shows_bypass(seen, gate, diagram, functions, calls)
  }
}

// Whether some bypasses have all the traffic that goes round an entry point, and no other.
pub spec fn lists_bypasses(
  found: [Bypass],
  diagram: Diagram,
  functions: [Function],
  traffic: [Traffic],
) -> Bool {
  (every bypass in found {
    bypass.calls.size > 0
      and bypass.count == bypass.calls.sum(seen => seen.count)
      and every seen in bypass.calls {
        any calls in traffic { is_behind(bypass, seen, diagram, functions, calls) }
      }
  })
    and every calls in traffic {
      not is_bypass(diagram, functions, calls) or any bypass in found {
        any seen in bypass.calls { is_behind(bypass, seen, diagram, functions, calls) }
      }
    }
}
