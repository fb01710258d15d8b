// Groups calls into links between components.

import ./design { Permission }
import ./diagram { Diagram, Verdict }
import ./functions { ComponentId, Function }
import ./lines { Line }
import ./trees { Times }

// The recorded calls from one function to another that are shown alike.
pub data Evidence {
  // For a callback, this is the function that registered it.
  caller: Text,
  target: Text,
  count: Int,
  // The function that ran the target as a callback, on the caller's behalf.
  dispatcher: Text? = none,
  // The first of the helpers that the calls went through.
  helper: Text? = none,
}

// Why a link is confirmed or forbidden, with the most specific permissions that say so. A bypass is
// a link that's allowed, but whose calls went round an entry point.
pub type Reason = allowed(List<Permission>) | denied(List<Permission>) | undeclared | bypass

pub data Link { from: Text, to: Text, reason: Reason, count: Int, calls: List<Evidence> }

// The calls that entered a component by some other way than its entry points.
pub data Bypass { component: Text, entry_points: List<Text>, count: Int, calls: List<Evidence> }

// Returns the links whose calls are permitted, or those whose calls are forbidden, busiest first.
pub fn links_with(
  verdict: Verdict,
  diagram: Diagram,
  functions: [Function],
  lines: [(Line, Times)],
) -> List<Link> {
  require verdict is :permitted | :forbidden

  claim lists_lines(result, diagram, functions, lines)

  groups = group_by_ends(functions, lines).into_list()
  spec all = groups
  var links = List<Link>()
  for at, ((from, to), calls) in take groups {
    invariant links.size == at and every done, link in links {
      link.from == diagram.components[all[done].0.0].path
        and link.to == diagram.components[all[done].0.1].path
        and link.count == all[done].1.sum(seen => seen.count)
        and is_permutation(link.calls, all[done].1)
    }

    invariant links.sum(link => link.count)
      == all[..at].sum(group => group.1.sum(seen => seen.count))

    links.push(Link {
      from: diagram.components[from].path,
      to: diagram.components[to].path,
      reason: reason_for(verdict, diagram, from, to),
      count: calls.sum(call => call.count),
      calls: busiest_first(calls),
    })
  }

  prove lists_lines(links, diagram, functions, lines)
  links.sort_by(link => (-link.count, link.from[..], link.to[..]))
  links
}

fn group_by_ends(
  functions: [Function],
  lines: [(Line, Times)],
) -> Map<(ComponentId, ComponentId), List<Evidence>> {
  claim result.values().sum(group => group.sum(seen => seen.count)) == lines.sum(entry => entry.1)
  claim every _, group in result { group.size > 0 }
  claim every ends, group in result {
    every seen in group {
      any entry in lines { shows_link(seen, ends, functions, entry) }
    }
  }

  claim every entry in lines {
    any ends, group in result {
      any seen in group { shows_link(seen, ends, functions, entry) }
    }
  }

  var groups = Map<(ComponentId, ComponentId), List<Evidence>>()
  for at, (line, count) in lines {
    invariant groups.values().sum(group => group.sum(seen => seen.count))
      == lines[..at].sum(entry => entry.1)
    invariant every _, group in groups { group.size > 0 }
    invariant every ends, group in groups {
      every seen in group {
        any done in lines { shows_link(seen, ends, functions, done) }
      }
    }

    invariant every done in lines[..at] {
      any ends, group in groups {
        any seen in group { shows_link(seen, ends, functions, done) }
      }
    }

    ends = ends_of(functions[line.source], functions[line.target])
      else panic("a call that's permitted or forbidden is between two components")
    seen = evidence(functions, line, count)
    prove shows_link(seen, ends, functions, lines[at])
    groups.get_or_insert(ends, []).push(seen)
  }

  groups
}

// Returns the bypassed components, busiest first. That includes calls whose link isn't allowed
// either, since allowing the link wouldn't mend them.
pub fn bypasses(diagram: Diagram, functions: [Function], lines: [(Line, Times)]) -> List<Bypass> {
  claim lists_bypasses(result, diagram, functions, lines)

  groups = group_by_gate(diagram, functions, lines).into_list()
  spec all = groups
  var found = List<Bypass>()
  for at, (gate, calls) in take groups {
    invariant found.size == at and every done, bypass in found {
      bypass.component == diagram.components[all[done].0].path
        and bypass.entry_points == diagram.components[all[done].0].entry_points
        and bypass.count == all[done].1.sum(seen => seen.count)
        and is_permutation(bypass.calls, all[done].1)
    }

    found.push(Bypass {
      component: diagram.components[gate].path,
      entry_points: diagram.components[gate].entry_points,
      count: calls.sum(call => call.count),
      calls: busiest_first(calls),
    })
  }

  prove lists_bypasses(found, diagram, functions, lines)
  found.sort_by(bypass => (-bypass.count, bypass.component[..]))
  found
}

fn group_by_gate(
  diagram: Diagram,
  functions: [Function],
  lines: [(Line, Times)],
) -> Map<ComponentId, List<Evidence>> {
  claim every _, group in result { group.size > 0 }
  claim every gate, group in result {
    every seen in group {
      any entry in lines { shows_bypass(seen, gate, diagram, functions, entry) }
    }
  }

  claim every entry in lines {
    any gate, group in result {
      any seen in group { shows_bypass(seen, gate, diagram, functions, entry) }
    }
  }

  var groups = Map<ComponentId, List<Evidence>>()
  for at, (line, count) in lines {
    gate = diagram.bypassed(functions[line.source], functions[line.target])
      else panic("a call is only among the bypasses if it goes round an entry point")
    seen = evidence(functions, line, count)
    prove shows_bypass(seen, gate, diagram, functions, lines[at])
    groups.get_or_insert(gate, []).push(seen)
  }

  groups
}

// Returns the components at the ends of a call, if it goes from one to another.
pub fn ends_of(caller: Function, target: Function) -> (ComponentId, ComponentId)? {
  if caller.home == target.home { none } else { (try caller.home, try target.home) }
}

fn reason_for(verdict: Verdict, diagram: Diagram, from: ComponentId, to: ComponentId) -> Reason {
  deciders = diagram.deciders(from, to)
  if verdict is :permitted { return :allowed(deciders) }
  if diagram.allows(from, to) { return :bypass }
  if deciders.is_empty() { :undeclared } else { :denied(deciders) }
}

fn evidence(functions: [Function], line: Line, count: Times) -> Evidence {
  claim shows(result, functions, (line, count))

  caller = functions[line.source].name
  dispatcher = functions[line.caller].name
  Evidence {
    caller,
    target: functions[line.target].name,
    count,
    dispatcher: if dispatcher == caller { none } else { dispatcher },
    helper: line.helper.map(id => functions[id].name),
  }
}

fn busiest_first(take calls: List<Evidence>) -> List<Evidence> {
  claim is_permutation(result, old calls)

  calls.sort_by(call => {
    (
      -call.count,
      call.caller[..],
      call.target[..],
      name_key(call.dispatcher),
      name_key(call.helper),
    )
  })

  calls
}

// No name comes before every name, even the empty one that a tracer may give to a closure.
fn name_key(name: Text?) -> (Bool, Str) { (name is not none, name else "") }

// The rest of this file is the terms of the claims above.

pub spec fn shows(seen: Evidence, functions: [Function], entry: (Line, Times)) -> Bool {
  (line, count) = entry
  functions.get(line.source)?.name == seen.caller
    and functions.get(line.caller)?.name == (seen.dispatcher else seen.caller)
    and functions.get(line.target)?.name == seen.target
    and (if line.helper is some(id) {
      seen.helper is not none and functions.get(id)?.name == seen.helper
    } else {
      seen.helper is none
    })
    and seen.dispatcher != seen.caller
    and seen.count == count
}

pub spec fn shows_link(
  seen: Evidence,
  ends: (ComponentId, ComponentId),
  functions: [Function],
  entry: (Line, Times),
) -> Bool {
  opaque

  (some(source), some(target)) =
    (functions.get(entry.0.source), functions.get(entry.0.target)) else return false
  shows(seen, functions, entry) and source.home == ends.0 and target.home == ends.1
}

pub spec fn is_under(
  link: Link,
  seen: Evidence,
  diagram: Diagram,
  functions: [Function],
  entry: (Line, Times),
) -> Bool {
  any from in 0..diagram.components.size {
    any to in 0..diagram.components.size {
      link.from == diagram.components[from].path
        and link.to == diagram.components[to].path
        and shows_link(seen, (from, to), functions, entry)
    }
  }
}

// Whether some links have all these lines, and no others.
pub spec fn lists_lines(
  links: [Link],
  diagram: Diagram,
  functions: [Function],
  lines: [(Line, Times)],
) -> Bool {
  links.sum(link => link.count) == lines.sum(entry => entry.1)
    and every link in links {
      link.calls.size > 0
        and link.count == link.calls.sum(seen => seen.count)
        and every seen in link.calls {
          any entry in lines { is_under(link, seen, diagram, functions, entry) }
        }
    }
    and every entry in lines {
      any link in links {
        any seen in link.calls { is_under(link, seen, diagram, functions, entry) }
      }
    }
}

pub spec fn shows_bypass(
  seen: Evidence,
  gate: ComponentId,
  diagram: Diagram,
  functions: [Function],
  entry: (Line, Times),
) -> Bool {
  opaque

  (some(source), some(target)) =
    (functions.get(entry.0.source), functions.get(entry.0.target)) else return false
  shows(seen, functions, entry) and diagram.goes_round(source, target, gate)
}

pub spec fn is_behind(
  bypass: Bypass,
  seen: Evidence,
  diagram: Diagram,
  functions: [Function],
  entry: (Line, Times),
) -> Bool {
  any gate, component in diagram.components {
    bypass.component == component.path
      and bypass.entry_points == component.entry_points
      and shows_bypass(seen, gate, diagram, functions, entry)
  }
}

// Whether some bypasses have all these lines, and no others.
pub spec fn lists_bypasses(
  found: [Bypass],
  diagram: Diagram,
  functions: [Function],
  lines: [(Line, Times)],
) -> Bool {
  (every bypass in found {
    bypass.calls.size > 0
      and bypass.count == bypass.calls.sum(seen => seen.count)
      and every seen in bypass.calls {
        any entry in lines { is_behind(bypass, seen, diagram, functions, entry) }
      }
  })
    and every entry in lines {
      any bypass in found {
        any seen in bypass.calls { is_behind(bypass, seen, diagram, functions, entry) }
      }
    }
}
