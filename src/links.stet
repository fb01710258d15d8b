// Groups calls into links between components.

part proofs/links

import ./design { Permission }
import ./diagram { Diagram, Verdict }
import ./functions { ComponentId, Function }
import ./lines { Line }
import ./trees { Times }

// The recorded calls from one function to another that are shown alike.
pub data Evidence {
  // For a callback, this is the function that registered it.
  caller: Text,
  target: Text,
  count: Int,
  // The function that ran the target as a callback, on the caller's behalf.
  dispatcher: Text? = none,
  // The first of the helpers that the calls went through.
  helper: Text? = none,
}

// Why a link is confirmed or forbidden, with the most specific permissions that say so. A bypass is
// a link that's allowed, but whose calls went round an entry point.
pub type Reason = allowed(List<Permission>) | denied(List<Permission>) | undeclared | bypass

pub data Link { from: Text, to: Text, reason: Reason, count: Int, calls: List<Evidence> }

// The calls that entered a component by some other way than its entry points.
pub data Bypass { component: Text, entry_points: List<Text>, count: Int, calls: List<Evidence> }

// Returns the links whose calls are permitted, or those whose calls are forbidden, busiest first.
pub fn links_with(
  verdict: Verdict,
  diagram: Diagram,
  functions: [Function],
  lines: [(Line, Times)],
) -> List<Link> {
  require verdict is :permitted | :forbidden

  claim lists_lines(result, diagram, functions, lines)

  ends = lines.map(((line, _)) => {
    ends_of(functions[line.source], functions[line.target])
      else panic("a call that's permitted or forbidden is between two components")
  })

  groups = group_lines(lines, ends)
  var links = groups.map(((from, to), group) => Link {
    from: diagram.components[from].path,
    to: diagram.components[to].path,
    reason: reason_for(verdict, diagram, from, to),
    count: group.sum(entry => entry.1),
    calls: evidence_for(functions, group),
  })

  proof links_list_lines(links, groups, ends, diagram, functions, lines)
  links.sort_by(link => (-link.count, link.from[..], link.to[..]))
  links
}

// Returns the bypassed components, busiest first. That includes calls whose link isn't allowed
// either, since allowing the link wouldn't mend them.
pub fn bypasses(diagram: Diagram, functions: [Function], lines: [(Line, Times)]) -> List<Bypass> {
  claim lists_bypasses(result, diagram, functions, lines)

  gates = lines.map(((line, _)) => {
    diagram.bypassed(functions[line.source], functions[line.target])
      else panic("a call is only among the bypasses if it goes round an entry point")
  })

  groups = group_lines(lines, gates)
  var found = groups.map((gate, group) => Bypass {
    component: diagram.components[gate].path,
    entry_points: diagram.components[gate].entry_points,
    count: group.sum(entry => entry.1),
    calls: evidence_for(functions, group),
  })

  proof bypasses_list_lines(found, groups, gates, diagram, functions, lines)
  found.sort_by(bypass => (-bypass.count, bypass.component[..]))
  found
}

// Files each line under the key at the same position.
fn group_lines<K: Key + Copy>(lines: [(Line, Times)], keys: [K]) -> Map<K, List<(Line, Times)>> {
  claim are_groups(result, lines, keys)

  var groups = Map<K, List<(Line, Times)>>()
  for at, entry in lines {
    invariant are_groups(groups, lines[..at], keys)

    groups.get_or_insert(keys[at], []).push(entry)
  }

  groups
}

// Returns the components at the ends of a call, if it goes from one to another.
pub fn ends_of(caller: Function, target: Function) -> (ComponentId, ComponentId)? {
  if caller.home == target.home { none } else { (try caller.home, try target.home) }
}

fn reason_for(verdict: Verdict, diagram: Diagram, from: ComponentId, to: ComponentId) -> Reason {
  deciders = diagram.deciders(from, to)
  if verdict is :permitted { return :allowed(deciders) }
  if diagram.allows(from, to) { return :bypass }
  if deciders.is_empty() { :undeclared } else { :denied(deciders) }
}

fn evidence(functions: [Function], line: Line, count: Times) -> Evidence {
  claim shows(result, functions, (line, count))

  caller = functions[line.source].name
  dispatcher = functions[line.caller].name
  Evidence {
    caller,
    target: functions[line.target].name,
    count,
    dispatcher: if dispatcher == caller { none } else { dispatcher },
    helper: line.helper.map(id => functions[id].name),
  }
}

// Shows each of some lines, busiest first.
fn evidence_for(functions: [Function], lines: [(Line, Times)]) -> List<Evidence> {
  claim shows_each(result, functions, lines)

  var calls = lines.map(((line, count)) => evidence(functions, line, count))
  calls.sort_by(call => {
    (
      -call.count,
      call.caller[..],
      call.target[..],
      name_key(call.dispatcher),
      name_key(call.helper),
    )
  })

  calls
}

// No name comes before every name, even the empty one that a tracer may give to a closure.
fn name_key(name: Text?) -> (Bool, Str) { (name is not none, name else "") }

// The rest of this file is the terms of the claims above.

pub spec fn shows(seen: Evidence, functions: [Function], entry: (Line, Times)) -> Bool {
  (line, count) = entry
  functions.get(line.source)?.name == seen.caller
    and functions.get(line.caller)?.name == (seen.dispatcher else seen.caller)
    and functions.get(line.target)?.name == seen.target
    and (if line.helper is some(id) {
      seen.helper is not none and functions.get(id)?.name == seen.helper
    } else {
      seen.helper is none
    })
    and seen.dispatcher != seen.caller
    and seen.count == count
}

spec fn shows_each(calls: [Evidence], functions: [Function], lines: [(Line, Times)]) -> Bool {
  calls.size == lines.size
    and calls.sum(seen => seen.count) == lines.sum(entry => entry.1)
    and (every seen in calls {
      any entry in lines { shows(seen, functions, entry) }
    })
    and every entry in lines {
      any seen in calls { shows(seen, functions, entry) }
    }
}

pub spec fn shows_link(
  seen: Evidence,
  ends: (ComponentId, ComponentId),
  functions: [Function],
  entry: (Line, Times),
) -> Bool {
  opaque

  (some(source), some(target)) =
    (functions.get(entry.0.source), functions.get(entry.0.target)) else return false
  shows(seen, functions, entry) and source.home == ends.0 and target.home == ends.1
}

pub spec fn is_under(
  link: Link,
  seen: Evidence,
  diagram: Diagram,
  functions: [Function],
  entry: (Line, Times),
) -> Bool {
  any from in 0..diagram.components.size {
    any to in 0..diagram.components.size {
      link.from == diagram.components[from].path
        and link.to == diagram.components[to].path
        and shows_link(seen, (from, to), functions, entry)
    }
  }
}

// Whether some links have all these lines, and no others.
pub spec fn lists_lines(
  links: [Link],
  diagram: Diagram,
  functions: [Function],
  lines: [(Line, Times)],
) -> Bool {
  links.sum(link => link.count) == lines.sum(entry => entry.1)
    and every link in links {
      link.calls.size > 0
        and link.count == link.calls.sum(seen => seen.count)
        and every seen in link.calls {
          any entry in lines { is_under(link, seen, diagram, functions, entry) }
        }
    }
    and every entry in lines {
      any link in links {
        any seen in link.calls { is_under(link, seen, diagram, functions, entry) }
      }
    }
}

pub spec fn shows_bypass(
  seen: Evidence,
  gate: ComponentId,
  diagram: Diagram,
  functions: [Function],
  entry: (Line, Times),
) -> Bool {
  opaque

  (some(source), some(target)) =
    (functions.get(entry.0.source), functions.get(entry.0.target)) else return false
  shows(seen, functions, entry) and diagram.goes_round(source, target, gate)
}

pub spec fn is_behind(
  bypass: Bypass,
  seen: Evidence,
  diagram: Diagram,
  functions: [Function],
  entry: (Line, Times),
) -> Bool {
  any gate, component in diagram.components {
    bypass.component == component.path
      and bypass.entry_points == component.entry_points
      and shows_bypass(seen, gate, diagram, functions, entry)
  }
}

// Whether some bypasses have all these lines, and no others.
pub spec fn lists_bypasses(
  found: [Bypass],
  diagram: Diagram,
  functions: [Function],
  lines: [(Line, Times)],
) -> Bool {
  (every bypass in found {
    bypass.calls.size > 0
      and bypass.count == bypass.calls.sum(seen => seen.count)
      and every seen in bypass.calls {
        any entry in lines { is_behind(bypass, seen, diagram, functions, entry) }
      }
  })
    and every entry in lines {
      any bypass in found {
        any seen in bypass.calls { is_behind(bypass, seen, diagram, functions, entry) }
      }
    }
}
