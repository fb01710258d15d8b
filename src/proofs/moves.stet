// Why the gain that the search measures is the one that the user would see.

part of moves

// The table with the function of this name moved, if it has one.
pub spec fn moved_by_name(functions: [Function], name: Str, to: ComponentId) -> [Function] {
  id = functions.find_where(function => function.name == name) else return functions
  moved(functions, id, to)
}

// Whether a table is another with its functions placed as `after` says.
pub spec fn is_rearranged(
  placed: [Function],
  after: Design,
  functions: [Function],
  design: Design,
) -> Bool {
  identical(after, Design { ..design, rules: after.rules })
    and (every name: Text { is_helper(after, name) == is_helper(design, name) })
    and placed.size == functions.size
    and every id, function in placed {
      function.follows(after)
        and identical(function.name, functions[id].name)
        and identical(function.callbacks, functions[id].callbacks)
    }
}

// Moving a function in the table does what moving it in the design would.
pub proof fn moving_follows(
  design: Design,
  after: Design,
  functions: [Function],
  name: Str,
  to: ComponentId,
) {
  require every function in functions { function.follows(design) }
  require functions.all_distinct(function => function.name)
  require to < design.components.size, home(design, name) is not none
  require is_moved(after, design, name, design.components[to].path)

  claim is_rearranged(moved_by_name(functions, name, to), after, functions, design)
}

// Routes and their sources depend on the helpers and the callbacks, and not on anyone's component.
pub proof fn recounts_by_name(
  design: Design,
  after: Design,
  diagram: Diagram,
  functions: [Function],
  placed: [Function],
  traffic: [Traffic],
  calls: [Call],
) {
  require diagram.follows(design), accounts_for(design, functions, traffic, calls)
  require is_rearranged(placed, after, functions, design)

  claim violations(diagram, placed, traffic) == count_with(after, calls, :forbidden)
  claim accounts_for(after, placed, traffic, calls)

  prove every call in calls { route_of(after, call) == route_of(design, call) } by {
    same_route(design, after, call)
  }

  prove every merged in traffic { merged.route.named(placed) == merged.route.named(functions) }
  prove every merged in traffic { are_sources(merged.sources, after, placed, merged.route) } by {
    prove sources(after, merged.route.named(placed))
      == sources(design, merged.route.named(functions))
  }

  // So the same traffic stands for the same calls in the moved design.
  prove accounts_for(after, placed, traffic, calls)

  counts_by_name(after, diagram, placed, traffic, calls, :forbidden)
}

proof fn same_route(design: Design, after: Design, call: Call) {
  require identical(after.callbacks, design.callbacks)
  require every name: Text { is_helper(after, name) == is_helper(design, name) }

  claim route_of(after, call) == route_of(design, call)

  prove caller_at(after, call) == caller_at(design, call)
  prove identical(callbacks_to(after, call.node.function), callbacks_to(design, call.node.function))
  prove every callback in callbacks_to(design, call.node.function) {
    passes(after, call, callback.called_by) == passes(design, call, callback.called_by)
  }
}

spec fn is_culprit(
  id: FunctionId,
  diagram: Diagram,
  functions: [Function],
  calls: Traffic,
) -> Bool {
  (some(source), some(target)) =
    (functions.get(id), functions.get(calls.route.target)) else return false
  diagram.forbids(source, target)
}

// Whether these are sources that the calls are forbidden to, and are either two or all of those.
spec fn are_culprits(
  found: [FunctionId],
  diagram: Diagram,
  functions: [Function],
  calls: Traffic,
) -> Bool {
  (every id in found {
    calls.sources.has(id) and is_culprit(id, diagram, functions, calls)
  })
    and if found.size >= 2 {
      found[0] != found[1]
    } else {
      every id in calls.sources {
        found.has(id) or not is_culprit(id, diagram, functions, calls)
      }
    }
}

// Whether some traffic has as many violations as some other, both before a move and after it.
spec fn stands_for(
  part: Traffic,
  whole: Traffic,
  diagram: Diagram,
  functions: [Function],
  id: FunctionId,
  to: ComponentId,
) -> Bool {
  opaque

  after = moved(functions, id, to)
  part.count == whole.count
    and is_violation(diagram, functions, part) == is_violation(diagram, functions, whole)
    and is_violation(diagram, after, part) == is_violation(diagram, after, whole)
}

spec fn is_narrowed(part: Traffic, calls: Traffic, id: FunctionId, culprits: [FunctionId]) -> Bool {
  part.route == calls.route
    and part.count == calls.count
    and part.sources == if id == calls.route.target { calls.sources } else { [id] + culprits }
}

proof fn two_culprits_are_enough(
  diagram: Diagram,
  functions: [Function],
  part: Traffic,
  calls: Traffic,
  culprits: [FunctionId],
  id: FunctionId,
  to: ComponentId,
) {
  require touches(calls, id), are_culprits(culprits, diagram, functions, calls)
  require is_narrowed(part, calls, id, culprits)

  claim stands_for(part, calls, diagram, functions, id, to)
}

proof fn stand_ins_gain_alike(
  diagram: Diagram,
  functions: [Function],
  parts: [Traffic],
  wholes: [Traffic],
  id: FunctionId,
  to: ComponentId,
) {
  require parts.size == wholes.size
  require every at, part in parts { stands_for(part, wholes[at], diagram, functions, id, to) }

  claim gain(diagram, functions, parts, id, to) == gain(diagram, functions, wholes, id, to)

  if parts.size > 0 {
    last = parts.size - 1
    stand_ins_gain_alike(diagram, functions, parts[..last], wholes[..last], id, to)
  }
}

// A function's moves gain as much on the narrowed traffic that touches it as on the whole.
proof fn narrowed_gain_alike(
  diagram: Diagram,
  functions: [Function],
  traffic: [Traffic],
  culprits: [List<FunctionId>],
  positions: [Size],
  affected: [Traffic],
  id: FunctionId,
) {
  require culprits.size == traffic.size
    and every at, found in culprits { are_culprits(found, diagram, functions, traffic[at]) }
  require positions == positions_touching(traffic, traffic.size, id)
  require affected.size == positions.size
    and every nth, at in positions { is_narrowed(affected[nth], traffic[at], id, culprits[at]) }

  claim every to: ComponentId {
    gain(diagram, functions, affected, id, to) == gain(diagram, functions, traffic, id, to)
  }

  whole = positions.map(at => traffic[at])
  prove every to: ComponentId {
    gain(diagram, functions, affected, id, to) == gain(diagram, functions, traffic, id, to)
  } by {
    prove every nth, at in positions {
      stands_for(affected[nth], whole[nth], diagram, functions, id, to)
    } by {
      two_culprits_are_enough(diagram, functions, affected[nth], traffic[at], culprits[at], id, to)
    }

    stand_ins_gain_alike(diagram, functions, affected, whole, id, to)
    only_touching_traffic_matters(diagram, functions, traffic, id, to)
  }
}

spec fn touches(calls: Traffic, id: FunctionId) -> Bool {
  calls.route.target == id or calls.sources.has(id)
}

// The positions before `end` of the traffic that touches a function.
spec fn positions_touching(traffic: [Traffic], end: Int, id: FunctionId) -> [Int] {
  claim every at in result { 0 <= at < traffic.size }
  claim if 0 <= end <= traffic.size {
    result.map(at => traffic[at]) == traffic[..end].filter(calls => touches(calls, id))
  }

  calls = traffic.get(end - 1) else return []
  positions_touching(traffic, end - 1, id) + if touches(calls, id) { [end - 1] } else { [] }
}

// This is why the search needn't judge the whole recording again for each move.
proof fn only_touching_traffic_matters(
  diagram: Diagram,
  functions: [Function],
  traffic: [Traffic],
  id: FunctionId,
  to: ComponentId,
) {
  claim gain(diagram, functions, traffic.filter(calls => touches(calls, id)), id, to)
    == gain(diagram, functions, traffic, id, to)

  if traffic.last() is some(calls) {
    only_touching_traffic_matters(diagram, functions, traffic[..traffic.size - 1], id, to)
    prove touches(calls, id)
      or is_violation(diagram, moved(functions, id, to), calls)
        == is_violation(diagram, functions, calls)
  }
}
