// Follows each call in a tree back through transparent helpers to its caller.

import ./design { Design }
import ./functions { Function, FunctionId, FunctionTable }
import ./meaning { NamedRoute, is_helper, matches, passes, route_of }
import ./trees { Call, Frame, are_stacked }

// How a call reached its target. It doesn't depend on which component any function is in, so a move
// changes a route's verdict and never the route.
pub data Route {
  // The nearest function above the call that isn't a helper, or the root if there's none.
  caller: FunctionId,
  // The first of the helpers between the caller and the target.
  helper: FunctionId? = none,
  target: FunctionId,
  // The `called_by` patterns of the target's registrations that match any of those helpers.
  called_by_patterns: List<Text> = [],
}

pub spec fn Route.is_among(self, functions: [Function]) -> Bool {
  @caller < functions.size and @target < functions.size and (@helper else 0) < functions.size
}

pub spec fn Route.named(self, functions: [Function]) -> NamedRoute {
  NamedRoute {
    caller: name_at(functions, @caller),
    helper: if @helper is some(id) { name_at(functions, id) } else { none },
    target: name_at(functions, @target),
    // A proof's list may be of any size, and a route's may not.
    helper_registrations: if functions.get(@target) is some(target)
        and target.callbacks.size <= Size.max_items() {
      target.callbacks.filter(callback => @called_by_patterns.has(callback.called_by))
    } else {
      []
    },
  }
}

spec fn name_at(functions: [Function], id: FunctionId) -> Text {
  if functions.get(id) is some(function) { function.name } else { "" }
}

// Returns the route of each frame, given the id of each frame's function.
pub fn routes_of(frames: [Frame], ids: [FunctionId], table: FunctionTable) -> List<Route> {
  spec is_numbered = are_stacked(frames) and ids.size == frames.size and every at, id in ids {
    id < table.functions.size and table.functions[id].name == frames[at].node.function
  }

  claim if is_numbered { result.size == frames.size }

  // However many helpers come between, a call is a link from the function above them to its target.
  claim not is_numbered or every at in 1..frames.size {
    result[at].is_among(table.functions)
      and result[at].named(table.functions) == route_of(table.design, frames[at].call())
  }

  // For each frame, the `called_by` patterns that match a helper on the way to the calls it makes.
  // Frames share a list until a helper adds to it, since a chain of helpers may be very long.
  no_patterns = Frozen.of(List<Text>())
  var called_by_patterns_at: List<Frozen<List<Text>>> = [no_patterns]
  var routes: List<Route> = [Route { caller: ids[0], target: ids[0] }]
  for at in 1..frames.size {
    invariant routes.size == at and called_by_patterns_at.size == at
    invariant not is_numbered or every done in 1..at {
      routes[done].is_among(table.functions)
        and routes[done].target == ids[done]
        and routes[done].named(table.functions) == route_of(table.design, frames[done].call())
    }

    invariant called_by_patterns_at[0].value.size == 0
    invariant not is_numbered or every done in 1..at {
      every callback in table.design.callbacks {
        called_by_patterns_at[done].value.has(callback.called_by)
          == passes_on(table.design, frames[done].call(), callback.called_by)
      }
    }

    parent = frames[at].parent
    proof if is_numbered {
      one_call_deeper(table.design, frames[parent].call(), frames[at].call())
    }

    target = table.functions[ids[at]]
    called_by_patterns = called_by_patterns_at[parent].value.filter(called_by => {
      table.registrations.has(target.registered_as.value, called_by)
    })

    proof if is_numbered {
      keeps_registrations(
        table.design,
        frames[at].call(),
        target,
        called_by_patterns_at[parent].value,
        called_by_patterns,
      )
    }

    // The root is a caller even if it's a helper.
    routes.push(
      if parent > 0 and table.functions[ids[parent]].is_helper {
        above = routes[parent]
        Route {
          caller: above.caller,
          helper: above.helper else ids[parent],
          target: ids[at],
          called_by_patterns,
        }
      } else {
        Route { caller: ids[parent], target: ids[at] }
      }
    )

    called_by_patterns_at.push(
      if target.is_helper {
        with_all(called_by_patterns_at[parent], target.called_by_patterns)
      } else {
        no_patterns
      }
    )
  }

  routes
}

// The result is sorted, so that the order of the helpers doesn't make routes differ.
fn with_all(patterns: Frozen<List<Text>>, more: [Text]) -> Frozen<List<Text>> {
  claim every pattern: Text {
    result.value.has(pattern) == (patterns.value.has(pattern) or more.has(pattern))
  }

  added = more.filter(pattern => not patterns.value.has(pattern))
  if added.is_empty() { patterns } else { Frozen.of((patterns.value + added).sorted()) }
}

// Whether a pattern matches a helper on the way to the calls that this call's target makes.
spec fn passes_on(design: Design, call: Call, pattern: Str) -> Bool {
  is_helper(design, call.node.function)
    and (passes(design, call, pattern) or matches(pattern, call.node.function))
}

proof fn one_call_deeper(design: Design, parent: Call, call: Call) {
  require identical(call.stack, parent.stack + [parent.node])

  spec (above, route) = (route_of(design, parent), route_of(design, call))
  claim if parent.stack.size > 0 and is_helper(design, parent.node.function) {
    route.caller == above.caller and route.helper == (above.helper else parent.node.function)
  } else {
    route.caller == parent.node.function and route.helper is none
  }

  claim every callback in design.callbacks {
    passes(design, call, callback.called_by)
      == (parent.stack.size > 0 and passes_on(design, parent, callback.called_by))
  }
}

// Keeping only the patterns that a target is registered with loses none of its registrations.
proof fn keeps_registrations(
  design: Design,
  call: Call,
  target: Function,
  all: [Text],
  kept: [Text],
) {
  require target.follows(design), target.name == call.node.function
  require every callback in design.callbacks {
    all.has(callback.called_by) == passes(design, call, callback.called_by)
  }

  require every callback in target.callbacks {
    kept.has(callback.called_by) == all.has(callback.called_by)
  }

  claim target.callbacks.filter(callback => kept.has(callback.called_by))
    == route_of(design, call).helper_registrations

  prove every callback in target.callbacks {
    kept.has(callback.called_by) == passes(design, call, callback.called_by)
  }
}
