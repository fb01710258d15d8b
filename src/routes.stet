// Follows each call in a tree back through transparent helpers to its caller.

import ./design { Design }
import ./functions { Function, FunctionId, FunctionTable }
import ./meaning { NamedRoute, is_helper, route_of }
import ./trees { Call, Frame, are_stacked }

// How a call reached its target. It doesn't depend on which component any function is in, so a move
// changes a route's verdict and never the route.
pub data Route {
  // The nearest function above the call that isn't a helper, or the root if there's none.
  caller: FunctionId,
  // The first of the helpers between the caller and the target.
  helper: FunctionId? = none,
  target: FunctionId,
}

pub spec fn Route.is_among(self, functions: [Function]) -> Bool {
  @caller < functions.size and @target < functions.size and (@helper else 0) < functions.size
}

pub spec fn Route.named(self, functions: [Function]) -> NamedRoute {
  NamedRoute {
    caller: name_at(functions, @caller),
    helper: if @helper is some(id) { name_at(functions, id) } else { none },
    target: name_at(functions, @target),
  }
}

spec fn name_at(functions: [Function], id: FunctionId) -> Text {
  if functions.get(id) is some(function) { function.name } else { "" }
}

// Returns the route of each frame, given the id of each frame's function.
pub fn routes_of(frames: [Frame], ids: [FunctionId], table: FunctionTable) -> List<Route> {
  spec is_numbered = are_stacked(frames) and ids.size == frames.size and every at, id in ids {
    id < table.functions.size and table.functions[id].name == frames[at].node.function
  }

  claim if is_numbered { result.size == frames.size }

  // However many helpers come between, a call is a link from the function above them to its target.
  claim not is_numbered or every at in 1..frames.size {
    result[at].is_among(table.functions)
      and result[at].named(table.functions) == route_of(table.design, frames[at].call())
  }

  var routes: List<Route> = [Route { caller: ids[0], target: ids[0] }]
  for at in 1..frames.size {
    invariant routes.size == at and routes[0] == Route { caller: ids[0], target: ids[0] }
    invariant not is_numbered or every done in 1..at {
      routes[done].is_among(table.functions)
        and routes[done].target == ids[done]
        and routes[done].named(table.functions) == route_of(table.design, frames[done].call())
    }

    proof if is_numbered {
      one_call_deeper(table.design, frames[frames[at].parent].call(), frames[at].call())
    }

    routes.push(routes[frames[at].parent].onward_to(ids[at], table.functions))
  }

  routes
}

// Returns the route of a call that this route's target made.
fn Route.onward_to(self, target: FunctionId, functions: [Function]) -> Route {
  if functions[@target].is_helper {
    Route { ..self, helper: @helper else @target, target }
  } else {
    Route { caller: @target, target }
  }
}

proof fn one_call_deeper(design: Design, parent: Call, call: Call) {
  require identical(call.stack, parent.stack + [parent.node])

  spec (above, route) = (route_of(design, parent), route_of(design, call))
  claim if is_helper(design, parent.node.function) {
    route.caller == (if parent.stack.size == 0 { parent.node.function } else { above.caller })
      and route.helper == (above.helper else parent.node.function)
  } else {
    route.caller == parent.node.function and route.helper is none
  }
}
