// Follows each call in a tree back through transparent helpers to its caller.

import ./functions { Function, FunctionId }
import ./trees { Frame }

// How a call reached its target. It doesn't depend on which component any function is in, so a move
// changes a route's verdict and never the route.
pub data Route {
  // The nearest function above the call that isn't a helper, or the root if there's none.
  caller: FunctionId,
  // The first of the helpers between the caller and the target.
  helper: FunctionId? = none,
  target: FunctionId,
}

// Returns the route of each frame, given the id of each frame's function.
pub fn routes_of(frames: [Frame], ids: [FunctionId], functions: [Function]) -> List<Route> {
  proved require frames.size > 0 and ids.size == frames.size
  proved require every at in 1..frames.size { frames[at].parent < at }

  claim result.size == frames.size

  // However many helpers come between, a call is a link from the function above them to its target.
  claim every at in 1..frames.size {
    result[at].target == ids[at]
      and ids.get(above_helpers(frames[at].parent, frames, ids, functions)) == result[at].caller
  }

  var routes: List<Route> = [Route { caller: ids[0], target: ids[0] }]
  for at in 1..frames.size {
    routes.push(routes[frames[at].parent].onward_to(ids[at], functions))
  }

  routes
}

// Returns the route of a call that this route's target made.
fn Route.onward_to(self, target: FunctionId, functions: [Function]) -> Route {
  if functions[@target].is_helper {
    Route { ..self, helper: @helper else @target, target }
  } else {
    Route { caller: @target, target }
  }
}

// Climbs from a frame to the first one that isn't a helper's, or else to the root.
spec fn above_helpers(at: Size, frames: [Frame], ids: [FunctionId], functions: [Function]) -> Size {
  decreases at

  frame = frames.get(at) else return at
  id = ids.get(at) else return at
  function = functions.get(id) else return at
  if not function.is_helper or frame.parent >= at { return at }
  above_helpers(frame.parent, frames, ids, functions)
}
