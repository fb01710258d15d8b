// Gathers call trees into a count for each distinct route, so that the trees needn't be kept.

import ./design { Design }
import ./functions { Function, FunctionId, FunctionTable }
import ./routes { Route, routes_of }
import ./trees { CallTree, Frame, Times, call_count, flatten }

// All the recorded calls that took one route, and the functions that answer for them.
pub data Traffic { route: Route, count: Times, sources: List<FunctionId> } where sources.size > 0

// The calls add up to more than an Int holds.
pub data TooManyCalls {}

TooManyCalls is Shown {
  fn text(self) -> Text { "the recorded calls add up to more than {Int.max_value()}" }
}

pub type Recording { table: FunctionTable, counts: Map<Route, Times>, pub readonly total: Int }
  claim @total == @counts.values().sum()

// The design has to be valid.
pub fn Recording.new(design: Design) -> Recording {
  claim result.total == 0

  Recording { table: FunctionTable(design), counts: Map(), total: 0 }
}

pub fn Recording.add(edit self, tree: CallTree) fails TooManyCalls {
  claim fails == (old @total + call_count(tree) > Int.max_value())
  claim if succeeds { @total == old @total + call_count(tree) } else { identical(self, old self) }

  frames = flatten(tree)
  if not fits(@total, frames[1..]) { fail TooManyCalls {} }

  var ids = List<FunctionId>()
  for frame in frames { ids.push(@table.id_of(frame.node.function)) }

  routes = routes_of(frames, ids, @table.functions)
  for at in 1..frames.size {
    invariant @total == old @total + frames[1..at].sum(frame => frame.node.times)

    times = frames[at].node.times
    @counts[routes[at]] = times + (@counts.get(routes[at]) else 0)
    @total += times
  }
}

fn fits(total: Int, calls: [Frame]) -> Bool {
  claim result == (total + calls.sum(call => call.node.times) <= Int.max_value())

  var sum = i128(total)
  for call in calls { sum += call.node.times }
  sum <= Int.max_value()
}

// A route's ids are positions in this list.
pub fn Recording.functions(self) -> [Function] { @table.functions }

pub fn Recording.traffic(self) -> List<Traffic> {
  claim result.sum(traffic => traffic.count) == @total

  @counts.entry_list().map(entry => {
    route = entry.key
    Traffic { route, count: entry.value, sources: @table.sources_of(route.caller, route.target) }
  })
}
