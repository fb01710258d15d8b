// Gathers call trees into a count for each distinct route, so that the trees needn't be kept.

part proofs/recording

import ./design { Design }
import ./functions { Function, FunctionId, FunctionTable, are_sources }
import ./meaning { NamedRoute, count_on, route_of }
import ./routes { Route, routes_of }
import ./trees { Call, CallTree, Frame, Times, call_count, calls_in, flatten }

// All the recorded calls that took one route, and the functions that answer for them.
pub data Traffic { route: Route, count: Times, sources: List<FunctionId> } where sources.size > 0

// The calls add up to more than an Int holds.
pub data TooManyCalls {}

TooManyCalls is Shown {
  fn text(self) -> Text { "the recorded calls add up to more than {Int.max_value()}" }
}

pub type Recording {
  pub readonly table: FunctionTable,
  counts: Map<Route, Times>,
  pub readonly total: Int,
  // All the calls that were added, which only the proofs keep.
  pub readonly calls: ProofOnly<List<Call>>,
}
  claim @total == @counts.values().sum()
  claim every route, _ in @counts { route.is_among(@table.functions) }
  // Each call is counted under its own route.
  claim every route: NamedRoute {
    counted(@counts, @table.functions, route) == count_on(@table.design, @calls, route)
  }

spec fn counted(counts: Map<Route, Times>, functions: [Function], route: NamedRoute) -> Int {
  counts.entry_list()
    .sum(entry => if entry.key.named(functions) == route { entry.value } else { 0 })
}

// The design has to be valid.
pub fn Recording.new(design: Design) -> Recording {
  claim result.total == 0 and result.calls.size == 0 and identical(result.table.design, design)

  Recording { table: FunctionTable(design), counts: Map(), total: 0, calls: proof_only([]) }
}

pub fn Recording.add(edit self, tree: CallTree) fails TooManyCalls {
  claim fails == (old @total + call_count(tree) > Int.max_value())
  claim if succeeds { @total == old @total + call_count(tree) } else { identical(self, old self) }
  claim if succeeds { identical(@calls, old @calls + calls_in(tree, [])) }
  claim identical(@table.design, old @table.design)

  frames = flatten(tree)
  if not fits(@total, frames[1..]) { fail TooManyCalls {} }

  ids = ids_of(edit @table, frames)
  prove every route: NamedRoute {
    counted(@counts, @table.functions, route) == counted(@counts, old @table.functions, route)
  } by {
    prove every entry in @counts.entry_list() {
      entry.key.named(@table.functions) == entry.key.named(old @table.functions)
    }
  }

  routes = routes_of(frames, ids, @table)
  for at in 1..frames.size {
    invariant @total == old @total + frames[1..at].sum(frame => frame.node.times)
    invariant every route, _ in @counts { route.is_among(@table.functions) }
    invariant every route: NamedRoute {
      counted(@counts, @table.functions, route)
        == count_on(@table.design, @calls, route)
          + count_on(@table.design, frames[1..at].map(frame => frame.call()), route)
    }

    times = frames[at].node.times
    @counts[routes[at]] = times + (@counts.get(routes[at]) else 0)
    @total += times
  }

  @calls = proof_only(@calls + calls_in(tree, []))
}

fn ids_of(edit table: FunctionTable, frames: [Frame]) -> List<FunctionId> {
  claim identical(table.design, old table.design)
    and (old table.functions).is_prefix_of(table.functions)
  claim result.size == frames.size and every at, id in result {
    id < table.functions.size and table.functions[id].name == frames[at].node.function
  }

  var ids = List<FunctionId>()
  for frame in frames { ids.push(table.id_of(frame.node.function)) }
  ids
}

fn fits(total: Int, calls: [Frame]) -> Bool {
  claim result == (total + calls.sum(call => call.node.times) <= Int.max_value())

  var sum = i128(total)
  for call in calls { sum += call.node.times }
  sum <= Int.max_value()
}

// A route's ids are positions in this list.
pub fn Recording.functions(self) -> [Function] { @table.functions }

pub fn Recording.traffic(self) -> List<Traffic> {
  claim result.sum(traffic => traffic.count) == @total
  claim accounts_for(@table.design, @table.functions, result, @calls)

  @counts.entry_list().map(entry => {
    route = entry.key
    Traffic { route, count: entry.value, sources: @table.sources_of(route) }
  })
}

// Whether merged traffic has just these calls, each under its own route and with its own sources.
pub spec fn accounts_for(
  design: Design,
  functions: [Function],
  traffic: [Traffic],
  calls: [Call],
) -> Bool {
  opaque

  (every function in functions { function.follows(design) })
    and every merged in traffic { are_sources(merged.sources, design, functions, merged.route) }
    and every route: NamedRoute {
      merged_on(functions, traffic, route) == count_on(design, calls, route)
    }
}

spec fn merged_on(functions: [Function], traffic: [Traffic], route: NamedRoute) -> Int {
  traffic.sum(merged => if merged.route.named(functions) == route { merged.count } else { 0 })
}
