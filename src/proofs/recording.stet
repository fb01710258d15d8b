// Why merging equal calls changes no count.

part of recording

// Since each route has the right count, so does any choice of routes.
pub proof fn merging_keeps_counts(
  design: Design,
  functions: [Function],
  traffic: [Traffic],
  calls: [Call],
  is_chosen: fn(NamedRoute) -> Bool,
) {
  require every route: NamedRoute {
    merged_on(functions, traffic, route) == count_on(design, calls, route)
  }

  claim traffic.sum(merged => if is_chosen(merged.route.named(functions)) {
    merged.count
  } else {
    0
  }) == calls.sum(call => if is_chosen(route_of(design, call)) { call.node.times } else { 0 })

  routes =
    traffic.map(merged => merged.route.named(functions)) + calls.map(call => route_of(design, call))
  chosen = routes.filter(route => is_chosen(route))
  prove every merged in traffic {
    route = merged.route.named(functions)
    chosen.has(route) == is_chosen(route)
  }

  prove every call in calls {
    chosen.has(route_of(design, call)) == is_chosen(route_of(design, call))
  }

  listed_routes_agree(design, functions, traffic, calls, chosen)
}

proof fn listed_routes_agree(
  design: Design,
  functions: [Function],
  traffic: [Traffic],
  calls: [Call],
  routes: [NamedRoute],
) {
  require every route: NamedRoute {
    merged_on(functions, traffic, route) == count_on(design, calls, route)
  }

  claim traffic.sum(merged => if routes.has(merged.route.named(functions)) {
    merged.count
  } else {
    0
  }) == calls.sum(call => if routes.has(route_of(design, call)) { call.node.times } else { 0 })

  if routes.last() is some(last) {
    earlier = routes[..routes.size - 1]
    listed_routes_agree(design, functions, traffic, calls, earlier)
    prove traffic.sum(merged => if routes.has(merged.route.named(functions)) {
      merged.count
    } else {
      0
    })
      == traffic.sum(merged => if earlier.has(merged.route.named(functions)) {
        merged.count
      } else {
        0
      }) + if earlier.has(last) { 0 } else { merged_on(functions, traffic, last) }
  }
}

pub proof fn each_call_is_merged(
  design: Design,
  functions: [Function],
  traffic: [Traffic],
  calls: [Call],
) {
  require accounts_for(design, functions, traffic, calls)

  claim every call in calls {
    any merged in traffic { merged.route.named(functions) == route_of(design, call) }
  }

  claim every merged in traffic {
    any call in calls { merged.route.named(functions) == route_of(design, call) }
  }
}
