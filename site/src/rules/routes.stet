// Finds what can reach a product along certain kinds of wire, and by which path.
import ./wires { ComponentId, Reach, Wire }

// For each component that can reach the product, the wires that lead there, in order.
pub type Routes = Map<ComponentId, List<Wire>>

// Whether `path` leads from `source` to `target` with no gap, along drawn wires that `reach`
// crosses.
pub spec fn is_path(
  path: [Wire],
  source: ComponentId,
  target: ComponentId,
  drawn: [Wire],
  reach: Reach,
) -> Bool {
  if path.is_empty() { return source == target }
  path[0].from == source
    and path[path.size - 1].to == target
    and (every wire in path { drawn.has(wire) and reach.crosses(wire.kind) })
    and (every i in 1..path.size { path[i - 1].to == path[i].from })
}

pub spec fn can_reach(
  source: ComponentId,
  target: ComponentId,
  drawn: [Wire],
  reach: Reach,
) -> Bool {
  any path: List<Wire> { is_path(path, source, target, drawn, reach) }
}

// Every route is a real path, and every component that has a path has a route.
pub spec fn are_exact(routes: Routes, target: ComponentId, drawn: [Wire], reach: Reach) -> Bool {
  (every source, path in routes { is_path(path, source, target, drawn, reach) })
    and (every source: ComponentId {
      routes.has(source) == can_reach(source, target, drawn, reach)
    })
}

// No wire leads into `routes` from a component outside them.
spec fn is_closed(routes: Routes, drawn: [Wire], reach: Reach) -> Bool {
  every wire in drawn {
    if reach.crosses(wire.kind) and routes.has(wire.to) { routes.has(wire.from) }
  }
}

// Works outward from the target by one wire in each round, so each path is a shortest one.
pub fn routes_to(target: ComponentId, drawn: [Wire], reach: Reach) -> Routes {
  claim are_exact(result, target, drawn, reach)

  var routes = Routes()
  routes[target] = []
  loop {
    invariant every source, path in routes { is_path(path, source, target, drawn, reach) }

    entering = drawn.filter(
      wire => reach.crosses(wire.kind) and routes.has(wire.to) and not routes.has(wire.from)
    )
    if entering.is_empty() { break }
    for wire in entering {
      if not routes.has(wire.from) { routes[wire.from] = [wire] + routes[wire.to] }
    }
  }

  prove every source: ComponentId {
    every path: List<Wire> {
      if is_path(path, source, target, drawn, reach) { routes.has(source) }
    }
  } by {
    closed_routes_miss_nothing(routes, path, source, target, drawn, reach)
  }

  routes
}

proof fn closed_routes_miss_nothing(
  routes: Routes,
  path: [Wire],
  source: ComponentId,
  target: ComponentId,
  drawn: [Wire],
  reach: Reach,
) {
  require routes.has(target) and is_closed(routes, drawn, reach)
  claim if is_path(path, source, target, drawn, reach) { routes.has(source) }

  if path.size > 0 {
    closed_routes_miss_nothing(routes, path[1..], path[0].to, target, drawn, reach)
  }
}
