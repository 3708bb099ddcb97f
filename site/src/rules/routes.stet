// Finds what can reach a product along certain kinds of wire, and by which path.
import ./wires { ComponentId, Reach, Wire }

// For each component that can reach the product, the wires that lead there, in order.
pub type Routes = Map<ComponentId, List<Wire>>

// Whether `path` leads from `source` to `target` with no gap, along drawn wires that `reach`
// crosses.
pub spec fn is_path(
  path: [Wire],
  source: ComponentId,
  target: ComponentId,
  drawn: [Wire],
  reach: Reach,
) -> Bool {
  if path.is_empty() { return source == target }
  path[0].from == source
    and path[path.size - 1].to == target
    and (every wire in path { drawn.has(wire) and reach.crosses(wire.kind) })
    and (every i in 1..path.size { path[i - 1].to == path[i].from })
}

pub spec fn can_reach(
  source: ComponentId,
  target: ComponentId,
  drawn: [Wire],
  reach: Reach,
) -> Bool {
  any path: List<Wire> { is_path(path, source, target, drawn, reach) }
}

// Every route is a real path, and every component that has a path has a route.
pub spec fn are_exact(routes: Routes, target: ComponentId, drawn: [Wire], reach: Reach) -> Bool {
  (every source, path in routes { is_path(path, source, target, drawn, reach) })
    and (every source: ComponentId {
      routes.has(source) == can_reach(source, target, drawn, reach)
    })
}

// No wire leads into `routes` from a component outside them, unless it's into one of `except`.
spec fn is_closed(routes: Routes, except: [ComponentId], drawn: [Wire], reach: Reach) -> Bool {
  every wire in drawn {
    if reach.crosses(wire.kind) and routes.has(wire.to) and not except.has(wire.to) {
      routes.has(wire.from)
    }
  }
}

// For each component, the positions of the wires into it. A search then looks only at those that
// lead to its target, however many others are drawn.
pub type Inlets = Map<ComponentId, List<Int>>

pub spec fn are_inlets(inlets: Inlets, drawn: [Wire]) -> Bool {
  every id: ComponentId {
    every at: Int {
      (inlets.has(id) and inlets[id].has(at)) == (0 <= at < drawn.size and drawn[at].to == id)
    }
  }
}

pub fn inlets_of(drawn: [Wire]) -> Inlets {
  claim are_inlets(result, drawn)

  var inlets = Inlets()
  for at, wire in drawn {
    invariant are_inlets(inlets, drawn[..at])

    inlets.get_or_insert(wire.to, []).push(at)
  }

  inlets
}

// Returns the wires in the order that they were drawn. That decides between two paths of one
// length, and so what a report says.
fn wires_into(ids: [ComponentId], inlets: Inlets, drawn: [Wire]) -> List<Wire> {
  proved require are_inlets(inlets, drawn)
  claim every wire: Wire { result.has(wire) == (drawn.has(wire) and ids.has(wire.to)) }

  var positions = List<Int>()
  for done, id in ids {
    invariant every at: Int {
      positions.has(at) == (0 <= at < drawn.size and ids[..done].has(drawn[at].to))
    }

    if inlets.get(id) is some(more) { positions.extend(more) }
  }

  positions.sort()
  positions.map(at => drawn[at])
}

pub fn routes_to(target: ComponentId, drawn: [Wire], reach: Reach) -> Routes {
  claim are_exact(result, target, drawn, reach)

  search(target, drawn, inlets_of(drawn), reach)
}

// Works outward from the target by one wire in each round, so each path is a shortest one.
pub fn search(target: ComponentId, drawn: [Wire], inlets: Inlets, reach: Reach) -> Routes {
  proved require are_inlets(inlets, drawn)
  claim are_exact(result, target, drawn, reach)

  var routes = Routes(), newest: List<ComponentId> = [target]
  routes[target] = []
  while not newest.is_empty() {
    invariant every source, path in routes { is_path(path, source, target, drawn, reach) }
    invariant is_closed(routes, newest, drawn, reach)

    entering = wires_into(newest, inlets, drawn)
    newest.clear()
    for at, wire in entering {
      invariant every left in drawn {
        if reach.crosses(left.kind) and routes.has(left.to) and not newest.has(left.to) {
          routes.has(left.from) or entering[at..].has(left)
        }
      }

      if reach.crosses(wire.kind) and not routes.has(wire.from) {
        routes[wire.from] = [wire] + routes[wire.to]
        newest.push(wire.from)
      }
    }
  }

  prove every source: ComponentId {
    every path: List<Wire> {
      if is_path(path, source, target, drawn, reach) { routes.has(source) }
    }
  } by {
    closed_routes_miss_nothing(routes, path, source, target, drawn, reach)
  }

  routes
}

proof fn closed_routes_miss_nothing(
  routes: Routes,
  path: [Wire],
  source: ComponentId,
  target: ComponentId,
  drawn: [Wire],
  reach: Reach,
) {
  require routes.has(target) and is_closed(routes, [], drawn, reach)
  claim if is_path(path, source, target, drawn, reach) { routes.has(source) }

  if path.size > 0 {
    closed_routes_miss_nothing(routes, path[1..], path[0].to, target, drawn, reach)
  }
}
