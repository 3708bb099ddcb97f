import ./wires { Kind, every_wire, shipping }

fn wire(from: Int, to: Int, kind: Kind) -> Wire { Wire { from, to, kind } }

test "one wire that can't be crossed cuts off all that's behind it" {
  drawn = [wire(3, 2, :copied), wire(2, 1, :network), wire(1, 0, :linked)]
  expect routes_to(0, drawn, shipping).keys() == [0, 1]
  expect routes_to(0, drawn, every_wire)[3] == drawn
}

test "a longer way is taken when the short one is shut" {
  drawn = [wire(2, 0, :build), wire(2, 1, :copied), wire(1, 0, :linked)]
  expect routes_to(0, drawn, shipping)[2] == drawn[1..]
  expect routes_to(0, drawn, every_wire)[2] == drawn[..1]
}

test "nothing travels against a wire, or round a loop" {
  drawn = [wire(0, 1, :linked), wire(1, 0, :linked), wire(0, 2, :linked)]
  routes = routes_to(0, drawn, shipping)
  expect routes.keys() == [0, 1] and routes[0].is_empty()
}

type Few = Int where 0 <= it < 6

test "each route is as short as it can be" (ends: List<(Few, Few, Kind)>, reach: Reach) {
  drawn = ends.map(((from, to, kind)) => wire(from, to, kind))
  far = 99
  var distances = [0, far, far, far, far, far]
  for _ in 0..6 {
    for (from, to, kind) in ends {
      if reach.crosses(kind) { distances[from] = min(distances[from], distances[to] + 1) }
    }
  }

  routes = routes_to(0, drawn, reach)
  for id, distance in distances { expect (routes.get(id)?.size else far) == distance }
}

// An approved report has these very paths, in this order, so a faster search has to keep to them.
test "the routes are those that a plain search finds, which looks at every wire in each round" (
  ends: List<(Few, Few, Kind)>,
  reach: Reach,
) {
  drawn = ends.map(((from, to, kind)) => wire(from, to, kind))
  var plain = Routes()
  plain[0] = []
  for _ in 0..6 {
    for it in drawn.filter(it => reach.crosses(it.kind) and plain.has(it.to)) {
      if not plain.has(it.from) { plain[it.from] = [it] + plain[it.to] }
    }
  }

  routes = routes_to(0, drawn, reach)
  expect routes == plain and routes.keys() == plain.keys()
}
