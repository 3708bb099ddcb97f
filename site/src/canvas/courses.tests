import ../rules/diagram { Component, Diagram }
import ./geometry { box_at }

fn courses_in(diagram: Diagram) -> List<Course> {
  ids = diagram.components.keys()
  courses_of(diagram.wires, Map.of(ids, id => (id, diagram.components[id].center)))
}

test "a label steps aside when the middle of its wire is behind a box" {
  var diagram = Diagram()
  for x in [0.0, 320.0, 640.0] {
    _ = diagram.add(Component { name: "", origin: :in_house, center: Point { x, y: 0.0 } })
  }

  diagram.connect(Wire { from: 1, to: 3, kind: :linked })
  expect 92.0 + 37.0 < courses_in(diagram)[0].label.x < 228.0 - 37.0
}

// This is the slow way, in which each wire looks at all the others and at every box.
fn plain_course(wire: Wire, diagram: Diagram) -> Course {
  arriving = diagram.wires.filter(other => other.to == wire.to)
  heights = arriving.map(other => diagram.components[other.from].center.y)
  at = arriving.find(wire) else panic("the wire is in the diagram")
  place = heights.count(y => y < heights[at]) + heights[..at].count(y => y == heights[at])
  share = F64(place + 1) / F64(arriving.size + 1)
  center = diagram.components[wire.to].center
  curve = Curve {
    start: outlet_of(diagram.components[wire.from].center),
    end: Point { x: center.x - 92.0 - 9.0, y: center.y + (share - 0.5) * 56.0 },
  }

  places = [0.5, 0.4, 0.6, 0.3, 0.7, 0.2, 0.8, 0.12, 0.88].map(t => curve.point_at(t))
  label = places.first_where(it => box_at(diagram, it, 37.0, 10.0) is none) else places[0]
  Course { wire, curve, label }
}

type Step = Int where -30 <= it <= 30
type Id = Int where 1 <= it <= 12

test "each wire and label goes where a plain model puts it" (
  places: [(Step, Step); 12],
  ends: [(Id, Id); 30],
) {
  offset = each(0.0, -1.0e12)
  var diagram = Diagram()
  for (x, y) in places {
    center = Point { x: offset + F64(x) * 24.0, y: F64(y) * 8.0 }
    _ = diagram.add(Component { name: "", origin: :in_house, center })
  }

  for (from, to) in ends { diagram.connect(Wire { from, to, kind: :linked }) }
  expect courses_in(diagram) == diagram.wires.map(wire => plain_course(wire, diagram))
}

test "past the limit, just the wires near the view are in detail, unless those are too many" {
  var diagram = Diagram()
  for id in 1..=5 {
    _ = diagram.add(Component {
      name: "",
      origin: :in_house,
      center: Point { x: F64(id) * 1000.0, y: 0.0 },
    })

    diagram.connect(Wire { from: id - 1, to: id, kind: :linked })
  }

  (most, width, expected) = each(
    (4, 100.0, [true, true, true, true]),
    (3, 100.0, [true, false, false, false]),
    (3, 1000.0, [true, true, false, false]),
    (3, 3000.0, [false, false, false, false]),
  )
  view = Area { left: 1400.0, top: -50.0, width, height: 100.0 }
  expect in_detail(courses_in(diagram), view, most: most) == expected
}
