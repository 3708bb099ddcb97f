import ../rules/diagram { Component }

test "a new box gets a place even beside one that's too far out for a row to count" {
  var diagram = Diagram()
  _ = diagram.add(Component { name: "", origin: :in_house, center: Point { x: 0.0, y: -1.0e300 } })
  expect free_place(diagram, :third_party).x == 0.0
}

test "a new box covers none of those in its column" (heights: List<u8>) {
  var diagram = Diagram()
  for height in heights {
    center = Point { x: 0.0, y: F64(height) * 2.0 }
    _ = diagram.add(Component { name: "", origin: :in_house, center })
  }

  place = free_place(diagram, :third_party)
  expect diagram.components.all((_, it) => (it.center.y - place.y).abs() > box_height)
}

expect extent_of(Diagram()) == Area { left: -360.0, top: -200.0, width: 720.0, height: 400.0 }
expect shortened("héllo", 5) == "héllo" and shortened("héllo!", 5) == "héll…"
