import ../rules/helpers { Sketch }
import ../rules/sample { sample }

test "no two boxes overlap, even where the wires loop" (sketch: Sketch) {
  var diagram = sketch.workspace().diagram
  tidy(edit diagram)
  centers = diagram.components.map((_, it) => it.center)
  for i, a in centers {
    for b in centers[..i] { expect (a.x - b.x).abs() > 184.0 or (a.y - b.y).abs() > 56.0 }
  }
}

test "with no loops, every wire runs from left to right" {
  var diagram = sample().diagram
  diagram.revise_all(it => it.center = Point { x: 0.0, y: 0.0 })
  tidy(edit diagram)
  for wire in diagram.wires {
    expect diagram.components[wire.from].center.x < diagram.components[wire.to].center.x
  }
}
