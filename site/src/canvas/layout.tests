import ../rules/diagram { Component }
import ../rules/helpers { Sketch }
import ../rules/sample { sample }

test "no two boxes overlap, even where the wires loop" (sketch: Sketch) {
  var diagram = sketch.workspace().diagram
  tidy(edit diagram)
  centers = diagram.components.map((_, it) => it.center)
  for i, a in centers {
    for b in centers[..i] { expect (a.x - b.x).abs() > 184.0 or (a.y - b.y).abs() > 56.0 }
  }
}

test "with no loops, every wire runs from left to right" {
  var diagram = sample().diagram
  diagram.revise_all(it => it.center = Point { x: 0.0, y: 0.0 })
  tidy(edit diagram)
  for wire in diagram.wires {
    expect diagram.components[wire.from].center.x < diagram.components[wire.to].center.x
  }
}

pub fn expect_spread(centers: [Point]) {
  for i, a in centers {
    expect centers[..i].all(b => (a.x - b.x).abs() > 184.0 or (a.y - b.y).abs() > 56.0)
  }

  (xs, ys) = (centers.map(it => it.x).sorted(), centers.map(it => it.y).sorted())
  (width, height) = (xs[xs.size - 1] - xs[0], ys[ys.size - 1] - ys[0])
  expect width <= 3.0 * height and height <= 3.0 * width
}

type Count = Int where 30 <= it <= 300

// Each box is wired into the one that's this many times nearer the start, so 1 makes a chain and
// 300 a single column. With 0 there are no wires.
type Fan = Int where 0 <= it <= 300

fn add_tree(edit diagram: Diagram, count: Int, fan: Fan) -> Set<ComponentId> {
  ids = List.filled_by(count, _ => diagram.add(Component { name: "", origin: :in_house }))
  for i in 1..count {
    if fan > 0 {
      diagram.connect(Wire { from: ids[i], to: ids[(i - 1) / fan], kind: :linked })
    }
  }

  Set.of(ids)
}

test "Tidy spreads a large diagram of any shape" (count: Count, fan: Fan, is_loop: Bool) {
  var diagram = Diagram()
  _ = add_tree(edit diagram, count, fan)
  if is_loop { diagram.connect(Wire { from: 1, to: count, kind: :linked }) }
  tidy(edit diagram)
  expect_spread(diagram.components.map((_, it) => it.center))
}

test "the wires of 300 components still run from left to right, unless they're one long chain" {
  var diagram = Diagram()
  _ = add_tree(edit diagram, 300, each(2, 5, 300))
  tidy(edit diagram)
  for wire in diagram.wires {
    expect diagram.components[wire.from].center.x < diagram.components[wire.to].center.x
  }
}

fn expect_room_for(trees: [(Count, Fan)], few: u8) {
  var diagram = sample().diagram
  for (count, fan) in trees {
    for size in [Int(count), Int(few % 4)] {
      before = diagram.components.map((_, it) => it.center)
      added = add_tree(edit diagram, size, fan)
      place_new(edit diagram, added)
      after = diagram.components.map((_, it) => it.center)
      expect after[..before.size] == before
      expect after.map(it => it.x).max() == before.map(it => it.x).max()
      expect_spread(after)
    }
  }
}

test "new boxes are spread beside the others, which don't move" (
  trees: [(Count, Fan); 3],
  few: u8,
) {
  expect_room_for(trees, few)
}

test "new boxes go below when the left would fit the view as well, but make it too wide" {
  expect_room_for([(30, 3), (30, 4), (30, 4)], 0)
}
