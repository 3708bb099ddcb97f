// Arranges a diagram in columns, with each component to the left of all that use it.
import ../rules/changes_spec { boxes_differ_only_in }
import ../rules/diagram { Diagram, Point }
import ../rules/wires { ComponentId, Wire }
import ./geometry { Bounds, column_spacing, row_spacing, snapped }

type Places = Map<ComponentId, Point>
type Column = List<ComponentId>

// Each box that's being arranged, with those among them that it's wired into.
type Users = Map<ComponentId, List<ComponentId>>

// The canvas is about this many times as wide as it's high, and a diagram should be no wider than
// the second shape.
const view_shape = 1.5
const widest_shape = 2.5

// This many boxes can be read in any shape.
const few_boxes = 24

pub fn tidy(edit diagram: Diagram) {
  for id, place in arranged(diagram.components.keys(), diagram.wires) {
    diagram.revise(id, it => it.center = place)
  }
}

fn arranged(ids: [ComponentId], wires: [Wire]) -> Places {
  var users = Map.of(ids, id => (id, List<ComponentId>()))
  for wire in wires {
    if users.has(wire.from) and users.has(wire.to) { users[wire.from].push(wire.to) }
  }

  var places = Places(), columns = List<Column>(), x = 0.0
  while places.size < users.size {
    columns.push(place_column(next_column(users, places), x, users, edit places))
    x -= column_spacing
  }

  if places.size <= few_boxes or fills_view(places) { places } else { spread(columns) }
}

fn next_column(users: Users, places: Places) -> Column {
  waiting = users.keys().filter(id => not places.has(id))
  ready = waiting.filter(id => users[id].all(user => places.has(user)))

  // In a loop of wires none is ever ready, so one has to go first.
  if ready.is_empty() { waiting[..1] } else { ready }
}

// Stacks the components in the order of their users' heights, and centers the stack on those.
// Returns them from top to bottom.
fn place_column(column: Column, x: F64, users: Users, edit places: Places) -> Column {
  var levels = column.map(id => (id, mean(users[id].filter_map(user => places.get(user)?.y))))
  levels.sort_with((a, b) => a.1 < b.1)
  stacked = levels.map(level => level.0)
  stack(stacked, Point { x, y: mean(levels.map(level => level.1)) }, edit places)
  stacked
}

fn stack(column: Column, middle: Point, edit places: Places) {
  top = snapped(Point { ..middle, y: middle.y - F64(column.size - 1) * row_spacing / 2.0 })
  for row, id in column {
    places[id] = Point { x: middle.x, y: top.y + F64(row) * row_spacing }
  }
}

fn mean(values: [F64]) -> F64 {
  var total = 0.0
  for value in values { total += value }
  total / F64(max(values.size, 1))
}

// Breaks each tall column into several. If that's too wide, as a long chain is, the boxes fill one
// column after another, and some then share a column with their users.
fn spread(columns: [Column]) -> Places {
  all = columns.flat_map(column => column)
  ideal_rows = (F64(all.size) * column_spacing / row_spacing / view_shape).sqrt()
  rows = ideal_rows.ceil().to_int_clamped(1, all.size)
  broken = side_by_side(columns.flat_map(column => cut(column, rows)))
  if fills_view(broken) { broken } else { side_by_side(cut(all, rows)) }
}

fn cut(column: Column, rows: Int) -> List<Column> { column.chunks(rows).map(part => part.list()) }

fn side_by_side(columns: [Column]) -> Places {
  var places = Places()
  for i, column in columns {
    stack(column, Point { x: F64(-i) * column_spacing, y: 0.0 }, edit places)
  }

  places
}

fn fills_view(places: Places) -> Bool {
  bounds = Bounds.of(places.values())
  bounds.width() <= widest_shape * bounds.height() and bounds.height() <= 2.0 * bounds.width()
}

// Arranges the new boxes by themselves, and puts them to the left of the others or below them,
// whichever suits the view. They never go further right, where the products are.
pub fn place_new(edit diagram: Diagram, added: Set<ComponentId>) {
  claim boxes_differ_only_in([:center], old diagram, diagram)
  claim every id, was in old diagram.components {
    added.has(id) or identical(diagram.components.get(id), some(was))
  }

  places = arranged(added.keys(), diagram.wires)
  others = diagram.components.filter_map((id, it) => if added.has(id) { none } else { it.center })
  shift = shift_beside(Bounds.of(places.values()), Bounds.of(others))
  for id in added {
    place = Point { x: places[id].x + shift.x, y: places[id].y + shift.y }
    diagram.revise(id, it => it.center = place)
  }
}

fn shift_beside(block: Bounds, rest: Bounds) -> Point {
  (width, height) = (block.width() + rest.width(), max(block.height(), rest.height()))
  below = view_needed(max(block.width(), rest.width()), block.height() + rest.height())
  snapped(
    if view_needed(width, height) < below and width <= widest_shape * height {
      Point { x: rest.left - column_spacing - block.right, y: rest.top - block.top }
    } else {
      Point { x: rest.right - block.right, y: rest.bottom + 1.5 * row_spacing - block.top }
    }
  )
}

// Returns the height of a view that would show this much.
fn view_needed(width: F64, height: F64) -> F64 { max(width / view_shape, height) }
