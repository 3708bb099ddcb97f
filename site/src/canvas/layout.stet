// Arranges a diagram in columns, with each component to the left of all that use it.
import ../rules/diagram { Diagram, Point }
import ../rules/wires { ComponentId }
import ./geometry { column_spacing, row_spacing, snapped }

type Places = Map<ComponentId, Point>

pub fn tidy(edit diagram: Diagram) {
  var places = Places(), x = 0.0
  while places.size < diagram.components.size {
    place_column(next_column(diagram, places), x, diagram, edit places)
    x -= column_spacing
  }

  for id, place in places { diagram.revise(id, it => it.center = place) }
}

fn users_of(id: ComponentId, diagram: Diagram) -> List<ComponentId> {
  diagram.wires.filter(wire => wire.from == id).map(wire => wire.to)
}

fn next_column(diagram: Diagram, places: Places) -> List<ComponentId> {
  waiting = diagram.components.keys().filter(id => not places.has(id))
  ready = waiting.filter(id => users_of(id, diagram).all(user => places.has(user)))

  // In a loop of wires none is ever ready, so one has to go first.
  if ready.is_empty() { waiting[..1] } else { ready }
}

// Stacks the components in the order of their users' heights, and centers the stack on those.
fn place_column(column: [ComponentId], x: F64, diagram: Diagram, edit places: Places) {
  var levels =
    column.map(id => (id, mean(users_of(id, diagram).filter_map(user => places.get(user)?.y))))
  levels.sort_with((a, b) => a.1 < b.1)
  middle = mean(levels.map(level => level.1))
  top = snapped(Point { x, y: middle - F64(levels.size - 1) * row_spacing / 2.0 })
  for row, (id, _) in levels { places[id] = Point { x, y: top.y + F64(row) * row_spacing } }
}

fn mean(values: [F64]) -> F64 {
  var total = 0.0
  for value in values { total += value }
  total / F64(max(values.size, 1))
}
