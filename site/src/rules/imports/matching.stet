// Decides which of a bill's parts the diagram already has.
import ../diagram { Diagram }
import ../routes { routes_to }
import ../wires { ComponentId, shipping }
import ./bill { Bill }
import ./wiring { Boxes }

// Returns the box that each skipped part is a twin of. That's the product, or one that the reviewer
// drew and that ships in it by the reviewer's own wires.
pub fn skipped_parts(bill: Bill, diagram: Diagram, product: ComponentId) -> Boxes {
  drawn = diagram.wires.filter(wire => diagram.importer_of(wire) is none)
  var skipped = Boxes()
  for id, _ in routes_to(product, drawn, shipping) {
    if id != product and diagram.components[id].imported is not none { continue }
    key = diagram.twin_key(id) else continue
    if bill.parts.has(key) and not skipped.has(key) { skipped[key] = id }
  }

  skipped
}
