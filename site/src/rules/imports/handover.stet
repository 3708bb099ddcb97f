// Decides what becomes of the last import's boxes that the file no longer lists.
import ../diagram { Diagram }
import ../wires { ComponentId, Wire }
import ./bill { Boxes }
import ./steps_spec { is_handover, is_unlisted }

// `boxes` and `wires` become the reviewer's own. The other unlisted boxes are `dropped`.
pub data Handover { boxes: Set<ComponentId>, wires: List<Wire>, dropped: Set<ComponentId> }

pub fn handover_for(listed: Boxes, diagram: Diagram, product: ComponentId) -> Handover {
  claim is_handover(result, listed, diagram, product)

  unlisted = unlisted_boxes(listed, diagram, product)
  feeding = feeding_among(unlisted, diagram)
  wires = diagram.wires
    .filter(wire => diagram.importer_of(wire) == product and feeding.has(wire.to))
    .map(wire => wire.as_drawn())

  // A box stays if it has a wire that does, or has been made a product and had an import of its
  // own.
  lasting = diagram.wires.filter(wire => diagram.importer_of(wire) != product) + wires
  wired = Set.of(lasting.map(wire => wire.from) + lasting.map(wire => wire.to))
  boxes = Set.of(
    unlisted.keys().filter(id => wired.has(id) or diagram.components[id].last_listed is not none)
  )
  Handover { boxes, wires, dropped: unlisted.difference(boxes) }
}

fn unlisted_boxes(listed: Boxes, diagram: Diagram, product: ComponentId) -> Set<ComponentId> {
  claim every id: ComponentId { result.has(id) == is_unlisted(id, listed, diagram, product) }

  ids = Set.of(listed.values())
  Set.of(
    diagram.components.keys().filter(
      id => id != product and not ids.has(id) and diagram.components[id].is_imported_for(product)
    )
  )
}

// An unlisted box feeds the reviewer's work if they've wired it into something, or if it's wired
// into another that does. Whatever it feeds needs the wires into it too.
fn feeding_among(unlisted: Set<ComponentId>, diagram: Diagram) -> Set<ComponentId> {
  claim every id in result { unlisted.has(id) }
  claim every wire in diagram.wires {
    if unlisted.has(wire.from) and (wire.imported_as is none or result.has(wire.to)) {
      result.has(wire.from)
    }
  }

  leaving = diagram.wires.filter(wire => unlisted.has(wire.from))
  var feeding = Set<ComponentId>()
  loop {
    invariant every id in feeding { unlisted.has(id) }

    more = leaving.filter(
      wire => not feeding.has(wire.from) and (wire.imported_as is none or feeding.has(wire.to))
    )
    if more.is_empty() { return feeding }
    for wire in more { feeding.add(wire.from) }
  }
}
