// Decides what becomes of the last import's boxes that the file no longer lists.
import ../diagram { Diagram }
import ../wires { ComponentId, Wire }
import ./bill { Boxes }
import ./steps_spec { is_handover, is_unlisted }

// `boxes` and `wires` become the reviewer's own. The other unlisted boxes are `dropped`.
pub data Handover { boxes: Set<ComponentId>, wires: List<Wire>, dropped: Set<ComponentId> }

pub fn handover_for(listed: Boxes, diagram: Diagram, product: ComponentId) -> Handover {
  claim is_handover(result, listed, diagram, product)

  unlisted = unlisted_boxes(listed, diagram, product)
  feeding = feeding_among(unlisted, diagram)
  wires = diagram.wires
    .filter(wire => diagram.importer_of(wire) == product and feeding.has(wire.to))
    .map(wire => wire.as_drawn())

  // A box stays if any wire to or from it outlasts the import. So does one that has been made a
  // product, and has had an import of its own.
  wired = ends_of(diagram.wires.filter(wire => diagram.importer_of(wire) != product) + wires)
  var boxes = Set<ComponentId>(), dropped = Set<ComponentId>()
  for id in unlisted {
    invariant every done in boxes { unlisted.has(done) }
    invariant every done in dropped { unlisted.has(done) and not wired.has(done) }

    stays = wired.has(id) or diagram.components[id].last_listed is not none
    if stays { boxes.add(id) } else { dropped.add(id) }
  }

  Handover { boxes, wires, dropped }
}

fn unlisted_boxes(listed: Boxes, diagram: Diagram, product: ComponentId) -> Set<ComponentId> {
  claim every id: ComponentId { result.has(id) == is_unlisted(id, listed, diagram, product) }

  ids = Set.of(listed.values())
  Set.of(
    diagram.components.keys().filter(
      id => id != product and not ids.has(id) and diagram.components[id].is_imported_for(product)
    )
  )
}

// An unlisted box feeds the reviewer's work if they've wired it into something, or if it's wired
// into another that does. Whatever it feeds needs the wires into it too.
fn feeding_among(unlisted: Set<ComponentId>, diagram: Diagram) -> Set<ComponentId> {
  claim every id in result { unlisted.has(id) }
  claim every wire in diagram.wires {
    if unlisted.has(wire.from) and (wire.imported_as is none or result.has(wire.to)) {
      result.has(wire.from)
    }
  }

  leaving = diagram.wires.filter(wire => unlisted.has(wire.from))
  var feeding = Set<ComponentId>()
  loop {
    invariant every id in feeding { unlisted.has(id) }

    more = leaving.filter(
      wire => not feeding.has(wire.from) and (wire.imported_as is none or feeding.has(wire.to))
    )
    if more.is_empty() { return feeding }
    for wire in more { feeding.add(wire.from) }
  }
}

fn ends_of(wires: [Wire]) -> Set<ComponentId> {
  claim every wire in wires { result.has(wire.from) and result.has(wire.to) }

  var ends = Set<ComponentId>()
  for wire in wires {
    ends.add(wire.from)
    ends.add(wire.to)
  }

  ends
}
