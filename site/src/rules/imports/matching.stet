// Decides which of a bill's parts the diagram already has.
import ../diagram { Diagram }
import ../listing { Listing, upgrades_between }
import ../names { TwinKey }
import ../routes { can_reach, routes_to }
import ../wires { ComponentId, Wire, shipping }
import ./bill { Bill, Boxes }
import ./handover { Handover, handover_for }
import ./steps_spec { are_own_boxes, is_handover }

// `listed` has the last import's boxes that the file still lists, and `handover` settles its
// others. A part that's `skipped` is a twin of the product, or of a box that the reviewer drew and
// that ships in it by the reviewer's own wires.
pub data Matches { listed: Boxes, skipped: Boxes, handover: Handover }

pub fn match_parts(bill: Bill, diagram: Diagram, product: ComponentId) -> Matches {
  claim are_own_boxes(result.listed, diagram, product)
  claim every key, _ in result.listed { bill.parts.has(key) and not result.skipped.has(key) }

  // A part is only skipped for a twin that ships by the reviewer's wires, and takes no other entry.
  claim every key, id in result.skipped {
    diagram.twin_key(id) == key
      and can_reach(id, product, drawn_wires(diagram) + result.handover.wires, shipping)
      and every _, other in result.listed { other != id }
  }

  claim is_handover(result.handover, result.listed, diagram, product)

  var listed = last_boxes(bill, diagram, product)

  // A box that's unlisted may be the reviewer's from now on, with the wires into it, and so can
  // get another part skipped. Unless that's settled now, the same file would change things again.
  loop {
    invariant are_own_boxes(listed, diagram, product)

    handover = handover_for(listed, diagram, product)
    shipped = routes_to(product, drawn_wires(diagram) + handover.wires, shipping).keys()
    own = shipped.filter(
      id => id == product or diagram.components[id].imported is none or handover.boxes.has(id)
    )

    skipped = twins_in(bill, own, diagram)
    if not listed.any((key, _) => skipped.has(key)) { return Matches { listed, skipped, handover } }

    listed.retain((key, _) => not skipped.has(key))
  }
}

pub fn drawn_wires(diagram: Diagram) -> List<Wire> {
  diagram.wires.filter(wire => diagram.importer_of(wire) is none)
}

fn twins_in(bill: Bill, ids: [ComponentId], diagram: Diagram) -> Boxes {
  claim every key, id in result { ids.has(id) and diagram.twin_key(id) == key }

  var twins = Boxes()
  for id in ids {
    key = diagram.twin_key(id) else continue
    if bill.parts.has(key) and not twins.has(key) { twins[key] = id }
  }

  twins
}

// Boxes go by what the last file said of them, whatever the reviewer has called them since.
fn last_boxes(bill: Bill, diagram: Diagram, product: ComponentId) -> Boxes {
  claim are_own_boxes(result, diagram, product) and every key, _ in result { bill.parts.has(key) }

  upgrades =
    upgrades_between(diagram.components[product].last_listed else Listing(), bill.listing())
  var boxes = Boxes()
  for id, box in diagram.components {
    invariant are_own_boxes(boxes, diagram, product)
      and every _, done in boxes { not _rest.has(done) }

    imported = box.imported else continue
    if imported.product != product or id == product { continue }
    last_key = imported.entry.key()
    key: TwinKey = upgrades.get(last_key) else last_key
    if bill.parts.has(key) { boxes[key] = id }
  }

  boxes
}
