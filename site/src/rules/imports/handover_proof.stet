// Proves that the wires which an import hands to the reviewer are still there when it's done.
import ../diagram { Diagram }
import ../wires { ComponentId, Wire }
import ./bill { Bill, Boxes }
import ./matching { Matches }
import ./promises { is_imported_box, keeps_what_leads_in }
import ./steps_spec { has_no_other_imports, is_called_for, is_handover, reuses_just }

// The file calls for no wire into a box that it doesn't list.
pub proof fn kept_wires_are_unwanted(
  matches: Matches,
  boxes: Boxes,
  called_for: [Wire],
  bill: Bill,
  taken: Diagram,
  product: ComponentId,
) {
  require is_handover(matches.handover, matches.listed, taken, product)
  require reuses_just(matches.listed, boxes, taken)
  require every wire in called_for { is_called_for(wire, bill, boxes, product) }
  claim every handed in matches.handover.wires {
    (any was in taken.wires {
      taken.importer_of(was) == product and was.as_drawn() == handed
    }) and every wire in called_for { wire.to != handed.to }
  }
}

// `taken` is the diagram once it has the product, and `boxed` once it has the boxes too.
pub proof fn wires_in_are_kept(
  before: Diagram,
  taken: Diagram,
  boxed: Diagram,
  after: Diagram,
  matches: Matches,
  boxes: Boxes,
  called_for: [Wire],
  bill: Bill,
  product: ComponentId,
) {
  require taken.wires == before.wires and boxed.wires == before.wires
  require every id, was in before.components {
    taken.components.get(id) is some(box) and identical(box.imported, was.imported)
  }

  require every id, _ in taken.components {
    if is_imported_box(id, taken, product) { is_imported_box(id, boxed, product) }
  }

  require is_handover(matches.handover, matches.listed, taken, product)
  require reuses_just(matches.listed, boxes, taken)
  require every wire in called_for { is_called_for(wire, bill, boxes, product) }
  require every _, id in boxes { is_imported_box(id, after, product) }
  require every wire in matches.handover.wires { after.wires.has(wire) }
  require has_no_other_imports(after.wires, matches.handover.wires, called_for, boxed, product)
  claim keeps_what_leads_in(before, after, product)
}
