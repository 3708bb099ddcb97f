// Proves that the wires which an import hands to the reviewer are still there when it's done.
import ../diagram { Diagram }
import ../wires { ComponentId, Wire }
import ./bill { Bill, Boxes }
import ./matching { Matches }
import ./promises { is_imported_box, keeps_what_leads_in }
import ./steps_spec { are_wires_to_keep, has_no_other_imports, is_called_for, reuses_just }

// The file calls for no wire into a box that it doesn't list.
pub proof fn kept_wires_are_unwanted(
  matches: Matches,
  boxes: Boxes,
  wanted: [Wire],
  bill: Bill,
  taken: Diagram,
  product: ComponentId,
) {
  require are_wires_to_keep(matches.kept_wires, matches.staying, taken, product)
  require reuses_just(matches.staying, boxes, taken)
  require every wire in wanted { is_called_for(wire, bill, boxes, product) }
  claim every kept in matches.kept_wires {
    (any was in taken.wires { taken.importer_of(was) == product and was.as_drawn() == kept })
      and every wire in wanted { wire.to != kept.to }
  }
}

// `taken` is the diagram once it has the product, and `boxed` once it has the boxes too.
pub proof fn wires_in_are_kept(
  before: Diagram,
  taken: Diagram,
  boxed: Diagram,
  after: Diagram,
  matches: Matches,
  boxes: Boxes,
  wanted: [Wire],
  bill: Bill,
  product: ComponentId,
) {
  require taken.wires == before.wires and boxed.wires == before.wires
  require every id, was in before.components {
    taken.components.get(id) is some(box) and identical(box.imported, was.imported)
  }

  require every id, _ in taken.components {
    if is_imported_box(id, taken, product) { is_imported_box(id, boxed, product) }
  }

  require are_wires_to_keep(matches.kept_wires, matches.staying, taken, product)
  require reuses_just(matches.staying, boxes, taken)
  require every wire in wanted { is_called_for(wire, bill, boxes, product) }
  require every _, id in boxes { is_imported_box(id, after, product) }
  require every wire in matches.kept_wires { after.wires.has(wire) }
  require has_no_other_imports(after.wires, matches.kept_wires, wanted, boxed, product)
  claim keeps_what_leads_in(before, after, product)
}
