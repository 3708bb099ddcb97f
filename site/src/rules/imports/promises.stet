// What an import promises. Every word in the claims of `import_bill` that's about imports is here.
import ../changes_spec { differs_only_in }
import ../diagram { Diagram }
import ../entry { Entry }
import ../names { TwinKey }
import ../routes { can_reach }
import ../wires { ComponentId, Wire, shipping }
import ./bill { Bill, Boxes }

pub spec fn is_imported_box(id: ComponentId, diagram: Diagram, product: ComponentId) -> Bool {
  id != product and diagram.components.get(id) is some(box) and box.is_imported_for(product)
}

// Each box that the reviewer drew is still there and as it was, though its picks for a box that has
// gone go too. The product takes a version, and a note of what was listed.
pub spec fn keeps_drawn_boxes(before: Diagram, after: Diagram, product: ComponentId) -> Bool {
  every id, was in before.components {
    if was.imported is none {
      after.components.get(id) is some(box)
        and differs_only_in([:version, :last_listed, :picks], was, box)
        and (id == product or box.version == was.version)
        and (every part: ComponentId {
          if after.components.has(part) {
            box.decisions.picks.get(part) == was.decisions.picks.get(part)
          }
        })
    }
  }
}

pub spec fn keeps_drawn_wires(before: Diagram, after: Diagram) -> Bool {
  every wire in before.wires {
    if before.importer_of(wire) is none { after.wires.has(wire) }
  }
}

// A box that has become the reviewer's, and is wired into something, has lost none of the import's
// wires into it. They're the reviewer's too, so the same goes in turn for the boxes that they come
// from.
pub spec fn keeps_what_leads_in(before: Diagram, after: Diagram, product: ComponentId) -> Bool {
  every wire in before.wires {
    if before.importer_of(wire) == product
        and is_imported_box(wire.to, before, product)
        and not is_imported_box(wire.to, after, product)
        and any onward in after.wires { onward.from == wire.to } {
      after.wires.has(Wire { ..wire, imported_as: none })
    }
  }
}

// Just the parts that aren't skipped have boxes, and each box has its own part's entry on record.
pub spec fn has_every_box(bill: Bill, skipped: Boxes, boxes: Boxes, diagram: Diagram) -> Bool {
  (every key: TwinKey {
    boxes.has(key) == (bill.parts.has(key) and not skipped.has(key))
  }) and (every key, id in boxes { is_box_for(bill.parts[key].entry, id, diagram) })
}

pub spec fn is_box_for(entry: Entry, id: ComponentId, diagram: Diagram) -> Bool {
  diagram.components.get(id) is some(box) and box.imported is some(it) and it.entry == entry
}

// The box ships in the product, or would ship as far as a wire where the reviewer held it back.
pub spec fn ships_unless_held_back(
  id: ComponentId,
  product: ComponentId,
  wires: [Wire],
  earlier: [Wire],
) -> Bool {
  can_reach(id, product, wires, shipping) or any wire in wires {
    is_held_back_at(wire, earlier) and can_reach(id, wire.from, wires, shipping)
  }
}

// The reviewer drew this wire or corrected its kind, and code doesn't ship across it.
pub spec fn is_held_back_at(wire: Wire, earlier: [Wire]) -> Bool {
  wire.kind is (:network | :build) and wire.imported_as != wire.kind and earlier.has(wire)
}
