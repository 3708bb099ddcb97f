// What each step of an import tells the next, in the order of the steps. Only the proof of
// `import_bill` relies on these. What a user relies on is in promises.stet.
import ../diagram { Diagram }
import ../wires { ComponentId, Wire }
import ./bill { Bill, Boxes }
import ./handover { Handover }
import ./promises { is_imported_box }

// Each part has a box of its own, which this product's import brought.
pub spec fn are_own_boxes(boxes: Boxes, diagram: Diagram, product: ComponentId) -> Bool {
  (every _, id in boxes { is_imported_box(id, diagram, product) })
    and (every a, first in boxes {
      every b, second in boxes { a == b or first != second }
    })
}

// The last import brought the box, and none of the file's parts has it.
pub spec fn is_unlisted(
  id: ComponentId,
  listed: Boxes,
  diagram: Diagram,
  product: ComponentId,
) -> Bool {
  is_imported_box(id, diagram, product) and every _, other in listed { other != id }
}

// It deals only with unlisted boxes, and drops none that has a wire which outlasts the import.
pub spec fn is_handover(
  handover: Handover,
  listed: Boxes,
  diagram: Diagram,
  product: ComponentId,
) -> Bool {
  (every id: ComponentId {
    if handover.boxes.has(id) or handover.dropped.has(id) {
      is_unlisted(id, listed, diagram, product)
    }
  })
    and are_wires_to_hand_over(handover.wires, listed, diagram, product)
    and are_clear_of(handover.dropped, handover.wires)
    and are_clear_of(
      handover.dropped,
      diagram.wires.filter(wire => diagram.importer_of(wire) != product),
    )
}

// Each is one of the import's wires into an unlisted box. None is missing where the reviewer's
// wire, or another of these, leads on from that box.
spec fn are_wires_to_hand_over(
  handed: [Wire],
  listed: Boxes,
  diagram: Diagram,
  product: ComponentId,
) -> Bool {
  (every wire in handed {
    is_unlisted(wire.to, listed, diagram, product) and any was in diagram.wires {
      diagram.importer_of(was) == product and was.as_drawn() == wire
    }
  })
    and (every wire in diagram.wires {
      every onward in diagram.wires {
        if diagram.importer_of(wire) == product
            and is_unlisted(wire.to, listed, diagram, product)
            and onward.from == wire.to
            and (onward.imported_as is none or handed.has(onward.as_drawn())) {
          handed.has(wire.as_drawn())
        }
      }
    })
}

pub spec fn are_clear_of(boxes: Set<ComponentId>, wires: [Wire]) -> Bool {
  every wire in wires { not boxes.has(wire.from) and not boxes.has(wire.to) }
}

// Each box that's still listed is used for its own part, and every other part's box is new.
pub spec fn reuses_just(listed: Boxes, boxes: Boxes, before: Diagram) -> Bool {
  (every key, id in listed { boxes.get(key) == id })
    and (every key, id in boxes { listed.get(key) == id or not before.components.has(id) })
}

// The product's imported boxes are still its own, and every other box is exactly as it was.
pub spec fn changes_only_imports(before: Diagram, after: Diagram, product: ComponentId) -> Bool {
  every id, was in before.components {
    if is_imported_box(id, before, product) {
      is_imported_box(id, after, product)
    } else {
      identical(after.components.get(id), some(was))
    }
  }
}

// Every box but those is exactly as it was.
pub spec fn keeps_all_but(boxes: Boxes, before: Diagram, after: Diagram) -> Bool {
  every id, was in before.components {
    identical(after.components.get(id), some(was)) or any _, other in boxes { other == id }
  }
}

// The wire has its own part's kind, and leads to another part or the product.
pub spec fn is_called_for(wire: Wire, bill: Bill, boxes: Boxes, product: ComponentId) -> Bool {
  (any key, id in boxes { id == wire.from and bill.parts.get(key)?.kind == wire.kind })
    and (wire.to == product or any _, id in boxes { id == wire.to })
}

// Each wire is from one of the product's boxes to a box that's there, and has its own box's kind.
pub spec fn are_ready(called_for: [Wire], diagram: Diagram, product: ComponentId) -> Bool {
  (every wire in called_for {
    is_imported_box(wire.from, diagram, product) and diagram.components.has(wire.to)
  })
    and (every a in called_for {
      every b in called_for { a.from != b.from or a.kind == b.kind }
    })
}

pub spec fn are_handed_over(handed: [Wire], before: [Wire], after: [Wire]) -> Bool {
  every wire: Wire {
    after.has(wire) == (handed.has(wire) or (before.has(wire) and not handed.has(wire.as_drawn())))
  }
}

// The diagram has a wire with the same ends, and only the reviewer has made its kind differ.
pub spec fn stands_for(wires: [Wire], called_for: Wire, earlier: [Wire]) -> Bool {
  any wire in wires {
    wire.from == called_for.from
      and wire.to == called_for.to
      and (wire.kind == called_for.kind or (wire.imported_as != wire.kind and earlier.has(wire)))
  }
}

// The import has no wire left that the file doesn't call for.
pub spec fn has_no_other_imports(
  wires: [Wire],
  called_for: [Wire],
  before: Diagram,
  product: ComponentId,
) -> Bool {
  every wire in wires {
    (before.wires.has(wire) and before.importer_of(wire) != product)
      or any other in called_for { other.joins(wire.from, wire.to) }
  }
}

// An unlisted box that's still wired into something has each of the import's wires into it, as the
// reviewer's.
pub spec fn keeps_wires_into_unlisted(
  listed: Boxes,
  before: Diagram,
  wires: [Wire],
  product: ComponentId,
) -> Bool {
  every wire in before.wires {
    if before.importer_of(wire) == product
        and is_unlisted(wire.to, listed, before, product)
        and any onward in wires { onward.from == wire.to } {
      wires.has(wire.as_drawn())
    }
  }
}

// No wire comes or goes, just the dropped boxes go, and no box is renamed. The product's imported
// boxes stay its own unless they're handed over.
pub spec fn follows_handover(
  handover: Handover,
  before: Diagram,
  after: Diagram,
  product: ComponentId,
) -> Bool {
  after.wires == before.wires
    and (every id, box in after.components {
      before.components.get(id) is some(was)
        and box.name == was.name
        and box.version == was.version
        and (handover.boxes.has(id)
          or not was.is_imported_for(product)
          or identical(box.imported, was.imported))
    })
    and (every id, _ in before.components { after.components.has(id) or handover.dropped.has(id) })
}
