// What each step of an import tells the next, in the order of the steps. Only the proof of
// `import_bill` relies on these. What a user relies on is in promises.stet.
import ../diagram { Component, Diagram }
import ../wires { ComponentId, Wire }
import ./bill { Bill, Boxes }
import ./promises { is_imported_box }

pub spec fn differs_only_in_version(
  was: Component,
  after: Diagram,
  id: ComponentId,
  product: ComponentId,
) -> Bool {
  after.components.get(id) is some(box)
    and identical(box, Component { ..was, version: box.version })
    and (id == product or box.version == was.version)
}

// Each part has a box of its own, which this product's import brought.
pub spec fn are_own_boxes(boxes: Boxes, diagram: Diagram, product: ComponentId) -> Bool {
  (every _, id in boxes { is_imported_box(id, diagram, product) })
    and (every a, first in boxes {
      every b, second in boxes { a == b or first != second }
    })
}

// Each is one of the import's wires into a box that isn't listed. None is missing where the
// reviewer's wire, or another of these, leads on from that box.
pub spec fn are_wires_to_keep(
  kept: [Wire],
  staying: Boxes,
  diagram: Diagram,
  product: ComponentId,
) -> Bool {
  (every wire in kept {
    is_imported_box(wire.to, diagram, product)
      and (every _, id in staying { id != wire.to })
      and any was in diagram.wires {
        diagram.importer_of(was) == product and was.as_drawn() == wire
      }
  })
    and (every wire in diagram.wires {
      every onward in diagram.wires {
        if diagram.importer_of(wire) == product
            and is_imported_box(wire.to, diagram, product)
            and (every _, id in staying { id != wire.to })
            and onward.from == wire.to
            and (onward.imported_as is none or kept.has(onward.as_drawn())) {
          kept.has(wire.as_drawn())
        }
      }
    })
}

// Each box that stays is used for its own part, and every other part's box is new.
pub spec fn reuses_just(staying: Boxes, boxes: Boxes, before: Diagram) -> Bool {
  (every key, id in staying { boxes.get(key) == id })
    and (every key, id in boxes { staying.get(key) == id or not before.components.has(id) })
}

// The product's imported boxes are still its own, and every other box is exactly as it was.
pub spec fn changes_only_imports(before: Diagram, after: Diagram, product: ComponentId) -> Bool {
  every id, was in before.components {
    if is_imported_box(id, before, product) {
      is_imported_box(id, after, product)
    } else {
      identical(after.components.get(id), some(was))
    }
  }
}

pub spec fn changes_only(boxes: Boxes, before: Diagram, after: Diagram) -> Bool {
  every id, was in before.components {
    identical(after.components.get(id), some(was)) or any _, other in boxes { other == id }
  }
}

// The wire has its own part's kind, and leads to another part or the product.
pub spec fn is_called_for(wire: Wire, bill: Bill, boxes: Boxes, product: ComponentId) -> Bool {
  (any key, id in boxes { id == wire.from and bill.parts.get(key)?.kind == wire.kind })
    and (wire.to == product or any _, id in boxes { id == wire.to })
}

// Each wire is from one of the product's boxes to a box that's there, and has its own box's kind.
pub spec fn are_ready(wanted: [Wire], diagram: Diagram, product: ComponentId) -> Bool {
  (every wire in wanted {
    is_imported_box(wire.from, diagram, product) and diagram.components.has(wire.to)
  })
    and (every a in wanted {
      every b in wanted { a.from != b.from or a.kind == b.kind }
    })
}

pub spec fn are_handed_over(kept: [Wire], before: [Wire], after: [Wire]) -> Bool {
  every wire: Wire {
    after.has(wire) == (kept.has(wire) or (before.has(wire) and not kept.has(wire.as_drawn())))
  }
}

// The diagram has a wire with the same ends, and only the reviewer has made its kind differ.
pub spec fn stands_for(wires: [Wire], wanted: Wire, earlier: [Wire]) -> Bool {
  any wire in wires {
    wire.from == wanted.from
      and wire.to == wanted.to
      and (wire.kind == wanted.kind or (wire.imported_as != wire.kind and earlier.has(wire)))
  }
}

// Apart from those that are kept, the import has no wire left from a box that it doesn't want.
pub spec fn has_no_other_imports(
  wires: [Wire],
  kept: [Wire],
  wanted: [Wire],
  before: Diagram,
  product: ComponentId,
) -> Bool {
  every wire in wires {
    kept.has(wire)
      or (before.wires.has(wire) and before.importer_of(wire) != product)
      or any other in wanted { other.from == wire.from }
  }
}

// No wire comes or goes, the product and the wanted boxes stay, and no box is renamed.
pub spec fn keeps_wanted(
  wanted: Set<ComponentId>,
  before: Diagram,
  after: Diagram,
  product: ComponentId,
) -> Bool {
  (every wire: Wire { after.wires.has(wire) == before.wires.has(wire) })
    and (every id, box in after.components {
      before.components.get(id) is some(was)
        and box.name == was.name
        and box.version == was.version
        and (not wanted.has(id)
          or not was.is_imported_for(product)
          or identical(box.imported, was.imported))
    })
    and (every id, _ in before.components {
      after.components.has(id) or (id != product and not wanted.has(id))
    })
}
