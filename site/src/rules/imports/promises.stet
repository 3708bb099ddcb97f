// What an import promises, for the claims in importing.stet.
import ../diagram { Component, Decisions, Diagram }
import ../wires { ComponentId }
import ./matching { is_imported_box }

// Each box that the reviewer drew is still there and as it was, though its picks for a box that has
// gone go too. The product takes a version, and a note of what was listed.
pub spec fn keeps_drawn_boxes(before: Diagram, after: Diagram, product: ComponentId) -> Bool {
  every id, was in before.components {
    if was.imported is none {
      after.components.get(id) is some(box)
        and is_same_but_for_import(was, box)
        and (id == product or box.version == was.version)
        and (every part: ComponentId {
          if after.components.has(part) {
            box.decisions.picks.get(part) == was.decisions.picks.get(part)
          }
        })
    }
  }
}

spec fn is_same_but_for_import(was: Component, box: Component) -> Bool {
  decisions = Decisions { ..was.decisions, picks: box.decisions.picks }
  identical(box, Component { ..was, version: box.version, last_listed: box.last_listed, decisions })
}

pub spec fn keeps_drawn_wires(before: Diagram, after: Diagram) -> Bool {
  every wire in before.wires {
    if before.importer_of(wire) is none { after.wires.has(wire) }
  }
}

// The product's imported boxes are still its own, and every other box is exactly as it was.
pub spec fn changes_only_imports(before: Diagram, after: Diagram, product: ComponentId) -> Bool {
  every id, was in before.components {
    if is_imported_box(id, before, product) {
      is_imported_box(id, after, product)
    } else {
      identical(after.components.get(id), some(was))
    }
  }
}

pub spec fn differs_only_in_version(
  was: Component,
  after: Diagram,
  id: ComponentId,
  product: ComponentId,
) -> Bool {
  after.components.get(id) is some(box)
    and identical(box, Component { ..was, version: box.version })
    and (id == product or box.version == was.version)
}
