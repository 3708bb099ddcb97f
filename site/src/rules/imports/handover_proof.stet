// Proves that the reviewer's wires, and those that an import hands over, outlast its other steps.
import ../diagram { Diagram }
import ../wires { ComponentId, Wire }
import ./bill { Boxes }
import ./handover { Handover }
import ./matching { drawn_wires }
import ./steps_spec { is_handover, is_unlisted, keeps_wires_into_unlisted }

pub proof fn same_drawn_wires(before: Diagram, after: Diagram) {
  require after.wires == before.wires
  require every wire in before.wires { after.importer_of(wire) == before.importer_of(wire) }
  claim drawn_wires(after) == drawn_wires(before)

  filter_same(
    before.wires,
    wire => after.importer_of(wire) is none,
    wire => before.importer_of(wire) is none,
  )
}

// `wires` are those that the import leaves. Only the reviewer's lead on from an unlisted box.
pub proof fn wires_in_are_kept(
  handover: Handover,
  listed: Boxes,
  before: Diagram,
  wires: [Wire],
  product: ComponentId,
) {
  require is_handover(handover, listed, before, product)
  require every wire in handover.wires { wires.has(wire) }
  require every wire in wires {
    if is_unlisted(wire.from, listed, before, product) {
      handover.wires.has(wire) or (before.wires.has(wire) and wire.imported_as is none)
    }
  }

  claim keeps_wires_into_unlisted(listed, before, wires, product)
}
