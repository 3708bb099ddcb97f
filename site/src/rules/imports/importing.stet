// Brings a product's boxes and wires into line with its bill of materials.
import unicode
import ../diagram { Component, Diagram, Imported, Listing }
import ../entry { Entry }
import ../policy { Policy }
import ../wires { ComponentId, Wire }
import ../workspace { Workspace }
import ./bill { Bill, Refusal }
import ./licenses { license_keys }
import ./matching { Matches, imported_boxes, is_imported_box, match_parts }
import ./promises {
  changes_only_imports, differs_only_in_version, keeps_drawn_boxes, keeps_drawn_wires,
}
import ./wiring { Boxes, wires_for }

// `skipped` has the box that each skipped part is a twin of.
pub data Outcome { product: ComponentId, boxes: Boxes, skipped: Boxes }

// The new boxes have no places yet.
pub fn import_bill(edit work: Workspace, bill: Bill) -> Outcome fails Refusal {
  claim identical(work.policy, old work.policy)
  claim if fails { identical(work, old work) }

  // No box or wire that the reviewer drew changes, apart from the product's version.
  claim if succeeds {
    keeps_drawn_boxes(old work.diagram, work.diagram, result.product)
  }

  claim keeps_drawn_wires(old work.diagram, work.diagram)

  product = take_product(edit work.diagram, bill)
  matches = match_parts(bill, work.diagram, product)
  boxes = put_boxes(edit work.diagram, bill, matches, product, work.policy)
  prove every wire in work.diagram.wires {
    if (old work.diagram).importer_of(wire) is none { work.diagram.importer_of(wire) is none }
  }

  put_wires(edit work.diagram, wires_for(bill, boxes, product), product)
  prove keeps_drawn_wires(old work.diagram, work.diagram)
  prove every id, was in old work.diagram.components {
    if was.imported is none { differs_only_in_version(was, work.diagram, id, product) }
  }

  // Boxes go last, so that no new one takes the id of one that goes.
  let_go(edit work.diagram, Set.of(boxes.values()), product)
  prove keeps_drawn_boxes(old work.diagram, work.diagram, product)
  note_listing(edit work.diagram, bill.listing(), product)
  Outcome { product, boxes, skipped: matches.skipped }
}

fn note_listing(edit diagram: Diagram, listing: Listing, product: ComponentId) {
  claim diagram.wires == old diagram.wires
    and diagram.components.keys() == (old diagram.components).keys()
  claim every id, was in old diagram.components {
    diagram.components.get(id) is some(box)
      and identical(box, Component { ..was, last_listed: box.last_listed })
  }

  diagram.revise(product, it => it.last_listed = listing)
}

fn take_product(edit diagram: Diagram, bill: Bill) -> ComponentId fails Refusal {
  claim if fails { identical(diagram, old diagram) }
  claim diagram.wires == old diagram.wires
  claim if succeeds {
    diagram.components.has(result) and every id, was in old diagram.components {
      differs_only_in_version(was, diagram, id, result)
    }
  }

  name = unicode.name_key(bill.name)
  named = diagram.products().filter(id => unicode.name_key(diagram.components[id].name) == name)
  if named.size > 1 {
    fail Refusal {
      reason: "{named.size} Product boxes are called “{bill.name}”, the name at metadata.component. Rename all but one.",
    }
  }

  id = named.first()
    else return diagram.add(Component { name: bill.name, origin: :product, version: bill.version })
  diagram.revise(id, it => it.version = bill.version)
  id
}

fn put_boxes(
  edit diagram: Diagram,
  bill: Bill,
  matches: Matches,
  product: ComponentId,
  policy: Policy,
) -> Boxes {
  proved require diagram.components.has(product)
  proved require every _, id in matches.staying { is_imported_box(id, diagram, product) }
  claim diagram.wires == old diagram.wires and changes_only_imports(old diagram, diagram, product)
  claim every _, id in result { is_imported_box(id, diagram, product) }

  var boxes = Boxes()
  for key, part in bill.parts {
    invariant diagram.wires == old diagram.wires
      and changes_only_imports(old diagram, diagram, product)
    invariant every _, id in boxes { is_imported_box(id, diagram, product) }

    if matches.skipped.has(key) { continue }
    id = matches.staying.get(key) else diagram.add(Component { name: "", origin: :third_party })
    diagram.revise(id, it => take_entry(edit it, Imported { product, entry: part.entry }, policy))
    boxes[key] = id
  }

  boxes
}

// Only what the file has changed is written, so the reviewer's other corrections last.
fn take_entry(edit box: Component, fresh: Imported, policy: Policy) {
  claim identical(box.imported, some(fresh))

  (was, entry) = (box.imported?.entry else Entry { name: "" }, fresh.entry)
  is_upgrade = entry.key() != was.key()
  if entry.name != was.name { box.name = entry.name }
  if entry.version != was.version { box.version = entry.version }
  if is_upgrade or entry.holder != was.holder { box.holder = entry.holder }
  if is_upgrade or license_keys(entry.offers) != license_keys(was.offers) {
    box.offers = respelled(entry.offers, policy)
  }

  box.imported = fresh
}

fn respelled(offers: [Text], policy: Policy) -> Set<Text> {
  Set.of(offers.map(name => policy.license_called(name) else name))
}

fn put_wires(edit diagram: Diagram, wanted: [Wire], product: ComponentId) {
  proved require every wire in wanted { is_imported_box(wire.from, diagram, product) }
  claim identical(diagram.components, old diagram.components)
  claim keeps_drawn_wires(old diagram, diagram)

  ends = Set.of(wanted.map(wire => (wire.from, wire.to)))
  for wire in diagram.wires.filter(it => diagram.importer_of(it) == product) {
    if not ends.has((wire.from, wire.to)) { diagram.disconnect(wire.from, wire.to) }
  }

  for wire in wanted {
    // A wire that the reviewer drew stays, and so does a correction until the file's kind changes.
    if diagram.wire_between(wire.from, wire.to) is some(there)
        and (there.imported_as is none or there.imported_as == wire.kind) {
      continue
    }

    diagram.connect(wire)
  }
}

// Removes the product's imported boxes that are no longer wanted, or hands them to the reviewer.
fn let_go(edit diagram: Diagram, wanted: Set<ComponentId>, product: ComponentId) {
  claim every wire: Wire { diagram.wires.has(wire) == (old diagram.wires).has(wire) }
  claim keeps_drawn_boxes(old diagram, diagram, product)
  claim every id, _ in old diagram.components {
    if id == product or wanted.has(id) { diagram.components.has(id) }
  }

  claim every id, _ in diagram.components { (old diagram.components).has(id) }

  for id in imported_boxes(diagram, product).filter(id => not wanted.has(id)) {
    if is_in_use(id, diagram) {
      diagram.revise(id, it => it.imported = none)
    } else {
      diagram.remove(id)
    }
  }
}

// The import's own wires to the box have gone by now. One that has been made a product, and has had
// an import of its own, is in use too.
fn is_in_use(id: ComponentId, diagram: Diagram) -> Bool {
  diagram.wires.any(wire => wire.from == id or wire.to == id)
    or diagram.components[id].last_listed is not none
}
