// The edits that an import makes to its own boxes and wires.
import ../diagram { Component, Diagram }
import ../entry { Entry, Imported }
import ../names { TwinKey }
import ../policy { Policy }
import ../routes { can_reach }
import ../wires { ComponentId, Wire, shipping }
import ./bill { Bill, Boxes }
import ./handover { Handover }
import ./handover_proof
import ./licenses { license_keys }
import ./matching { Matches, drawn_wires }
import ./promises {
  has_every_box, is_box_for, is_imported_box, keeps_drawn_boxes, keeps_drawn_wires,
  ships_unless_held_back,
}
import ./shipping_proof
import ./steps_spec {
  are_clear_of, are_handed_over, are_own_boxes, are_ready, keeps_all_but, changes_only_imports,
  follows_handover, has_no_other_imports, is_handover, keeps_wires_into_unlisted, reuses_just,
  stands_for,
}
import ./wiring { wires_for }

// Updates the boxes that are still listed, and adds one for each other part that isn't skipped.
pub fn put_boxes(
  edit diagram: Diagram,
  bill: Bill,
  matches: Matches,
  product: ComponentId,
  policy: Policy,
) -> Boxes {
  proved require diagram.components.has(product)
  proved require are_own_boxes(matches.listed, diagram, product)
  proved require is_handover(matches.handover, matches.listed, diagram, product)
  proved require every key, _ in matches.listed {
    bill.parts.has(key) and not matches.skipped.has(key)
  }

  claim diagram.wires == old diagram.wires and changes_only_imports(old diagram, diagram, product)
  claim are_own_boxes(result, diagram, product)
    and has_every_box(bill, matches.skipped, result, diagram)
  claim keeps_all_but(matches.listed, old diagram, diagram)
  claim reuses_just(matches.listed, result, old diagram)
  claim is_handover(matches.handover, result, diagram, product)
  claim drawn_wires(diagram) == drawn_wires(old diagram)

  var boxes = Boxes()
  for key, part in bill.parts {
    invariant diagram.wires == old diagram.wires
      and changes_only_imports(old diagram, diagram, product)
    invariant are_own_boxes(boxes, diagram, product)
      and keeps_all_but(matches.listed, old diagram, diagram)
    invariant every done: TwinKey {
      boxes.has(done)
        == (bill.parts.has(done) and not _rest.has(done) and not matches.skipped.has(done))
    }

    invariant every done, id in boxes {
      is_box_for(bill.parts[done].entry, id, diagram)
        and (if matches.listed.has(done) {
          matches.listed[done] == id
        } else {
          not (old diagram.components).has(id)
        })
    }

    if matches.skipped.has(key) { continue }
    id = matches.listed.get(key) else diagram.add(Component { name: "", origin: :third_party })
    diagram.revise(id, it => take_entry(edit it, Imported { product, entry: part.entry }, policy))
    boxes[key] = id
  }

  proof handover_proof.same_drawn_wires(old diagram, diagram)
  boxes
}

// Only what the file has changed is written, so the reviewer's other corrections last.
fn take_entry(edit box: Component, fresh: Imported, policy: Policy) {
  claim identical(box.imported, some(fresh))

  (was, entry) = (box.imported?.entry else Entry { name: "" }, fresh.entry)
  is_upgrade = entry.key() != was.key()
  if entry.name != was.name { box.name = entry.name }
  if entry.version != was.version { box.version = entry.version }
  if is_upgrade or entry.holder != was.holder { box.holder = entry.holder }
  if is_upgrade or license_keys(entry.offers) != license_keys(was.offers) {
    box.offers = respelled(entry.offers, policy)
  }

  box.imported = fresh
}

fn respelled(offers: [Text], policy: Policy) -> Set<Text> {
  Set.of(offers.map(name => policy.license_called(name) else name))
}

// Hands over some of the last import's wires, and puts the file's in place of the others.
pub fn rewire(
  edit diagram: Diagram,
  bill: Bill,
  boxes: Boxes,
  handover: Handover,
  product: ComponentId,
) {
  proved require diagram.components.has(product) and are_own_boxes(boxes, diagram, product)
  proved require every key, _ in boxes { bill.parts.has(key) }
  proved require is_handover(handover, boxes, diagram, product)
  claim identical(diagram.components, old diagram.components)
  claim keeps_drawn_wires(old diagram, diagram) and are_clear_of(handover.dropped, diagram.wires)
  claim keeps_wires_into_unlisted(boxes, old diagram, diagram.wires, product)
  claim every id: ComponentId {
    if can_reach(id, product, drawn_wires(old diagram) + handover.wires, shipping) {
      can_reach(id, product, diagram.wires, shipping)
    }
  }

  claim every key, id in boxes {
    if bill.parts[key].kind == :linked {
      ships_unless_held_back(id, product, diagram.wires, old diagram.wires)
    }
  }

  called_for = wires_for(bill, boxes, product)
  hand_over(edit diagram, handover.wires)
  put_wires(edit diagram, called_for, product)
  proof handover_proof.wires_in_are_kept(handover, boxes, old diagram, diagram.wires, product)
  proof shipping_proof.more_wires_reach_as_far(
    drawn_wires(old diagram) + handover.wires,
    diagram.wires,
    product,
  )
  proof shipping_proof.paths_are_followed(product, called_for, diagram.wires, old diagram.wires)
}

// Each of `handed` takes the place of the imported wire with the same ends. It keeps that wire's
// turn too, which decides between two paths of one length.
fn hand_over(edit diagram: Diagram, handed: [Wire]) {
  proved require every wire in handed {
    any was in diagram.wires { was.as_drawn() == wire }
  }

  claim identical(diagram.components, old diagram.components)
  claim are_handed_over(handed, old diagram.wires, diagram.wires)

  for wire in handed { diagram.connect(wire) }
}

fn put_wires(edit diagram: Diagram, called_for: [Wire], product: ComponentId) {
  proved require are_ready(called_for, diagram, product)
  claim every wire in called_for {
    wire.from == wire.to or stands_for(diagram.wires, wire, old diagram.wires)
  }

  claim identical(diagram.components, old diagram.components)
  claim keeps_drawn_wires(old diagram, diagram)
  claim has_no_other_imports(diagram.wires, called_for, old diagram, product)

  ends = Set.of(called_for.map(wire => (wire.from, wire.to)))
  last = diagram.wires.filter(it => diagram.importer_of(it) == product)
  for at, wire in last {
    invariant every done in last[..at] {
      ends.has((done.from, done.to)) or not diagram.wires.has(done)
    }

    if not ends.has((wire.from, wire.to)) { diagram.disconnect(wire.from, wire.to) }
  }

  for at, wire in called_for {
    invariant every done in called_for[..at] {
      done.from == done.to or stands_for(diagram.wires, done, old diagram.wires)
    }

    invariant every there in diagram.wires {
      (old diagram.wires).has(there) or called_for.has(there)
    }

    invariant every there in diagram.wires {
      not last.has(there) or ends.has((there.from, there.to))
    }

    // A wire that the reviewer drew stays, and so does a correction until the file's kind changes.
    if diagram.wire_between(wire.from, wire.to) is some(there)
        and (there.imported_as is none or there.imported_as == wire.kind) {
      continue
    }

    diagram.connect(wire)
  }
}

// Hands some of the unlisted boxes to the reviewer, and removes the rest, whose wires have gone.
pub fn let_go(edit diagram: Diagram, handover: Handover, product: ComponentId) {
  proved require are_clear_of(handover.dropped, diagram.wires)
  proved require every id: ComponentId {
    if handover.boxes.has(id) or handover.dropped.has(id) { is_imported_box(id, diagram, product) }
  }

  claim keeps_drawn_boxes(old diagram, diagram, product)
  claim follows_handover(handover, old diagram, diagram, product)

  for id in handover.boxes {
    invariant keeps_drawn_boxes(old diagram, diagram, product)
    invariant follows_handover(handover, old diagram, diagram, product)

    diagram.revise(id, it => it.imported = none)
  }

  for id in handover.dropped {
    invariant keeps_drawn_boxes(old diagram, diagram, product)
    invariant follows_handover(handover, old diagram, diagram, product)

    diagram.remove(id)
  }
}
