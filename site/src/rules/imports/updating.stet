// The edits that an import makes to its own boxes and wires.
import ../diagram { Component, Diagram, Imported }
import ../entry { Entry }
import ../policy { Policy }
import ../wires { ComponentId, Wire }
import ./bill { Bill, Boxes }
import ./licenses { license_keys }
import ./matching { Matches, imported_boxes }
import ./promises { has_every_box, is_box_for, keeps_drawn_boxes, keeps_drawn_wires }
import ./steps_spec {
  are_handed_over, are_own_boxes, are_ready, changes_only, changes_only_imports,
  has_no_other_imports, keeps_wanted, reuses_just, stands_for,
}

pub fn put_boxes(
  edit diagram: Diagram,
  bill: Bill,
  matches: Matches,
  product: ComponentId,
  policy: Policy,
) -> Boxes {
  proved require diagram.components.has(product)
  proved require are_own_boxes(matches.staying, diagram, product)
  proved require every key, _ in matches.staying {
    bill.parts.has(key) and not matches.skipped.has(key)
  }

  claim diagram.wires == old diagram.wires and changes_only_imports(old diagram, diagram, product)
  claim are_own_boxes(result, diagram, product)
    and has_every_box(bill, matches.skipped, result, diagram)
  claim changes_only(matches.staying, old diagram, diagram)
  claim reuses_just(matches.staying, result, old diagram)

  var boxes = Boxes()
  for key, part in bill.parts {
    invariant diagram.wires == old diagram.wires
      and changes_only_imports(old diagram, diagram, product)
    invariant are_own_boxes(boxes, diagram, product)
      and changes_only(matches.staying, old diagram, diagram)
    invariant every done: Text {
      boxes.has(done)
        == (bill.parts.has(done) and not _rest.has(done) and not matches.skipped.has(done))
    }

    invariant every done, id in boxes {
      is_box_for(bill.parts[done].entry, id, diagram)
        and (if matches.staying.has(done) {
          matches.staying[done] == id
        } else {
          not (old diagram.components).has(id)
        })
    }

    if matches.skipped.has(key) { continue }
    id = matches.staying.get(key) else diagram.add(Component { name: "", origin: :third_party })
    diagram.revise(id, it => take_entry(edit it, Imported { product, entry: part.entry }, policy))
    boxes[key] = id
  }

  boxes
}

// Only what the file has changed is written, so the reviewer's other corrections last.
fn take_entry(edit box: Component, fresh: Imported, policy: Policy) {
  claim identical(box.imported, some(fresh))

  (was, entry) = (box.imported?.entry else Entry { name: "" }, fresh.entry)
  is_upgrade = entry.key() != was.key()
  if entry.name != was.name { box.name = entry.name }
  if entry.version != was.version { box.version = entry.version }
  if is_upgrade or entry.holder != was.holder { box.holder = entry.holder }
  if is_upgrade or license_keys(entry.offers) != license_keys(was.offers) {
    box.offers = respelled(entry.offers, policy)
  }

  box.imported = fresh
}

fn respelled(offers: [Text], policy: Policy) -> Set<Text> {
  Set.of(offers.map(name => policy.license_called(name) else name))
}

// Makes the `kept` wires the reviewer's, and puts the `wanted` ones in place of the import's
// others.
pub fn rewire(edit diagram: Diagram, kept: [Wire], wanted: [Wire], product: ComponentId) {
  proved require are_ready(wanted, diagram, product)
  proved require every wire in kept {
    (any was in diagram.wires {
      diagram.importer_of(was) == product and was.as_drawn() == wire
    }) and every other in wanted { other.to != wire.to }
  }

  claim every wire in wanted {
    wire.from == wire.to or stands_for(diagram.wires, wire, old diagram.wires)
  }

  claim identical(diagram.components, old diagram.components)
  claim keeps_drawn_wires(old diagram, diagram) and every wire in kept { diagram.wires.has(wire) }
  claim has_no_other_imports(diagram.wires, kept, wanted, old diagram, product)

  hand_over(edit diagram, kept)
  put_wires(edit diagram, wanted, product)
}

// Each of `kept` takes the place of the imported wire with the same ends. It keeps that wire's turn
// too, which decides between two paths of one length.
fn hand_over(edit diagram: Diagram, kept: [Wire]) {
  proved require every wire in kept {
    any was in diagram.wires { was.as_drawn() == wire }
  }

  claim identical(diagram.components, old diagram.components)
  claim are_handed_over(kept, old diagram.wires, diagram.wires)

  for wire in kept { diagram.connect(wire) }
}

fn put_wires(edit diagram: Diagram, wanted: [Wire], product: ComponentId) {
  proved require are_ready(wanted, diagram, product)
  claim every wire in wanted {
    wire.from == wire.to or stands_for(diagram.wires, wire, old diagram.wires)
  }

  claim identical(diagram.components, old diagram.components)
  claim keeps_drawn_wires(old diagram, diagram)
  claim has_no_other_imports(diagram.wires, [], wanted, old diagram, product)

  ends = Set.of(wanted.map(wire => (wire.from, wire.to)))
  last = diagram.wires.filter(it => diagram.importer_of(it) == product)
  for at, wire in last {
    invariant every done in last[..at] {
      ends.has((done.from, done.to)) or not diagram.wires.has(done)
    }

    if not ends.has((wire.from, wire.to)) { diagram.disconnect(wire.from, wire.to) }
  }

  for at, wire in wanted {
    invariant every done in wanted[..at] {
      done.from == done.to or stands_for(diagram.wires, done, old diagram.wires)
    }

    invariant every there in diagram.wires { (old diagram.wires).has(there) or wanted.has(there) }
    invariant every there in diagram.wires {
      not last.has(there) or ends.has((there.from, there.to))
    }

    // A wire that the reviewer drew stays, and so does a correction until the file's kind changes.
    if diagram.wire_between(wire.from, wire.to) is some(there)
        and (there.imported_as is none or there.imported_as == wire.kind) {
      continue
    }

    diagram.connect(wire)
  }
}

// Removes the product's imported boxes that are no longer wanted, or hands them to the reviewer.
pub fn let_go(edit diagram: Diagram, wanted: Set<ComponentId>, product: ComponentId) {
  claim keeps_drawn_boxes(old diagram, diagram, product)
  claim keeps_wanted(wanted, old diagram, diagram, product)

  for id in imported_boxes(diagram, product).filter(id => not wanted.has(id)) {
    invariant keeps_drawn_boxes(old diagram, diagram, product)
    invariant keeps_wanted(wanted, old diagram, diagram, product)

    if is_in_use(id, diagram) {
      diagram.revise(id, it => it.imported = none)
    } else {
      diagram.remove(id)
    }
  }
}

// The import's wires to the box have gone by now, or become the reviewer's. One that has been made
// a product, and has had an import of its own, is in use too.
fn is_in_use(id: ComponentId, diagram: Diagram) -> Bool {
  diagram.wires.any(wire => wire.from == id or wire.to == id)
    or diagram.components[id].last_listed is not none
}
