// The edits to the diagram that also change what's selected or in view.
import widgets/toasts
import ./canvas/camera
import ./canvas/geometry { free_place }
import ./canvas/layout { place_new, tidy }
import ./reviewing
import ./rules/diagram { Component, Origin }
import ./rules/imports/bill { Bill }
import ./rules/imports/importing { import_bill }
import ./rules/wires { ComponentId, Wire }
import ./rules/workspace { Workspace }
import ./selection
import ./store

pub fn add_component(origin: Origin) {
  var added: ComponentId? = none
  store.change(work => {
    added =
      work.diagram.add(Component { name: "", origin, center: free_place(work.diagram, origin) })
  })

  selection.select(:component(added else return))
  camera.show_all()
  Window.focus("component-name")
}

pub fn connect(wire: Wire) {
  store.change(work => work.diagram.connect(wire))
  selection.select(:wire(wire.from, wire.to))
}

// A new wire starts out linked. One that's already there is only selected.
pub fn join(from: ComponentId, to: ComponentId) {
  connect(store.diagram.wire_between(from, to) else Wire { from, to, kind: :linked })
}

// Reversing a wire mustn't replace one that already runs the other way.
pub fn can_reverse(wire: Wire) -> Bool { store.diagram.wire_between(wire.to, wire.from) is none }

pub fn reverse_wire(wire: Wire) {
  store.change(work => {
    work.diagram.disconnect(wire.from, wire.to)
    work.diagram.connect(Wire { from: wire.to, to: wire.from, kind: wire.kind })
  })

  selection.select(:wire(wire.to, wire.from))
}

pub fn delete_selected() {
  if selection.component is some(id) and store.diagram.components.get(id) is some(box) {
    delete(box.heading(), work => work.diagram.remove(id))
  } else if selection.wire is some(wire) {
    (from, to) = (store.diagram.title_of(wire.from), store.diagram.title_of(wire.to))
    delete("the wire from {from} to {to}", work => work.diagram.disconnect(wire.from, wire.to))
  }
}

fn delete(what: Str, remove: fn(edit Workspace)) {
  if store.change(remove) { toasts.show("Deleted {what}. Undo brings it back.") }
  selection.clear()
}

pub fn tidy_up() {
  store.change(work => tidy(edit work.diagram))
  camera.show_all()
}

// Imports a bill that has been previewed. Returns false if another tab has made a change since.
pub fn take_in(bill: Bill) -> Bool {
  var product: ComponentId? = none
  store.change(work => {
    known = Set.of(work.diagram.components.keys())
    outcome = import_bill(edit work, bill) catch _ { panic("the preview wasn't refused") }
    place_new(edit work.diagram, Set.of(work.diagram.components.keys()).difference(known))
    product = outcome.product
  })

  reviewing.turn_to(product else return false)
  selection.go_to(:diagram)
  camera.show_all()
  true
}
