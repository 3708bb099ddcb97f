// The edits to the diagram that also change what's selected or in view.
import ./canvas/camera
import ./canvas/geometry { free_place }
import ./canvas/layout { tidy }
import ./rules/diagram { Component, Origin }
import ./rules/wires { ComponentId, Wire }
import ./selection
import ./store

pub fn add_component(origin: Origin) {
  var added: ComponentId? = none
  store.change(work => {
    added =
      work.diagram.add(Component { name: "", origin, center: free_place(work.diagram, origin) })
  })

  selection.select(:component(added else return))
  camera.show_all()
  Window.focus("component-name")
}

pub fn connect(wire: Wire) {
  store.change(work => work.diagram.connect(wire))
  selection.select(:wire(wire.from, wire.to))
}

// A new wire starts out linked. One that's already there is only selected.
pub fn join(from: ComponentId, to: ComponentId) {
  connect(store.diagram.wire_between(from, to) else Wire { from, to, kind: :linked })
}

// Reversing a wire mustn't replace one that already runs the other way.
pub fn can_reverse(wire: Wire) -> Bool { store.diagram.wire_between(wire.to, wire.from) is none }

pub fn reverse_wire(wire: Wire) {
  store.change(work => {
    work.diagram.disconnect(wire.from, wire.to)
    work.diagram.connect(Wire { from: wire.to, to: wire.from, kind: wire.kind })
  })

  selection.select(:wire(wire.to, wire.from))
}

pub fn delete_selected() {
  match selection.subject {
    some(:component(id)) => store.change(work => work.diagram.remove(id))
    some(:wire(from, to)) => store.change(work => work.diagram.disconnect(from, to))
    else => return
  }

  selection.clear()
}

pub fn tidy_up() {
  store.change(work => tidy(edit work.diagram))
  camera.show_all()
}
