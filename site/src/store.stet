// The workspace that's being edited. Each change is saved in the browser as it's made.
import storage
import ./rules/diagram { Component }
import ./rules/sample { sample }
import ./rules/wires { ComponentId }
import ./rules/workspace { Workspace }

live saved = storage.slot("workspace", sample(), area: :unsent)

pub live work = @saved.value
pub live diagram = @work.diagram
pub live policy = @work.policy

pub fn change(make_change: fn(edit Workspace)) {
  @saved.read_again()
  var changed = copy @work
  make_change(edit changed)
  if changed != @work { @saved.set(changed) }
}

pub fn revise(id: ComponentId, make_change: fn(edit Component)) {
  change(it => it.diagram.revise(id, make_change))
}
