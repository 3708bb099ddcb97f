import ./wires { ComponentId }
import ./workspace { Workspace }

pub fn id_of(work: Workspace, name: Str) -> ComponentId {
  ids = work.diagram.components.keys()
  ids.first_where(id => work.diagram.title_of(id) == name) else panic("no such component")
}
