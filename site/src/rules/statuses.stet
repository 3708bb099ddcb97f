// Every product's status. Most edits are to one box, and then only the products that it leads to
// are reviewed again.
import json
import ./approval { Status, verdict_on }
import ./diagram { Component }
import ./routes { routes_to }
import ./wires { ComponentId, Wire, every_wire }
import ./workspace { Workspace }

// `work` is the version that they were worked out for.
pub type Statuses { work: Workspace, pub readonly by_product: Map<ComponentId, Status> }

pub fn Statuses.of(work: Workspace) -> Statuses {
  Statuses {
    work,
    by_product: Map.of(work.diagram.products(), id => (id, verdict_on(work, id).status)),
  }
}

// Gives the same as `Statuses.of(work)`, however long ago these were worked out.
pub fn Statuses.after(self, work: Workspace) -> Statuses {
  touched = touched_between(@work, work) else return Statuses.of(work)
  by_product = Map.of(
    work.diagram.products(),
    id => (id, if touched.has(id) { verdict_on(work, id).status } else { @by_product[id] }),
  )
  Statuses { work, by_product }
}

// Returns the box that has changed, if any, with all that it leads to. It's none if more than one
// box has changed. `==` ignores the order of a Set or a Map, which a review doesn't.
fn touched_between(before: Workspace, after: Workspace) -> Set<ComponentId>? {
  (was, now) = (before.diagram, after.diagram)
  ids = now.components.keys()
  if was.components.keys() != ids or was.wires != now.wires { return none }
  if json.encode(before.policy) != json.encode(after.policy) { return none }
  match ids.filter(id => not is_unchanged(was.components[id], now.components[id])) {
    [] => Set<ComponentId>()
    [id] => {
      backward = now.wires.map(wire => Wire { ..wire, from: wire.to, to: wire.from })
      Set.of(routes_to(id, backward, every_wire).keys())
    }
    else => none
  }
}

fn is_unchanged(was: Component, box: Component) -> Bool {
  was == box and was.offers.keys() == box.offers.keys()
}
