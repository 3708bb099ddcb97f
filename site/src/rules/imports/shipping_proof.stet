// Proves that a path along the file's wires is one in the diagram too, as far as the first wire
// where the reviewer has held it back.
import ../routes { can_reach, is_path }
import ../wires { ComponentId, Wire, shipping }
import ./promises { is_held_back_at, ships_unless_held_back }
import ./steps_spec { stands_for }

pub proof fn paths_are_followed(
  product: ComponentId,
  called_for: [Wire],
  wires: [Wire],
  earlier: [Wire],
) {
  require every wire in called_for { wire.from == wire.to or stands_for(wires, wire, earlier) }
  claim every id: ComponentId {
    if can_reach(id, product, called_for, shipping) {
      ships_unless_held_back(id, product, wires, earlier)
    }
  }

  prove every id: ComponentId {
    every path: List<Wire> {
      if is_path(path, id, product, called_for, shipping) {
        ships_unless_held_back(id, product, wires, earlier)
      }
    }
  } by {
    path_is_followed(path, id, product, called_for, wires, earlier)
  }
}

// A list's size has a limit, so the induction has to know that a path gets no longer.
spec fn reaches_within(steps: Int, id: ComponentId, end: ComponentId, wires: [Wire]) -> Bool {
  any path: List<Wire> {
    path.size <= steps and is_path(path, id, end, wires, shipping)
  }
}

spec fn gets_as_far(
  steps: Int,
  id: ComponentId,
  product: ComponentId,
  wires: [Wire],
  earlier: [Wire],
) -> Bool {
  reaches_within(steps, id, product, wires) or any wire in wires {
    is_held_back_at(wire, earlier) and reaches_within(steps, id, wire.from, wires)
  }
}

proof fn path_is_followed(
  path: [Wire],
  id: ComponentId,
  product: ComponentId,
  called_for: [Wire],
  wires: [Wire],
  earlier: [Wire],
) {
  require path.size <= Size.max_items()
  require every wire in called_for { wire.from == wire.to or stands_for(wires, wire, earlier) }
  claim if is_path(path, id, product, called_for, shipping) {
    gets_as_far(path.size, id, product, wires, earlier)
  }

  prove is_path([], id, id, wires, shipping)

  if path.size > 0 and is_path(path, id, product, called_for, shipping) {
    path_is_followed(path[1..], path[0].to, product, called_for, wires, earlier)
    prove every wire in wires {
      every end: ComponentId {
        if shipping.crosses(wire.kind) and reaches_within(path.size - 1, wire.to, end, wires) {
          reaches_within(path.size, wire.from, end, wires)
        }
      }
    } by {
      one_wire_further(path.size - 1, wire, end, wires)
    }
  }
}

proof fn one_wire_further(steps: Int, wire: Wire, end: ComponentId, wires: [Wire]) {
  require steps < Size.max_items() and wires.has(wire)
  claim if shipping.crosses(wire.kind) and reaches_within(steps, wire.to, end, wires) {
    reaches_within(steps + 1, wire.from, end, wires)
  }

  prove every path: List<Wire> {
    if shipping.crosses(wire.kind) and is_path(path, wire.to, end, wires, shipping) {
      is_path([wire] + path, wire.from, end, wires, shipping)
    }
  }
}

pub proof fn more_wires_reach_as_far(some_wires: [Wire], wires: [Wire], end: ComponentId) {
  require every wire in some_wires { wires.has(wire) }
  claim every id: ComponentId {
    if can_reach(id, end, some_wires, shipping) { can_reach(id, end, wires, shipping) }
  }
}
