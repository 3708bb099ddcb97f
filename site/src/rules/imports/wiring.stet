// The wires that a bill of materials calls for, whatever the diagram already has.
import ../routes { can_reach, is_path, routes_to }
import ../wires { ComponentId, Kind, Wire, every_wire, shipping }
import ./bill { Bill, Boxes }
import ./shipping_proof
import ./steps_spec { is_called_for }

pub fn wires_for(bill: Bill, boxes: Boxes, product: ComponentId) -> List<Wire> {
  claim every wire in result { is_called_for(wire, bill, boxes, product) }

  // By these wires, every Linked part ships.
  claim every key, id in boxes {
    if bill.parts[key].kind == :linked { can_reach(id, product, result, shipping) }
  }

  dependencies = dependency_wires(bill, boxes, product)
  (leading, shipped) =
    (routes_to(product, dependencies, every_wire), routes_to(product, dependencies, shipping))
  var straight = List<Wire>()
  for key, id in boxes {
    invariant every wire in straight { is_called_for(wire, bill, boxes, product) }
    invariant every done, box in boxes {
      if not _rest.has(done) and bill.parts[done].kind == :linked {
        shipped.has(box) or straight.has(imported_wire(box, product, :linked))
      }
    }

    kind = bill.parts[key].kind
    if not leading.has(id) or (kind == :linked and not shipped.has(id)) {
      straight.push(imported_wire(id, product, kind))
    }
  }

  spec (indirect, shortcuts) = (dependencies, straight)
  wires = dependencies + straight
  proof shipping_proof.more_wires_reach_as_far(indirect, wires, product)
  prove every wire in shortcuts {
    if wire.kind == :linked { is_path([wire], wire.from, wire.to, wires, shipping) }
  }

  wires
}

fn dependency_wires(bill: Bill, boxes: Boxes, product: ComponentId) -> List<Wire> {
  claim every wire in result { is_called_for(wire, bill, boxes, product) }

  var wires = List<Wire>()
  for key, id in boxes {
    part = bill.parts[key]
    users = part.users.filter_map(user => match user {
      :product => some(product)
      :part(other) => boxes.get(other)
    })

    for user in users.sorted() { wires.push(imported_wire(id, user, part.kind)) }
  }

  wires
}

fn imported_wire(from: ComponentId, to: ComponentId, kind: Kind) -> Wire {
  Wire { from, to, kind, imported_as: kind }
}
