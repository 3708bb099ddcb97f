// The wires that a bill of materials calls for, whatever the diagram already has.
import ../routes { can_reach, is_path, routes_to }
import ../wires { ComponentId, Kind, Wire, every_wire, shipping }
import ./bill { Bill }
import ./shipping_proof

// The box for each of a bill's parts that isn't skipped, by the part's key.
pub type Boxes = Map<Text, ComponentId>

pub fn wires_for(bill: Bill, boxes: Boxes, product: ComponentId) -> List<Wire> {
  claim every wire in result { is_called_for(wire, bill, boxes, product) }

  // By these wires, every Linked part ships.
  claim every key, id in boxes {
    if bill.parts[key].kind == :linked { can_reach(id, product, result, shipping) }
  }

  listed = dependency_wires(bill, boxes, product)
  (leading, shipped) =
    (routes_to(product, listed, every_wire), routes_to(product, listed, shipping))
  var straight = List<Wire>()
  for key, id in boxes {
    invariant every wire in straight { is_called_for(wire, bill, boxes, product) }
    invariant every done, box in boxes {
      if not _rest.has(done) and bill.parts[done].kind == :linked {
        shipped.has(box) or straight.has(imported_wire(box, product, :linked))
      }
    }

    kind = bill.parts[key].kind
    if not leading.has(id) or (kind == :linked and not shipped.has(id)) {
      straight.push(imported_wire(id, product, kind))
    }
  }

  spec (dependencies, shortcuts) = (listed, straight)
  wires = listed + straight
  proof shipping_proof.more_wires_reach_as_far(dependencies, wires, product)
  prove every wire in shortcuts {
    if wire.kind == :linked { is_path([wire], wire.from, wire.to, wires, shipping) }
  }

  wires
}

// The wire has its own part's kind, and leads to another part or the product.
pub spec fn is_called_for(wire: Wire, bill: Bill, boxes: Boxes, product: ComponentId) -> Bool {
  (any key, id in boxes { id == wire.from and bill.parts.get(key)?.kind == wire.kind })
    and (wire.to == product or any _, id in boxes { id == wire.to })
}

fn dependency_wires(bill: Bill, boxes: Boxes, product: ComponentId) -> List<Wire> {
  claim every wire in result { is_called_for(wire, bill, boxes, product) }

  var wires = List<Wire>()
  for key, id in boxes {
    part = bill.parts[key]
    users = part.users.filter_map(user => match user {
      :product => some(product)
      :part(other) => boxes.get(other)
    })

    for user in users.sorted() { wires.push(imported_wire(id, user, part.kind)) }
  }

  wires
}

fn imported_wire(from: ComponentId, to: ComponentId, kind: Kind) -> Wire {
  Wire { from, to, kind, imported_as: kind }
}
