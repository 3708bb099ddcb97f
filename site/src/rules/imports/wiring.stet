// The wires that a bill of materials calls for, whatever the diagram already has.
import ../routes { routes_to }
import ../wires { ComponentId, Kind, Wire, every_wire, shipping }
import ./bill { Bill }

// The box for each of a bill's parts that isn't skipped, by the part's key.
pub type Boxes = Map<Text, ComponentId>

pub fn wires_for(bill: Bill, boxes: Boxes, product: ComponentId) -> List<Wire> {
  claim every wire in result {
    any _, id in boxes { id == wire.from }
  }

  listed = dependency_wires(bill, boxes, product)
  (leading, shipped) =
    (routes_to(product, listed, every_wire), routes_to(product, listed, shipping))
  var straight = List<Wire>()
  for key, id in boxes {
    kind = bill.parts[key].kind
    if not leading.has(id) or (kind == :linked and not shipped.has(id)) {
      straight.push(imported_wire(id, product, kind))
    }
  }

  listed + straight
}

fn dependency_wires(bill: Bill, boxes: Boxes, product: ComponentId) -> List<Wire> {
  claim every wire in result {
    any _, id in boxes { id == wire.from }
  }

  var wires = List<Wire>()
  for key, id in boxes {
    part = bill.parts[key]
    users = part.users.filter_map(user => match user {
      :product => some(product)
      :part(other) => boxes.get(other)
    })

    for user in users.sorted() { wires.push(imported_wire(id, user, part.kind)) }
  }

  wires
}

fn imported_wire(from: ComponentId, to: ComponentId, kind: Kind) -> Wire {
  Wire { from, to, kind, imported_as: kind }
}
