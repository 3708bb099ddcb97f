// Brings a product's boxes and wires into line with its bill of materials.
import unicode
import ../diagram { Component, Diagram, Imported }
import ../entry { Entry }
import ../policy { Policy }
import ../wires { ComponentId }
import ../workspace { Workspace }
import ./bill { Bill, Refusal }
import ./matching { skipped_parts }
import ./wiring { Boxes, wires_for }

// `skipped` has the box that each skipped part is a twin of.
pub data Outcome { product: ComponentId, boxes: Boxes, skipped: Boxes }

// The new boxes have no places yet.
pub fn import_bill(edit work: Workspace, bill: Bill) -> Outcome fails Refusal {
  product = take_product(edit work.diagram, bill)
  skipped = skipped_parts(bill, work.diagram, product)
  var boxes = Boxes()
  for key, part in bill.parts {
    if not skipped.has(key) {
      boxes[key] = work.diagram.add(new_box(part.entry, product, work.policy))
    }
  }

  for wire in wires_for(bill, boxes, product) { work.diagram.connect(wire) }
  Outcome { product, boxes, skipped }
}

fn take_product(edit diagram: Diagram, bill: Bill) -> ComponentId fails Refusal {
  name = unicode.name_key(bill.name)
  named = diagram.products().filter(id => unicode.name_key(diagram.components[id].name) == name)
  if named.size > 1 {
    fail Refusal {
      reason: "{named.size} Product boxes are called “{bill.name}”, the name at metadata.component. Rename all but one.",
    }
  }

  id = named.first()
    else return diagram.add(Component { name: bill.name, origin: :product, version: bill.version })
  diagram.revise(id, it => it.version = bill.version)
  id
}

fn new_box(entry: Entry, product: ComponentId, policy: Policy) -> Component {
  Component {
    name: entry.name,
    origin: :third_party,
    version: entry.version,
    holder: entry.holder,
    offers: respelled(entry.offers, policy),
    imported: Imported { product, entry },
  }
}

fn respelled(offers: [Text], policy: Policy) -> Set<Text> {
  Set.of(offers.map(name => policy.license_called(name) else name))
}
