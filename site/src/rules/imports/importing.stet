// Brings a product's boxes and wires into line with its bill of materials.
import ../changes_spec { changes_only, differs_only_in }
import ../diagram { Component, Diagram }
import ../listing { Listing }
import ../names { is_same_name }
import ../routes { can_reach }
import ../wires { ComponentId, shipping }
import ../workspace { Workspace }
import ./bill { Bill, Boxes, Refusal }
import ./matching { match_parts }
import ./promises {
  has_every_box, keeps_drawn_boxes, keeps_drawn_wires, keeps_what_leads_in, ships_unless_held_back,
}
import ./updating { let_go, put_boxes, rewire }

// `skipped` has the box that each skipped part is a twin of.
pub data Outcome { product: ComponentId, boxes: Boxes, skipped: Boxes }

// The new boxes have no places yet.
pub fn import_bill(edit work: Workspace, bill: Bill) -> Outcome fails Refusal {
  claim identical(work.policy, old work.policy)
  claim if fails { identical(work, old work) }

  // No box or wire that the reviewer drew changes, apart from the product's version.
  claim if succeeds {
    keeps_drawn_boxes(old work.diagram, work.diagram, result.product)
  }

  claim keeps_drawn_wires(old work.diagram, work.diagram)

  // Whatever uses a box that's handed to the reviewer keeps all that led to that box.
  claim if succeeds {
    keeps_what_leads_in(old work.diagram, work.diagram, result.product)
  }

  // A part is only skipped for a twin that ships in the product.
  claim if succeeds {
    every key, id in result.skipped {
      work.diagram.twin_key(id) == key
        and can_reach(id, result.product, work.diagram.wires, shipping)
    }
  }

  // Every other part has a box. If it's Linked, only the reviewer's own wires can stop it shipping.
  claim if succeeds {
    has_every_box(bill, result.skipped, result.boxes, work.diagram)
  }

  claim if succeeds {
    every key, id in result.boxes {
      if bill.parts[key].kind == :linked {
        ships_unless_held_back(id, result.product, work.diagram.wires, old work.diagram.wires)
      }
    }
  }

  product = take_product(edit work.diagram, bill)
  matches = match_parts(bill, work.diagram, product)
  boxes = put_boxes(edit work.diagram, bill, matches, product, work.policy)
  rewire(edit work.diagram, bill, boxes, matches.handover, product)

  // Boxes go last, so that no new one takes the id of one that goes.
  let_go(edit work.diagram, matches.handover, product)
  note_listing(edit work.diagram, bill.listing(), product)
  Outcome { product, boxes, skipped: matches.skipped }
}

fn note_listing(edit diagram: Diagram, listing: Listing, product: ComponentId) {
  claim changes_only(:last_listed, product, old diagram, diagram)

  diagram.revise(product, it => it.last_listed = listing)
}

fn take_product(edit diagram: Diagram, bill: Bill) -> ComponentId fails Refusal {
  claim if fails { identical(diagram, old diagram) }
  claim diagram.wires == old diagram.wires
  claim if succeeds {
    diagram.components.has(result) and every id, was in old diagram.components {
      diagram.components.get(id) is some(box)
        and differs_only_in([:version], was, box)
        and (id == result or box.version == was.version)
    }
  }

  named = diagram.products().filter(id => is_same_name(diagram.components[id].name, bill.name))
  if named.size > 1 {
    fail Refusal {
      reason: "{named.size} Product boxes are called “{bill.name}”, the name at metadata.component. Rename all but one.",
    }
  }

  id = named.first()
    else return diagram.add(Component { name: bill.name, origin: :product, version: bill.version })
  diagram.revise(id, it => it.version = bill.version)
  id
}
