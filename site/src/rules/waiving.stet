// Waives a conflict that counsel has accepted. No other kind of problem can be waived.
import ./changes_spec { changes_only, keeps_other_waivers }
import ./policy { Conflict }
import ./review { review_of, sources_behind }
import ./same_review_proof
import ./waiver { Reason, Waiver }
import ./waiver_spec { all_behind, arises, is_waived }
import ./wires { ComponentId }
import ./workspace { Workspace }

// Returns false unless the conflict is one that blocks the product.
pub fn waive(
  edit work: Workspace,
  product: ComponentId,
  conflict: Conflict,
  reason: Reason,
) -> ignorable Bool {
  claim result
    == (arises(conflict, old work, product) and not is_waived(conflict, old work, product))
  claim result or identical(work, old work)

  // The new waiver holds, and has the reason and just what's behind the conflict.
  claim if result {
    is_waived(conflict, work, product)
      and work.diagram.waiver_for(product, conflict) is some(waiver)
      and waiver.reason == reason
      and waiver.sources == all_behind(conflict, old work, product)
  }

  claim changes_only(:waivers, product, old work.diagram, work.diagram)
  claim keeps_other_waivers(old work.diagram, work.diagram, product, conflict)
  claim identical(work.policy, old work.policy)

  review = review_of(work, product)
  if not review.conflicts.has(conflict) { return false }
  sources = sources_behind(conflict, review.obligations, work, product)
  work.diagram.set_waiver(product, conflict, Waiver { reason, sources })
  proof same_review_proof.same_behind(old work, work, product, conflict)
  true
}

pub fn take_back(edit work: Workspace, product: ComponentId, conflict: Conflict) {
  claim work.diagram.waiver_for(product, conflict) is none
  claim changes_only(:waivers, product, old work.diagram, work.diagram)
  claim keeps_other_waivers(old work.diagram, work.diagram, product, conflict)
  claim identical(work.policy, old work.policy)

  work.diagram.set_waiver(product, conflict, none)
}
