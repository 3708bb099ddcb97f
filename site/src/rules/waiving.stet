// Waives a conflict that counsel has accepted. No other kind of problem can be waived.
import ./policy { Conflict }
import ./review { review_of, sources_behind }
import ./waiver { Reason, Waiver }
import ./wires { ComponentId }
import ./workspace { Workspace }

// Returns false unless the conflict is one that blocks the product.
pub fn waive(
  edit work: Workspace,
  product: ComponentId,
  conflict: Conflict,
  reason: Reason,
) -> ignorable Bool {
  review = review_of(work, product)
  if not review.conflicts.has(conflict) { return false }
  sources = sources_behind(conflict, review.obligations, work, product)
  work.diagram.set_waiver(product, conflict, Waiver { reason, sources })
  true
}

pub fn take_back(edit work: Workspace, product: ComponentId, conflict: Conflict) {
  work.diagram.set_waiver(product, conflict, none)
}
