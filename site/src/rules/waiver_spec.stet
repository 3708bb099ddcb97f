// When a conflict is waived, for the claims of `review_of` and `waive`. It's written apart from the
// code, so that one slip can't change both.
import ./obligations { is_owed }
import ./policy { Conflict }
import ./review { Waived, arrives }
import ./waiver { Source, Waiver }
import ./wires { ComponentId }
import ./workspace { Workspace }

// The product has this conflict, whether or not it's waived.
pub spec fn arises(conflict: Conflict, work: Workspace, product: ComponentId) -> Bool {
  match conflict {
    :refused(duty) => work.refuses(product, duty) and arrives(duty, work, product)
    :clash(clash) => work.policy.clashes.has(clash)
      and arrives(clash.first, work, product)
      and arrives(clash.second, work, product)
  }
}

// One of the conflict's duties reaches the product from this box, by any path.
pub spec fn is_behind(
  id: ComponentId,
  conflict: Conflict,
  work: Workspace,
  product: ComponentId,
) -> Bool {
  match conflict {
    :refused(duty) => is_owed(id, duty, work, product)
    :clash(clash) =>
      is_owed(id, clash.first, work, product) or is_owed(id, clash.second, work, product)
  }
}

pub spec fn all_behind(conflict: Conflict, work: Workspace, product: ComponentId) -> [Source] {
  boxes = work.diagram.components.keys().filter(id => is_behind(id, conflict, work, product))
  boxes.filter_map(id => work.as_source(product, id))
}

// Each source is one of those that were given. One with no name is there no more often than it was.
pub spec fn are_among(sources: [Source], given: [Source]) -> Bool {
  every source in sources {
    given.has(source)
      and (not source.name.is_blank()
        or sources.count(it => it == source) <= given.count(it => it == source))
  }
}

// The product has a waiver of this conflict, and that waiver holds.
pub spec fn is_waived(conflict: Conflict, work: Workspace, product: ComponentId) -> Bool {
  opaque

  work.diagram.waiver_for(product, conflict) is some(waiver)
    and are_among(all_behind(conflict, work, product), waiver.sources)
}

pub spec fn as_waived(conflict: Conflict, work: Workspace, product: ComponentId) -> Waived? {
  waiver = try work.diagram.waiver_for(product, conflict)
  if is_waived(conflict, work, product) { Waived { conflict, reason: waiver.reason } } else { none }
}
