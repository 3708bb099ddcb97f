// All that the office has to say about one product.
import ./notices { Notice, is_faithful, notices_for, shipped_in, ships_in }
import ./obligations { Obligation, is_justified, is_owed, obligations_of }
import ./policy { Clash, Conflict, DutyId }
import ./routes { can_reach, routes_to }
import ./twins { Twins, are_twins, twins_among }
import ./waiver { Source }
import ./waiver_spec { all_behind, arises, as_waived, is_behind, is_waived }
import ./wires { ComponentId, Reach, Wire, every_wire }
import ./workspace { Workspace }

// A conflict whose waiver holds.
pub data Waived { key conflict: Conflict, reason: Text }

// Only `review_of` makes a Review, so whatever the page shows from one has that function's claims.
// A conflict is in `conflicts` if it blocks the product, and otherwise in `waived`.
pub type Review {
  pub readonly product: ComponentId,
  pub readonly obligations: List<Obligation>,
  pub readonly notices: List<Notice>,
  pub readonly unknown: List<ComponentId>,
  pub readonly mismarked: List<ComponentId>,
  pub readonly twins: Twins,
  pub readonly conflicts: List<Conflict>,
  pub readonly waived: List<Waived>,
}

pub fn review_of(work: Workspace, product: ComponentId) -> Review {
  claim result.product == product

  // Every duty has a path from its source along wires that the policy lets it cross.
  claim every owed in result.obligations { is_justified(owed, work, product) }

  // Every duty that has such a path is there.
  claim every source: ComponentId {
    every duty: DutyId {
      if is_owed(source, duty, work, product) {
        any owed in result.obligations { owed.source == source and owed.duty == duty }
      }
    }
  }

  // Each shipped component appears once in the notices, and no other appears.
  claim every id: ComponentId {
    result.notices.count(notice => notice.component == id)
      == (if ships_in(id, product, work) { 1 } else { 0 })
  }

  // Each entry says what's recorded of its own component.
  claim every notice in result.notices { is_faithful(notice, work, product) }

  // The unknown components are exactly those that ship with an unknown license.
  claim every id: ComponentId {
    result.unknown.has(id)
      == (ships_in(id, product, work) and work.has_unknown_license(product, id))
  }

  // Each mismarked box that leads to the product is one problem, whether or not it ships.
  claim every id: ComponentId {
    result.mismarked.count(listed => listed == id)
      == (if leads_to(id, product, work) and work.is_mismarked(id) { 1 } else { 0 })
  }

  // Every shipped box has been looked at for a twin.
  claim every notice in result.notices { work.diagram.twin_key(notice.component) returns _ }

  // Each name and version that two shipped boxes share is one problem, which has all such boxes.
  claim every a: ComponentId {
    every b: ComponentId {
      if ship_as_twins(a, b, product, work) {
        work.diagram.twin_key(a) is some(key) and result.twins.has(key)
      }
    }
  }

  claim every key, boxes in result.twins {
    boxes.size > 1 and boxes[0] != boxes[1] and every id: ComponentId {
      boxes.has(id) == (ships_in(id, product, work) and work.diagram.twin_key(id) == key)
    }
  }

  // The conflicts are exactly those among the duties that can reach the product. Each one blocks
  // it, unless a waiver holds, and then it's listed with that waiver's reason.
  claim every conflict: Conflict {
    result.conflicts.has(conflict)
      == (arises(conflict, work, product) and not is_waived(conflict, work, product))
  }

  claim every waived: Waived {
    result.waived.has(waived)
      == (arises(waived.conflict, work, product)
        and is_waived(waived.conflict, work, product)
        and work.diagram.waiver_for(product, waived.conflict)?.reason == waived.reason)
  }

  obligations = obligations_of(work, product)
  duties = duties_in(obligations, work)

  // A duty that's listed has a path, so it does arrive.
  prove every owed in obligations { is_owed(owed.source, owed.duty, work, product) }
  prove every duty: DutyId { duties.has(duty) == arrives(duty, work, product) }
  shipped = shipped_in(work, product)
  prove every id: ComponentId { shipped.has(id) == ships_in(id, product, work) }
  arising = conflicts_among(duties, work, product)
  prove every conflict: Conflict { arising.has(conflict) == arises(conflict, work, product) }
  (conflicts, waived) = sort_out(arising, obligations, work, product)

  // Each item of `waived` comes from the conflict that it names.
  prove every it: Waived {
    waived.has(it) == (arising.has(it.conflict) and as_waived(it.conflict, work, product) == it)
  }

  twins = twins_among(shipped, work.diagram)

  // Twins that ship are both among the shipped boxes.
  prove every a: ComponentId {
    every b: ComponentId {
      if ship_as_twins(a, b, product, work) {
        shipped.has(a) and shipped.has(b) and are_twins(a, b, work.diagram)
      }
    }
  }

  Review {
    product,
    obligations,
    notices: notices_for(shipped, work, product),
    unknown: work.unknown_among(shipped, product),
    mismarked: mismarked_for(work, product),
    twins,
    conflicts,
    waived,
  }
}

pub spec fn ship_as_twins(
  a: ComponentId,
  b: ComponentId,
  product: ComponentId,
  work: Workspace,
) -> Bool {
  ships_in(a, product, work) and ships_in(b, product, work) and are_twins(a, b, work.diagram)
}

// Wires of any kind will do, and a product leads to itself.
pub spec fn leads_to(id: ComponentId, product: ComponentId, work: Workspace) -> Bool {
  all_kinds = Reach { copied: true, linked: true, network: true, build: true }
  can_reach(id, product, work.diagram.wires, all_kinds)
}

pub fn mismarked_for(work: Workspace, product: ComponentId) -> List<ComponentId> {
  claim every id: ComponentId {
    result.count(listed => listed == id)
      == (if leads_to(id, product, work) and work.is_mismarked(id) { 1 } else { 0 })
  }

  // Usually there are none, and then no search is needed.
  if not work.diagram.components.keys().any(id => work.is_mismarked(id)) { return [] }
  wired = routes_to(product, work.diagram.wires, every_wire)
  work.diagram.components.keys().filter(id => wired.has(id) and work.is_mismarked(id))
}

pub spec fn arrives(duty: DutyId, work: Workspace, product: ComponentId) -> Bool {
  any source: ComponentId { is_owed(source, duty, work, product) }
}

// Returns each of the duties once, in the policy's order.
pub fn duties_in(obligations: [Obligation], work: Workspace) -> List<DutyId> {
  claim every duty: DutyId {
    result.has(duty)
      == (work.policy.duties.has(duty) and obligations.any(owed => owed.duty == duty))
  }

  work.policy.duties.keys().filter(duty => obligations.any(owed => owed.duty == duty))
}

pub fn conflicts_among(duties: [DutyId], work: Workspace, product: ComponentId) -> List<Conflict> {
  claim every duty: DutyId {
    result.has(:refused(duty)) == (work.refuses(product, duty) and duties.has(duty))
  }

  claim every clash: Clash {
    result.has(:clash(clash))
      == (work.policy.clashes.has(clash) and duties.has(clash.first) and duties.has(clash.second))
  }

  refused = duties.filter(duty => work.refuses(product, duty))
  clashes = work.policy.clashes.keys().filter(it => duties.has(it.first) and duties.has(it.second))
  refused.map(duty => Conflict.refused(duty)) + clashes.map(clash => Conflict.clash(clash))
}

// The obligations have every duty that reaches the product, from each of its sources, and no other.
pub spec fn are_all_owed(obligations: [Obligation], work: Workspace, product: ComponentId) -> Bool {
  every source: ComponentId {
    every duty: DutyId {
      is_owed(source, duty, work, product)
        == any owed in obligations { owed.source == source and owed.duty == duty }
    }
  }
}

// Returns the conflicts that block the product, and then those that are waived.
pub fn sort_out(
  conflicts: [Conflict],
  obligations: [Obligation],
  work: Workspace,
  product: ComponentId,
) -> (List<Conflict>, List<Waived>) {
  proved require are_all_owed(obligations, work, product)
  claim result.0 == conflicts.filter(conflict => not is_waived(conflict, work, product))
  claim result.1 == conflicts.filter_map(conflict => as_waived(conflict, work, product))

  var blocking = List<Conflict>(), waived = List<Waived>()
  for at, conflict in conflicts {
    invariant blocking == conflicts[..at].filter(it => not is_waived(it, work, product))
    invariant waived == conflicts[..at].filter_map(it => as_waived(it, work, product))

    if work.diagram.waiver_for(product, conflict) is some(waiver)
        and waiver.covers(sources_behind(conflict, obligations, work, product)) {
      waived.push(Waived { conflict, reason: waiver.reason })
    } else {
      blocking.push(conflict)
    }
  }

  (blocking, waived)
}

// Returns each box that one of the conflict's duties comes from, once.
pub fn boxes_behind(
  conflict: Conflict,
  obligations: [Obligation],
  work: Workspace,
) -> List<ComponentId> {
  claim result == work.diagram.components.keys()
    .filter(id => obligations.any(owed => owed.source == id and conflict.involves(owed.duty)))

  ids = Set.of(obligations.filter(owed => conflict.involves(owed.duty)).map(owed => owed.source))
  prove every id: ComponentId {
    ids.has(id) == obligations.any(owed => owed.source == id and conflict.involves(owed.duty))
  }

  work.diagram.components.keys().filter(id => ids.has(id))
}

pub fn sources_behind(
  conflict: Conflict,
  obligations: [Obligation],
  work: Workspace,
  product: ComponentId,
) -> List<Source> {
  proved require are_all_owed(obligations, work, product)
  claim result == all_behind(conflict, work, product)

  boxes_behind(conflict, obligations, work).filter_map(id => work.as_source(product, id))
}

pub fn Review.problem_count(self) -> Int {
  @unknown.size + @mismarked.size + @twins.size + @conflicts.size
}

pub fn Review.ships(self, id: ComponentId) -> Bool { @notices.any(it => it.component == id) }

pub fn Review.obligations_for(self, duty: DutyId) -> List<Obligation> {
  @obligations.filter(owed => owed.duty == duty)
}

pub fn Review.is_in_conflict(self, duty: DutyId) -> Bool {
  @conflicts.any(conflict => conflict.involves(duty))
}

// Returns the components that are behind any of the product's problems.
pub fn Review.culprits(self) -> Set<ComponentId> {
  sources = @obligations.filter(owed => @is_in_conflict(owed.duty)).map(owed => owed.source)
  Set.of(@unknown + @mismarked + @twins.values().flat_map(boxes => boxes) + sources)
}

pub fn Review.wires_in_conflict(self) -> Set<Wire> {
  Set.of(@obligations.filter(owed => @is_in_conflict(owed.duty)).flat_map(owed => owed.path))
}
