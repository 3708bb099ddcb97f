// Traces each license's duties along the wires to a product.
import ./policy { DutyId }
import ./routes { Routes, are_exact, can_reach, inlets_of, is_path, search }
import ./wires { ComponentId, Reach, Wire, every_wire }
import ./workspace { Workspace }

// A duty that has reached a product, with the wires that brought it from its source.
pub data Obligation { source: ComponentId, license: Text, duty: DutyId, path: List<Wire> }

// A duty that a component's license imposes, before anyone knows whether it reaches the product.
pub data Term { source: ComponentId, license: Text, duty: DutyId, reach: Reach }

// The source's license imposes the duty, and the policy lets that duty cross each wire of its path.
pub spec fn is_justified(owed: Obligation, work: Workspace, product: ComponentId) -> Bool {
  reach = work.policy.reach_of(owed.license, owed.duty) else return false
  work.license_in_use(product, owed.source) == owed.license
    and is_path(owed.path, owed.source, product, work.diagram.wires, reach)
}

// The source's license imposes the duty, and there's some path by which it may reach the product.
pub spec fn is_owed(
  source: ComponentId,
  duty: DutyId,
  work: Workspace,
  product: ComponentId,
) -> Bool {
  license = work.license_in_use(product, source) else return false
  reach = work.policy.reach_of(license, duty) else return false
  can_reach(source, product, work.diagram.wires, reach)
}

pub fn obligations_of(work: Workspace, product: ComponentId) -> List<Obligation> {
  // A team is never told of a duty that has no path.
  claim every owed in result { is_justified(owed, work, product) }

  // Nor is it ever left unaware of one that has.
  claim every source: ComponentId {
    every duty: DutyId {
      if is_owed(source, duty, work, product) {
        any owed in result { owed.source == source and owed.duty == duty }
      }
    }
  }

  terms = terms_in_use(work, product)
  prove every source: ComponentId {
    every duty: DutyId {
      if work.license_in_use(product, source) is some(license)
          and work.policy.reach_of(license, duty) is some(reach) {
        terms.has(Term { source, license, duty, reach })
      }
    }
  }

  follow(terms, product, work.diagram.wires)
}

spec fn is_in_use(term: Term, work: Workspace, product: ComponentId) -> Bool {
  work.license_in_use(product, term.source) == term.license
    and work.policy.reach_of(term.license, term.duty) == term.reach
}

pub spec fn terms_from(source: ComponentId, work: Workspace, product: ComponentId) -> List<Term> {
  license = work.license_in_use(product, source) else return []
  terms_under(work, source, license)
}

// Returns the terms of every component's license, wherever the component is in the diagram.
pub fn terms_in_use(work: Workspace, product: ComponentId) -> List<Term> {
  claim every term: Term { result.has(term) == is_in_use(term, work, product) }
  claim result == work.diagram.components.keys().flat_map(id => terms_from(id, work, product))

  var terms = List<Term>()
  for source, _ in work.diagram.components {
    invariant every term: Term {
      terms.has(term) == (is_in_use(term, work, product) and not _rest.has(term.source))
    }

    license = work.license_in_use(product, source) else continue
    terms.append(terms_under(work, source, license))
  }

  terms
}

pub fn terms_under(work: Workspace, source: ComponentId, license: Str) -> List<Term> {
  claim every term: Term {
    result.has(term)
      == (term.source == source
        and term.license == license
        and work.policy.reach_of(license, term.duty) == term.reach)
  }

  known = work.policy.licenses.get(license) else return []
  known.terms.map((duty, reach) => Term { source, license, duty, reach })
}

// Returns an obligation for each of the terms that can reach the product.
pub fn follow(terms: [Term], product: ComponentId, drawn: [Wire]) -> List<Obligation> {
  claim every owed in result {
    any term in terms {
      comes_from(owed, term) and is_path(owed.path, term.source, product, drawn, term.reach)
    }
  }

  claim every term in terms {
    if can_reach(term.source, product, drawn, term.reach) {
      any owed in result { comes_from(owed, term) }
    }
  }

  // Most terms belong to other products. The rest mostly cross the same kinds of wire, and so share
  // one search.
  inlets = inlets_of(drawn)
  wired = search(product, drawn, inlets, every_wire)
  var searches = Map<Reach, Routes>(), arrived = List<Obligation>()
  for term in terms {
    invariant every reach, routes in searches { are_exact(routes, product, drawn, reach) }

    if not wired.has(term.source) { continue }
    if not searches.has(term.reach) {
      searches[term.reach] = search(product, drawn, inlets, term.reach)
    }

    path = searches[term.reach].get(term.source) else continue
    arrived.push(Obligation { source: term.source, license: term.license, duty: term.duty, path })
  }

  arrived
}

spec fn comes_from(owed: Obligation, term: Term) -> Bool {
  owed.source == term.source and owed.license == term.license and owed.duty == term.duty
}
