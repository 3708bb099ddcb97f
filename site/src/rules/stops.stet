// Explains what doesn't reach a product, though it's wired to it.
import ./obligations { Term, terms_in_use }
import ./review { Review }
import ./routes { can_reach, routes_to }
import ./wires { ComponentId, Wire, every_wire }
import ./workspace { Workspace }

// A duty that no path lets through. Along its shortest one, it gets over the `crossed` wires and
// stops at the `barrier`.
pub data Stop { term: Term, crossed: List<Wire>, barrier: Wire }

pub fn stops_for(review: Review, work: Workspace) -> List<Stop> {
  claim every stop in result {
    not stop.term.reach.crosses(stop.barrier.kind)
      and stop.crossed.all(wire => stop.term.reach.crosses(wire.kind))
  }

  wired = routes_to(review.product, work.diagram.wires, every_wire)
  arrived = Set.of(review.obligations.map(owed => (owed.source, owed.duty)))
  var stops = List<Stop>()
  for term in terms_in_use(work, review.product) {
    if arrived.has((term.source, term.duty)) { continue }
    path = wired.get(term.source) else continue
    at = path.find_where(wire => not term.reach.crosses(wire.kind))
      else panic("a duty that crosses every wire arrives")
    stops.push(Stop { term, crossed: path[..at], barrier: path[at] })
  }

  stops
}

// These don't block approval, but nobody can say what duties they might send.
pub fn unknown_but_unshipped(review: Review, work: Workspace) -> List<ComponentId> {
  claim every id: ComponentId {
    result.has(id)
      == (can_reach(id, review.product, work.diagram.wires, every_wire)
        and work.has_unknown_license(review.product, id)
        and not review.notices.any(notice => notice.component == id))
  }

  wired = routes_to(review.product, work.diagram.wires, every_wire)
  work.unknown_among(wired.keys(), review.product).filter(id => not review.ships(id))
}
