// Proves that approvals and waivers leave reviews and reports the same, apart from which of a
// product's own conflicts are waived. So an approval doesn't lapse as it's made, and a waiver
// changes nothing else.
import ./changes_spec { boxes_differ_only_in }
import ./notices { notices_for, shipped_in }
import ./obligations { terms_from, terms_in_use }
import ./policy { Conflict, DutyId }
import ./report { report_text }
import ./report_spec {
  all_blocking, all_cautions, mismarked_line, twins_line, all_duties, all_notices, duty_paragraph,
  name_of, route, unknown_line,
}
import ./review { Review, conflicts_among, duties_in, mismarked_for, review_of }
import ./routes { routes_to }
import ./stops { unknown_but_unshipped }
import ./twins { twins_among }
import ./waiver_spec { all_behind, as_waived, is_behind, is_waived }
import ./wires { ComponentId, Wire, every_wire, shipping }
import ./workspace { Workspace }

// Each lemma here is about two such versions of the work.
pub spec fn are_alike(a: Workspace, b: Workspace) -> Bool {
  identical(a.policy, b.policy)
    and boxes_differ_only_in([:approval, :waivers], a.diagram, b.diagram)
}

pub spec fn have_same_waivers(a: Workspace, b: Workspace, product: ComponentId) -> Bool {
  every conflict: Conflict {
    a.diagram.waiver_for(product, conflict) == b.diagram.waiver_for(product, conflict)
  }
}

pub proof fn same_review(a: Workspace, b: Workspace, product: ComponentId) {
  require are_alike(a, b)
  claim if review_of(a, product) returns x and review_of(b, product) returns y {
    identical(x.obligations, y.obligations)
      and identical(x.notices, y.notices)
      and (not have_same_waivers(a, b, product) or identical(x, y))
  }

  same_terms(a, b, product)
  same_shipped(a, b, product)
  prove identical(a.diagram.wires, b.diagram.wires)
  if review_of(a, product) returns x and review_of(b, product) returns y {
    shipped = shipped_in(a, product)
    prove identical(x.obligations, y.obligations)
    same_notices(a, b, product, shipped)
    prove identical(x.notices, y.notices)
    same_unknown(a, b, product, shipped)
    prove identical(x.unknown, y.unknown)
    same_mismarked(a, b, product)
    prove identical(x.mismarked, y.mismarked)
    same_twins(a, b, product, shipped)
    prove identical(x.twins, y.twins)
    same_conflicts(a, b, product, duties_in(x.obligations, a))
    if have_same_waivers(a, b, product) {
      same_sorting(a, b, product, conflicts_among(duties_in(x.obligations, a), a, product))
      prove identical(x.conflicts, y.conflicts)
      prove identical(x.waived, y.waived)
    }
  }
}

pub proof fn same_report(a: Workspace, b: Workspace, review: Review) {
  require are_alike(a, b)
  claim if report_text(review, a) returns x and report_text(review, b) returns y { x == y }

  same_cautions(a, b, review)
  prove every id: ComponentId { name_of(id, a.diagram) == name_of(id, b.diagram) }
  prove every id: ComponentId {
    unknown_line(a, review.product, id) == unknown_line(b, review.product, id)
  }

  prove every path: List<Wire> { route(path, a.diagram) == route(path, b.diagram) }
  prove every id: DutyId {
    duty_paragraph(id, review, a) == duty_paragraph(id, review, b)
  }

  prove every id: ComponentId {
    mismarked_line(id, a.diagram) == mismarked_line(id, b.diagram)
  }

  prove every boxes: List<ComponentId> {
    twins_line(boxes, a.diagram) == twins_line(boxes, b.diagram)
  }

  prove all_blocking(review, a) == all_blocking(review, b)
  prove all_cautions(review, a) == all_cautions(review, b)
  prove all_duties(review, a) == all_duties(review, b)
  prove all_notices(review, a) == all_notices(review, b)
}

proof fn same_facts(a: Workspace, b: Workspace, product: ComponentId) {
  require are_alike(a, b)
  claim every id: ComponentId {
    a.license_in_use(product, id) == b.license_in_use(product, id)
  }

  claim every id: ComponentId {
    a.has_unknown_license(product, id) == b.has_unknown_license(product, id)
  }

  claim every id: DutyId { a.refuses(product, id) == b.refuses(product, id) }
}

proof fn same_unknown(a: Workspace, b: Workspace, product: ComponentId, ids: List<ComponentId>) {
  require are_alike(a, b)
  claim a.unknown_among(ids, product) == b.unknown_among(ids, product)

  same_facts(a, b, product)
  filter_same(
    ids,
    id => a.has_unknown_license(product, id),
    id => b.has_unknown_license(product, id),
  )
}

proof fn same_mismarked(a: Workspace, b: Workspace, product: ComponentId) {
  require are_alike(a, b)
  claim if mismarked_for(a, product) returns x and mismarked_for(b, product) returns y { x == y }

  prove identical(a.diagram.wires, b.diagram.wires)
  prove every id: ComponentId { a.is_mismarked(id) == b.is_mismarked(id) }

  // These two steps follow the two ways that `mismarked_for` ends, and keep the proof quick.
  ids = a.diagram.components.keys()
  prove ids.any(id => a.is_mismarked(id)) == ids.any(id => b.is_mismarked(id))
  if routes_to(product, a.diagram.wires, every_wire) returns wired {
    filter_same(
      ids,
      id => wired.has(id) and a.is_mismarked(id),
      id => wired.has(id) and b.is_mismarked(id),
    )
  }
}

proof fn same_twins(a: Workspace, b: Workspace, product: ComponentId, ids: List<ComponentId>) {
  require are_alike(a, b)
  require every id: ComponentId { ids.count(listed => listed == id) <= 1 }
  claim if twins_among(ids, a.diagram) returns x and twins_among(ids, b.diagram) returns y {
    identical(x, y)
  }
}

proof fn same_terms(a: Workspace, b: Workspace, product: ComponentId) {
  require are_alike(a, b)
  claim terms_in_use(a, product) == terms_in_use(b, product)

  prove every id: ComponentId { terms_from(id, a, product) == terms_from(id, b, product) }
}

proof fn same_shipped(a: Workspace, b: Workspace, product: ComponentId) {
  require are_alike(a, b)
  claim if shipped_in(a, product) returns x and shipped_in(b, product) returns y { x == y }

  prove identical(a.diagram.wires, b.diagram.wires)

  routes = routes_to(product, a.diagram.wires, shipping)
  shipped = a.diagram.components.keys().filter(id => routes.has(id))
  prove every id in shipped { a.diagram.title_of(id) == b.diagram.title_of(id) }
  prove shipped.map(id => (id, a.diagram.title_of(id)))
    == shipped.map(id => (id, b.diagram.title_of(id)))
}

proof fn same_notices(a: Workspace, b: Workspace, product: ComponentId, ids: List<ComponentId>) {
  require are_alike(a, b)
  claim if notices_for(ids, a, product) returns x and notices_for(ids, b, product) returns y {
    x == y
  }

  same_facts(a, b, product)
}

proof fn same_conflicts(a: Workspace, b: Workspace, product: ComponentId, ids: List<DutyId>) {
  require are_alike(a, b)
  claim conflicts_among(ids, a, product) == conflicts_among(ids, b, product)

  same_facts(a, b, product)
  prove ids.filter(duty => a.refuses(product, duty)) == ids.filter(duty => b.refuses(product, duty))
}

pub proof fn same_behind(a: Workspace, b: Workspace, product: ComponentId, conflict: Conflict) {
  require are_alike(a, b)
  claim all_behind(conflict, a, product) == all_behind(conflict, b, product)

  same_facts(a, b, product)
  prove identical(a.diagram.wires, b.diagram.wires)
  prove every id: ComponentId {
    is_behind(id, conflict, a, product) == is_behind(id, conflict, b, product)
  }

  prove every id: ComponentId { a.as_source(product, id) == b.as_source(product, id) }
  boxes = a.diagram.components.keys().filter(id => is_behind(id, conflict, a, product))
  prove boxes == b.diagram.components.keys().filter(id => is_behind(id, conflict, b, product))
  same_sources(a, b, product, boxes)
}

proof fn same_sources(a: Workspace, b: Workspace, product: ComponentId, ids: [ComponentId]) {
  require every id: ComponentId { a.as_source(product, id) == b.as_source(product, id) }
  claim ids.filter_map(id => a.as_source(product, id))
    == ids.filter_map(id => b.as_source(product, id))

  if ids.size > 0 { same_sources(a, b, product, ids[..ids.size - 1]) }
}

proof fn same_sorting(a: Workspace, b: Workspace, product: ComponentId, conflicts: List<Conflict>) {
  require are_alike(a, b), have_same_waivers(a, b, product)
  claim conflicts.filter(it => not is_waived(it, a, product))
    == conflicts.filter(it => not is_waived(it, b, product))
  claim conflicts.filter_map(it => as_waived(it, a, product))
    == conflicts.filter_map(it => as_waived(it, b, product))

  prove every conflict: Conflict {
    is_waived(conflict, a, product) == is_waived(conflict, b, product)
  } by {
    same_behind(a, b, product, conflict)
  }

  prove every conflict: Conflict {
    as_waived(conflict, a, product) == as_waived(conflict, b, product)
  }
}

proof fn same_cautions(a: Workspace, b: Workspace, review: Review) {
  require are_alike(a, b)
  claim if unknown_but_unshipped(review, a) returns x
      and unknown_but_unshipped(review, b) returns y {
    x == y
  }

  prove every ids: List<ComponentId> {
    a.unknown_among(ids, review.product) == b.unknown_among(ids, review.product)
  } by {
    same_unknown(a, b, review.product, ids)
  }
}
