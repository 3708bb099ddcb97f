// The components that offer a product a choice of licenses, and what each alternative would bring.
import ./obligations { Obligation, follow, terms_under }
import ./policy { DutyId }
import ./review { Review, conflicts_among, duties_in }
import ./routes { routes_to }
import ./wires { ComponentId, every_wire }
import ./workspace { Workspace }

// What some components put on a product. `duties` is sorted, and `faults` counts the problems that
// aren't conflicts among those.
pub data Burden { duties: List<DutyId> = [], faults: Int = 0 }

// A duty's path doesn't depend on the licenses that it passes, so burdens simply add up.
pub fn Burden.plus(take self, other: Burden) -> Burden {
  // Among hundreds of components, most bring nothing new.
  if other.faults == 0 and other.duties.all(duty => @duties.has(duty)) { return self }
  Burden { duties: Set.of(@duties + other.duties).keys().sorted(), faults: @faults + other.faults }
}

pub fn Burden.problem_count(self, work: Workspace, product: ComponentId) -> Int {
  @faults + conflicts_among(@duties, work, product).size
}

pub data Alternative { key license: Text, is_known: Bool, burden: Burden }

pub data Choice { key component: ComponentId, in_use: Alternative, alternatives: List<Alternative> }

// `fixed` is what no pick can change.
pub data Choices { fixed: Burden, open: List<Choice> }

pub fn choices_for(review: Review, work: Workspace) -> Choices {
  wired = routes_to(review.product, work.diagram.wires, every_wire)
  ids = work.diagram.components.keys().filter(id => wired.has(id) and work.offers_choice(id))
  fixed = Burden {
    duties: duties_in(review.obligations.filter(owed => not ids.has(owed.source)), work).sorted(),
    faults: review.unknown.count(id => not ids.has(id)) + review.mismarked.size + review.twins.size,
  }

  arrivals = arrivals_from(ids, review.product, work)
  Choices { fixed, open: ids.map(id => choice_of(id, arrivals, review, work)) }
}

// What would reach the product from a component, under one of its licenses.
type Arrivals = Map<(ComponentId, Text), List<Obligation>>

// All the offers are followed together, so that they share their searches.
fn arrivals_from(ids: [ComponentId], product: ComponentId, work: Workspace) -> Arrivals {
  terms = ids.flat_map(
    id => work.diagram.components[id].offers.keys().flat_map(name => terms_under(work, id, name))
  )
  var arrivals = Arrivals()
  for owed in follow(terms, product, work.diagram.wires) {
    arrivals.get_or_insert((owed.source, owed.license), []).push(owed)
  }

  arrivals
}

fn choice_of(id: ComponentId, arrivals: Arrivals, review: Review, work: Workspace) -> Choice {
  alternatives =
    work.diagram.components[id].offers.map(name => try_license(id, name, arrivals, review, work))
  license = work.license_in_use(review.product, id)
  in_use =
    alternatives.first_where(it => it.license == license) else panic("a license in use is on offer")
  Choice { component: id, in_use, alternatives }
}

fn try_license(
  id: ComponentId,
  license: Str,
  arrivals: Arrivals,
  review: Review,
  work: Workspace,
) -> Alternative {
  arriving: List<Obligation> = arrivals.get((id, "{license}")) else []
  is_known = work.policy.licenses.has(license)
  faults = if review.ships(id) and not is_known { 1 } else { 0 }
  Alternative {
    license,
    is_known,
    burden: Burden { duties: duties_in(arriving, work).sorted(), faults },
  }
}

pub fn Choices.burden_now(self) -> Burden {
  var total = @fixed
  for choice in @open { total = total.plus(choice.in_use.burden) }
  total
}

// Returns the product's whole burden if one component took an alternative, and the rest stayed.
pub fn Choices.burden_with(self, component: ComponentId, alternative: Alternative) -> Burden {
  var total = @fixed.plus(alternative.burden)
  for choice in @open {
    if choice.component != component { total = total.plus(choice.in_use.burden) }
  }

  total
}
