// Tries the combinations of a product's license choices, to find those that do better.
import ./choices { Alternative, Burden, Choice, Choices }
import ./policy { DutyId }
import ./wires { ComponentId }
import ./workspace { Workspace }

pub data Switch { key component: ComponentId, license: Text }

pub data Plan { switches: List<Switch>, burden: Burden, problem_count: Int }

// A lower rank is better: the fewest problems, and then the fewest duties.
fn Plan.rank(self) -> (Int, Int) { (@problem_count, @burden.duties.size) }

// Of two plans that rank the same, the one that changes less is better.
fn Plan.cost(self) -> ((Int, Int), Int) { (@rank(), @switches.size) }

// `plans` are better than the present picks, and the best is first.
pub data Advice { plans: List<Plan>, tried_all: Bool }

// Combinations that bring the same duties are merged as the search goes, so its work grows with the
// sets of duties and not with the combinations. The default limit covers any ten duties.
pub fn advise(
  choices: Choices,
  work: Workspace,
  product: ComponentId,
  limit: Size = 1024,
) -> Advice {
  var plans: List<Plan> = [scored([], choices.fixed, work, product)], tried_all = true
  for choice in choices.open {
    plans = extended(plans, choice, work, product)
    if plans.size > limit {
      plans.truncate(limit)
      tried_all = false
    }
  }

  present = scored([], choices.burden_now(), work, product)
  Advice { plans: worth_offering(plans.filter(plan => plan.rank() < present.rank())), tried_all }
}

fn scored(switches: [Switch], burden: Burden, work: Workspace, product: ComponentId) -> Plan {
  Plan { switches, burden, problem_count: burden.problem_count(work, product) }
}

// Adds one more choice to the plans, keeping the best for each set of duties.
fn extended(plans: [Plan], choice: Choice, work: Workspace, product: ComponentId) -> List<Plan> {
  // A license that isn't in the policy only seems to have no duties, so no plan switches to one.
  candidates = choice.alternatives.filter(it => it.is_known or it == choice.in_use)
  var best = Map<List<DutyId>, Plan>()
  for plan in plans {
    for candidate in candidates {
      switches = (copy plan.switches) + switches_for(choice, candidate)
      next = scored(switches, (copy plan.burden).plus(candidate.burden), work, product)
      if best.get(next.burden.duties) is some(rival) and rival.cost() <= next.cost() { continue }
      best[next.burden.duties] = next
    }
  }

  best.values().sorted_by(plan => plan.cost())
}

fn switches_for(choice: Choice, alternative: Alternative) -> List<Switch> {
  if alternative == choice.in_use { return [] }
  [Switch { component: choice.component, license: alternative.license }]
}

const most_offered = 3

// Leaves out a plan that has all the duties of a better one.
fn worth_offering(best_first: [Plan]) -> List<Plan> {
  var offered = List<Plan>()
  for plan in best_first {
    if offered.size == most_offered { break }
    is_beaten =
      offered.any(better => better.burden.duties.all(duty => plan.burden.duties.has(duty)))
    if not is_beaten { offered.push(plan) }
  }

  offered
}
