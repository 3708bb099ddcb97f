import ./choices { choices_for }
import ./diagram { Component }
import ./helpers { Sketch, Slips, id_of }
import ./review { duties_in, review_of }
import ./sample { sample }
import ./wires { Wire }

fn advice_for(work: Workspace, product: ComponentId, limit: Size = 1024) -> Advice {
  advise(choices_for(review_of(work, product), work), work, product, limit: limit)
}

fn reviewed_rank(work: Workspace) -> (Int, Int) {
  review = review_of(work, 1)
  (review.problem_count(), duties_in(review.obligations, work).size)
}

// The slow model makes every combination of picks for components `id` to 5, and reviews each.
fn best_rank(work: Workspace, id: ComponentId) -> (Int, Int) {
  if id > 5 { return reviewed_rank(work) }
  var best = best_rank(work, id + 1)
  for license in work.diagram.components[id].offers {
    if not work.policy.licenses.has(license) or work.license_in_use(1, id) == license { continue }
    var tried = copy work
    tried.pick(1, id, license)
    rank = best_rank(tried, id + 1)
    if rank < best { best = rank }
  }

  best
}

test "the first plan is as good as the best of all combinations" (sketch: Sketch, slips: Slips) {
  work = each(sketch.workspace(), slips.made_in(sketch.workspace()))
  advice = advice_for(work, 1)
  expect advice.tried_all
  expect (advice.plans.first()?.rank() else reviewed_rank(work)) == best_rank(work, 2)
  for plan in advice.plans {
    var applied = copy work
    for switch in plan.switches { applied.pick(1, switch.component, switch.license) }
    expect reviewed_rank(applied) == plan.rank()
  }
}

test "each alternative predicts the problems that picking it leaves" (
  sketch: Sketch,
  slips: Slips,
) {
  work = each(sketch.workspace(), slips.made_in(sketch.workspace()))
  choices = choices_for(review_of(work, 1), work)
  for choice in choices.open {
    for alternative in choice.alternatives {
      var picked = copy work
      picked.pick(1, choice.component, alternative.license)
      predicted = choices.burden_with(choice.component, alternative).problem_count(work, 1)
      expect predicted == review_of(picked, 1).problem_count()
    }
  }
}

test "a conflict that no one switch cures is cured by three together" {
  work = sample()
  best = advice_for(work, id_of(work, "Field Desktop")).plans[0]
  expect best.problem_count == 0
  expect best.switches.map(it => it.license) == ["Hedgerow", "Hedgerow", "Strongbox"]
}

test "sixty choices are searched in full, and a search that's cut short says so" {
  var work = sample()
  desktop = id_of(work, "Field Desktop")
  for number in 0..60 {
    offers = Set<Text>.of(["Commonwell", "Breeze"])
    from = work.diagram.add(Component { name: "dual {number}", origin: :third_party, offers })
    work.diagram.connect(Wire { from, to: desktop, kind: :linked })
  }

  advice = advice_for(work, desktop)
  expect advice.tried_all and advice.plans[0].switches.size == 63
  expect not advice_for(work, desktop, limit: 2).tried_all
}
