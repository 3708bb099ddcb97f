import ./approval { approve }
import ./helpers { Sketch, SmallDuty, SmallId, SmallLicense, id_of, revise }
import ./diagram { Origin }
import ./sample { give_credit, keep_secret, publish_source, sample, show_badge }
import ./waiving { waive }
import ./wires { Kind }

type Edit =
  | rename(SmallId, SmallId)
  | set_holder(SmallId, Bool)
  | offer(SmallId, List<SmallLicense>)
  | reverse_offers(SmallId)
  | mark(SmallId, Origin)
  | pick(SmallId, SmallId, SmallLicense)
  | refuse(SmallId, SmallDuty)
  | approve(SmallId)
  | withdraw(SmallId)
  | connect(SmallId, SmallId, Kind)
  | disconnect(SmallId, SmallId)
  | add_product
  | reword(SmallLicense)
  | set_rivals(SmallDuty, List<SmallDuty>)

fn apply(edit work: Workspace, step: Edit) {
  match step {
    :rename(id, other) => work.diagram.revise(id, it => it.name = "Part {other}")
    :set_holder(id, is_ada) =>
      work.diagram.revise(id, it => it.holder = if is_ada { "Ada" } else { "" })
    :offer(id, numbers) =>
      work.diagram.revise(id, it => it.offers = Set.of(numbers.map(n => "L{n}")))
    :reverse_offers(id) =>
      work.diagram.revise(id, it => it.offers = Set.of(it.offers.keys().reversed()))
    :mark(id, origin) => work.diagram.revise(id, it => it.origin = origin)
    :pick(product, id, number) => work.pick(product, id, "L{number}")
    :refuse(id, duty) => work.diagram.revise(id, it => it.decisions.refused.add(duty))
    :approve(id) => {
      for conflict in verdict_on(work, id).review.conflicts {
        _ = waive(edit work, id, conflict, "Accepted")
      }

      approve(edit work, id, Moment.epoch())
    }
    :withdraw(id) => work.diagram.set_approval(id, none)
    :connect(from, to, kind) => work.diagram.connect(Wire { from, to, kind })
    :disconnect(from, to) => work.diagram.disconnect(from, to)
    :add_product => _ = work.diagram.add(Component { name: "New", origin: :product })
    :reword(number) => work.policy.put_license("L{number}", "Ask first.", [1, 2])
    :set_rivals(duty, rivals) => work.policy.set_rivals(duty, rivals.map(it => Int(it)))
  }
}

// An approval lapses at the least change, so the products are approved before most edits.
data Round { approves: Bool, step: Edit, catches_up: Bool }

test "after any edits, the statuses are those that fresh reviews give" (
  sketch: Sketch,
  rounds: [Round; 20],
) {
  var work = sketch.workspace()
  work.diagram.revise(2, it => it = Component { name: "Other", origin: :product })
  for id in 3..=5 { work.diagram.revise(id, it => it.offers.add("L{id - 3}")) }
  var earlier = Statuses.of(work)
  for round in rounds {
    if round.approves {
      for id in work.diagram.products().filter_map(id => SmallId.of(id)) {
        apply(edit work, :approve(id))
      }

      earlier = earlier.after(work)
    }

    apply(edit work, round.step)
    latest = earlier.after(work)
    expect latest.by_product.map((id, status) => (id, status))
      == work.diagram.products().map(id => (id, verdict_on(work, id).status))
    if round.catches_up { earlier = latest }
  }
}

test "a policy that only lists its clashes in another order is a different one" {
  var work = sample()
  work.policy.set_rivals(show_badge, [give_credit])
  revise(edit work, "fastcrc.c", it => it.offers.add("Breeze"))
  apply(edit work, :approve(1))
  earlier = Statuses.of(work)
  work.policy.set_rivals(keep_secret, [publish_source])
  expect earlier.by_product[1] == :approved
  expect earlier.after(work).by_product == Statuses.of(work).by_product
}
