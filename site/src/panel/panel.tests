// Compares what the review draws with a plain model of the three rules, which reads only the
// sketch.
import json
import test_tabs { css, open_tab }
import ../rules/helpers { Sketch, SmallLicense, sample_with_parts }
import ../rules/wires { Kind }

with test_tabs

// `picks` has the product's pick for each part, which may not be on offer.
data Case { sketch: Sketch, picks: [SmallLicense; 4] }

fn Case.parts_reaching(self, crosses: fn(Kind) -> Bool) -> List<Int> {
  var drawn = Map<(Int, Int), Kind>(), reached = Set.of([1])
  for (from, to, kind) in @sketch.wires { drawn[(from, to)] = kind }
  for _ in 0..4 {
    for ends, kind in drawn {
      if crosses(kind) and reached.has(ends.1) { reached.add(ends.0) }
    }
  }

  [2, 3, 4, 5].filter(id => reached.has(id))
}

fn Case.license_of(self, id: Int) -> SmallLicense? {
  (offers, pick) = (@sketch.offers[id - 2], @picks[id - 2])
  if offers.has(pick) { pick } else { offers.first() }
}

fn Case.label_of(self, id: Int) -> Text {
  number = @license_of(id) else return "Unknown license"
  if number == 3 { "Unknown: L3" } else { "L{number}" }
}

fn Case.sources_of(self, duty: Int) -> List<Int> {
  [2, 3, 4, 5].filter(id => {
    terms = @sketch.terms.get(@license_of(id) else return false) else return false
    (_, reach) = terms.last_where(term => term.0 == duty) else return false
    @parts_reaching(kind => reach.crosses(kind)).has(id)
  })
}

fn Case.has_conflict(self) -> Bool {
  owed = [1, 2, 3, 4].filter(duty => not @sources_of(duty).is_empty())
  (first, second) = @sketch.clash
  owed.has(@sketch.refused) or (first != second and owed.has(first) and owed.has(second))
}

fn Case.saved(self) -> Text {
  var work = @sketch.workspace()
  for id in 2..=5 { work.pick(1, id, "L{@picks[id - 2]}") }
  json.encode(work)
}

test "the review shows the duties, notices and verdict of a plain model" (case: Case) {
  set_time_limit(120s)
  tab = open_tab("/")
  tab.store(:unsent, "workspace", case.saved())

  owed = [1, 2, 3, 4].filter(duty => not case.sources_of(duty).is_empty())
  cards = tab.texts(css(".duty h4"))
  expect cards.sorted() == owed.map(duty => "D{duty}")
  for duty in owed {
    at = cards.find("D{duty}") else panic("each duty has a card")
    expect tab.texts(css(".duty:nth-of-type({at + 1}) .source > span:first-child"))
      == case.sources_of(duty).map(id => "Part {id} under {case.label_of(id)}")
  }

  tab.click("Notices")
  shipped = case.parts_reaching(kind => kind is :copied | :linked)
  labels = shipped.map(id => case.label_of(id))
  expect tab.texts(css(".notices h4"))[1..] == shipped.map(id => "Part {id}")
  expect tab.texts(css(".notices .badge"))[1..] == labels

  is_blocked = labels.any(label => label.starts_with("Unknown")) or case.has_conflict()
  expect tab.is_disabled("Approve") == is_blocked
  if not is_blocked { tab.click("Approve") }
  expect tab.texts(css(".verdict h2")) == [if is_blocked { "Blocked" } else { "Approved" }]
}

test "a duty with over forty sources shows the path from each" {
  tab = open_tab("/")
  tab.store(:unsent, "workspace", json.encode(sample_with_parts(40)))
  sources = tab.texts(css(".duty .source"))
  for number in 100..140 {
    expect sources.has("part {number} under Breeze Linked → Imaging Core Linked → Trail Camera")
  }
}
