// Compares what the review draws with a plain model of the rules, which reads only the
// sketch.
import json
import test_tabs { BrowserTab, css, open_tab }
import ../page_helpers { banner, open_with, save_text, save_work, saved_work }
import ../rules/approval { approve }
import ../rules/diagram { Component }
import ../rules/helpers {
  Sketch, Slips, SmallLicense, add_wired, id_of, sample_with_parts, third_party,
}
import ../rules/sample { sample }
import ../rules/wires { Kind }
import ../rules/workspace { Workspace }

with test_tabs

// `picks` has the product's pick for each part, which may not be on offer.
data Case { sketch: Sketch, picks: [SmallLicense; 4] }

fn Case.parts_reaching(self, crosses: fn(Kind) -> Bool) -> List<Int> {
  var drawn = Map<(Int, Int), Kind>(), reached = Set.of([1])
  for (from, to, kind) in @sketch.wires { drawn[(from, to)] = kind }
  for _ in 0..4 {
    for ends, kind in drawn {
      if crosses(kind) and reached.has(ends.1) { reached.add(ends.0) }
    }
  }

  [2, 3, 4, 5].filter(id => reached.has(id))
}

fn Case.license_of(self, id: Int) -> SmallLicense? {
  (offers, pick) = (@sketch.offers[id - 2], @picks[id - 2])
  if offers.has(pick) { pick } else { offers.first() }
}

fn Case.label_of(self, id: Int) -> Text {
  number = @license_of(id) else return "Unknown license"
  if number == 3 { "Unknown: L3" } else { "L{number}" }
}

fn Case.sources_of(self, duty: Int) -> List<Int> {
  [2, 3, 4, 5].filter(id => {
    terms = @sketch.terms.get(@license_of(id) else return false) else return false
    (_, reach) = terms.last_where(term => term.0 == duty) else return false
    @parts_reaching(kind => reach.crosses(kind)).has(id)
  })
}

fn Case.has_conflict(self) -> Bool {
  owed = [1, 2, 3, 4].filter(duty => not @sources_of(duty).is_empty())
  (first, second) = @sketch.clash
  owed.has(@sketch.refused) or (first != second and owed.has(first) and owed.has(second))
}

// Our own code counts if it has a license and any wires lead from it to the product.
fn Case.is_mismarked(self, slips: Slips) -> Bool {
  id = slips.own else return false
  id == 1 or (@parts_reaching(_ => true).has(id) and not @sketch.offers[id - 2].is_empty())
}

// Returns how many shipped boxes have each name that's repeated.
fn Case.twin_counts(self, slips: Slips) -> List<Int> {
  names =
    ([1] + @parts_reaching(kind => kind is :copied | :linked)).map(id => slips.namesake_of(id))
  [1, 2, 3, 4, 5].map(name => Int(names.count(it => it == name))).filter(count => count > 1)
}

fn Case.saved(self) -> Text {
  var work = @sketch.workspace()
  for id in 2..=5 { work.pick(1, id, "L{@picks[id - 2]}") }
  json.encode(work)
}

test "the review shows the duties, notices and verdict of a plain model" (
  case: Case,
  slips: Slips,
) {
  set_time_limit(120s)
  tab = open_tab("/")
  save_text(tab, case.saved())

  owed = [1, 2, 3, 4].filter(duty => not case.sources_of(duty).is_empty())
  cards = tab.texts(css(".duty h4"))
  expect cards.sorted() == owed.map(duty => "D{duty}")
  for duty in owed {
    at = cards.find("D{duty}") else panic("each duty has a card")
    expect tab.texts(css(".duty:nth-of-type({at + 1}) .source > span:first-child"))
      == case.sources_of(duty).map(id => "Part {id} under {case.label_of(id)}")
  }

  tab.click("Notices")
  shipped = case.parts_reaching(kind => kind is :copied | :linked)
  labels = shipped.map(id => case.label_of(id))
  expect tab.texts(css(".notices h4"))[1..] == shipped.map(id => "Part {id}")
  expect tab.texts(css(".notices .badge"))[1..] == labels

  is_blocked = labels.any(label => label.starts_with("Unknown")) or case.has_conflict()
  expect tab.is_disabled("Approve") == is_blocked
  if not is_blocked { tab.click("Approve") }
  expect banner(tab).status == if is_blocked { "Blocked" } else { "Approved" }

  // These problems block a product whether or not it was approved.
  work = saved_work(tab)
  save_work(tab, slips.made_in(work))
  tab.click("Duties")
  problems = tab.texts(css(".problems span"))
  (is_mismarked, twin_counts) = (case.is_mismarked(slips), case.twin_counts(slips))
  expect problems.count(it => it.contains(" is marked ")) == if is_mismarked { 1 } else { 0 }
  expect problems.filter_map(it => it.cut_text(" ships as ").1.map(rest => "{rest}")).sorted()
    == twin_counts.sorted().map(count => "{count} separate boxes.")
  expect (banner(tab).status == "Blocked") == not problems.is_empty()
}

test "a duty with over forty sources shows the path from each" {
  tab = open_with(sample_with_parts(40))
  sources = tab.texts(css(".duty .source"))
  for number in 100..140 {
    expect sources.has("part {number} under Breeze Linked → Imaging Core Linked → Trail Camera")
  }
}

// Adds products to make `count` in all. Each is called `name` and then its number.
fn open_with_products(take work: Workspace, count: Int, name: Str) -> BrowserTab {
  for number in 3..=count {
    _ = work.diagram.add(Component { name: "{name} {number}", origin: :product })
  }

  tab = open_tab("/")
  tab.resize(1366, 768)
  save_work(tab, work)
  tab
}

fn is_within(tab: BrowserTab, target: Str, frame: Str) -> Bool {
  (inner, outer) = (tab.bounding_box(target), tab.bounding_box(frame))
  outer.y <= inner.y and inner.y + inner.height <= outer.y + outer.height
}

fn expect_room(tab: BrowserTab, window_height: F64) {
  for part in ["Choices", "Notices", "Duties"] {
    tab.click(css("[role=tab]", text: part))
    body = tab.bounding_box(css(".review-body"))
    expect body.height >= window_height / 2.0 and body.y + body.height <= window_height
  }
}

fn expect_in_sight(tab: BrowserTab, name: Str, status: Str) {
  expect banner(tab).product == name and banner(tab).status == status
  expect is_within(tab, css(".verdict"), css(".app"))
}

test "with a hundred products, a review can be read and any product can be chosen" {
  set_time_limit(180s)
  tab = open_with_products(sample(), 100, "Field Product")
  tab.click(css(".products button", text: "Field Desktop"))
  expect_room(tab, 768.0)
  expect_in_sight(tab, "Field Desktop", "Blocked")
  expect is_within(tab, css(".problems"), css(".review-body"))

  last = css(".products button", text: "Field Product 100")
  if each(true, false) {
    tab.scroll_by(css(".products"), 0.0, 5000.0)
    expect is_within(tab, last, css(".products"))
    expect_in_sight(tab, "Field Desktop", "Blocked")
    tab.click(last)
  } else {
    tab.focus(css(".products button", text: "Field Desktop"))
    for _ in 3..=100 { tab.press("tab") }
    expect tab.is_focused(last) and is_within(tab, last, css(".products"))
    tab.press("enter")
  }

  expect_in_sight(tab, "Field Product 100", "Ready to approve")
}

// Field Desktop was approved, and now has problems of every kind, so its banner is at its tallest.
fn with_tallest_banner(name: Str) -> Workspace {
  var work = sample()
  desktop = id_of(work, "Field Desktop")
  work.diagram.revise(desktop, it => it.decisions.refused.clear())
  work.pick(desktop, id_of(work, "Atlas Tiles"), "Longreach")
  expect approve(edit work, desktop, Moment.epoch())
  for number in 0..24 {
    box = third_party("part {number / 2}", license: "Odd")
    add_wired(edit work, box, :linked, "Field Desktop")
    add_wired(edit work, Component { ..box, origin: :in_house }, :build, "Field Desktop")
  }

  work.diagram.revise(desktop, it => it.name = name)
  work
}

test "the review has half the window, whatever the products, their names and the panel's width" {
  set_time_limit(180s)
  name = each("P", "Field Desktop for schools and colleges, ".repeat(6).trim())
  tab = open_with_products(with_tallest_banner(name), each(2, 12, 100), name)
  tab.click(css(".products button:nth-child(2)"))

  // This makes the panel as narrow as it goes.
  tab.press_in(css("[role=separator]"), "end")
  expect tab.bounding_box(css(".review")).width < 350.0
  for (width, height) in [(1366, 768), (1920, 1080)] {
    tab.resize(width, height)
    expect_room(tab, F64(height))
    expect_in_sight(tab, name, "Blocked")
  }
}
