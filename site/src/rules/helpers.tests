import ./diagram { Component, Decisions, Diagram, Point }
import ./policy { Clash, Duty, Policy }
import ./report { report_text }
import ./review { review_of }
import ./sample { give_credit, sample }
import ./wires { ComponentId, Kind, Reach, Wire }
import ./workspace { Workspace }

pub fn id_of(work: Workspace, name: Str) -> ComponentId {
  ids = work.diagram.components.keys()
  ids.first_where(id => work.diagram.title_of(id) == name) else panic("no such component")
}

pub fn revise(edit work: Workspace, name: Str, change: fn(edit Component)) {
  work.diagram.revise(id_of(work, name), change)
}

pub fn report_of(work: Workspace, product: Str) -> Text {
  report_text(review_of(work, id_of(work, product)), work)
}

pub fn headings_in(work: Workspace, product: ComponentId) -> List<Text> {
  review_of(work, product).notices.map(notice => notice.heading)
}

// The sample, with more parts that are linked into Imaging Core under Breeze. They're numbered from
// 100, so that their names sort in that order.
pub fn sample_with_parts(count: Int) -> Workspace {
  var work = sample()
  core = id_of(work, "Imaging Core")
  for number in 100..100 + count {
    from = work.diagram.add(Component {
      name: "part {number}",
      origin: :third_party,
      holder: "Maker {number}",
      offers: Set.of(["Breeze"]),
    })

    work.diagram.connect(Wire { from, to: core, kind: :linked })
  }

  work
}

// The sample's policy, and a diagram that has only the product App.
pub fn lone_app() -> Workspace {
  var work = Workspace { diagram: Diagram(), policy: sample().policy }
  _ = work.diagram.add(Component { name: "App", origin: :product })
  work
}

pub fn third_party(name: Str, version: Str = "", license: Str = "Breeze") -> Component {
  Component { name, origin: :third_party, version, offers: Set.of(["{license}"]) }
}

// Adds a box below the others, and wires it into the first one that's called `user`.
pub fn add_wired(
  edit work: Workspace,
  part: Component,
  kind: Kind,
  user: Str,
) -> ignorable ComponentId {
  center = Point { x: -320.0, y: F64(work.diagram.components.size) * 80.0 }
  from = work.diagram.add(Component { ..part, center })
  expect work.diagram.connect(Wire { from, to: id_of(work, user), kind })
  from
}

// A wording of 11,000 characters with a word of seven in its middle. `gap` is the one character
// between its sentences.
pub fn long_wording(word: Str, gap: Str) -> Text {
  half = "This work may be copied, changed and passed on if its authors are named.{gap}".repeat(76)
  "{half.first_bytes(5496)} {word} {half.first_bytes(5495)}"
}

// lib1 to lib200 are under Breeze, and linked into Core, which is linked into P1 to P10.
pub fn ten_products(wording: Str) -> Workspace {
  var work = Workspace { diagram: Diagram(), policy: sample().policy }
  work.policy.put_license("Breeze", wording, [give_credit])
  from = work.diagram.add(Component { name: "Core", origin: :in_house })
  for number in 1..=200 {
    add_wired(edit work, third_party("lib{number}"), :linked, "Core")
  }

  for number in 1..=10 {
    center = Point { x: 320.0, y: F64(number) * 80.0 }
    to = work.diagram.add(Component { name: "P{number}", origin: :product, center })
    work.diagram.connect(Wire { from, to, kind: :linked })
  }

  work
}

pub type SmallDuty = Int where 1 <= it <= 4
pub type SmallId = Int where 1 <= it <= 5

// License 3 is never in the policy.
pub type SmallLicense = Int where 0 <= it <= 3

// Generated values that describe a small, crowded workspace, whose product is component 1.
pub data Sketch {
  terms: [[(SmallDuty, Reach); 2]; 3],
  offers: [List<SmallLicense>; 4],
  wires: [(SmallId, SmallId, Kind); 10],
  refused: SmallDuty,
  clash: (SmallDuty, SmallDuty),
}

pub fn Sketch.workspace(self) -> Workspace { Workspace { diagram: @diagram(), policy: @policy() } }

// Generated changes to a sketch: a box to mark as our own, and two to give another box's name.
pub data Slips { own: SmallId?, renames: [(SmallId, SmallId)?; 2] }

// Returns the number of the box whose name this one gets.
pub fn Slips.namesake_of(self, id: Int) -> Int {
  @renames.filter_map(it => it).last_where(it => it.0 == id)?.1 else id
}

pub fn Slips.made_in(self, work: Workspace) -> Workspace {
  var slipped = copy work
  for id in 1..=5 {
    name = work.diagram.title_of(@namesake_of(id))
    slipped.diagram.revise(id, it => it.name = name)
  }

  if @own == 1 {
    slipped.diagram.revise(1, it => it.offers.add("L0"))
  } else if @own is some(id) {
    slipped.diagram.revise(id, it => it.origin = :in_house)
  }

  slipped
}

fn Sketch.policy(self) -> Policy {
  var policy = Policy()
  for number in 1..=4 { _ = policy.add_duty(Duty { name: "D{number}", task: "" }) }
  for number, terms in @terms {
    policy.put_license("L{number}", "", terms.map(term => Int(term.0)))
    for (duty, reach) in terms {
      for kind in Kind.all {
        policy.set_crossing("L{number}", duty, kind, reach.crosses(kind))
      }
    }
  }

  if Clash.between(@clash.0, @clash.1) is some(clash) { policy.add_clash(clash) }
  policy
}

fn Sketch.diagram(self) -> Diagram {
  var diagram = Diagram()
  decisions = Decisions { refused: Set.of([Int(@refused)]) }
  _ = diagram.add(Component { name: "Product", origin: :product, decisions })
  for i, numbers in @offers {
    offers = Set.of(numbers.map(number => "L{number}"))
    _ = diagram.add(Component { name: "Part {i + 2}", origin: :third_party, offers })
  }

  for (from, to, kind) in @wires { diagram.connect(Wire { from, to, kind }) }
  diagram
}
