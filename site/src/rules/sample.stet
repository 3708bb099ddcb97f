// The workspace that the page opens with. Every license, component and company in it is invented.
import ./diagram { Component, Decisions, Diagram, Point }
import ./policy { Clash, Duty, DutyId, Policy }
import ./wires { Kind, Wire }
import ./workspace { Workspace }

// These are the ids that the duties get, in the order that they're added.
pub const give_credit = 1
pub const mark_changes = 2
pub const allow_relinking = 3
pub const publish_source = 4
pub const keep_secret = 5
pub const show_badge = 6

const duties: List<Duty> = [
  Duty { name: "Give credit", task: "Name the authors and their license in the documentation." },
  Duty { name: "Mark changes", task: "Say in each changed file what was changed, and when." },
  Duty { name: "Allow relinking", task: "Let customers swap in their own build of the component." },
  Duty {
    name: "Publish source",
    task: "Offer the whole product's source to everyone who uses it.",
  },
  Duty { name: "Keep secret", task: "Disclose neither the component nor any code that calls it." },
  Duty { name: "Show badge", task: "Put the component's badge on the product's About screen." },
]

pub fn sample() -> Workspace {
  Workspace { diagram: sample_diagram(), policy: sample_policy() }
}

fn sample_policy() -> Policy {
  var policy = Policy()
  for duty in duties { _ = policy.add_duty(duty) }
  policy.add_clash(Clash { first: publish_source, second: keep_secret })

  policy.put_license("Breeze", "Use this as you like, as long as its authors are named.", [
    give_credit,
  ])

  policy.put_license(
    "Hedgerow",
    "Changes to this library must be marked, and it must stay replaceable.",
    [give_credit, mark_changes, allow_relinking, publish_source],
  )
  policy.set_crossing("Hedgerow", publish_source, :linked, false)

  policy.put_license("Commonwell", "Any program that includes this work must share its source.", [
    give_credit,
    publish_source,
  ])

  policy.put_license(
    "Longreach",
    "Any program that includes or calls this work must share its source.",
    [give_credit, publish_source],
  )
  policy.set_crossing("Longreach", publish_source, :network, true)

  policy.put_license("Strongbox", "Used under agreement. All rights are reserved.", [keep_secret])

  policy.put_license("Hallmark", "Whatever is made with this tool must carry its badge.", [
    give_credit,
    show_badge,
  ])
  policy.set_crossing("Hallmark", show_badge, :build, true)
  policy
}

fn sample_diagram() -> Diagram {
  var diagram = Diagram()
  camera =
    diagram.add(product("Trail Camera", "2.0", [allow_relinking, publish_source], at(2, 1.0)))
  desktop = diagram.add(product("Field Desktop", "5.3", [publish_source], at(2, 3.5)))
  core = diagram.add(Component { name: "Imaging Core", origin: :in_house, center: at(1, 2.0) })
  lens = diagram.add(outside("LensKit SDK", "7.1", "Orrery Optics", ["Strongbox"], at(1, 0.0)))
  crc = diagram.add(outside("fastcrc.c", "", "", [], at(1, 1.0)))
  ink = diagram.add(outside("inkjson", "1.8", "Ada Quill", ["Breeze"], at(0, 1.0)))
  pixel = diagram.add(
    outside("pixelmill", "4.2", "Mill Works", ["Commonwell", "Hedgerow", "Strongbox"], at(0, 2.0))
  )
  forge = diagram.add(outside("Anvil Compiler", "12", "Anvil Guild", ["Hallmark"], at(0, 3.0)))
  panel = diagram.add(
    outside("Panelry UI", "6.0", "Panelry Project", ["Commonwell", "Hedgerow"], at(1, 3.5))
  )
  sync = diagram.add(Component { name: "Sync Service", origin: :in_house, center: at(1, 4.5) })
  otter = diagram.add(outside("OtterDB", "9.4", "Holt Collective", ["Commonwell"], at(0, 4.0)))
  atlas = diagram.add(
    outside("Atlas Tiles", "3.0", "Atlas Commons", ["Longreach", "Strongbox"], at(0, 5.0))
  )

  links: List<(Int, Kind, Int)> = [
    (lens, :linked, camera),
    (crc, :copied, camera),
    (core, :linked, camera),
    (core, :linked, desktop),
    (ink, :copied, core),
    (pixel, :linked, core),
    (forge, :build, core),
    (panel, :linked, desktop),
    (sync, :network, desktop),
    (otter, :linked, sync),
    (atlas, :network, sync),
  ]
  for (from, kind, to) in links { diagram.connect(Wire { from, to, kind }) }
  diagram
}

fn at(column: Int, row: F64) -> Point { Point { x: F64(column) * 320.0, y: row * 80.0 } }

fn product(name: Str, version: Str, refused: [DutyId], center: Point) -> Component {
  Component {
    name,
    origin: :product,
    version,
    center,
    decisions: Decisions { refused: Set.of(refused) },
  }
}

fn outside(name: Str, version: Str, holder: Str, offers: [Text], center: Point) -> Component {
  Component { name, origin: :third_party, version, holder, offers: Set.of(offers), center }
}
