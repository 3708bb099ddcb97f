import json
import ./approval { Status, approve, verdict_on }
import ./diagram { Component }
import ./helpers { add_wired, id_of, lone_app, report_of, revise, third_party }
import ./imports/releases { file_of, item, take_in }
import ./policy { Clash, Duty }
import ./sample { keep_secret, publish_source, sample, show_badge }
import ./wires { Wire }

const camera = 1
const desktop = 2
const refusal = Conflict.refused(publish_source)
const secrecy = Conflict.clash(Clash { first: publish_source, second: keep_secret })

// The sample, with Field Desktop's one conflict waived.
pub fn waived_desktop() -> Workspace {
  var work = sample()
  expect waive(edit work, desktop, refusal, "Side letter 27")
  work
}

// Returns a product's status, and the reasons that are listed as waived.
fn standing(work: Workspace, product: ComponentId) -> (Status, List<Text>) {
  verdict = verdict_on(work, product)
  (verdict.status, verdict.review.waived.map(it => it.reason))
}

test "a waiver moves its conflict to the report's Waived, and changes nothing else there" {
  (before, work) = (sample(), waived_desktop())
  expect standing(before, desktop) == (:blocked, [])
  expect standing(work, desktop) == (:ready, ["Side letter 27"])
  problem = "“Publish source” is owed, but this product refuses it."
  moved = "None.\n\nWaived\n======\n\n{problem}\n  Reason: Side letter 27"
  expect report_of(work, "Field Desktop")
    == report_of(before, "Field Desktop").replace(problem, moved)
  expect report_of(work, "Trail Camera") == report_of(before, "Trail Camera")
}

test "an approval lapses when its waiver is taken back, or has another reason" {
  var work = waived_desktop()
  expect approve(edit work, desktop, Moment.epoch())
  work = json.decode_strict<Workspace>(json.encode(work))
  expect standing(work, desktop) == (:approved, ["Side letter 27"])
  take_back(edit work, desktop, refusal)
  expect standing(work, desktop) == (:blocked, [])
  expect waive(edit work, desktop, refusal, "Side letter 28")
  expect standing(work, desktop) == (:changed, ["Side letter 28"])
}

test "a waiver holds only while a source has the name, version and license that it had" {
  var work = waived_desktop()
  pixel = id_of(work, "pixelmill")
  was = copy work.diagram.components[pixel]
  (box, holds) = each(
    (Component { ..was, version: "4.3" }, false),
    (Component { ..was, version: "6.0" }, false),
    (Component { ..was, name: "pixelmill2" }, false),
    (Component { ..was, name: "pixelmill 4.2", version: "" }, false),
    (Component { ..was, offers: Set.of(["Longreach"]) }, false),
    (Component { ..was, name: " PixelMill", version: "4.2 ", holder: "Bo" }, true),
  )
  work.diagram.revise(pixel, it => it = box)
  expect standing(work, desktop)
    == if holds { (:ready, ["Side letter 27"]) } else { (:blocked, []) }
  expect report_of(work, "Field Desktop").contains("Side letter 27") == holds
  work.diagram.revise(pixel, it => it = was)
  expect standing(work, desktop) == (:ready, ["Side letter 27"])
}

test "a new source blocks again, and a new waiver replaces the old" {
  var work = waived_desktop()
  otter = id_of(work, "OtterDB")
  work.diagram.connect(Wire { from: otter, to: desktop, kind: :linked })
  expect standing(work, desktop) == (:blocked, [])
  expect waive(edit work, desktop, refusal, "Side letter 28")
  expect standing(work, desktop) == (:ready, ["Side letter 28"])
  work.diagram.disconnect(otter, desktop)
  expect standing(work, desktop) == (:ready, ["Side letter 28"])
}

test "a waiver holds for a source that's drawn again by another path" {
  var work = waived_desktop()
  work.diagram.remove(id_of(work, "Panelry UI"))
  add_wired(
    edit work,
    third_party("panelry ui", version: "6.0", license: "Commonwell"),
    :copied,
    "inkjson",
  )
  expect standing(work, desktop) == (:ready, ["Side letter 27"])
}

test "a waiver holds for fewer sources, and is out of sight while its conflict has gone" {
  var work = waived_desktop(), unwaived = sample()
  picks = [("pixelmill", "Hedgerow"), ("Panelry UI", "Hedgerow"), ("Atlas Tiles", "Strongbox")]
  for (name, license) in picks {
    expect standing(work, desktop) == (:ready, ["Side letter 27"])
    work.pick(desktop, id_of(work, name), license)
    unwaived.pick(desktop, id_of(work, name), license)
  }

  expect standing(work, desktop) == (:ready, [])
  expect report_of(work, "Field Desktop") == report_of(unwaived, "Field Desktop")
  expect not waive(edit work, desktop, refusal, "Side letter 28")
  work.pick(desktop, id_of(work, "pixelmill"), "Commonwell")
  expect standing(work, desktop) == (:ready, ["Side letter 27"])
}

test "a refusal and a clash are waived apart, and the clash covers the sources of both its duties" {
  var work = sample()
  revise(edit work, "fastcrc.c", it => it.offers.add("Breeze"))
  expect waive(edit work, camera, refusal, "A")
  expect standing(work, camera) == (:blocked, ["A"])
    and review_of(work, camera).conflicts == [secrecy]
  expect waive(edit work, camera, secrecy, "B")
  expect standing(work, camera) == (:ready, ["A", "B"])
    and standing(work, desktop) == (:blocked, [])
  revise(edit work, "LensKit SDK", it => it.version = "7.2")
  expect standing(work, camera) == (:blocked, ["A"])
    and review_of(work, camera).conflicts == [secrecy]
}

fn gate(version: Str, glyph: Str, more: [Text] = []) -> Text {
  file_of("Gate", version, [item("glyph", version: glyph, license: "Commonwell")] + more)
}

test "a waiver outlasts imports, but doesn't cover an upgrade" {
  var work = sample()
  product = take_in(edit work, gate("1.0", "3.0"))
  work.diagram.revise(product, it => it.decisions.refused.add(publish_source))
  expect waive(edit work, product, refusal, "A")
  zip: List<Text> = [item("zip", version: "1")]
  take_in(edit work, gate("1.1", "3.0", more: zip))
  expect standing(work, product) == (:ready, ["A"])
  take_in(edit work, gate("1.2", "3.1", more: zip))
  expect standing(work, product) == (:blocked, [])
  take_in(edit work, gate("1.3", "3.0"))
  expect standing(work, product) == (:ready, ["A"])
}

test "with its conflict waived, a product is still blocked by any other kind of problem" {
  var work = waived_desktop()
  box = each(
    third_party("stray", license: "Odd"),
    Component { ..third_party("fork"), origin: :in_house },
    third_party("pixelmill", version: "4.2", license: "Commonwell"),
  )
  add_wired(edit work, box, :linked, "Field Desktop")
  expect standing(work, desktop) == (:blocked, ["Side letter 27"])
  expect not approve(edit work, desktop, Moment.epoch())
}

test "a waiver for one box with no name doesn't cover a second" {
  var work = lone_app()
  work.diagram.revise(1, it => it.decisions.refused.add(publish_source))
  add_wired(edit work, third_party("", license: "Commonwell"), :linked, "App")
  expect waive(edit work, 1, refusal, "A") and standing(work, 1) == (:ready, ["A"])
  add_wired(edit work, third_party(" ", license: "Commonwell"), :linked, "App")
  expect standing(work, 1) == (:blocked, [])
  expect waive(edit work, 1, refusal, "B") and standing(work, 1) == (:ready, ["B"])
}

test "deleting a duty deletes just the waivers that name it" {
  var work = waived_desktop()
  for conflict in [refusal, secrecy] { expect waive(edit work, camera, conflict, "A") }
  (duty, left) = each((show_badge, (2, 1)), (keep_secret, (1, 1)), (publish_source, (0, 0)))
  work.remove_duty(duty)
  expect left.0 == work.diagram.components[camera].decisions.waivers.size
  expect left.1 == work.diagram.components[desktop].decisions.waivers.size
}

test "a new duty doesn't inherit the waiver of the one whose id it takes" {
  var work = sample()
  work.diagram.revise(desktop, it => it.decisions.refused = Set.of([show_badge]))
  expect waive(edit work, desktop, :refused(show_badge), "A")
  work.remove_duty(show_badge)
  fee = work.policy.add_duty(Duty { name: "Pay a fee", task: "" })
  work.policy.put_license("Hallmark", "", [fee])
  work.policy.set_crossing("Hallmark", fee, :build, true)
  work.diagram.revise(desktop, it => it.decisions.refused.add(fee))
  expect fee == show_badge and standing(work, desktop) == (:blocked, [])
}

test "a waiver follows a license to its new name" {
  var work = waived_desktop()
  work.rename_license("Commonwell", each("Wellspring", "COMMONWELL"))
  expect standing(work, desktop) == (:ready, ["Side letter 27"])
}

test "a waiver doesn't pass to another license that's renamed to take the old one's place" {
  var work = waived_desktop()
  if each(true, false) {
    work.rename_license("Commonwell", "Wellspring")
  } else {
    work.policy.remove_license("Commonwell")
  }

  revise(edit work, "pixelmill", it => it.offers = Set.of(["Longreach"]))
  work.diagram.remove(id_of(work, "Panelry UI"))
  work.rename_license("Longreach", "Commonwell")
  expect standing(work, desktop) == (:blocked, [])
}

test "a line break in a reason can't pass for another entry of the report" {
  var work = sample()
  expect waive(edit work, desktop, refusal, "A\n\nDuties")
  expect report_of(work, "Field Desktop").contains("\n  Reason: A\n  \n  Duties\n\nUnknown")
}

test "a saved waiver needs a reason, and work with no waivers doesn't mention them" {
  var work = waived_desktop()
  expect json.try_decode<Workspace>(json.encode(work).replace("Side letter 27", " ")) is none
  take_back(edit work, desktop, refusal)
  expect work.is_same_as(sample()) and not json.encode(work).contains("waivers")
}
