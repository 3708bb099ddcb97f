import json
import ./helpers { Sketch, SmallDuty, SmallId, SmallLicense, id_of }
import ./report { report_text }
import ./review { review_of }
import ./sample { publish_source, sample }
import ./wires { Wire }

test "each product has its own pick, which lasts only while it's offered" {
  var work = sample()
  (camera, desktop, pixel) =
    (id_of(work, "Trail Camera"), id_of(work, "Field Desktop"), id_of(work, "pixelmill"))
  work.pick(camera, pixel, "Hedgerow")
  expect work.license_in_use(camera, pixel) == "Hedgerow"
  expect work.license_in_use(desktop, pixel) == "Commonwell"
  work.diagram.revise(pixel, it => it.offers.retain(offer => offer != "Hedgerow"))
  expect work.license_in_use(camera, pixel) == "Commonwell"
}

test "with no pick the first offer is in use, even if only a later one is known" {
  var work = sample()
  (camera, ink) = (id_of(work, "Trail Camera"), id_of(work, "inkjson"))
  work.diagram.revise(ink, it => it.offers = Set.of(["Homemade", "Breeze"]))
  expect work.license_in_use(camera, ink) == "Homemade" and work.has_unknown_license(camera, ink)
  work.pick(camera, ink, "Breeze")
  expect not work.has_unknown_license(camera, ink)
}

test "a renamed license stays known, and a removed one becomes unknown" {
  var work = sample()
  (camera, pixel) = (id_of(work, "Trail Camera"), id_of(work, "pixelmill"))
  work.pick(camera, pixel, "Hedgerow")
  work.rename_license("Hedgerow", "Hedge")
  expect work.license_in_use(camera, pixel) == "Hedge"
    and not work.has_unknown_license(camera, pixel)
  work.policy.remove_license("Hedge")
  expect work.has_unknown_license(camera, pixel)
}

test "a rename doesn't wake a pick that was made for another license of that name" {
  var work = sample()
  (camera, pixel) = (id_of(work, "Trail Camera"), id_of(work, "pixelmill"))
  work.pick(camera, pixel, "Hedgerow")
  work.diagram.revise(pixel, it => it.offers.retain(offer => offer != "Hedgerow"))
  work.policy.remove_license("Hedgerow")
  work.rename_license("Strongbox", "Hedgerow")
  expect work.license_in_use(camera, pixel) == "Commonwell"
}

test "renaming a license changes nothing in a review but that name" (
  sketch: Sketch,
  picks: [(SmallId, SmallLicense?); 4],
) {
  var work = sketch.workspace()
  for (id, number) in picks { work.pick(1, id, number.map(it => "L{it}") else "Renamed") }
  before = report_text(review_of(work, 1), work)
  work.rename_license("L1", "Renamed")
  expect report_text(review_of(work, 1), work) == before.replace("L1", "Renamed")
}

test "deleting a duty takes nothing else out of a review" (sketch: Sketch, duty: SmallDuty) {
  var work = sketch.workspace()
  before = review_of(work, 1)
  work.remove_duty(duty)
  after = review_of(work, 1)
  expect after.obligations == before.obligations.filter(owed => owed.duty != duty)
  expect after.conflicts == before.conflicts.filter(conflict => not conflict.involves(duty))
  expect after.notices == before.notices and after.unknown == before.unknown
}

test "what's removed leaves nothing behind for the next holder of its id" {
  var work = sample()
  (camera, pixel) = (id_of(work, "Trail Camera"), id_of(work, "pixelmill"))
  work.pick(camera, pixel, "Hedgerow")
  work.diagram.remove(pixel)
  work.remove_duty(publish_source)
  decisions = work.diagram.components[camera].decisions
  expect decisions.picks.is_empty() and not decisions.refused.has(publish_source)
  expect work.diagram.wires.size == 10
}

test "wiring the same two components again changes the wire that's there" {
  var work = sample()
  (from, to) = (id_of(work, "inkjson"), id_of(work, "Imaging Core"))
  expect work.diagram.connect(Wire { from, to, kind: :build })
  expect not work.diagram.connect(Wire { from, to: from, kind: :build })
  expect work.diagram.wires.size == 11 and work.diagram.wire_between(from, to)?.kind == :build
}

test "a saved workspace reads back, unless a wire in it leads nowhere" {
  saved = json.encode(sample())
  expect json.try_decode<Workspace>(saved) == sample()
  expect json.try_decode<Workspace>(saved.replace(`"from":4,`, `"from":40,`)) is none
}

test "a file is refused if a wire loops or repeats, or a license or a clash names no duty" {
  saved = json.encode(sample())
  (sound, broken) = each(
    (`"from":4,"to":1`, `"from":1,"to":1`),
    (`"from":4,"to":1`, `"from":5,"to":1`),
    (`"terms":[[5,`, `"terms":[[50,`),
    (`"second":5`, `"second":50`),
  )
  expect saved.contains(sound)
  expect json.try_decode<Workspace>(saved.replace(sound, broken)) is none
}
