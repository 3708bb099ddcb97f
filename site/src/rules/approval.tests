import json
import ./diagram { Component, Point }
import ./helpers { Sketch, add_wired, id_of, lone_app, revise, sample_with_parts, third_party }
import ./policy { Duty }
import ./sample { give_credit, mark_changes, sample, show_badge }
import ./wires { Kind, Wire }

const now = Moment.epoch()

fn approved_camera(parts: Int = 0) -> (Workspace, ComponentId) {
  var work = sample_with_parts(parts)
  camera = id_of(work, "Trail Camera")
  work.pick(camera, id_of(work, "pixelmill"), "Strongbox")
  expect not approve(edit work, camera, now)
  revise(edit work, "fastcrc.c", it => it.offers.add("Breeze"))
  expect verdict_on(work, camera).status == :ready
  expect approve(edit work, camera, now)
  (work, camera)
}

test "an approval doesn't survive an unknown component, however deep it's buried" {
  var (work, camera) = approved_camera()
  stray = work.diagram.add(Component { name: "stray", origin: :third_party })
  expect verdict_on(work, camera).status == :approved
  work.diagram.connect(Wire { from: stray, to: id_of(work, "inkjson"), kind: :copied })
  expect verdict_on(work, camera).status == :blocked
}

test "an approval outlasts a move on the canvas, but not a new version" {
  var (work, camera) = approved_camera()
  ink = id_of(work, "inkjson")
  work.diagram.revise(ink, it => it.center = Point { x: 5.0, y: 5.0 })
  expect verdict_on(work, camera).status == :approved
  work.diagram.revise(ink, it => it.version = "1.9")
  expect verdict_on(work, camera).status == :changed
}

test "a new service with an unknown license doesn't block, but needs a fresh approval" {
  var (work, camera) = approved_camera()
  service = work.diagram.add(Component { name: "service", origin: :third_party })
  work.diagram.connect(Wire { from: service, to: camera, kind: :network })
  expect verdict_on(work, camera).status == :changed
}

fn status_after(change: fn(edit Workspace), parts: Int = 0) -> Status {
  var (work, camera) = approved_camera(parts: parts)
  change(edit work)
  verdict_on(work, camera).status
}

fn draw(edit work: Workspace, from: Str, kind: Kind, to: Str) {
  expect work.diagram.connect(Wire { from: id_of(work, from), to: id_of(work, to), kind })
}

test "an approval lapses when a duty that's owed gets a new task or name" {
  was = sample().policy.duties[show_badge]
  duty = each(Duty { ..was, task: "Print it on the box." }, Duty { ..was, name: "Wear badge" })
  expect status_after(work => work.policy.reword_duty(show_badge, was)) == :approved
  expect status_after(work => work.policy.reword_duty(show_badge, duty)) == :changed
}

test "an approval lapses when a shipped license's wording or a copyright changes" {
  was = sample().policy.licenses["Breeze"].notice
  expect status_after(work => work.policy.put_license("Breeze", was, [give_credit])) == :approved
  expect status_after(work => work.policy.put_license("Breeze", "Ask.", [give_credit])) == :changed
  expect status_after(work => revise(edit work, "inkjson", it => it.holder = "Bo")) == :changed
}

test "an approval lapses when the path from any one of a duty's sources changes" {
  source = each("pixelmill", "part 100", "part 129")
  expect status_after(work => draw(edit work, source, :copied, "Imaging Core"), parts: 30)
    == :changed
}

test "an approval lapses when the last of many notices changes" {
  expect status_after(work => revise(edit work, "pixelmill", it => it.version = "5"), parts: 30)
    == :changed
}

test "an approval lapses when the policy lets a duty through from another source, or stops one" {
  (duty, crosses) = each((give_credit, true), (show_badge, false))
  expect status_after(work => work.policy.set_crossing("Hallmark", duty, :build, crosses))
    == :changed
}

test "an approval outlasts changes that don't reach its product" {
  unowed = Duty { name: "List changes", task: "Keep a list." }
  expect status_after(work => work.policy.reword_duty(mark_changes, unowed)) == :approved
  expect status_after(work => work.policy.remove_license("Longreach")) == :approved
  expect status_after(work => draw(edit work, "OtterDB", :copied, "Field Desktop")) == :approved
}

test "approving a product leaves it approved, unless it's blocked" (sketch: Sketch) {
  var work = sketch.workspace()
  was_blocked = verdict_on(work, 1).status == :blocked
  expect approve(edit work, 1, now) == not was_blocked
  expect verdict_on(work, 1).status == if was_blocked { Status.blocked } else { :approved }
}

type Known = Int where 0 <= it <= 2

// Returns how much an approval adds to the saved work. Each part is drawn ten times, in as many
// versions.
fn room_for_approval(wordings: [Text], parts: [(Known, Text)]) -> Int {
  var work = lone_app()
  for number, wording in wordings { work.policy.put_license("L{number}", wording, [give_credit]) }
  for version in 0..10 {
    for i, (number, holder) in parts {
      part = third_party("part {i}", version: "{version}", license: "L{number}")
      add_wired(edit work, Component { ..part, holder }, :linked, "App")
    }
  }

  before = json.encode(work).size
  expect approve(edit work, 1, now) and verdict_on(work, 1).status == :approved
  json.encode(work).size - before
}

test "an approval saves a wording at most twice, however many components have it" (
  lines: [List<Text>; 3],
  parts: [(Known, Text); 3],
) {
  wordings =
    lines.map(it => "{"Be fair. ".repeat(50)}{it.join("\n")}\n\nLicense: {"Be kind. ".repeat(50)}")
  one_copy = wordings.sum(wording => json.quote(wording.replace("\n", "\n  ")).size)
  expect room_for_approval(wordings, parts) - room_for_approval(["x", "x", "x"], parts)
    <= 2 * one_copy
}
