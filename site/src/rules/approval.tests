import ./diagram { Component, Point }
import ./helpers { id_of }
import ./sample { sample }
import ./wires { Wire }

const now = Moment.epoch()

fn approved_camera() -> (Workspace, ComponentId) {
  var work = sample()
  camera = id_of(work, "Trail Camera")
  work.pick(camera, id_of(work, "pixelmill"), "Strongbox")
  expect not approve(edit work, camera, now)
  work.diagram.revise(id_of(work, "fastcrc.c"), it => it.offers.add("Breeze"))
  expect verdict_on(work, camera).status == :ready
  expect approve(edit work, camera, now)
  (work, camera)
}

test "an approval doesn't survive an unknown component, however deep it's buried" {
  var (work, camera) = approved_camera()
  stray = work.diagram.add(Component { name: "stray", origin: :third_party })
  expect verdict_on(work, camera).status == :approved
  work.diagram.connect(Wire { from: stray, to: id_of(work, "inkjson"), kind: :copied })
  expect verdict_on(work, camera).status == :blocked
}

test "an approval outlasts a move on the canvas, but not a new version" {
  var (work, camera) = approved_camera()
  ink = id_of(work, "inkjson")
  work.diagram.revise(ink, it => it.center = Point { x: 5.0, y: 5.0 })
  expect verdict_on(work, camera).status == :approved
  work.diagram.revise(ink, it => it.version = "1.9")
  expect verdict_on(work, camera).status == :changed
}

test "a new service with an unknown license doesn't block, but needs a fresh approval" {
  var (work, camera) = approved_camera()
  service = work.diagram.add(Component { name: "service", origin: :third_party })
  work.diagram.connect(Wire { from: service, to: camera, kind: :network })
  expect verdict_on(work, camera).status == :changed
}
