import ./helpers { id_of }
import ./sample { allow_relinking, keep_secret, publish_source, sample }
import ./wires { Wire }

test "the notices have what's copied or linked, once each, and not what's called or built with" {
  var work = sample()
  desktop = id_of(work, "Field Desktop")
  work.diagram.connect(Wire { from: id_of(work, "inkjson"), to: desktop, kind: :linked })
  expect review_of(work, desktop).notices.map(notice => notice.heading)
    == ["Field Desktop 5.3", "Imaging Core", "inkjson 1.8", "Panelry UI 6.0", "pixelmill 4.2"]
}

test "an unknown license is a problem only while it ships" {
  var work = sample()
  (camera, crc) = (id_of(work, "Trail Camera"), id_of(work, "fastcrc.c"))
  expect review_of(work, camera).unknown == [crc]
  work.diagram.revise(crc, it => it.offers.add("Homemade"))
  expect review_of(work, camera).unknown == [crc]
  work.diagram.connect(Wire { from: crc, to: camera, kind: :build })
  expect review_of(work, camera).unknown.is_empty()
}

test "a conflict is a duty that's refused, or two that clash" {
  var work = sample()
  (camera, pixel) = (id_of(work, "Trail Camera"), id_of(work, "pixelmill"))
  clash = Clash { first: publish_source, second: keep_secret }
  expect review_of(work, camera).conflicts == [:refused(publish_source), :clash(clash)]
  work.pick(camera, pixel, "Hedgerow")
  expect review_of(work, camera).conflicts == [:refused(allow_relinking)]
  work.pick(camera, pixel, "Strongbox")
  expect review_of(work, camera).conflicts.is_empty()
}
