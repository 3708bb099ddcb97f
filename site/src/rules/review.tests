import ./diagram { Component }
import ./helpers { add_wired, id_of, lone_app, third_party }
import ./sample { allow_relinking, keep_secret, publish_source, sample }
import ./wires { Wire }

test "the notices have what's copied or linked, once each, and not what's called or built with" {
  var work = sample()
  desktop = id_of(work, "Field Desktop")
  work.diagram.connect(Wire { from: id_of(work, "inkjson"), to: desktop, kind: :linked })
  expect review_of(work, desktop).notices.map(notice => notice.heading)
    == ["Field Desktop 5.3", "Imaging Core", "inkjson 1.8", "Panelry UI 6.0", "pixelmill 4.2"]
}

test "an unknown license is a problem only while it ships" {
  var work = sample()
  (camera, crc) = (id_of(work, "Trail Camera"), id_of(work, "fastcrc.c"))
  expect review_of(work, camera).unknown == [crc]
  work.diagram.revise(crc, it => it.offers.add("Homemade"))
  expect review_of(work, camera).unknown == [crc]
  work.diagram.connect(Wire { from: crc, to: camera, kind: :build })
  expect review_of(work, camera).unknown.is_empty()
}

test "a conflict is a duty that's refused, or two that clash" {
  var work = sample()
  (camera, pixel) = (id_of(work, "Trail Camera"), id_of(work, "pixelmill"))
  clash = Clash { first: publish_source, second: keep_secret }
  expect review_of(work, camera).conflicts == [:refused(publish_source), :clash(clash)]
  work.pick(camera, pixel, "Hedgerow")
  expect review_of(work, camera).conflicts == [:refused(allow_relinking)]
  work.pick(camera, pixel, "Strongbox")
  expect review_of(work, camera).conflicts.is_empty()
}

test "two shipped boxes are twins just when the form warns of them" {
  (first, second, are_twins) = each(
    (("inkjson", "1.8"), (" INKJSON ", "1.8 "), true),
    (("inkjson", "1.8"), ("inkjson 1.8", ""), true),
    (("Café", "2b"), ("cafe\u{301}", "2B"), true),
    (("inkjson", ""), ("inkjson", ""), true),
    (("inkjson", "1.8"), ("inkjson", "1.80"), false),
    (("inkjson", "1.8"), ("inkjson", ""), false),
    (("", "1"), (" ", "1"), false),
    (("", ""), ("Unnamed", ""), false),
  )
  var work = lone_app()
  a = add_wired(edit work, third_party(first.0, version: first.1), :copied, "App")
  b = add_wired(edit work, third_party(second.0, version: second.1), :linked, "App")
  review = review_of(work, 1)
  expect review.problem_count() == if are_twins { 1 } else { 0 }
  for id in [a, b] {
    expect review.culprits().has(id) == are_twins and work.diagram.is_drawn_twice(id) == are_twins
  }
}

test "our own code can be a twin, and so can the product itself" {
  var work = lone_app()
  inner = add_wired(edit work, third_party("app"), :copied, "App")
  core = Component { name: "Core", origin: :in_house }
  (a, b) = (add_wired(edit work, core, :linked, "App"), add_wired(edit work, core, :linked, "app"))
  expect review_of(work, 1).twins.values() == [[1, inner], [a, b]]
}
