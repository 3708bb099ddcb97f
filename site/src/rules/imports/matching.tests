// What becomes of a product's boxes and wires from one release to the next.
import json
import ../approval { verdict_on }
import ../diagram { Component, Point }
import ../helpers { add_wired, headings_in, id_of, lone_app, report_of, revise, third_party }
import ../review { review_of }
import ../sample { publish_source }
import ../wires { Wire }
import ../workspace { Workspace }
import ./releases {
  approved_kiosk, correct_wire, excluded, file_of, imported_wires, item, release_1_0, release_1_1,
  take_in, without_forms,
}

fn box(work: Workspace, name: Str) -> Component { work.diagram.components[id_of(work, name)] }

fn zips(versions: Str) -> Text {
  file_of("App", "", versions.words().list().map(version => item("zip", version: version)))
}

test "the same release in another order changes nothing, even after a save" {
  var work = json.decode_strict<Workspace>(json.encode(approved_kiosk()))
  kiosk = take_in(edit work, release_1_0(is_reversed: true))
  expect work.is_same_as(approved_kiosk()) and verdict_on(work, kiosk).status == :approved
}

test "an upgrade keeps my pick and my wire's kind, and takes the file's licenses afresh" {
  var work = approved_kiosk()
  (glyph, crc) = (id_of(work, "glyph"), id_of(work, "crc"))
  kiosk = take_in(edit work, release_1_1())
  expect work.license_in_use(kiosk, glyph) == "Hedgerow"
  expect imported_wires(work) == [
    "@oak/forms is linked into Kiosk",
    "Anvil Compiler is linked into Kiosk",
    "crc is copied into Kiosk",
    "glyph is linked into @oak/forms",
  ]
  expect headings_in(work, kiosk)
    == ["Kiosk 1.1", "@oak/forms 2.1", "Anvil Compiler 12", "crc 1.0", "glyph 3.1"]
  expect review_of(work, kiosk).problem_count() == 1 and review_of(work, kiosk).unknown == [crc]
  work.diagram.revise(crc, it => it.offers.add("Breeze"))
  expect verdict_on(work, kiosk).status == :changed
}

test "a box that's no longer listed goes, unless I've wired it" {
  var work = approved_kiosk()
  wire = Wire { from: id_of(work, "glyph"), to: id_of(work, "Trail Camera"), kind: :linked }
  work.diagram.connect(wire)
  before = report_of(work, "Trail Camera")
  kiosk = take_in(edit work, without_forms())
  expect not work.diagram.components.any((_, it) => it.name == "@oak/forms")
  expect work.diagram.wires.filter(it => it.from == wire.from or it.to == wire.from) == [wire]
  expect box(work, "glyph").imported is none and report_of(work, "Trail Camera") == before
  expect box(work, "crc").offers.keys() == ["Commonwell"]
  expect imported_wires(work).has("crc is copied into Kiosk")

  verdict = verdict_on(work, kiosk)
  expect verdict.status == :changed
  expect verdict.review.obligations_for(publish_source).map(it => it.source) == [id_of(work, "crc")]
}

test "it's an upgrade only if just one version goes and just one comes" {
  (before, after, becomes) = each(
    ("1", "2", "2"),
    ("1 2", "2 3", "3"),
    ("1", "1 2", "1"),
    ("1", "2 3", ""),
    ("1 2", "3", ""),
    ("1 2", "2", ""),
  )
  var work = lone_app()
  take_in(edit work, zips(before))
  first = id_of(work, "zip")

  // The files decide, even if I've deleted the other version.
  if each(false, true) and before == "1 2" { work.diagram.remove(first + 1) }
  work.diagram.revise(first, it => it.center = Point { x: 8.0, y: 8.0 })
  take_in(edit work, zips(after))
  moved = work.diagram.components.values().filter(it => it.center.x == 8.0)
  expect moved.map(it => it.version).join("") == becomes
  expect headings_in(work, 1)[1..].sorted() == after.words().list().map(it => "zip {it}")
}

test "each correction lasts until the file changes that same thing" {
  var work = lone_app()
  take_in(edit work, zips("1"))
  revise(edit work, "zip", it => {
    it = Component { ..it, name: "Mine", version: "1b", holder: "Me", origin: :in_house }
    it.offers = Set.of(["Hallmark"])
  })

  correct_wire(edit work, "Mine", "App", :copied)
  (entry, expected) = each(
    (item("zip", version: "1", license: "BREEZE"), "Mine 1b, Me, Hallmark, copied"),
    (item("zip", version: "1", license: "Gale"), "Mine 1b, Me, Gale, copied"),
    (item("zip", version: "1", more: `"copyright": "Zed"`), "Mine 1b, Zed, Hallmark, copied"),
    (item("zip", version: "1", more: excluded), "Mine 1b, Me, Hallmark, build"),
    (item("Zip", version: "1"), "Zip 1b, Me, Hallmark, copied"),
    (item("zip", version: "2"), "Mine 2, , Breeze, copied"),
  )
  take_in(edit work, file_of("App", "", [entry]))
  (zip, wire) = (work.diagram.components[2], work.diagram.wires[0])
  expect "{zip.heading()}, {zip.holder}, {zip.offers.keys().join("|")}, {wire.kind.name}"
    == expected
  expect zip.origin == :in_house and work.diagram.components.size == 2
}

test "a license that I've renamed in the policy stays renamed" {
  var work = approved_kiosk()
  work.rename_license("Breeze", "Gale")
  before = copy work
  take_in(edit work, release_1_0())
  expect work.is_same_as(before)
}

test "a box or a wire that I deleted comes back, and one that I reversed is mine" {
  var work = approved_kiosk()
  (forms, glyph) = (id_of(work, "@oak/forms"), id_of(work, "glyph"))
  work.diagram.remove(id_of(work, "Maps"))
  work.diagram.disconnect(glyph, forms)
  reversed = Wire { from: forms, to: glyph, kind: :linked }
  work.diagram.connect(reversed)
  take_in(edit work, release_1_0())
  expect imported_wires(work) == imported_wires(approved_kiosk())
    and work.diagram.wires.has(reversed)
}

test "a wire that I drew stays as it is, though the file has one between the same boxes" {
  var work = lone_app()
  take_in(edit work, zips("1"))
  mine = Wire { from: 2, to: 1, kind: :network }
  work.diagram.disconnect(2, 1)
  work.diagram.connect(mine)
  for versions in ["1", "2", ""] {
    take_in(edit work, zips(versions))
    expect work.diagram.wires == [mine]
  }
}

test "an imported box gives way to a twin that I've since drawn" {
  var work = lone_app()
  take_in(edit work, zips("1"))
  mine = add_wired(edit work, third_party("ZIP", version: "1"), :copied, "App")
  take_in(edit work, zips("1"))
  expect work.diagram.components.keys() == [1, mine]
}

test "a box that becomes mine gets its twin skipped at once, and not the second time" {
  var work = lone_app()
  take_in(edit work, file_of("App", "", [item("fork"), item("zip", version: "1")]))
  fork = id_of(work, "fork")
  work.diagram.revise(fork, it => it.name = "zip 1")
  work.diagram.connect(Wire { from: fork, to: 1, kind: :copied })
  take_in(edit work, zips("1"))
  expect work.diagram.components.keys() == [1, fork]
}

test "an imported box that has had an import of its own isn't removed" {
  var work = lone_app()
  take_in(edit work, zips("1"))
  work.diagram.revise(2, it => it.origin = :product)
  expect take_in(edit work, file_of("zip", "1", [item("crc")])) == 2
  if each(false, true) { work.diagram.disconnect(3, 2) }
  take_in(edit work, zips(""))
  expect work.diagram.components.keys() == [1, 2, 3]
}
