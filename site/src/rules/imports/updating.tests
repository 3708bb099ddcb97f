// Which of my corrections outlast the next release.
import ../approval { verdict_on }
import ../helpers { headings_in, id_of, lone_app, revise }
import ../review { review_of }
import ./releases {
  approved_kiosk, correct_wire, excluded, file_of, imported_wires, item, release_1_0, release_1_1,
  take_in, zips,
}

test "an upgrade keeps my pick and my wire's kind, and takes the file's licenses afresh" {
  var work = approved_kiosk()
  (glyph, crc) = (id_of(work, "glyph"), id_of(work, "crc"))
  kiosk = take_in(edit work, release_1_1())
  expect work.license_in_use(kiosk, glyph) == "Hedgerow"
  expect imported_wires(work) == [
    "@oak/forms is linked into Kiosk",
    "Anvil Compiler is linked into Kiosk",
    "crc is copied into Kiosk",
    "glyph is linked into @oak/forms",
  ]
  expect headings_in(work, kiosk)
    == ["Kiosk 1.1", "@oak/forms 2.1", "Anvil Compiler 12", "crc 1.0", "glyph 3.1"]
  expect review_of(work, kiosk).problem_count() == 1 and review_of(work, kiosk).unknown == [crc]
  work.diagram.revise(crc, it => it.offers.add("Breeze"))
  expect verdict_on(work, kiosk).status == :changed
}

test "each correction lasts until the file changes that same thing" {
  var work = lone_app()
  take_in(edit work, zips("1"))
  revise(edit work, "zip", it => {
    it = Component { ..it, name: "Mine", version: "1b", holder: "Me", origin: :in_house }
    it.offers = Set.of(["Hallmark"])
  })

  correct_wire(edit work, "Mine", "App", :copied)
  (entry, expected) = each(
    (item("zip", version: "1", license: "BREEZE"), "Mine 1b, Me, Hallmark, copied"),
    (item("zip", version: "1", license: "Gale"), "Mine 1b, Me, Gale, copied"),
    (item("zip", version: "1", more: `"copyright": "Zed"`), "Mine 1b, Zed, Hallmark, copied"),
    (item("zip", version: "1", more: excluded), "Mine 1b, Me, Hallmark, build"),
    (item("Zip", version: "1"), "Zip 1b, Me, Hallmark, copied"),
    (item("zip", version: "2"), "Mine 2, , Breeze, copied"),
  )
  take_in(edit work, file_of("App", "", [entry]))
  (zip, wire) = (work.diagram.components[2], work.diagram.wires[0])
  expect "{zip.heading()}, {zip.holder}, {zip.offers.keys().join("|")}, {wire.kind.name}"
    == expected
  expect zip.origin == :in_house and work.diagram.components.size == 2
}

test "a license that I've renamed in the policy stays renamed" {
  var work = approved_kiosk()
  work.rename_license("Breeze", "Gale")
  before = copy work
  take_in(edit work, release_1_0())
  expect work.is_same_as(before)
}

test "a box or a wire that I deleted comes back, and one that I reversed is mine" {
  var work = approved_kiosk()
  (forms, glyph) = (id_of(work, "@oak/forms"), id_of(work, "glyph"))
  work.diagram.remove(id_of(work, "Maps"))
  work.diagram.disconnect(glyph, forms)
  reversed = Wire { from: forms, to: glyph, kind: :linked }
  work.diagram.connect(reversed)
  take_in(edit work, release_1_0())
  expect imported_wires(work) == imported_wires(approved_kiosk())
    and work.diagram.wires.has(reversed)
}

test "a wire that I drew stays as it is, though the file has one between the same boxes" {
  var work = lone_app()
  take_in(edit work, zips("1"))
  mine = Wire { from: 2, to: 1, kind: :network }
  work.diagram.disconnect(2, 1)
  work.diagram.connect(mine)
  for versions in ["1", "2", ""] {
    take_in(edit work, zips(versions))
    expect work.diagram.wires == [mine]
  }
}
