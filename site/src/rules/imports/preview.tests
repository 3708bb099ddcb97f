import ../helpers { id_of, lone_app, revise }
import ../sample { sample }
import ./bill { read_bill }
import ./releases {
  approved_kiosk, correct_wire, excluded, field_desktop, file_of, item, release_1_0, release_1_1,
  take_in, without_dependencies, without_forms, zips,
}

fn said(work: Workspace, file: Str) -> List<Text> {
  preview = preview_of(work, read_bill(file))
  preview.topics().flat_map(topic => preview.lines_on(topic).map(line => "{topic.name}: {line}"))
}

test "a first release is all additions" {
  expect said(sample(), release_1_0()) == [
    "added: Kiosk 1.0, as a new product",
    "added: @oak/forms 2.1, under Breeze",
    "added: Anvil Compiler 12, under Hallmark",
    "added: crc 0.9, under no license",
    "added: glyph 3.0, under Commonwell or Hedgerow",
    "added: Maps 4, under Breeze",
    "wires_added: @oak/forms is linked into Kiosk",
    "wires_added: Anvil Compiler is used only to build Kiosk",
    "wires_added: glyph is linked into @oak/forms",
    "wires_added: Maps is called over a network by Kiosk",
    "wires_added: crc is linked into Kiosk",
  ]
}

expect said(approved_kiosk(), release_1_0(is_reversed: true)).is_empty()

test "the next release shows its upgrades, what goes, and the correction that I lose" {
  expect said(approved_kiosk(), release_1_1()) == [
    "lost: crc 0.9: your license, Breeze",
    "product: Kiosk: version 1.0 → 1.1",
    "upgraded: crc 0.9 → 1.0",
    "upgraded: glyph 3.0 → 3.1",
    "removed: Maps 4",
    "wires_changed: Anvil Compiler is used only to build Kiosk → Linked",
    "wires_removed: Maps is called over a network by Kiosk",
  ]
}

test "an upgrade is shown even if I'd already typed its version" {
  var work = lone_app()
  take_in(edit work, zips("1"))
  revise(edit work, "zip", it => it.version = "2")
  expect said(work, zips("2")) == ["upgraded: zip 1 → 2"]
}

test "a new license is shown, and so is a box that becomes mine" {
  var work = approved_kiosk()
  work.diagram.connect(Wire { from: id_of(work, "glyph"), to: 1, kind: :linked })
  expect said(work, without_forms()) == [
    "lost: crc 0.9: your license, Breeze",
    "relicensed: crc 0.9: Breeze → Commonwell",
    "removed: @oak/forms 2.1",
    "handed_over: glyph 3.0, which you've put to use",
    "wires_removed: @oak/forms is linked into Kiosk",
    "wires_removed: glyph is linked into @oak/forms",
  ]
}

test "the licenses that the policy lacks are shown, even if nothing would change" {
  var work = sample()
  if each(false, true) { take_in(edit work, without_dependencies()) }
  preview = preview_of(work, read_bill(without_dependencies()))
  expect preview.lines_on(:lacking) == [
    "“Breeze AND Commonwell”, for 2 components: p, q",
    "“Breeze OR (Hedgerow AND Hallmark)”, for 1 component: r",
  ]
  expect preview.changes_nothing() == (work != sample())
}

test "a license that the policy lacks has its count, and at most three names" {
  (count, words) = each(
    (3, "3 components: m0, m1, m2"),
    (4, "4 components, including m0, m1, m2"),
    (400, "400 components, including m0, m1, m10"),
  )
  components = List.filled_by(count, i => item("m{i}", license: "MIT"))
    + List.filled_by(2, i => item("i{i}", version: "1", license: "ISC"))
  expect preview_of(sample(), read_bill(file_of("Gate", "1", components)))
      .lines_on(:lacking)
      .sorted()
    == ["“ISC”, for 2 components: i0 1, i1 1", "“MIT”, for {words}"]
}

test "a skipped entry is shown, with its licenses if they aren't my box's" {
  preview = preview_of(sample(), read_bill(field_desktop()))
  expect preview.title == "Field Desktop 5.4"
  expect preview.lines_on(:skipped)
    == ["Imaging Core, which you've already drawn", "inkjson 1.8, which you've already drawn"]
  expect preview.lines_on(:differing)
    == ["inkjson 1.8: the file has Commonwell, and your box keeps Breeze"]

  same = item("Panelry UI", version: "6.0", license: "hedgerow OR commonwell")
  expect said(sample(), file_of("Field Desktop", "5.3", [same]))
    == ["skipped: Panelry UI 6.0, which you've already drawn"]
}

test "just the corrections that would go are shown as lost" {
  var work = lone_app()
  take_in(edit work, file_of("App", "", [item("zip", version: "1")]))
  work.diagram.revise(2, it => {
    it = Component { ..it, name: "Z", version: "2", holder: "Me", origin: :in_house }
    it.offers.clear()
  })

  correct_wire(edit work, "Z", "App", :build)
  (entry, lost) = each(
    (item("zip", version: "1"), ""),
    (item("zip", version: "1", license: "", more: excluded), ""),
    (item("ZIP", version: "1", more: `"copyright": "Zed"`), "name, Z; copyright, Me"),
    (item("zip", version: "2"), "copyright, Me; license, (none)"),
    (
      item("other"),
      "name, Z; version, 2; copyright, Me; license, (none); mark, In-house; kind of wire, Build only",
    ),
  )
  lines = preview_of(work, read_bill(file_of("App", "", [entry]))).lines_on(:lost)
  expect lines.filter_map(line => line.cut_text(": your ").1).join("; ") == lost
}
