// What stays of the boxes and wires that a product's file no longer lists.
import ../approval { verdict_on }
import ../diagram { Component, Decisions }
import ../helpers { add_wired, headings_in, id_of, lone_app, report_of, third_party }
import ../report { describe_path }
import ../review { duties_in, review_of }
import ../sample { give_credit, publish_source, sample }
import ../wires { Wire }
import ../workspace { Workspace }
import ./bill { read_bill }
import ./preview { preview_of }
import ./releases { approved_kiosk, file_of, imported_wires, item, take_in, without_forms, zips }

fn with_kiosk() -> Workspace {
  var work = sample()
  components: List<Text> = [
    item("forms", version: "1"),
    item("zip", version: "1"),
    item("glyph", version: "1", license: "Commonwell"),
    item("crc", version: "1"),
  ]
  needs: List<Text> = ["app forms1 zip1", "forms1 glyph1", "glyph1 crc1"]
  take_in(edit work, file_of("Kiosk", "1", components, needs: needs))
  work
}

fn with_forms_in_other() -> Workspace {
  var work = with_kiosk()
  decisions = Decisions { refused: Set.of([publish_source]) }
  other = work.diagram.add(Component { name: "Other", origin: :product, decisions })
  work.diagram.connect(Wire { from: id_of(work, "forms"), to: other, kind: :linked })
  review = review_of(work, other)
  expect review.problem_count() == 1 and review.conflicts.size == 1 and review.notices.size == 4
  work
}

fn wires_from(work: Workspace, name: Str) -> List<Text> {
  wires = work.diagram.wires.filter(wire => wire.from == id_of(work, name))
  wires.map(wire => describe_path([wire], work.diagram))
}

test "a box that I've wired into another product keeps all that leads to it" {
  var work = with_forms_in_other()
  file = file_of("Kiosk", "2", [])
  preview = preview_of(work, read_bill(file))
  expect preview.lines_on(:handed_over)
    == ["crc", "forms", "glyph"].map(name => "{name} 1, which you've put to use")
  expect preview.lines_on(:removed) == ["zip 1"]

  kiosk = take_in(edit work, file)
  expect report_of(work, "Other") == report_of(with_forms_in_other(), "Other")
  expect verdict_on(work, kiosk).status == :ready and headings_in(work, kiosk) == ["Kiosk 2"]
  before = copy work
  take_in(edit work, file)
  expect work.is_same_as(before)
}

test "they all go if I haven't wired any of them into something" {
  var work = with_kiosk()
  take_in(edit work, file_of("Kiosk", "2", []))
  expect work.diagram.components.size == 13 and work.diagram.wires == sample().diagram.wires
}

test "a box that's still listed follows the file, and keeps its wire into one that's now mine" {
  var work = with_forms_in_other()
  before = report_of(work, "Other")
  kiosk = take_in(edit work, file_of("Kiosk", "2", [item("crc", version: "1")]))
  expect wires_from(work, "crc") == ["crc is linked into glyph", "crc is linked into Kiosk"]
  expect duties_in(review_of(work, kiosk).obligations, work) == [give_credit]
  expect headings_in(work, kiosk) == ["Kiosk 2", "crc 1"] and report_of(work, "Other") == before

  take_in(edit work, file_of("Kiosk", "3", []))
  expect wires_from(work, "crc") == ["crc is linked into glyph"]
  expect report_of(work, "Other") == before
}

test "a box that ships by a kept wire gets its twin skipped at once, and not the second time" {
  var work = with_kiosk()
  (forms, kiosk) = (id_of(work, "forms"), id_of(work, "Kiosk"))
  work.diagram.disconnect(forms, kiosk)
  work.diagram.connect(Wire { from: forms, to: kiosk, kind: :linked })
  add_wired(edit work, third_party("zip", version: "1"), :copied, "crc")
  take_in(edit work, file_of("Kiosk", "2", [item("zip", version: "1")]))
  expect headings_in(work, kiosk) == ["Kiosk 2", "crc 1", "forms 1", "glyph 1", "zip 1"]
}

test "a box that gives way to a twin of mine keeps what leads to it, if I've wired it" {
  var work = with_forms_in_other()
  add_wired(edit work, third_party("forms", version: "1"), :linked, "Kiosk")
  take_in(edit work, file_of("Kiosk", "2", [item("forms", version: "1")]))
  expect report_of(work, "Other") == report_of(with_forms_in_other(), "Other")
}

test "a box that I've only wired something into stays without its imported wires" {
  var work = with_kiosk()
  add_wired(edit work, third_party("patch"), :copied, "glyph")
  take_in(edit work, file_of("Kiosk", "2", []))
  expect work.diagram.components.map((_, it) => it.name)[12..] == ["Kiosk", "glyph", "patch"]
}

fn box(work: Workspace, name: Str) -> Component { work.diagram.components[id_of(work, name)] }

test "a box that's no longer listed goes, unless I've wired it" {
  var work = approved_kiosk()
  wire = Wire { from: id_of(work, "glyph"), to: id_of(work, "Trail Camera"), kind: :linked }
  work.diagram.connect(wire)
  before = report_of(work, "Trail Camera")
  kiosk = take_in(edit work, without_forms())
  expect not work.diagram.components.any((_, it) => it.name == "@oak/forms")
  expect work.diagram.wires.filter(it => it.from == wire.from or it.to == wire.from) == [wire]
  expect box(work, "glyph").imported is none and report_of(work, "Trail Camera") == before
  expect box(work, "crc").offers.keys() == ["Commonwell"]
  expect imported_wires(work).has("crc is copied into Kiosk")

  verdict = verdict_on(work, kiosk)
  expect verdict.status == :changed
  expect verdict.review.obligations_for(publish_source).map(it => it.source) == [id_of(work, "crc")]
}

test "an imported box that has had an import of its own isn't removed" {
  var work = lone_app()
  take_in(edit work, zips("1"))
  work.diagram.revise(2, it => it.origin = :product)
  expect take_in(edit work, file_of("zip", "1", [item("crc")])) == 2
  if each(false, true) { work.diagram.disconnect(3, 2) }
  take_in(edit work, zips(""))
  expect work.diagram.components.keys() == [1, 2, 3]
}
