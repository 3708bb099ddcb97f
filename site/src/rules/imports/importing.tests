import json
import ../approval { verdict_on }
import ../helpers { add_wired, headings_in, id_of, lone_app, report_of }
import ../review { duties_in, review_of }
import ../sample { give_credit, publish_source, sample, show_badge }
import ../wires { Wire }
import ./releases {
  approved_kiosk, excluded, field_desktop, file_of, imported_wires, item, release_1_0, take_in,
  without_dependencies,
}

test "a first release makes the product, its boxes and its wires" {
  var work = sample()
  kiosk = take_in(edit work, release_1_0())
  expect work.diagram.components.size == 18 and work.diagram.wires.size == 16
  expect imported_wires(work) == [
    "@oak/forms is linked into Kiosk",
    "Anvil Compiler is used only to build Kiosk",
    "Maps is called over a network by Kiosk",
    "crc is linked into Kiosk",
    "glyph is linked into @oak/forms",
  ]

  forms = work.diagram.components[id_of(work, "@oak/forms")]
  expect forms.offers.keys() == ["Breeze"] and forms.holder == "Oak Guild"
  review = review_of(work, kiosk)
  expect review.problem_count() == 1 and review.unknown == [id_of(work, "crc")]
  expect duties_in(review.obligations, work) == [give_credit, publish_source, show_badge]
  expect headings_in(work, kiosk) == ["Kiosk 1.0", "@oak/forms 2.1", "crc 0.9", "glyph 3.0"]
  for other in ["Trail Camera", "Field Desktop"] {
    expect report_of(work, other) == report_of(sample(), other)
  }
}

test "with no dependencies, every box is linked straight into the product" {
  var work = sample()
  plain = take_in(edit work, without_dependencies())
  expect imported_wires(work) == ["p", "q", "r", "s", "t"].map(it => "{it} is linked into Plain")
  expect review_of(work, plain).unknown == ["p", "q", "r"].map(it => id_of(work, it))

  work.policy.put_license("Breeze AND Commonwell", "", [])
  review = review_of(work, plain)
  expect review.problem_count() == 1 and review.unknown == [id_of(work, "r")]
}

test "what already ships is skipped, and what hung from it still reaches the notices" {
  var work = sample()
  desktop = take_in(edit work, field_desktop())
  expect work.diagram.components[desktop].heading() == "Field Desktop 5.4"
  expect work.diagram.components[id_of(work, "inkjson")].offers.keys() == ["Breeze"]
  expect work.diagram.components.size == 16
  expect imported_wires(work) == [
    "OtterDB is linked into Field Desktop",
    "rt is linked into Field Desktop",
    "rt is linked into tool",
    "tool is used only to build Field Desktop",
    "zip is linked into Field Desktop",
  ]
  expect report_of(work, "Trail Camera") == report_of(sample(), "Trail Camera")
}

test "a twin of the product is skipped with its wires, by the version that it takes" {
  var work = lone_app()
  work.diagram.revise(1, it => it.version = "1")
  components: List<Text> = [
    item("app", version: "2"),
    item("App", version: "1"),
    item("x", more: excluded),
  ]
  take_in(edit work, file_of("APP", "2", components, needs: ["app2 x", "x app app2"]))
  expect imported_wires(work) == ["App is linked into App", "x is used only to build App"]
  expect headings_in(work, 1) == ["App 2", "App 1"]
}

test "each box of a loop that leads nowhere is wired straight in" {
  var work = lone_app()
  take_in(edit work, file_of("App", "", [item("x"), item("y")], needs: ["x y x", "y x"]))
  expect imported_wires(work)
    == ["x is linked into App", "x is linked into y", "y is linked into App", "y is linked into x"]
}

test "another product's imported box isn't reused, even if it's wired in by hand" {
  var work = lone_app()
  take_in(edit work, file_of("Other", "1", [item("zip")]))
  work.diagram.connect(Wire { from: id_of(work, "zip"), to: 1, kind: :linked })
  take_in(edit work, file_of("App", "1", [item("zip")]))
  expect headings_in(work, 1) == ["App 1", "zip", "zip"]
  expect verdict_on(work, 1).status == :blocked
}

test "only a Product box is taken for the product, and two of those are refused" {
  var work = lone_app()
  other = add_wired(edit work, Component { name: " APP", origin: :in_house }, :build, "App")
  expect take_in(edit work, file_of("App", "1", [])) == 1

  work.diagram.revise(other, it => it.origin = :product)
  before = copy work
  expect take_in(edit work, file_of("App", "2", [item("zip")])) fails Refusal { .. }
  expect work.is_same_as(before)
}

test "a deleted product's boxes become mine, and don't pass to the next holder of its id" {
  var work = sample()
  work.diagram.remove(take_in(edit work, release_1_0()))
  expect work.diagram.components.all((_, it) => it.imported is none)
  expect imported_wires(work).is_empty() and work.diagram.wires.size == 12
}

test "the same release in another order changes nothing, even after a save" {
  var work = json.decode_strict<Workspace>(json.encode(approved_kiosk()))
  kiosk = take_in(edit work, release_1_0(is_reversed: true))
  expect work.is_same_as(approved_kiosk()) and verdict_on(work, kiosk).status == :approved
}
