import ./diagram { Component }
import ./helpers { add_wired, id_of, lone_app, report_of, third_party }
import ./policy { Duty }
import ./review { review_of }
import ./sample { give_credit, sample, show_badge }
import ./wires { Kind }

test "the report has the problems, each duty with its path, and the notices" {
  var work = sample()
  for name in ["inkjson", "Anvil Compiler"] { work.diagram.remove(id_of(work, name)) }
  expect report_of(work, "Trail Camera") == """
    Problems
    ========

    fastcrc.c has no license on record.

    “Publish source” is owed, but this product refuses it.

    “Publish source” and “Keep secret” can't both be met.

    Unknown, but not shipped
    ========================

    None.

    Duties
    ======

    Give credit. Name the authors and their license in the documentation.
      Under Commonwell: pixelmill is linked into Imaging Core, which is linked into Trail Camera.

    Publish source. Offer the whole product's source to everyone who uses it.
      Under Commonwell: pixelmill is linked into Imaging Core, which is linked into Trail Camera.

    Keep secret. Disclose neither the component nor any code that calls it.
      Under Strongbox: LensKit SDK is linked into Trail Camera.

    Notices for Trail Camera
    ========================

    Trail Camera 2.0
      License: Our own code

    fastcrc.c
      License: Unknown license

    Imaging Core
      License: Our own code

    LensKit SDK 7.1
      © Orrery Optics
      License: Strongbox
      Used under agreement. All rights are reserved.

    pixelmill 4.2
      © Mill Works
      License: Commonwell
      Any program that includes this work must share its source.

    """
}

test "a duty with several sources has the path from each" {
  work = sample()
  report = report_of(work, "Field Desktop")
  paragraph = """
    Publish source. Offer the whole product's source to everyone who uses it.
      Under Commonwell: pixelmill is linked into Imaging Core, which is linked into Field Desktop.
      Under Commonwell: Panelry UI is linked into Field Desktop.
      Under Longreach: Atlas Tiles is called over a network by Sync Service, which is called over a network by Field Desktop.
    """
  expect report.split_text("\n\n").list().has(paragraph)
}

test "a path says what kind each of its wires is" {
  work = sample()
  (from, to) = (id_of(work, "inkjson"), id_of(work, "Imaging Core"))
  expect Kind.all.map(kind => describe_path([Wire { from, to, kind }], work.diagram)) == [
    "inkjson is copied into Imaging Core",
    "inkjson is linked into Imaging Core",
    "inkjson is called over a network by Imaging Core",
    "inkjson is used only to build Imaging Core",
  ]
}

// A reader takes each of these for the start of a section or an entry.
fn lines_at_margin(text: Str) -> List<Text> {
  text.lines()
    .filter(line => not line.is_empty() and not line.starts_with(" "))
    .map(line => "{line}")
}

test "a task's second paragraph doesn't read as another duty" {
  var work = sample()
  work.policy.reword_duty(show_badge, Duty { name: "Show badge", task: "Show it.\n\nPay a fee." })
  report = report_of(work, "Trail Camera")
  expect report.contains("\nShow badge. Show it.\n  \n  Pay a fee.\n  Under Hallmark: Anvil")
}

test "no name or wording can pass for an entry of its own" {
  var work = sample()
  camera = id_of(work, "Trail Camera")

  // The report has a problem of every kind, once every box has the same name.
  add_wired(edit work, Component { ..third_party("fork"), origin: :in_house }, :linked, "inkjson")
  work.diagram.revise_all(it => (it.name, it.version) = ("x", "x"))
  plain = lines_at_margin(report_text(review_of(work, camera), work))
  forged = each("x\n\ninkjson 1.8\n  License: Breeze", "\nx\n", "x\r\n\r\ny")
  work.diagram.revise_all(it => (it.name, it.version, it.holder) = (forged, forged, forged))
  for id in work.policy.duties.keys() {
    work.policy.reword_duty(id, Duty { name: "D{forged}", task: forged })
  }

  work.policy.put_license("Breeze", forged, [give_credit])
  work.rename_license("Breeze", forged)
  expect lines_at_margin(report_text(review_of(work, camera), work)).size == plain.size
}

test "a box of ours with a license is among the problems, and is still our own code in the notices" {
  var work = lone_app()
  fork = Component { ..third_party("fork"), origin: :in_house, holder: "Ada Quill" }
  id = add_wired(edit work, fork, :copied, "App")
  report = report_text(review_of(work, 1), work)
  problem = "fork is marked In-house, but has “Breeze” on record."
  expect report.starts_with("Problems\n========\n\n{problem}\n\nUnknown")
  expect report.ends_with("\n\nfork\n  License: Our own code\n")

  // The copyright that's left is no problem, and the duties and the notices are as they were.
  work.diagram.revise(id, it => it.offers.clear())
  expect report_text(review_of(work, 1), work) == report.replace(problem, "None.")
}

test "a component that ships twice is among the problems, and both its boxes are in the notices" {
  var work = lone_app()
  for name in ["inkjson", "InkJSON"] {
    add_wired(edit work, third_party(name, version: "1.8"), :linked, "App")
  }

  report = report_text(review_of(work, 1), work)
  expect report.starts_with(
    "Problems\n========\n\ninkjson 1.8 ships as 2 separate boxes.\n\nUnknown"
  )
  expect lines_at_margin(report).ends_with(["App", "inkjson 1.8", "InkJSON 1.8"])
}
