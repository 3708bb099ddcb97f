import ./helpers { id_of }
import ./review { review_of }
import ./sample { sample }

test "the report has the problems, each duty with its path, and the notices" {
  var work = sample()
  for name in ["inkjson", "Anvil Compiler"] { work.diagram.remove(id_of(work, name)) }
  expect report_text(review_of(work, id_of(work, "Trail Camera")), work) == """
    Problems
    ========

    fastcrc.c has no license on record.

    “Publish source” is owed, but this product refuses it.

    “Publish source” and “Keep secret” can't both be met.

    Unknown, but not shipped
    ========================

    None.

    Duties
    ======

    Give credit. Name the authors and their license in the documentation.
      Under Commonwell: pixelmill is linked into Imaging Core, which is linked into Trail Camera.

    Publish source. Offer the whole product's source to everyone who uses it.
      Under Commonwell: pixelmill is linked into Imaging Core, which is linked into Trail Camera.

    Keep secret. Disclose neither the component nor any code that calls it.
      Under Strongbox: LensKit SDK is linked into Trail Camera.

    Notices for Trail Camera
    ========================

    Trail Camera 2.0
      License: Our own code

    fastcrc.c
      License: Unknown license

    Imaging Core
      License: Our own code

    LensKit SDK 7.1
      © Orrery Optics
      License: Strongbox
      Used under agreement. All rights are reserved.

    pixelmill 4.2
      © Mill Works
      License: Commonwell
      Any program that includes this work must share its source.

    """
}

test "a duty with several sources has the path from each" {
  work = sample()
  report = report_text(review_of(work, id_of(work, "Field Desktop")), work)
  paragraph = """
    Publish source. Offer the whole product's source to everyone who uses it.
      Under Commonwell: pixelmill is linked into Imaging Core, which is linked into Field Desktop.
      Under Commonwell: Panelry UI is linked into Field Desktop.
      Under Longreach: Atlas Tiles is called over a network by Sync Service, which is called over a network by Field Desktop.
    """
  expect report.split_text("\n\n").list().has(paragraph)
}
