import json
import test_tabs { BrowserTab, css, open_tab, role }
import ./canvas/layout { expect_spread }
import ./page_helpers {
  banner, drop_file, hand_to_colleague, import_file, last_download, open_in_chromium, preview_file,
  save_text, saved_text, saved_work,
}
import ./rules/diagram { Component, Point }
import ./rules/imports/releases {
  approved_kiosk, field_desktop, file_of, item, many_libraries, release_1_0, release_1_1,
  without_dependencies, without_forms,
}
import ./rules/sample { sample }

with test_tabs

fn give_crc_breeze(tab: BrowserTab) {
  tab.click("Fix crc")
  tab.type("Licenses", "Breeze")
  tab.press("enter")
}

fn tab_with_kiosk_approved() -> BrowserTab {
  tab = open_tab("/")
  import_file(tab, release_1_0())
  give_crc_breeze(tab)
  tab.press_in("crc is linked into Kiosk", "enter")
  for step in [
    css(".kinds button", showing: "Copied in"),
    "Choices",
    "glyph under Hedgerow",
    "Approve",
    "Duties",
  ] {
    tab.click(step)
  }

  tab
}

test "an import opens the product's review, and is one step of Undo" {
  tab = open_tab("/")
  tab.click("Policy")
  preview_file(tab, release_1_0())
  expect tab.texts(css("dialog h2")) == ["Import Kiosk 1.0?"]
    and tab.is_focused(css("#import-changes"))
  expect tab.texts(css("dialog h3")) == ["Added (6)", "Wires added (5)"]
  tab.click("Import")
  expect tab.count(css(".box")) == 18 and tab.count(css(".wire")) == 16
  expect Set.of(tab.texts(css(".box .name"))).size == 17
    and banner(tab).headline() == "Kiosk: Blocked"
  expect tab.texts(css(".problems span")) == ["crc has no license on record."]
  expect tab.texts(css(".duty h4")) == ["Give credit", "Publish source", "Show badge"]
  tab.click("Notices")
  expect tab.texts(css(".notices h4")) == ["Kiosk 1.0", "@oak/forms 2.1", "crc 0.9", "glyph 3.0"]
  tab.click("Undo")
  expect saved_text(tab) == json.encode(sample()) and tab.is_disabled("Undo")
}

test "Cancel changes nothing, and nor does a key that's pressed over the preview" {
  tab = open_tab("/")
  tab.click(role(:button, "inkjson"))
  preview_file(tab, release_1_0())
  for key in ["delete", "backspace", "enter"] { tab.press(key) }
  if each(true, false) { tab.click("Cancel") } else { tab.press("escape") }
  expect tab.count(css("dialog.import")) == 0
    and saved_text(tab) is none
    and tab.is_disabled("Undo")
}

test "the same release changes nothing after a reload, or in a file that was saved and opened" {
  set_time_limit(120s)
  var tab = tab_with_kiosk_approved()
  if each(false, true) { tab = hand_to_colleague(tab) }
  tab.reload()
  before = saved_text(tab)
  preview_file(tab, release_1_0(is_reversed: true))
  expect tab.texts(css("#import-changes")) == ["Nothing would change."]
  tab.click("Import")
  expect banner(tab).headline() == "Kiosk: Approved"
    and saved_text(tab) == before
    and tab.is_disabled("Undo")
}

test "the next release keeps what I did in the forms, and says what I lose" {
  set_time_limit(120s)
  tab = tab_with_kiosk_approved()
  preview_file(tab, release_1_1())
  expect tab.texts(css(".topic-upgraded li")) == ["crc 0.9 → 1.0", "glyph 3.0 → 3.1"]
  expect tab.texts(css(".topic-removed li")) == ["Maps 4"]
  expect tab.texts(css(".topic-lost li")) == ["crc 0.9: your license, Breeze"]
  expect not tab.is_visible("Nothing would change.")
  tab.click("Import")
  expect banner(tab).headline() == "Kiosk: Blocked" and tab.is_visible("glyph under Hedgerow")
  for wire in ["crc is copied into Kiosk", "Anvil Compiler is linked into Kiosk"] {
    expect tab.is_visible(role(:button, wire))
  }

  give_crc_breeze(tab)
  tab.click("Notices")
  expect banner(tab).headline() == "Kiosk: Changed since approval"
    and tab.is_visible("5 components ship")
}

test "a box that I wired from its form outlasts its listing" {
  set_time_limit(120s)
  tab = tab_with_kiosk_approved()
  for step in [role(:button, "glyph"), "Wire into…", role(:menuitem, "Trail Camera")] {
    tab.press_in(step, "enter")
  }

  import_file(tab, without_forms())
  expect tab.is_visible("glyph is linked into Trail Camera") and tab.count(css(".wire")) == 15
  expect banner(tab).headline() == "Kiosk: Changed since approval"
  expect tab.texts(css(".duty:nth-of-type(2) :is(h4, b)")) == ["Publish source", "crc"]
}

fn kiosk_with_forms() -> Text {
  components: List<Text> = [
    item("forms", version: "1"),
    item("glyph", version: "1", license: "Commonwell"),
  ]
  file_of("Kiosk", "1", components, needs: ["app forms1", "forms1 glyph1"])
}

// Other refuses Publish source, which reaches it from glyph by way of Kiosk's forms.
fn tab_with_forms_in_other() -> BrowserTab {
  tab = open_tab("/")
  import_file(tab, kiosk_with_forms())
  tab.click("Add product")
  tab.type("Name", "Other")
  tab.type("Refuses", "Publish")
  tab.click(role(:option, "Publish source"))
  for step in [role(:button, "forms"), "Wire into…", role(:menuitem, "Other")] {
    tab.press_in(step, "enter")
  }

  expect banner(tab).headline() == "Other: Blocked"
  tab
}

fn download_report(tab: BrowserTab, product: Str) -> Text {
  for step in ["Review {product}", "Notices", "Download the full report"] { tab.click(step) }
  last_download(tab)
}

test "boxes that have become mine stay with the other product when they're listed again" {
  set_time_limit(120s)
  tab = tab_with_forms_in_other()
  report = download_report(tab, "Other")
  import_file(tab, file_of("Kiosk", "2", []))
  preview_file(tab, kiosk_with_forms())
  expect tab.texts(css(".topic-added li")) == ["forms 1, under Breeze", "glyph 1, under Commonwell"]
  tab.click("Import")
  expect tab.count(css(".box")) == 18 and tab.count(css(".wire")) == 15
  expect banner(tab).headline() == "Kiosk: Ready to approve"
  expect tab.texts(css(".notices h4")) == ["Kiosk 1", "forms 1", "glyph 1"]
  expect download_report(tab, "Other") == report
  tab.type("Find", "form")
  expect tab.texts(css(".found small")) == ["Third party", "Imported for Kiosk"]
}

test "another product's approval outlasts a box that's unlisted, but follows one that's listed" {
  set_time_limit(120s)
  tab = tab_with_forms_in_other()
  tab.click(css(".problems button"))
  tab.type("Reason", "Side letter 27")
  for step in [css("dialog .primary"), "Approve"] { tab.click(step) }
  import_file(tab, file_of("Kiosk", "2", []))
  tab.click("Review Other")
  expect banner(tab).status == "Approved"

  tab.click("Undo")
  preview_file(tab, file_of("Kiosk", "2", [item("forms", version: "1")]))
  expect tab.texts(css(".topic-removed li")) == ["glyph 1"]
  for step in ["Import", "Review Other"] { tab.click(step) }
  expect banner(tab).status == "Changed since approval"
  expect tab.texts(css(".duty h4")) == ["Give credit"]
  tab.click("Notices")
  expect tab.texts(css(".notices h4")) == ["Other", "forms 1"]
}

test "a product's name with other spaces inside it makes a new product" {
  tab = open_tab("/")
  import_file(tab, file_of("Field  Desktop", "", []))
  expect tab.texts(css(".box.product .caption")) == ["Blocked", "Blocked", "Ready to approve"]
}

test "a joined license is known once the policy has it" {
  tab = open_tab("/")
  preview_file(tab, without_dependencies())
  expect tab.texts(css(".topic-lacking h3")) == ["Licenses that the policy lacks (2)"]
  for step in ["Import", "Policy", "Add license"] { tab.click(step) }
  expect banner(tab).detail == "3 unknown licenses, 0 conflicts"
  tab.type("Name", "Breeze AND Commonwell")
  tab.click("Save")
  expect tab.texts(css(".problems span"))
    == ["r is under Breeze OR (Hedgerow AND Hallmark), which isn't in the policy."]
}

test "the preview warns that a skipped entry's license isn't my box's" {
  tab = open_tab("/")
  preview_file(tab, field_desktop())
  expect tab.texts(css(".topic-differing li"))
    == ["inkjson 1.8: the file has Commonwell, and your box keeps Breeze"]
  tab.click("Import")
  expect banner(tab).headline() == "Field Desktop: Blocked"
}

test "a file that's refused changes nothing, and another can be chosen" {
  (file, words) = each(
    (json.encode(sample()).into_bytes(), "isn't CycloneDX JSON"),
    (concat([release_1_0().first_bytes(300)]), "ends too soon at line"),
    (release_1_0().replace(`["b"]`, `["b", "zz"]`).into_bytes(), "“zz”"),
    (release_1_0().replace(`"bom-ref": "c"`, `"bom-ref": "b"`).into_bytes(), "“b”"),
    (List.filled(4, u8(255)), "UTF-8"),
  )
  tab = open_tab("/")
  preview_file(tab, file)
  expect tab.has_text(css("dialog [role=alert]"), words)
  expect not tab.is_visible(role(:button, "Import")) and saved_text(tab) is none
  drop_file(tab, "\u{FEFF}{release_1_0()}")
  expect tab.is_visible(role(:button, "Import")) and tab.count(css("dialog [role=alert]")) == 0
}

fn with_two_kiosks() -> Text {
  var work = sample()
  for name in ["Kiosk", "kiosk"] { _ = work.diagram.add(Component { name, origin: :product }) }
  json.encode(work)
}

test "a name that two products share is refused" {
  tab = open_tab("/")
  save_text(tab, with_two_kiosks())
  preview_file(tab, release_1_0())
  expect tab.has_text(css("dialog [role=alert]"), "2 Product boxes are called “Kiosk”")
  expect not tab.is_visible(role(:button, "Import")) and saved_text(tab) == with_two_kiosks()
}

test "nothing is imported over another tab's change until the preview has shown it" {
  tab = open_tab("/")
  preview_file(tab, release_1_1())
  is_refused = each(false, true)
  theirs = if is_refused { with_two_kiosks() } else { json.encode(approved_kiosk()) }
  save_text(tab, theirs, is_heard: false)
  tab.click("Import")
  expect saved_text(tab) == theirs and tab.has_text(css("body"), "Another tab")
  expect tab.is_visible(role(:button, "Import")) == not is_refused
  expect tab.count(css(".topic-lost li")) == if is_refused { 0 } else { 1 }
}

test "two tabs that preview one file import it once" {
  (first, second) = (open_tab("/"), open_tab("/"))
  for tab in [first, second] { preview_file(tab, release_1_0()) }
  first.click("Import")
  expect second.is_visible("Nothing would change.")
  second.click("Import")
  expect first.count(css(".box")) == 18 and second.count(css(".box")) == 18
}

fn centers_in(tab: BrowserTab) -> List<Point> {
  saved_work(tab).diagram.components.map((_, it) => it.center)
}

test "a thousand components are imported, spread out, saved and found" {
  set_time_limit(300s)

  // Only Chromium's storage has a real limit.
  tab = open_in_chromium()
  preview_file(tab, many_libraries(1000))
  expect tab.texts(css("dialog h3")) == ["Added (1,001)", "Wires added (1,499)"]
  tab.click("Import")
  expect tab.count(css(".wire")) == 11 + 1499 and banner(tab).headline() == "Big: Ready to approve"
  expect_spread(centers_in(tab))

  tab.reload()
  for step in [css(".products [aria-label='Review Big']"), css("[role=tab]", text: "Notices")] {
    tab.click(step)
  }

  expect banner(tab).headline() == "Big: Ready to approve" and tab.count(css(".notices li")) == 1001
  tab.click(css(".canvas-tools button", text: "Tidy"))
  expect_spread(centers_in(tab))
  tab.type(css(".find"), "LIB99")
  expect tab.texts(css(".found [role=option] span"))
    == ["lib99"] + List.filled_by(10, i => "lib99{i}")
  tab.press("enter")
  expect tab.value(css("#component-name")) == "lib99"
}
