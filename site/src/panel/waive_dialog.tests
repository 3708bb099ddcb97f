import json
import test_tabs { BrowserTab, css, open_tab, role }
import ../page_helpers {
  banner, hand_to_colleague, last_download, open_in_chromium, save_work, saved_text, saved_work,
}
import ../rules/helpers { id_of }
import ../rules/imports/releases { many_libraries, take_in }
import ../rules/sample { publish_source, sample }
import ../rules/wires { Wire }

with test_tabs

const refusal = "“Publish source” is owed, but this product refuses it."
const secrecy = "“Publish source” and “Keep secret” can't both be met."

fn waive_for(tab: BrowserTab, conflict: Str, reason: Str) {
  tab.click("Waive: {conflict}")
  tab.type("Reason", reason)
  tab.click(css("dialog .primary"))
}

fn asked_about_desktop() -> BrowserTab {
  tab = open_tab("/")
  for step in ["Review Field Desktop", "Waive: {refusal}"] { tab.click(step) }
  tab
}

fn with_desktop_waived() -> BrowserTab {
  tab = open_tab("/")
  tab.click("Review Field Desktop")
  waive_for(tab, refusal, " Side letter 27 ")
  tab
}

// Returns the product's status, and then the reasons that are listed as waived.
fn standing(tab: BrowserTab) -> List<Text> {
  [banner(tab).status] + tab.texts(css(".waived small"))
}

test "Waive shows what it would cover, and takes no blank reason" {
  tab = asked_about_desktop()
  expect tab.is_focused("Reason") and tab.has_text(css(".scope"), "Field Desktop: {refusal}")
  expect tab.texts(css(".scope li")) == [
    "pixelmill 4.2 under Commonwell",
    "Panelry UI 6.0 under Commonwell",
    "Atlas Tiles 3.0 under Longreach",
  ]
  tab.type("Reason", each("", "   ", "\u{A0}\u{200B}"))
  expect tab.is_disabled(css("dialog .primary"))
  tab.press("enter")
  tab.click("Cancel")
  expect standing(tab) == ["Blocked"] and tab.is_disabled("Undo")
}

test "a waived conflict isn't counted or red, but is still owed and still counted by Choices" {
  tab = with_desktop_waived()
  expect standing(tab) == ["Ready to approve", "Reason: Side letter 27"]
  expect banner(tab).detail == "0 unknown licenses, 0 conflicts"
  expect tab.texts(css(".review h3"))[..2] == ["Waived", "What it owes"]
  expect tab.has_text(css(".waived li"), refusal)
  expect tab.texts(css(".duty h4")).sorted() == ["Give credit", "Publish source", "Show badge"]
  expect tab.count(css(".culprit, .troubled, .duty .danger")) == 0

  for step in ["Notices", "Download the full report", "Choices"] { tab.click(step) }
  expect tab.downloads()[0]
    .text()
    .contains("None.\n\nWaived\n======\n\n{refusal}\n  Reason: Side letter 27\n")
  expect tab.count(css(".plan li")) == 3 and not tab.texts(css(".choice .badge")).has("No problems")
}

test "waiving and taking back are each one step of Undo" {
  tab = with_desktop_waived()
  tab.click("Take back: {refusal}")
  expect standing(tab) == ["Blocked"] and not tab.is_visible("Waived")
  expect tab.count(css(".culprit")) == 3 and tab.count(css(".troubled")) == 5
  tab.press("ctrl+z")
  expect standing(tab) == ["Ready to approve", "Reason: Side letter 27"]
  tab.click("Undo")
  expect standing(tab) == ["Blocked"] and tab.is_disabled("Undo")
}

test "a waiver and its approval outlast a reload, and a file that's saved and opened" {
  var tab = with_desktop_waived()
  tab.click("Approve")
  if each(false, true) { tab = hand_to_colleague(tab) }
  tab.reload()
  tab.click("Review Field Desktop")
  expect standing(tab) == ["Approved", "Reason: Side letter 27"]
  tab.click("Take back: {refusal}")
  expect standing(tab) == ["Blocked"]
  waive_for(tab, refusal, "Side letter 28")
  expect standing(tab) == ["Changed since approval", "Reason: Side letter 28"]
}

test "a waiver isn't listed while it doesn't hold" {
  tab = with_desktop_waived()
  tab.click(role(:button, "pixelmill"))
  tab.type("Version", "4.3")
  expect standing(tab) == ["Blocked"] and not tab.is_visible("Waived")
  tab.type("Version", "4.2")
  expect standing(tab) == ["Ready to approve", "Reason: Side letter 27"]
}

test "a waiver doesn't cover a name with other spaces inside it, though that would be a twin" {
  tab = with_desktop_waived()
  tab.click(role(:button, "Panelry UI"))
  tab.type("Name", "Panelry  UI")
  expect standing(tab) == ["Blocked"] and banner(tab).detail == "0 unknown licenses, 1 conflict"
}

test "an approval with a waiver outlasts a build tool's new version, but not a shipped one's" {
  tab = with_desktop_waived()
  for step in ["Approve", role(:button, "Anvil Compiler")] { tab.click(step) }
  tab.type("Version", "13")
  expect banner(tab).status == "Approved"

  tab.click(role(:button, "inkjson"))
  tab.type("Version", "1.9")
  for step in ["Notices", "Download the full report"] { tab.click(step) }
  expect last_download(tab).lines()[0] == "Field Desktop: Changed since approval"
  tab.type("Version", "1.8")
  expect banner(tab).status == "Approved"
}

test "only conflicts have Waive, and what's behind one that still blocks stays red" {
  tab = open_tab("/")
  expect tab.texts(css(".problems button")) == ["Fix", "Waive", "Waive"]
  waive_for(tab, refusal, "A")
  expect banner(tab).detail == "1 unknown license, 1 conflict"
  expect tab.texts(css(".culprit .name")) == ["LensKit SDK", "fastcrc.c", "pixelmill"]
  waive_for(tab, secrecy, "B")
  expect standing(tab) == ["Blocked", "Reason: A", "Reason: B"] and tab.is_disabled("Approve")
  expect tab.texts(css(".culprit .name")) == ["fastcrc.c"]
  expect tab.screen().contains("Only a conflict can be waived.")

  tab.click("Fix fastcrc.c")
  tab.type("Licenses", "Breeze")
  tab.press("enter")
  expect tab.texts(css(".box.product .caption")) == ["Ready to approve", "Blocked"]
}

test "a source that another tab adds meanwhile is shown, and isn't waived unasked" {
  tab = asked_about_desktop()
  tab.type("Reason", "A")
  var theirs = sample()
  theirs.diagram.connect(Wire {
    from: id_of(theirs, "OtterDB"),
    to: id_of(theirs, "Field Desktop"),
    kind: :linked,
  })

  save_work(tab, theirs, is_heard: each(true, false))
  tab.click(css("dialog .primary"))
  expect saved_text(tab) == json.encode(theirs)
  expect tab.has_text(css("body"), "Another tab")
  expect tab.texts(css(".scope li")).has("OtterDB 9.4 under Commonwell")
}

test "there's nothing to waive once another tab has waived it, or deleted its duty or product" {
  tab = asked_about_desktop()
  tab.type("Reason", "Mine")
  var theirs = sample()
  desktop = id_of(theirs, "Field Desktop")
  match each(1, 2, 3) {
    1 => waive(edit theirs, desktop, :refused(publish_source), "Theirs")
    2 => theirs.remove_duty(publish_source)
    else => theirs.diagram.remove(desktop)
  }

  is_heard = each(true, false)
  save_work(tab, theirs, is_heard: is_heard)
  if not is_heard { tab.click(css("dialog .primary")) }
  expect tab.is_disabled(css("dialog .primary")) and tab.value("Reason") == "Mine"
  expect saved_text(tab) == json.encode(theirs)
}

test "two tabs that are asked at the same time keep each other's waivers" {
  (first, second) = (open_tab("/"), open_tab("/"))
  first.click("Waive: {refusal}")
  first.type("Reason", "A")
  waive_for(second, secrecy, "B")
  first.press("enter")
  for tab in [first, second] {
    expect standing(tab) == ["Blocked", "Reason: A", "Reason: B"]
  }
}

test "a reason outlasts a narrower window" {
  tab = asked_about_desktop()
  tab.type("Reason", "Side letter 27")
  tab.resize(390, 800)
  tab.press("enter")
  expect standing(tab) == ["Ready to approve", "Reason: Side letter 27"]
  expect not tab.overflows_horizontally(css("html"))
}

test "a conflict with a thousand sources is waived and saved, and blocks again if one changes" {
  set_time_limit(300s)
  var work = sample()
  big = take_in(edit work, many_libraries(1000).replace("Breeze", "Commonwell"))
  work.diagram.revise(big, it => it.decisions.refused.add(publish_source))

  // Only Chromium's storage has a real limit.
  tab = open_in_chromium()
  save_work(tab, work)
  review_big = css(".products [aria-label='Review Big']")
  for step in [review_big, css(".problems button")] { tab.click(step) }
  expect tab.count(css(".scope li")) == 1000
  tab.type(css("dialog input"), "A")
  tab.click(css("dialog .primary"))
  tab.reload()
  tab.click(review_big)
  expect standing(tab) == ["Ready to approve", "Reason: A"]

  work = saved_work(tab)
  work.diagram.revise(id_of(work, "lib999"), it => it.version = "2")
  save_work(tab, work)
  expect standing(tab) == ["Blocked"]
}
