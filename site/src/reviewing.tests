import test_tabs { BrowserTab, css }
import ./canvas/layout { tidy }
import ./page_helpers { banner, find_box, labeled, open_in_chromium, save_work }
import ./rules/imports/releases { five_hundred_libraries, take_in }
import ./rules/sample { sample }

with test_tabs

fn tab_called(name: Str) -> Text { css("[role=tab]", text: name) }

const copyright = css(".fields label:nth-child(3) input")

fn statuses_of_p3_and_p4(tab: BrowserTab) -> List<Text> {
  tab.texts(css(".box.product:is([aria-label=P3], [aria-label=P4]) .caption"))
}

// slow/ten_products.mjs times such steps by the real clock.
test "with ten products of 500 components, each edit is kept and reaches every verdict" {
  set_time_limit(300s)
  var work = sample()
  for number in 1..=10 { take_in(edit work, five_hundred_libraries("P{number}")) }
  tidy(edit work.diagram)

  // Only Chromium's storage has a real limit.
  tab = open_in_chromium()
  save_work(tab, work)

  find_box(tab, "inkjson")
  tab.type(copyright, "Quill Software Works")
  approve = css(".verdict > button")
  for step in [
    labeled("Review Field Desktop"),
    tab_called("Choices"),
    labeled("pixelmill under Hedgerow"),
    labeled("Review P3"),
    approve,
  ] {
    tab.click(step)
  }

  tab.reload()
  expect statuses_of_p3_and_p4(tab) == ["Approved", "Ready to approve"]
  for step in [labeled("Review P4"), approve] { tab.click(step) }
  find_box(tab, "lib500", position: 3)
  tab.click(css(".chip-remove"))
  expect statuses_of_p3_and_p4(tab) == ["Blocked", "Approved"]
  tab.click(labeled("Review P3"))
  expect banner(tab).detail == "1 unknown license, 0 conflicts"
  for step in [labeled("Review Field Desktop"), labeled("Undo")] { tab.click(step) }
  expect statuses_of_p3_and_p4(tab) == ["Approved", "Approved"]

  for step in [tab_called("Policy"), labeled("Edit Breeze")] { tab.click(step) }
  tab.type(css("dialog textarea"), "Use this as you wish, as long as its authors are named.")
  for step in [css("dialog .primary"), tab_called("Diagram"), tab_called("Notices")] {
    tab.click(step)
  }

  expect statuses_of_p3_and_p4(tab) == List.filled(2, "Changed since approval")

  find_box(tab, "inkjson")
  tab.press_in(copyright, "end")
  for key in ["space", "shift+l", "t", "d"] { tab.press(key) }
  tab.click(labeled("Download the notices"))
  notices = tab.downloads()[0].text()
  expect notices.contains("© Quill Software Works Ltd\n")
  expect notices.contains("© Mill Works\n  License: Hedgerow")
}
