import test_tabs { BrowserTab, css, open_tab, role }

with test_tabs

// Where a click leaves the focus is up to the browser, so these tests run in Chromium.
fn desktop_with_one_conflict() -> BrowserTab {
  tab = open_tab("/")
  _ = tab.bounding_box(css("#canvas"))
  for step in [
    "Review Field Desktop",
    "Choices",
    "pixelmill under Hedgerow",
    "Atlas Tiles under Strongbox",
  ] {
    tab.click(step)
  }

  tab
}

fn counts(tab: BrowserTab) -> (Int, Int) { (tab.count(css(".box")), tab.count(css(".wire"))) }

fn verdict(tab: BrowserTab) -> List<Text> { tab.texts(css(".verdict :is(h2, p)")) }

const panelry = role(:button, "Panelry UI")

test "a key that's meant for a menu, a form or the review deletes nothing" {
  set_time_limit(120s)
  tab = desktop_with_one_conflict()
  saved = tab.stored(:unsent, "workspace")
  for menu in ["Wire into…", "File"] {
    for step in [panelry, menu] { tab.click(step) }
    for key in ["shift+t", "r", "backspace", "escape"] { tab.press(key) }
    expect counts(tab) == (12, 11)
  }

  for (box, word) in [
    (panelry, css(".chip", showing: "Commonwell")),
    (panelry, role(:tab, "Duties")),
    (role(:button, "Field Desktop"), css(".chip", showing: "Publish source")),
  ] {
    tab.click(box)
    tab.click(word)
    tab.press("delete")
    expect counts(tab) == (12, 11)
  }

  expect verdict(tab) == ["Blocked", "0 unknown licenses, 1 conflict"]
  expect tab.stored(:unsent, "workspace") == saved
}

test "deleting a box says which, and one Undo brings it back with its wire" {
  set_time_limit(120s)
  tab = desktop_with_one_conflict()
  saved = tab.stored(:unsent, "workspace")
  tab.click(panelry)
  way = each("delete", "backspace", "button")
  if way == "button" { tab.click("Delete") } else { tab.press(way) }
  expect counts(tab) == (11, 10) and tab.has_text(css(".toast"), "Deleted Panelry UI 6.0.")
  tab.click("Undo")
  expect counts(tab) == (12, 11) and tab.stored(:unsent, "workspace") == saved
}

test "deleting a wire names both of its ends" {
  set_time_limit(120s)
  tab = desktop_with_one_conflict()
  tab.click("Panelry UI is linked into Field Desktop")
  if each(true, false) { tab.click("Delete") } else { tab.press("delete") }
  expect counts(tab) == (12, 10)
  expect tab.has_text(css(".toast"), "Deleted the wire from Panelry UI to Field Desktop.")
}
