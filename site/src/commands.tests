import test_tabs { BrowserTab, css, open_tab, role }
import ./page_helpers { banner, open_in_chromium, save_work, saved_text }
import ./rules/helpers { sample_with_parts }
import ./rules/report { describe_path }
import ./rules/sample { sample }

with test_tabs

// Where a click leaves the focus is up to the browser, so these tests run in Chromium.
fn desktop_with_one_conflict() -> BrowserTab {
  tab = open_in_chromium()
  for step in [
    "Review Field Desktop",
    "Choices",
    "pixelmill under Hedgerow",
    "Atlas Tiles under Strongbox",
  ] {
    tab.click(step)
  }

  tab
}

fn counts(tab: BrowserTab) -> (Int, Int) { (tab.count(css(".box")), tab.count(css(".wire"))) }

const panelry = role(:button, "Panelry UI")

test "a key that's meant for a menu, a form or the review deletes nothing" {
  set_time_limit(120s)
  tab = desktop_with_one_conflict()
  saved = saved_text(tab)
  for menu in ["Wire into…", "File"] {
    for step in [panelry, menu] { tab.click(step) }
    for key in ["shift+t", "r", "backspace", "escape"] { tab.press(key) }
    expect counts(tab) == (12, 11)
  }

  for (box, word) in [
    (panelry, css(".chip", showing: "Commonwell")),
    (panelry, role(:tab, "Duties")),
    (role(:button, "Field Desktop"), css(".chip", showing: "Publish source")),
  ] {
    tab.click(box)
    tab.click(word)
    tab.press("delete")
    expect counts(tab) == (12, 11)
  }

  expect banner(tab).status == "Blocked" and banner(tab).detail == "0 unknown licenses, 1 conflict"
  expect saved_text(tab) == saved
}

test "deleting a box says which, and one Undo brings it back with its wire" {
  set_time_limit(120s)
  tab = desktop_with_one_conflict()
  saved = saved_text(tab)
  tab.click(panelry)
  way = each("delete", "backspace", "button")
  if way == "button" { tab.click("Delete") } else { tab.press(way) }
  expect counts(tab) == (11, 10) and tab.has_text(css(".toast"), "Deleted Panelry UI 6.0.")
  tab.click("Undo")
  expect counts(tab) == (12, 11) and saved_text(tab) == saved
}

test "deleting a wire names both of its ends" {
  set_time_limit(120s)
  tab = desktop_with_one_conflict()
  tab.click("Panelry UI is linked into Field Desktop")
  if each(true, false) { tab.click("Delete") } else { tab.press("delete") }
  expect counts(tab) == (12, 10)
  expect tab.has_text(css(".toast"), "Deleted the wire from Panelry UI to Field Desktop.")
}

const subjects: List<Text> = [
  panelry,
  role(:button, "Field Desktop"),
  role(:button, "Panelry UI is linked into Field Desktop"),
]

fn has_focus_in_diagram(tab: BrowserTab) -> Bool { tab.count(css("#canvas:focus-within")) == 1 }

// Tab finds the stops, so a control that's added later is tried too.
test "from every stop of the Tab key outside the diagram, no key deletes what's selected" {
  set_time_limit(180s)
  tab = desktop_with_one_conflict()
  tab.click(each(subjects))
  for key in ["tab", "shift+tab"] {
    tab.focus(if key == "tab" { "Zoom in" } else { "Find" })
    var stops = 0
    while tab.count(css(".app :focus")) == 1 and not has_focus_in_diagram(tab) and stops < 40 {
      for stray in ["delete", "backspace"] { tab.press(stray) }
      expect counts(tab) == (12, 11)
      tab.press(key)
      stops += 1
    }

    expect stops >= 5
  }

  expect tab.count(css("#canvas [aria-pressed=true]")) == 1
}

test "after a click on anything outside the diagram, no key deletes what's selected" {
  set_time_limit(180s)
  tab = desktop_with_one_conflict()
  subject = each(subjects)
  for spot in [
    css("h1"),
    css(".canvas-tools"),
    "Zoom out",
    "File",
    "Help",
    css(".inspector h2"),
    css(".inspector > :last-child"),
    css("[role=separator]"),
    "Review Trail Camera",
    css(".verdict h2"),
    role(:tab, "Notices"),
    css(".review-body h3"),
  ] {
    for step in [subject, spot] { tab.click(step) }
    for key in ["delete", "backspace", "escape"] { tab.press(key) }
    expect counts(tab) == (12, 11)
  }

  // Approve is disabled and takes no click, but the pointer can still be pressed on it.
  tab.click(subject)
  (frame, approve) = (tab.bounding_box(css(".verdict")), tab.bounding_box("Approve"))
  tab.point_at(css(".verdict"), approve.x - frame.x + 9.0, approve.y - frame.y + 9.0)
  tab.pointer_down()
  tab.pointer_up()
  tab.press("delete")
  expect counts(tab) == (12, 11)
}

test "whatever is deleted, and in whichever way, one message names it" {
  set_time_limit(180s)
  diagram = sample().diagram
  boxes = diagram.components.map((_, box) => (box.title(), box.heading()))
  wires = diagram.wires.map(wire => {
    ends = "from {diagram.title_of(wire.from)} to {diagram.title_of(wire.to)}"
    (describe_path([wire], diagram), ends)
  })

  tab = open_tab("/")
  way = each("delete", "backspace", "button")
  for (label, name) in boxes + wires {
    tab.press_in(role(:button, label), "enter")
    if way == "button" { tab.press_in("Delete", "enter") } else { tab.press(way) }

    // Nothing is selected now, so this has nothing to tell.
    tab.press_in(css("#canvas"), "delete")
    expect tab.count(css(".toast")) == 1 and tab.has_text(css(".toast"), name)
    tab.press_in(css(".toast button"), "enter")
    tab.press_in("Undo", "enter")
  }
}

test "no message tells of a deletion that wasn't made" {
  tab = open_tab("/")
  if each(true, false) {
    for step in ["Add component", "Undo"] { tab.click(step) }
  } else {
    tab.click(panelry)
    save_work(tab, sample_with_parts(1), is_heard: false)
  }

  tab.press_in(css("#canvas"), "delete")
  expect tab.count(css(".toast"), showing: "Deleted") == 0 and tab.is_visible(panelry)
}

test "Delete removes a component with its wires, but not while typing, and Undo restores them" {
  tab = open_tab("/")
  tab.click(role(:button, "Imaging Core"))
  tab.press_in("Version", "delete")
  expect tab.count(css(".box")) == 12
  tab.press_in(role(:button, "Imaging Core"), "delete")
  expect tab.count(css(".box")) == 11 and tab.count(css(".wire")) == 6
  tab.press("ctrl+z")
  expect tab.count(css(".box")) == 12 and tab.count(css(".wire")) == 11
}

test "Delete doesn't reach a component that was selected before the policy was opened" {
  tab = open_tab("/")
  for step in [role(:button, "inkjson"), "Policy"] { tab.click(step) }
  tab.press("delete")
  expect tab.is_disabled("Undo")
}

test "a wire that Backspace deletes comes back with Undo's keys, and goes again with Redo's" {
  // Where a click leaves the focus is up to the browser.
  tab = open_in_chromium()
  tab.click("Panelry UI is linked into Field Desktop")
  for (key, wires) in [("backspace", 10), ("ctrl+z", 11), ("ctrl+shift+z", 10)] {
    tab.press(key)
    expect counts(tab) == (12, wires)
  }
}
