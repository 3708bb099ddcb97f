import test_tabs { BrowserTab, css, open_tab, role }

with test_tabs

fn open_canvas() -> BrowserTab {
  tab = open_tab("/")
  tab.resize(1360, 820)
  tab
}

fn outlet(name: Str) -> Text { css(".box[aria-label='{name}'] + .outlet") }

fn place_of(tab: BrowserTab, name: Str) -> Text? { tab.attribute(role(:button, name), "transform") }

fn begin_drag(tab: BrowserTab, from: Str, to: Str) {
  tab.point_at(from, 15.0, 15.0)
  tab.pointer_down()
  tab.point_at(to, 15.0, 15.0)
}

test "a wire that's dragged to a product brings its duties there" {
  tab = open_canvas()
  tab.drag(outlet("OtterDB"), role(:button, "Trail Camera"))
  expect tab.texts(css(".inspector h2")) == ["OtterDB is linked into Trail Camera"]
  expect tab.texts(css(".duty:first-of-type b")) == ["pixelmill", "OtterDB"]
}

test "a wire that's drawn again, or dropped on its source or on nothing, changes nothing" {
  tab = open_canvas()
  for end in [role(:button, "Imaging Core"), role(:button, "inkjson"), css("h1")] {
    tab.drag(outlet("inkjson"), end)
  }

  expect tab.is_disabled("Undo") and tab.count(css(".loose")) == 0
}

test "a box follows the pointer at any zoom, and its move is one step" {
  tab = open_canvas()
  tab.click("Zoom out")
  before = place_of(tab, "inkjson")
  begin_drag(tab, role(:button, "inkjson"), role(:button, "Panelry UI"))
  tab.pointer_up()
  expect place_of(tab, "inkjson") == place_of(tab, "Panelry UI")
  tab.click("Undo")
  expect place_of(tab, "inkjson") == before and tab.is_disabled("Undo")
}

test "Escape puts back a box that's being moved" {
  tab = open_canvas()
  before = place_of(tab, "inkjson")
  begin_drag(tab, role(:button, "inkjson"), role(:button, "Panelry UI"))
  expect place_of(tab, "inkjson") != before
  tab.press("escape")
  tab.pointer_up()
  expect place_of(tab, "inkjson") == before
}

test "a wire whose source is deleted while it's being drawn comes to nothing" {
  tab = open_canvas()
  tab.click(role(:button, "inkjson"))
  begin_drag(tab, outlet("inkjson"), role(:button, "Panelry UI"))
  expect tab.count(css(".loose")) == 1
  tab.press("delete")
  tab.pointer_up()
  expect tab.count(css(".wire")) == 10
}

test "dragging the background pans, and only a click on it clears the selection" {
  tab = open_canvas()
  tab.click("inkjson is copied into Imaging Core")
  before = tab.bounding_box(role(:button, "inkjson"))
  tab.point_at(css(".canvas"), 20.0, 20.0)
  tab.pointer_down()
  tab.point_at(css(".canvas"), 70.0, 20.0)
  tab.pointer_up()
  expect (tab.bounding_box(role(:button, "inkjson")).x - before.x).round() == 50.0
  expect tab.is_visible("Reverse")
  tab.pointer_down()
  tab.pointer_up()
  expect not tab.is_visible("Reverse")
}

test "a touch that the browser takes over leaves the box where it was" {
  tab = open_canvas()
  before = place_of(tab, "inkjson")
  tab.finger_down(role(:button, "inkjson"), 15.0, 15.0)
  tab.finger_move(role(:button, "Panelry UI"), 15.0, 15.0)
  expect place_of(tab, "inkjson") != before
  tab.cancel_touch()
  expect place_of(tab, "inkjson") == before and tab.is_disabled("Undo")
}
