import test_tabs { css, open_tab, role }

with test_tabs

test "the diagram shows what ships in the product, and where its problems come from" {
  tab = open_tab("/")
  expect tab.texts(css(".box.ships .name"))
    == ["Trail Camera", "Imaging Core", "LensKit SDK", "fastcrc.c", "inkjson", "pixelmill"]
  expect tab.texts(css(".box.culprit .caption"))
    == ["Strongbox", "Unknown license", "Commonwell · 1 of 3"]
  expect tab.count(css(".wire")) == 11 and tab.count(css(".wire.troubled")) == 3
}

test "a wire runs from the edge of its source to the edge of its user" {
  tab = open_tab("/")
  expect tab.texts(css(".wire.kind-build text")) == ["Build only"]
  expect tab.attribute(css(".wire.kind-build .stroke"), "d")
    == "M92 240C155.5 240 155.5 174 219 174"
}

test "Tidy stacks the products in one column" {
  tab = open_tab("/")
  tab.click("Tidy")
  expect tab.attribute(css(".box", showing: "Trail Camera"), "transform") == "translate(-92 -68)"
  expect tab.attribute(css(".box", showing: "Field Desktop"), "transform") == "translate(-92 12)"
}

test "a box can be moved and wired with the keys alone" {
  tab = open_tab("/")
  otter = role(:button, "OtterDB")
  for key in ["right", "right", "up", "enter"] { tab.press_in(otter, key) }
  expect tab.attribute(otter, "transform") == "translate(-76 284)"
  tab.press_in("Wire into…", "enter")
  tab.press_in(role(:menuitem, "Trail Camera"), "enter")
  expect tab.texts(css(".box.ships .name")).has("OtterDB")
}

test "a box that zooming has put out of view can be reached with the keys alone" {
  tab = open_tab("/")
  (canvas, atlas) = (css("#canvas"), role(:button, "Atlas Tiles"))
  for _ in 0..2 { tab.press_in("Zoom in", "enter") }
  expect not tab.bounding_box(atlas).overlaps(tab.bounding_box(canvas))
  for _ in 0..10 {
    for key in ["left", "down"] { tab.press_in(canvas, key) }
  }

  expect tab.bounding_box(atlas).overlaps(tab.bounding_box(canvas)) and tab.is_disabled("Undo")

  // An arrow that moves a box doesn't move the view too.
  area = tab.attribute(canvas, "viewBox")
  tab.press_in(atlas, "left")
  expect tab.attribute(canvas, "viewBox") == area
}
