import test_tabs { css, open_tab, role }

with test_tabs

test "a new component is ready to be named, and doesn't cover another" {
  tab = open_tab("/")
  tab.click("Add component")
  expect tab.is_focused("Name")
  tab.type("Name", "first")
  tab.click("Add product")
  tab.type("Name", "second")
  expect tab.texts(css(".products [aria-pressed=true]")) == ["second"]
  expect tab.attribute(css(".box", showing: "first"), "transform") == "translate(-92 -28)"
  expect tab.attribute(css(".box", showing: "second"), "transform") == "translate(548 -28)"
}

test "typing in one field is undone in one step" {
  tab = open_tab("/")
  tab.click(role(:button, "inkjson"))
  for name in ["i", "in", "ink"] { tab.type("Name", name) }
  tab.type("Version", "2")
  tab.click("Undo")
  expect tab.value("Name") == "ink" and tab.value("Version") == "1.8"
  tab.click("Undo")
  expect tab.value("Name") == "inkjson" and tab.is_disabled("Undo")
  tab.click("Redo")
  expect tab.value("Name") == "ink"
}

test "Delete removes a component with its wires, but not while typing, and Undo restores them" {
  tab = open_tab("/")
  tab.click(role(:button, "Imaging Core"))
  tab.press_in("Version", "delete")
  expect tab.count(css(".box")) == 12
  tab.press_in(role(:button, "Imaging Core"), "delete")
  expect tab.count(css(".box")) == 11 and tab.count(css(".wire")) == 6
  tab.press("ctrl+z")
  expect tab.count(css(".box")) == 12 and tab.count(css(".wire")) == 11
}

test "two tabs keep each other's edits, and neither can undo the other's" {
  (first, second) = (open_tab("/"), open_tab("/"))
  first.click(role(:button, "inkjson"))
  second.click(role(:button, "inkjson"))
  first.type("Version", "2")
  second.type("Copyright", "Someone")
  expect first.value("Copyright") == "Someone" and second.value("Version") == "2"
  expect first.is_disabled("Undo")
  second.click("Delete")
  expect not first.is_visible("Copyright")
}

test "saving a license's wording doesn't drop a duty that another tab has given it" {
  (first, second) = (open_tab("/"), open_tab("/"))
  for step in ["Policy", "Edit Breeze"] { first.click(step) }
  first.type("Wording for the notices", "Ask first.")
  for step in ["Policy", "Edit Breeze", role(:checkbox, "Publish source"), "Save"] {
    second.click(step)
  }

  first.click("Save")
  expect second.is_visible("Breeze: Publish source crosses Linked")
}
