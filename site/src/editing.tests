import test_tabs { css, open_tab }

with test_tabs

test "a new component is ready to be named, and doesn't cover another" {
  tab = open_tab("/")
  tab.click("Add component")
  expect tab.is_focused("Name")
  tab.type("Name", "first")
  tab.click("Add product")
  tab.type("Name", "second")
  expect tab.texts(css(".products [aria-pressed=true]")) == ["second"]
  expect tab.attribute(css(".box", showing: "first"), "transform") == "translate(-92 -28)"
  expect tab.attribute(css(".box", showing: "second"), "transform") == "translate(548 -28)"
}
