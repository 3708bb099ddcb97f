import test_tabs { css, open_tab }

with test_tabs

test "Help has five steps and the keys, and changes nothing" {
  tab = open_tab("/")
  tab.click("Help")
  expect tab.texts(css("dialog h2")) == ["How it works"] and tab.count(css("dialog ol > li")) == 5
  expect tab.texts(css("dialog dt")) == [
    "Undo",
    "Redo",
    "Cancel a drag, and select nothing",
    "In the diagram, delete what's selected",
    "The same, on a Mac",
  ]
  expect tab.texts(css("dialog dd")) == ["Ctrl Z", "Ctrl Shift Z", "Esc", "Delete", "Backspace"]
  tab.click("Close")
  expect tab.count(css("dialog")) == 0 and tab.is_disabled("Undo")
}
