import test_tabs { css, open_tab, role }
import ../page_helpers { banner }

with test_tabs

test "a new duty clashes once a license brings it to the product" {
  tab = open_tab("/")
  for step in ["Policy", "Add duty"] { tab.click(step) }
  tab.type("Name", "show BADGE")
  expect tab.is_disabled("Save")
  tab.type("Name", "Hide logos")
  for step in [role(:checkbox, "Show badge"), "Save"] { tab.click(step) }
  expect tab.texts(css(".duties td:nth-child(3)"))
    == ["", "", "", "Keep secret", "Publish source", "Hide logos", "Show badge"]

  clash = "“Show badge” and “Hide logos” can't both be met."
  expect not tab.is_visible(clash)
  for step in ["Edit Strongbox", role(:checkbox, "Hide logos"), "Save"] { tab.click(step) }
  expect tab.is_visible(clash)
}

test "a duty can be reworded, and a clash lifted from either side" {
  tab = open_tab("/")
  for step in ["Policy", "Edit Keep secret", role(:checkbox, "Publish source")] { tab.click(step) }
  tab.type("What to do", "Tell nobody.")
  tab.click("Save")
  expect banner(tab).detail == "1 unknown license, 1 conflict"
  expect tab.has_text(css(".duty", showing: "Keep secret"), "Tell nobody.")
}

test "deleting a duty takes its conflicts with it" {
  tab = open_tab("/")
  for step in ["Policy", "Delete Publish source", "Delete"] { tab.click(step) }
  expect banner(tab).detail == "1 unknown license, 0 conflicts"
  expect not tab.screen().contains("Publish source")
}
