import test_tabs { css, open_tab }

with test_tabs

const approving_desktop: List<Text> = ["Review Field Desktop", "Choices", "Use these", "Approve"]

test "a product can be approved once it's clear, and the approval withdrawn" {
  tab = open_tab("/")
  for step in approving_desktop { tab.click(step) }
  tab.reload()
  tab.click("Review Field Desktop")
  expect tab.texts(css(".verdict h2")) == ["Approved"]
  tab.click("Withdraw")
  expect tab.texts(css(".verdict h2")) == ["Ready to approve"]
}

test "with every conflict cured, an unknown license still prevents approval" {
  tab = open_tab("/")
  for step in ["Choices", "Use these"] { tab.click(step) }
  expect tab.texts(css(".verdict p")) == ["1 unknown license, 0 conflicts"]
  expect tab.is_disabled("Approve")
}

test "a later pick blocks an approved product, and the page shows what changed" {
  tab = open_tab("/")
  for step in approving_desktop { tab.click(step) }
  tab.click("Atlas Tiles under Longreach")
  expect tab.texts(css(".verdict h2")) == ["Blocked"]
  tab.click("See what changed")
  expect tab.has_text(css("dialog"), "Under Longreach: Atlas Tiles is called over a network")
}
