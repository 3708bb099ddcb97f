import test_tabs { css, open_tab, role }
import ../page_helpers { banner }

with test_tabs

test "each alternative says what it brings, and picking it does that" {
  tab = open_tab("/")
  tab.click("Choices")
  expect tab.texts(css(".choice small"))
    == ["Give credit, Publish source", "Give credit, Mark changes, Allow relinking", "Keep secret"]
  expect tab.texts(css(".choice .badge")) == ["3 problems", "2 problems", "1 problem"]
  tab.click("pixelmill under Hedgerow")
  expect banner(tab).detail == "1 unknown license, 1 conflict"
}

test "a pick belongs to one product, and outlasts a reload" {
  tab = open_tab("/")
  tab.click("Choices")
  tab.click("pixelmill under Strongbox")
  tab.reload()
  tab.click("Choices")
  expect tab.is_checked("pixelmill under Strongbox")
  tab.click("Review Field Desktop")
  expect tab.is_checked("pixelmill under Commonwell")
}

test "the suggested combination cures what no single pick can" {
  tab = open_tab("/")
  tab.click("Review Field Desktop")
  tab.click("Choices")
  expect not tab.texts(css(".choice .badge")).has("No problems")
  expect tab.texts(css(".plan .badge")) == ["No problems"]
  expect tab.texts(css(".plan li")) == [
    "Take pixelmill under Hedgerow",
    "Take Panelry UI under Hedgerow",
    "Take Atlas Tiles under Strongbox",
  ]
  expect tab.is_visible("Then it owes: Give credit, Mark changes, Allow relinking, Show badge")
  tab.click("Use these")
  expect banner(tab).status == "Ready to approve" and tab.count(css(".plan")) == 0
}

test "an offer that the policy doesn't know is neither suggested nor open to pick" {
  tab = open_tab("/")
  for step in [css(".box", showing: "pixelmill"), "Choices"] { tab.click(step) }
  tab.type("Licenses", "Homemade")
  tab.press("enter")
  expect tab.is_disabled("pixelmill under Homemade")
  expect tab.texts(css(".plan li")) == ["Take pixelmill under Strongbox"]
}

test "a box of ours with a license counts in every alternative and plan, and offers no choice" {
  tab = open_tab("/")
  for step in [role(:button, "pixelmill"), "In-house", "Review Field Desktop", "Choices"] {
    tab.click(step)
  }

  expect tab.texts(css(".choice h4")) == ["Panelry UI", "Atlas Tiles"]
  expect tab.texts(css(".choice .badge"))
    == ["2 problems", "2 problems", "2 problems", "2 problems"]
  expect tab.texts(css(".plan .badge")) == ["1 problem"]
}
