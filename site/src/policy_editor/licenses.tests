import test_tabs { css, open_tab, role }
import ../page_helpers { banner }

with test_tabs

test "the grid shows the policy, and a tick changes the review at once" {
  tab = open_tab("/")
  tab.click("Policy")
  ticks = ["Copied in", "Linked", "Network", "Build only"].map(
    kind => tab.is_checked("Hallmark: Show badge crosses {kind}")
  )
  expect ticks == [true, true, false, true]
  expect tab.texts(css(".license small"))
    == ["1 component", "2 components", "3 components", "1 component", "3 components", "1 component"]
  tab.click("Commonwell: Publish source crosses Linked")
  expect tab.texts(css(".duty h4")) == ["Give credit", "Keep secret", "Show badge"]
}

test "a component whose duties cross nothing is still in the notices" {
  tab = open_tab("/")
  for step in ["Policy", "Breeze: Give credit crosses Copied in", "Notices"] { tab.click(step) }
  expect tab.texts(css(".notices h4")).has("inkjson 1.8")
}

test "deleting a license makes its users unknown, and adding it back makes them known" {
  tab = open_tab("/")
  for step in ["Policy", "Delete Breeze", "Delete"] { tab.click(step) }
  expect tab.is_visible("inkjson is under Breeze, which isn't in the policy.")
  tab.click("Add license")
  tab.type("Name", "Breeze")
  for step in [role(:checkbox, "Mark changes"), "Save"] { tab.click(step) }
  expect banner(tab).detail == "1 unknown license, 2 conflicts"
  expect tab.has_text(css(".duty", showing: "Mark changes"), "inkjson under Breeze")
}

test "a license can be renamed, but not to nothing or to another's name" {
  tab = open_tab("/")
  for step in ["Policy", "Edit Breeze"] { tab.click(step) }
  for name in [" ", " hedgerow"] {
    tab.type("Name", name)
    expect tab.is_disabled("Save")
  }

  tab.type("Name", "Zephyr")
  tab.click("Save")
  expect tab.is_visible("inkjson under Zephyr")
}

test "a license that's left half written is forgotten" {
  tab = open_tab("/")
  for step in ["Policy", "Edit Breeze"] { tab.click(step) }
  tab.type("Name", "Zeph")
  for step in ["Cancel", "Edit Breeze"] { tab.click(step) }
  expect tab.value("Name") == "Breeze"
}

test "a new license's duties travel from a component that had it in other capitals" {
  tab = open_tab("/")
  for step in [
    "Review Field Desktop",
    "Choices",
    "Use these",
    role(:button, "Sync Service"),
    "Third party",
  ] {
    tab.click(step)
  }

  tab.type("Licenses", "farshare")
  tab.press("enter")
  for step in ["Policy", "Add license", role(:checkbox, "Publish source")] { tab.click(step) }
  tab.type("Name", "Farshare")
  for step in ["Save", "Farshare: Publish source crosses Network"] { tab.click(step) }
  expect banner(tab).status == "Blocked"
}

test "a license is known however it's spelled, whether it's offered or in the policy first" {
  tab = open_tab("/")
  offered = each("Éclair", "éclair", "E\u{301}CLAIR")
  button = each("Add license", "Edit Longreach")
  for is_offering in each([true, false], [false, true]) {
    if is_offering {
      tab.click("Fix fastcrc.c")
      tab.type("Licenses", offered)
      tab.press("enter")
    } else {
      for step in ["Policy", button] { tab.click(step) }
      tab.type("Name", "Éclair")
      tab.click("Save")
    }
  }

  tab.click("Diagram")
  expect tab.texts(css(".box[aria-label='fastcrc.c'] .caption")) == ["Éclair"]
}
