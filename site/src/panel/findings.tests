import test_tabs { css, open_tab, role }
import ../page_helpers { banner, open_with }
import ../rules/diagram { Component, Point }
import ../rules/helpers { add_wired, lone_app, third_party }

with test_tabs

test "each product has its own problems and duties, with those in conflict first" {
  tab = open_tab("/")
  expect banner(tab).detail == "1 unknown license, 2 conflicts"
  expect tab.texts(css(".problems span")) == [
    "fastcrc.c has no license on record.",
    "“Publish source” is owed, but this product refuses it.",
    "“Publish source” and “Keep secret” can't both be met.",
  ]
  expect tab.texts(css(".duty h4"))
    == ["Publish source", "Keep secret", "Give credit", "Show badge"]

  tab.click("Review Field Desktop")
  expect banner(tab).detail == "0 unknown licenses, 1 conflict"
  expect tab.texts(css(".duty h4")) == ["Publish source", "Give credit", "Show badge"]
  expect tab.texts(css(".duty:first-of-type b")) == ["pixelmill", "Panelry UI", "Atlas Tiles"]
  expect tab.texts(css(".duty:first-of-type .hops")) == [
    "Linked → Imaging Core Linked → Field Desktop",
    "Linked → Field Desktop",
    "Network → Sync Service Network → Field Desktop",
  ]
}

test "picking a source lights its path, and picking it again puts that out" {
  tab = open_tab("/")
  tab.click(css(".duty .source", showing: "Anvil Compiler"))
  expect tab.texts(css(".wire.lit text")) == ["Linked", "Build only"]
  expect tab.texts(css(".box:not(.faded) .name"))
    == ["Trail Camera", "Imaging Core", "Anvil Compiler"]
  tab.click(css(".duty .source", showing: "Anvil Compiler"))
  expect tab.count(css(".lit")) == 0 and tab.count(css(".faded")) == 0
}

test "a duty that isn't owed shows how far it gets, and which wire stops it" {
  tab = open_tab("/")
  tab.click("Review Field Desktop")
  expect tab.texts(css(".stops .source")) == [
    "Give credit from Anvil Compiler Can't cross the Build only wire into Imaging Core",
    "Give credit from OtterDB Can't cross the Network wire into Field Desktop",
    "Publish source from OtterDB Can't cross the Network wire into Field Desktop",
    "Give credit from Atlas Tiles Can't cross the Network wire into Sync Service",
  ]
  tab.click(css(".stops .source", showing: "Publish source"))
  expect tab.attribute(css(".lit .label"), "aria-label") == "OtterDB is linked into Sync Service"
  expect tab.attribute(css(".barrier .label"), "aria-label")
    == "Sync Service is called over a network by Field Desktop"
}

test "each box that's marked In-house blocks its products until its licenses are removed" {
  tab = open_tab("/")
  forks: List<Text> = ["pixelmill", "Panelry UI", "Atlas Tiles"]
  for name in forks {
    for step in [role(:button, name), "In-house"] { tab.click(step) }
  }

  expect tab.texts(css(".box.product .caption")) == ["Blocked", "Blocked"]
  pixel = "pixelmill is marked In-house, but has “Commonwell”, “Hedgerow”, “Strongbox” on record."
  expect tab.texts(css(".problems span")) == ["fastcrc.c has no license on record.", pixel]
  expect banner(tab).detail == "1 unknown license, 0 conflicts, 1 box of ours with a license"

  tab.click("Review Field Desktop")
  expect tab.texts(css(".problems span")) == [
    pixel,
    "Panelry UI is marked In-house, but has “Commonwell”, “Hedgerow” on record.",
    "Atlas Tiles is marked In-house, but has “Longreach”, “Strongbox” on record.",
  ]
  expect banner(tab).detail == "0 unknown licenses, 0 conflicts, 3 boxes of ours with licenses"
  expect tab.texts(css(".box.culprit .name")) == forks

  for name in forks {
    tab.click("Fix {name}")
    expect tab.value("Name") == name and tab.is_focused("Licenses")
    for _ in 0..tab.count(css(".chip")) {
      expect tab.is_disabled("Approve")
      tab.click(css(".chip:first-child .chip-remove"))
    }
  }

  expect banner(tab).status == "Ready to approve"
  expect tab.texts(css(".duty h4")) == ["Give credit", "Show badge"]
}

test "an unknown license blocks whichever way its box is marked, and stays on record" {
  var work = lone_app()
  add_wired(edit work, third_party("fork", license: "Odd"), :copied, "App")
  tab = open_with(work)
  for step in [role(:button, "fork"), "In-house"] { tab.click(step) }
  expect banner(tab).status == "Blocked"
  expect tab.texts(css(".problems span")) == ["fork is marked In-house, but has “Odd” on record."]
  expect tab.texts(css(".chip")) == ["Odd (not in the policy) ×"]
  tab.click("Third party")
  expect tab.texts(css(".problems span")) == ["fork is under Odd, which isn't in the policy."]
}

test "a product with a license blocks itself, and an approved one while it's wired to that" {
  var work = lone_app()
  _ = work.diagram.add(Component { ..third_party("Kit"), center: Point { x: -320.0, y: 0.0 } })
  tab = open_with(work)
  for step in ["Approve", role(:button, "Kit"), "Product", "Review Kit"] { tab.click(step) }
  (statuses, problem) =
    (css(".box.product .caption"), "Kit is marked Product, but has “Breeze” on record.")
  expect tab.texts(statuses) == ["Approved", "Blocked"]
  expect tab.texts(css(".problems span")) == [problem]
  expect tab.texts(css(".chip")) == ["Breeze ×"] and tab.is_visible("Refuses")

  for step in ["Wire into…", role(:menuitem, "App"), "Review App"] { tab.click(step) }
  expect tab.texts(statuses) == ["Blocked", "Blocked"]
  expect tab.texts(css(".problems span")) == [problem]
  tab.click("Delete")
  expect tab.texts(statuses) == ["Approved", "Blocked"]
}

test "boxes with the same name and version are one problem, for as long as two of them ship" {
  var work = lone_app()
  add_wired(edit work, third_party("inkjson", version: "1.8"), :copied, "App")
  add_wired(edit work, third_party("InkJSON", version: "1.8"), :linked, "App")
  add_wired(edit work, third_party("inkjson", version: "1.8"), :linked, "App")
  tab = open_with(work)
  expect banner(tab).status == "Blocked"
  expect banner(tab).detail == "0 unknown licenses, 0 conflicts, 1 repeated component"
  expect tab.texts(css(".problems span")) == ["inkjson 1.8 ships as 3 separate boxes."]
  expect tab.texts(css(".box.culprit .name")) == ["inkjson", "InkJSON", "inkjson"]

  tab.click(role(:button, "InkJSON"))
  tab.type("Version", "1.9")
  expect tab.texts(css(".problems span")) == ["inkjson 1.8 ships as 2 separate boxes."]
  expect tab.texts(css(".box.culprit .name")) == ["inkjson", "inkjson"]

  for step in [
    "inkjson is linked into App",
    css(".kinds button", showing: "Build only"),
    "Notices",
  ] {
    tab.click(step)
  }

  expect banner(tab).status == "Ready to approve" and tab.count(css(".box")) == 4
  expect tab.texts(css(".notices h4")) == ["App", "inkjson 1.8", "InkJSON 1.9"]
}

test "an odd space doesn't get a component past the check for twins" {
  set_time_limit(120s)
  tab = open_tab("/")
  for step in ["Review Field Desktop", css(".problems button")] { tab.click(step) }
  tab.type("Reason", "Side letter 27")
  for step in [css("dialog .primary"), "Add component"] { tab.click(step) }
  tab.type("Licenses", "Breeze")
  tab.press("enter")
  for step in ["Wire into…", role(:menuitem, "Field Desktop")] { tab.click(step) }
  tab.press_in(role(:button, "Unnamed"), "enter")
  for (name, version, is_twin) in [
    ("inkjson\u{A0}", "1.8", true),
    ("Panelry  UI", "6.0", true),
    ("Panelry\u{202F}UI", "6.0", true),
    ("PanelryUI", "6.0", false),
  ] {
    tab.type("Name", name)
    tab.type("Version", version)
    expect tab.is_visible(css(".inspector .warning")) == is_twin
    expect banner(tab).status == if is_twin { "Blocked" } else { "Ready to approve" }
    expect banner(tab).detail.contains("0 conflicts, 1 repeated component") == is_twin
  }
}
