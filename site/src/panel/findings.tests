import test_tabs { css, open_tab }

with test_tabs

test "each product has its own problems and duties, with those in conflict first" {
  tab = open_tab("/")
  expect tab.texts(css(".verdict p")) == ["1 unknown license, 2 conflicts"]
  expect tab.texts(css(".problems span")) == [
    "fastcrc.c has no license on record.",
    "“Publish source” is owed, but this product refuses it.",
    "“Publish source” and “Keep secret” can't both be met.",
  ]
  expect tab.texts(css(".duty h4"))
    == ["Publish source", "Keep secret", "Give credit", "Show badge"]

  tab.click("Review Field Desktop")
  expect tab.texts(css(".verdict p")) == ["0 unknown licenses, 1 conflict"]
  expect tab.texts(css(".duty h4")) == ["Publish source", "Give credit", "Show badge"]
  expect tab.texts(css(".duty:first-of-type b")) == ["pixelmill", "Panelry UI", "Atlas Tiles"]
  expect tab.texts(css(".duty:first-of-type .hops")) == [
    "Linked → Imaging Core Linked → Field Desktop",
    "Linked → Field Desktop",
    "Network → Sync Service Network → Field Desktop",
  ]
}

test "picking a source lights its path, and picking it again puts that out" {
  tab = open_tab("/")
  tab.click(css(".duty .source", showing: "Anvil Compiler"))
  expect tab.texts(css(".wire.lit text")) == ["Linked", "Build only"]
  expect tab.texts(css(".box:not(.faded) .name"))
    == ["Trail Camera", "Imaging Core", "Anvil Compiler"]
  tab.click(css(".duty .source", showing: "Anvil Compiler"))
  expect tab.count(css(".lit")) == 0 and tab.count(css(".faded")) == 0
}

test "a duty that isn't owed shows how far it gets, and which wire stops it" {
  tab = open_tab("/")
  tab.click("Review Field Desktop")
  expect tab.texts(css(".stops .source")) == [
    "Give credit from Anvil Compiler Can't cross the Build only wire into Imaging Core",
    "Give credit from OtterDB Can't cross the Network wire into Field Desktop",
    "Publish source from OtterDB Can't cross the Network wire into Field Desktop",
    "Give credit from Atlas Tiles Can't cross the Network wire into Sync Service",
  ]
  tab.click(css(".stops .source", showing: "Publish source"))
  expect tab.attribute(css(".lit .label"), "aria-label") == "OtterDB is linked into Sync Service"
  expect tab.attribute(css(".barrier .label"), "aria-label")
    == "Sync Service is called over a network by Field Desktop"
}
