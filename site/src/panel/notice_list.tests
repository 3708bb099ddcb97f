import test_tabs { css, open_tab }

with test_tabs

test "the notices list what ships, under the licenses that were picked" {
  tab = open_tab("/")
  for step in ["Review Field Desktop", "Choices", "Panelry UI under Hedgerow", "Notices"] {
    tab.click(step)
  }

  expect tab.is_visible("5 components ship")
  expect tab.texts(css(".notices h4"))
    == ["Field Desktop 5.3", "Imaging Core", "inkjson 1.8", "Panelry UI 6.0", "pixelmill 4.2"]
  expect tab.texts(css(".notices .badge"))
    == ["Our own code", "Our own code", "Breeze", "Hedgerow", "Commonwell"]
  tab.click("Review Trail Camera")
  expect tab.texts(css(".notices .danger")) == ["Unknown license"]
}

test "the notices that are copied, downloaded and in the report are the same" {
  tab = open_tab("/")
  for step in ["Notices", "Copy", "Download the notices", "Download the full report"] {
    tab.click(step)
  }

  [notices, report] = tab.downloads() else panic("two files were downloaded")
  expect notices.name == "Trail Camera notices.txt" and tab.copied() == notices.text()
  expect notices.text().contains("inkjson 1.8\n  © Ada Quill\n  License: Breeze\n")
  expect report.text().starts_with("Trail Camera: Blocked\n")
    and report.text().ends_with(notices.text())
}
