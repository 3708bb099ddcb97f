import test_tabs { css, open_tab }
import ../page_helpers { open_with }
import ../rules/helpers { sample_with_parts }

with test_tabs

test "the notices list what ships, under the licenses that were picked" {
  tab = open_tab("/")
  for step in ["Review Field Desktop", "Choices", "Panelry UI under Hedgerow", "Notices"] {
    tab.click(step)
  }

  expect tab.is_visible("5 components ship")
  expect tab.texts(css(".notices h4"))
    == ["Field Desktop 5.3", "Imaging Core", "inkjson 1.8", "Panelry UI 6.0", "pixelmill 4.2"]
  expect tab.texts(css(".notices .badge"))
    == ["Our own code", "Our own code", "Breeze", "Hedgerow", "Commonwell"]
  tab.click("Review Trail Camera")
  expect tab.texts(css(".notices .danger")) == ["Unknown license"]
}

test "the notices that are copied, downloaded and in the report are the same" {
  tab = open_tab("/")
  for step in ["Notices", "Copy", "Download the notices", "Download the full report"] {
    tab.click(step)
  }

  [notices, report] = tab.downloads() else panic("two files were downloaded")
  expect notices.name == "Trail Camera notices.txt" and tab.copied() == notices.text()
  expect notices.text().contains("inkjson 1.8\n  © Ada Quill\n  License: Breeze\n")
  expect report.text().starts_with("Trail Camera: Blocked\n")
    and report.text().ends_with(notices.text())
}

test "each of 200 parts is once in the list, the copy and both files, with its own copyright" {
  set_time_limit(120s)
  tab = open_with(sample_with_parts(200))
  for step in ["Notices", "Copy", "Download the notices", "Download the full report"] {
    tab.click(step)
  }

  listed = tab.texts(css(".notices li"))
  [notices, report] =
    tab.downloads().map(file => file.text()) else panic("two files were downloaded")
  expect tab.copied() == notices and report.ends_with(notices)
  entries = notices.split_text("\n\n").list()
  expect listed.size == 206 and entries.size == 1 + 206

  wording = "Use this as you like, as long as its authors are named."
  for number in 100..300 {
    expect listed.has("part {number} Breeze © Maker {number} {wording}")
    expect entries.has("part {number}\n  © Maker {number}\n  License: Breeze\n  {wording}")
  }
}
