// Follows README.md's two examples, with the notices and the file that it gives.
import test_tabs { css, open_tab }
import ./page_helpers { banner, last_download, preview_file }

with test_tabs

const readme: [u8] = embed "../../README.md"

fn block_of(language: Str) -> Text {
  text = readme.utf8_lossy()
  rest = text.cut_text("```{language}\n").1 else panic("README.md has such a block")
  rest.cut_text("```").0
}

test "README.md's steps take the sample to an approval and its notices, and then import Kiosk" {
  tab = open_tab("/")
  tab.click("Review Field Desktop")
  expect banner(tab).status == "Blocked"
  expect tab.texts(css(".problems span"))
    == ["“Publish source” is owed, but this product refuses it."]
  tab.click(css(".duty .source", showing: "Atlas Tiles under Longreach"))
  expect tab.count(css(".wire.lit")) == 2

  tab.click("Choices")
  expect tab.count(css(".choice")) == 3 and tab.count(css(".plan li")) == 3
  tab.click("Use these")
  expect banner(tab).status == "Ready to approve"
  for step in ["Approve", "Notices", "Download the notices"] { tab.click(step) }
  expect banner(tab).status == "Approved"
  expect last_download(tab) == block_of("text")

  preview_file(tab, block_of("json"))
  expect tab.texts(css("dialog h3")) == ["Added (3)", "Wires added (2)"]
  tab.click("Import")
  expect banner(tab).headline() == "Kiosk: Ready to approve"
  expect tab.texts(css(".notices h4")) == ["Kiosk 1", "forms 2.1", "glyph 3.0"]
  tab.click("Duties")
  expect tab.texts(css(".duty h4")) == ["Give credit", "Mark changes", "Allow relinking"]
}
