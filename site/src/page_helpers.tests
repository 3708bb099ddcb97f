// Steps and questions that the page's tests share. Those for the rules are in rules/helpers.tests.
import json
import test_tabs { BrowserTab, css, open_tab }
import ./rules/workspace { Workspace }

// The page starts with the sample, and then takes `work` as it would from another tab.
pub fn open_with(work: Workspace) -> BrowserTab {
  tab = open_tab("/")
  save_work(tab, work)
  tab
}

// The simulated browser has no layout, so asking for a size moves the whole test to Chromium.
pub fn open_in_chromium() -> BrowserTab {
  tab = open_tab("/")
  _ = tab.bounding_box(css("#canvas"))
  tab
}

// These aren't taken from store.stet, so the tests fail if it stops looking where work was saved.
const area = test_tabs.TabStorageArea.unsent
const slot_key = "workspace"

pub fn saved_text(tab: BrowserTab) -> Text? { tab.stored(area, slot_key) }

pub fn saved_work(tab: BrowserTab) -> Workspace {
  json.decode<Workspace>(saved_text(tab) else panic("nothing is saved"))
}

// This includes whatever the page has set aside.
pub fn all_stored_texts(tab: BrowserTab) -> List<Text> {
  tab.stored_keys(area).filter_map(key => tab.stored(area, key))
}

// Saves as another tab would. Unless it `is_heard`, this tab hasn't been told of that yet.
pub fn save_text(tab: BrowserTab, text: Str, is_heard: Bool = true) {
  tab.store(area, slot_key, text, is_heard: is_heard)
}

pub fn save_work(tab: BrowserTab, work: Workspace, is_heard: Bool = true) {
  save_text(tab, json.encode(work), is_heard: is_heard)
}

// What the banner says of the product under review. `detail` counts its problems, or dates its
// approval.
pub data Banner { product: Text, status: Text, detail: Text }

pub fn banner(tab: BrowserTab) -> Banner {
  [product, status, detail] =
    tab.texts(css(".verdict :is(.name, h2, p)")) else panic("there's one banner")
  expect tab.texts(css(".products [aria-pressed=true]")) == [product]
  Banner { product, status, detail }
}

pub fn Banner.headline(self) -> Text { "{@product}: {@status}" }

// Gives a file to whichever dialog is open.
pub fn drop_file(tab: BrowserTab, contents: [u8]) {
  tab.add_file("dropped.json", "application/json", contents)
  tab.drop_files(css(".drop-zone"), ["dropped.json"])
}

pub fn open_file(tab: BrowserTab, contents: [u8]) {
  for step in ["File", "Open a file…"] { tab.click(step) }
  drop_file(tab, contents)
}

pub fn save_to_file(tab: BrowserTab) -> Text {
  for step in ["File", "Save to a file"] { tab.click(step) }
  last_download(tab)
}

pub fn last_download(tab: BrowserTab) -> Text {
  tab.downloads().last()?.text() else panic("nothing was downloaded")
}

// Saves the work to a file, and returns a tab of another browser that has opened it.
pub fn hand_to_colleague(tab: BrowserTab) -> BrowserTab {
  file = save_to_file(tab)
  colleague = open_tab("/", browser: "colleague")
  open_file(colleague, file)
  colleague
}

pub fn preview_file(tab: BrowserTab, bill: [u8]) {
  for step in ["File", "Import a bill of materials…"] { tab.click(step) }
  drop_file(tab, bill)
}

pub fn import_file(tab: BrowserTab, bill: [u8]) {
  preview_file(tab, bill)
  tab.click("Import")
}

// Looking for a control by its label is slow among thousands of boxes, and a selector isn't.
pub fn labeled(label: Str) -> Text { css("[aria-label='{label}']") }

pub fn find_box(tab: BrowserTab, name: Str, position: Int = 1) {
  tab.type(css(".find"), "")
  tab.paste(css(".find"), name)
  tab.click(css(".found [role=option]:nth-child({position})"))
}
