// Steps and questions that the page's tests share. Those for the rules are in rules/helpers.tests.
import json
import test_tabs { BrowserTab, css, open_tab }
import ./rules/workspace { Workspace }

// The page starts with the sample, and then takes `work` as it would from another tab.
pub fn open_with(work: Workspace) -> BrowserTab {
  tab = open_tab("/")
  save_work(tab, work)
  tab
}

// The simulated browser has no layout, so asking for a size moves the whole test to Chromium.
pub fn open_in_chromium() -> BrowserTab {
  tab = open_tab("/")
  _ = tab.bounding_box(css("#canvas"))
  tab
}

// These aren't taken from store.stet, so the tests fail if it stops looking where work was saved.
const area = test_tabs.TabStorageArea.unsent
const slot_key = "workspace"

pub fn saved_text(tab: BrowserTab) -> Text? { tab.stored(area, slot_key) }

pub fn saved_work(tab: BrowserTab) -> Workspace {
  json.decode<Workspace>(saved_text(tab) else panic("nothing is saved"))
}

// This includes whatever the page has set aside.
pub fn all_stored_texts(tab: BrowserTab) -> List<Text> {
  tab.stored_keys(area).filter_map(key => tab.stored(area, key))
}

// Saves as another tab would. Unless it `is_heard`, this tab hasn't been told of that yet.
pub fn save_text(tab: BrowserTab, text: Str, is_heard: Bool = true) {
  tab.store(area, slot_key, text, is_heard: is_heard)
}

pub fn save_work(tab: BrowserTab, work: Workspace, is_heard: Bool = true) {
  save_text(tab, json.encode(work), is_heard: is_heard)
}
