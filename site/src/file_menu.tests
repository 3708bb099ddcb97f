import json
import test_tabs { BrowserTab, css, open_tab, role }
import ./page_helpers { all_stored_texts, banner, open_file, save_text, save_to_file, saved_text }
import ./rules/helpers { id_of }
import ./rules/workspace { Workspace }

with test_tabs

fn file_with_desktop_approved() -> Text {
  tab = open_tab("/", browser: "colleague")
  for step in ["Review Field Desktop", "Choices", "Use these", "Approve"] { tab.click(step) }
  save_to_file(tab)
}

test "a saved file carries the picks and the approval to another browser" {
  tab = open_tab("/")
  open_file(tab, file_with_desktop_approved())
  expect tab.texts(css(".box.product .caption")) == ["Blocked", "Approved"]
}

// The page's first version saved this, with both products approved. App ships inkjson 1.8 twice,
// and Tool ships one of those boxes.
const first_version: [u8] = embed "first_version.json"

test "the first version's approvals stand, unless a component ships twice" {
  tab = open_tab("/")
  if each(true, false) {
    open_file(tab, first_version)
  } else {
    save_text(tab, first_version.utf8_lossy())
  }

  tab.reload()
  expect tab.texts(css(".box.product .caption")) == ["Blocked", "Approved"]
  tab.click("Review Tool")
  expect banner(tab).detail == "On Jan 4, 2027"
}

test "an approval in a file counts for nothing if a shipped license there is unknown" {
  tab = open_tab("/")
  open_file(tab, file_with_desktop_approved().replace(`"Breeze":`, `"Gale":`))
  expect tab.is_visible("Unknown: Breeze")
  expect tab.texts(css(".box.product .caption")) == ["Blocked", "Blocked"]
}

test "a file of something else is refused" {
  tab = open_tab("/")
  open_file(tab, `{"name": "left-pad"}`)
  expect tab.has_text(css("dialog"), "isn't a saved workspace") and tab.count(css(".box")) == 12
}

test "a file with a misspelled field is refused, and isn't opened without it" {
  tab = open_tab("/")
  open_file(tab, json.encode(sample()).replace(`"refused"`, `"refuses"`))
  expect tab.texts(css(".box.product .caption")) == ["Blocked", "Blocked"]
  expect tab.has_text(css("dialog"), "refuses")
}

test "a file of either version is refused if an approval has a field that the page doesn't know" {
  tab = open_tab("/")
  file = if each(true, false) { first_version.utf8_lossy() } else { file_with_desktop_approved() }
  open_file(tab, file.replace(`"at":`, `"until": 5, "at":`))
  for words in ["decisions.approval", "isn't allowed here"] {
    expect tab.has_text(css("dialog"), words)
  }
}

test "an empty diagram keeps the policy, and can be undone" {
  tab = open_tab("/")
  tick = "Breeze: Give credit crosses Network"
  for step in ["Policy", tick, "File", "Start an empty diagram", "Replace"] { tab.click(step) }
  expect tab.count(css(".box")) == 0
  tab.click("Policy")
  expect tab.is_checked(tick)
  for step in ["Diagram", "Undo"] { tab.click(step) }
  expect tab.count(css(".box")) == 12
}

test "one wrong click in the File menu doesn't cost the reviewer's work" {
  tab = open_tab("/")
  for step in ["Add component", "File", each("Start an empty diagram", "Restore the sample")] {
    tab.click(step)
  }

  tab.press("escape")
  tab.reload()
  expect tab.count(css(".box")) == 13
}

const rescue = "Save the unreadable work"

// Returns the files that the menu's item downloads, or none if the menu doesn't have it.
fn rescued(tab: BrowserTab) -> List<Text>? {
  earlier = tab.downloads().size
  tab.click("File")
  if not tab.is_visible(rescue) {
    tab.press("escape")
    return none
  }

  tab.click(rescue)
  tab.downloads()[earlier..].map(file => file.text())
}

test "work that was cut off can be downloaded, and still can after an edit and a reload" {
  tab = open_tab("/")
  tab.click("Add component")
  expect rescued(tab) is none

  whole = saved_text(tab) else panic("the edit was saved")
  cut_off: List<Text> = [whole.first_bytes(900)]
  save_text(tab, cut_off[0])
  tab.reload()
  expect tab.count(css(".box")) == 12 and rescued(tab) == cut_off
  expect tab.screen().contains("choose “{rescue}” in the File menu")

  tab.click("Add component")
  tab.reload()
  expect tab.count(css(".box")) == 13 and rescued(tab) == cut_off
}

test "work that's damaged a second time comes as a second file, and the first is still there" {
  tab = open_tab("/")
  texts: List<Text> = ["\u{FEFF} first\r\n", "“second” 😀\n\n"]
  for count in 1..=2 {
    save_text(tab, texts[count - 1])
    tab.reload()
    expect rescued(tab) == some(texts[..count].list())
    tab.click("Add component")
  }

  expect rescued(tab) == texts
  expect tab.downloads().last()?.name == "unreadable-work-2.txt"
}

type Mishap = damage(Text) | change | reload | fill_storage(Bool) | change_in_other_tab

test "whatever happens, the menu downloads just the unreadable texts that the browser holds" (
  mishaps: [Mishap; 5],
) {
  set_time_limit(120s)
  (tab, other) = (open_tab("/"), open_tab("/"))
  for mishap in mishaps {
    match mishap {
      :damage(text) => save_text(tab, text)
      :change => tab.click(css(".canvas-tools button", text: "Add component"))
      :reload => tab.reload()
      :fill_storage(is_full) => tab.set_storage_full(is_full)
      :change_in_other_tab => other.click(css(".canvas-tools button", text: "Add product"))
    }
  }

  unreadable =
    Set.of(all_stored_texts(tab).filter(text => json.try_decode<Workspace>(text) is none))
  expect rescued(tab).map(files => files.sorted())
    == if unreadable.is_empty() { none } else { some(unreadable.keys().sorted()) }
}

test "restoring the sample puts a component's offers back in their order" {
  tab = open_tab("/")
  caption = css(".box[aria-label='pixelmill'] .caption")
  for step in [role(:button, "pixelmill"), css(".chip:first-child .chip-remove")] {
    tab.click(step)
  }

  tab.type("Licenses", "Commonwell")
  tab.press("enter")
  expect tab.texts(caption) == ["Hedgerow · 1 of 3"]
  for step in ["File", "Restore the sample", "Replace"] { tab.click(step) }
  expect tab.texts(caption) == ["Commonwell · 1 of 3"]
  expect tab.is_visible("Done. Undo brings back what was here.")
  tab.click("Undo")
  expect tab.texts(caption) == ["Hedgerow · 1 of 3"]
}

test "a file that only puts an unknown offer first is opened, and blocks approval in every tab" {
  (tab, other) = (open_tab("/"), open_tab("/"))
  file = file_with_desktop_approved()
  open_file(tab, with_ink_offers(file, ["Breeze", "Homemade"]))
  expect tab.texts(css(".box.product .caption")) == ["Blocked", "Approved"]
  open_file(tab, with_ink_offers(file, ["Homemade", "Breeze"]))
  expect tab.texts(css(".box.product .caption")) == ["Blocked", "Blocked"]
  expect other.texts(css(".box.product .caption")) == ["Blocked", "Blocked"]
}

test "a file's offers take the policy's spelling" {
  tab = open_tab("/")
  open_file(tab, with_ink_offers(file_with_desktop_approved(), ["BREEZE"]))
  expect tab.texts(css(".box[aria-label='inkjson'] .caption")) == ["Breeze"]
}

fn with_ink_offers(file: Str, offers: [Text]) -> Text {
  var work = json.decode<Workspace>(file)
  work.diagram.revise(id_of(work, "inkjson"), it => it.offers = Set.of(offers))
  json.encode(work)
}
