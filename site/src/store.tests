import json
import test_tabs { css, open_tab, role }
import ./page_helpers { open_in_chromium, save_text, save_work, saved_text }
import ./rules/approval { approve }
import ./rules/helpers { id_of, long_wording, ten_products }
import ./rules/policy { Duty }
import ./rules/sample { give_credit, keep_secret, mark_changes, show_badge }
import ./rules/wires { Wire }

with test_tabs

test "typing in one field is undone in one step" {
  tab = open_tab("/")
  tab.click(role(:button, "inkjson"))
  for name in ["i", "in", "ink"] { tab.type("Name", name) }
  tab.type("Version", "2")
  tab.click("Undo")
  expect tab.value("Name") == "ink" and tab.value("Version") == "1.8"
  tab.click("Undo")
  expect tab.value("Name") == "inkjson" and tab.is_disabled("Undo")
  tab.click("Redo")
  expect tab.value("Name") == "ink"
}

test "two tabs keep each other's edits, and neither can undo the other's" {
  (first, second) = (open_tab("/"), open_tab("/"))
  first.click(role(:button, "inkjson"))
  second.click(role(:button, "inkjson"))
  first.type("Version", "2")
  second.type("Copyright", "Someone")
  expect first.value("Copyright") == "Someone" and second.value("Version") == "2"
  expect first.is_disabled("Undo")
  second.click("Delete")
  expect not first.is_visible("Copyright")
}

test "saving a license's wording doesn't drop a duty that another tab has given it" {
  (first, second) = (open_tab("/"), open_tab("/"))
  for step in ["Policy", "Edit Breeze"] { first.click(step) }
  first.type("Wording for the notices", "Ask first.")
  for step in ["Policy", "Edit Breeze", role(:checkbox, "Publish source"), "Save"] {
    second.click(step)
  }

  first.click("Save")
  expect second.is_visible("Breeze: Publish source crosses Linked")
}

// The new duty and the new component take the ids of those that are deleted.
fn another_tabs_work() -> Text {
  var theirs = sample()
  theirs.policy.put_license("Breeze", "", [give_credit, keep_secret])
  theirs.rename_license("Longreach", "Farshare")
  theirs.policy.set_rivals(mark_changes, [keep_secret])
  theirs.remove_duty(show_badge)
  _ = theirs.policy.add_duty(Duty { name: "Pay a fee", task: "" })

  (core, ink) = (id_of(theirs, "Imaging Core"), id_of(theirs, "inkjson"))
  theirs.diagram.revise(ink, it => it.offers.add("Hedgerow"))
  theirs.diagram.connect(Wire { from: core, to: ink, kind: :build })
  theirs.diagram.remove(id_of(theirs, "Atlas Tiles"))
  _ = theirs.diagram.add(Component { name: "Maps", origin: :in_house })
  json.encode(theirs)
}

test "no dialog that was open during another tab's change writes over it unasked" {
  tab = open_tab("/")
  (opener, closer) = each(
    ("Edit Breeze", "Save"),
    ("Edit Longreach", "Save"),
    ("Edit Mark changes", "Save"),
    ("Edit Show badge", "Save"),
    ("Delete Show badge", "Delete"),
  )
  for step in ["Policy", opener] { tab.click(step) }
  save_text(tab, another_tabs_work(), is_heard: each(true, false))
  tab.click(closer)
  expect saved_text(tab) == another_tabs_work()
  expect tab.has_text(css("body"), "Another tab")
}

test "no control writes over another tab's change that this one hasn't shown yet" {
  tab = open_tab("/")
  (subject, control) = each(
    (role(:button, "Atlas Tiles"), role(:button, "Delete")),
    (role(:button, "inkjson"), css(".chip-remove")),
    (role(:button, "inkjson is copied into Imaging Core"), role(:button, "Reverse")),
  )
  tab.click(subject)
  save_text(tab, another_tabs_work(), is_heard: false)
  tab.click(control)
  expect saved_text(tab) == another_tabs_work()
  expect tab.has_text(css("body"), "Another tab")
}

const save_failed = "Your changes couldn't be saved on this device."

test "the browser asks before the page is left, for just as long as a change couldn't be saved" {
  tab = open_tab("/")
  tab.set_storage_full(true)
  tab.click("Add component")
  expect tab.has_text(css("body"), save_failed)
  is_saved_later = each(false, true)
  if is_saved_later {
    tab.set_storage_full(false)
    tab.click("Add product")
  }

  tab.reload()
  expect tab.browser_messages().has("Leave site?") == not is_saved_later
  if is_saved_later { expect tab.count(css(".box")) == 14 }
}

test "ten approvals of 200 components under a long license are saved, and lapse at one new word" {
  set_time_limit(180s)
  gap = each(" ", "\n")
  expect long_wording("quinces", gap).size == 11_000

  // Only Chromium's storage has a real limit.
  tab = open_in_chromium()
  save_work(tab, ten_products(long_wording("quinces", gap)))
  for number in 1..=10 {
    for step in ["Review P{number}", "Approve"] { tab.click(step) }
    expect not tab.has_text(css("body"), save_failed)
  }

  tab.reload()
  statuses = css(".box.product .caption")
  expect tab.texts(statuses) == List.filled(10, "Approved")

  for step in ["Policy", "Edit Breeze"] { tab.click(step) }
  tab.type("Wording for the notices", "")
  tab.paste("Wording for the notices", long_wording("damsons", gap))
  expect tab.value("Wording for the notices") == long_wording("damsons", gap)
  tab.click("Save")
  tab.reload()
  expect tab.texts(statuses) == List.filled(10, "Changed since approval")
  tab.click("See what changed")
  for word in ["quinces", "damsons"] { expect tab.has_text(css("dialog"), word) }
}

// The page's first version saved each approval's report as one plain text.
fn in_first_version(approved: Workspace) -> Text {
  var text = json.encode(approved).replace(`"stet_version":2,`, "")
  for _, component in approved.diagram.components {
    record = component.decisions.approval?.record else continue
    text = text.replace(json.encode(record), json.quote(record.text()))
  }

  text
}

test "a browser that the first version filled with two approvals has room for a third" {
  set_time_limit(180s)
  var approved = ten_products(long_wording("quinces", " "))
  for name in ["P1", "P2"] {
    expect approve(edit approved, id_of(approved, name), Moment.epoch())
  }

  text = in_first_version(approved)
  expect text.size > 4_400_000

  // Only Chromium's storage has a real limit.
  tab = open_in_chromium()
  save_text(tab, text)
  for step in ["Review P3", "Approve"] { tab.click(step) }
  tab.reload()
  expect tab.texts(css(".box.product .caption"))
    == List<Text>.filled(3, "Approved") + List<Text>.filled(7, "Ready to approve")
}

test "the page says so when what was saved can't be read" {
  tab = open_tab("/")
  save_text(tab, "damaged")
  tab.reload()
  expect tab.screen().contains("Your saved work couldn't be read")
}
