import test_tabs { BrowserTab, css, open_tab }
import ../page_helpers { banner, save_work, saved_work }
import ../rules/helpers { id_of }
import ../rules/workspace { Workspace }

with test_tabs

const approving_desktop: List<Text> = ["Review Field Desktop", "Choices", "Use these", "Approve"]

test "a product can be approved once it's clear, and the approval withdrawn" {
  tab = open_tab("/")
  for step in approving_desktop { tab.click(step) }
  tab.reload()
  tab.click("Review Field Desktop")
  expect banner(tab).status == "Approved"
  tab.click("Withdraw")
  expect banner(tab).status == "Ready to approve"
}

test "with every conflict cured, an unknown license still prevents approval" {
  tab = open_tab("/")
  for step in ["Choices", "Use these"] { tab.click(step) }
  expect banner(tab).detail == "1 unknown license, 0 conflicts"
  expect tab.is_disabled("Approve")
}

test "a later pick blocks an approved product, and the page shows what changed" {
  tab = open_tab("/")
  for step in approving_desktop { tab.click(step) }
  tab.click("Atlas Tiles under Longreach")
  expect banner(tab).status == "Blocked"
  tab.click("See what changed")
  expect tab.has_text(css("dialog"), "Under Longreach: Atlas Tiles is called over a network")
}

test "Approve doesn't cover another tab's change that this one hasn't shown yet" {
  tab = open_tab("/")
  for step in ["Review Field Desktop", "Choices", "Use these"] { tab.click(step) }
  change_unheard(tab, work => work.diagram.revise(id_of(work, "inkjson"), it => it.version = "2"))
  tab.click("Approve")
  expect banner(tab).status == "Ready to approve"
  expect tab.screen().contains("Another tab has just made a change")
  tab.click("Approve")
  expect banner(tab).status == "Approved"
}

test "Approve does nothing to a product that another tab has just deleted" {
  tab = open_tab("/")
  for step in ["Review Field Desktop", "Choices", "Use these"] { tab.click(step) }
  change_unheard(tab, work => work.diagram.remove(id_of(work, "Field Desktop")))
  tab.click("Approve")
  expect tab.texts(css(".box.product .caption")) == ["Blocked"]
}

// Saves a change as another tab would, in the moment before this one hears of it.
fn change_unheard(tab: BrowserTab, make_change: fn(edit Workspace)) {
  var work = saved_work(tab)
  make_change(edit work)
  save_work(tab, work, is_heard: false)
}
