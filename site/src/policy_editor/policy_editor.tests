import test_tabs { BrowserTab, css, open_tab, role }

with test_tabs

fn click_outside(tab: BrowserTab) {
  tab.point_at(css("dialog"), -50.0, 5.0)
  tab.pointer_down()
  tab.pointer_up()
}

test "a stray click doesn't throw away a license's wording" {
  tab = open_tab("/")
  for step in ["Policy", "Add license"] { tab.click(step) }
  tab.type("Wording for the notices", "Ask first.")
  click_outside(tab)
  expect tab.count(css("textarea")) == 1
}
