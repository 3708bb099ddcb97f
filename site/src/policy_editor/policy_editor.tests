import test_tabs { BrowserTab, css, open_tab, role }

with test_tabs

fn click_outside(tab: BrowserTab) {
  tab.point_at(css("dialog"), -50.0, 5.0)
  tab.pointer_down()
  tab.pointer_up()
}

test "a stray click doesn't throw away a license's wording" {
  tab = open_tab("/")
  for step in ["Policy", "Add license"] { tab.click(step) }
  tab.type("Wording for the notices", "Ask first.")
  click_outside(tab)
  expect tab.count(css("textarea")) == 1
}

fn open_any_form() -> BrowserTab {
  tab = open_tab("/")
  tab.click("Policy")
  tab.click(each("Add license", "Edit Breeze", "Add duty", "Edit Show badge"))
  tab
}

type Mishap = stray_click | escape | narrow_window | deleted_elsewhere

test "what's typed in a form outlasts anything but Save, Cancel or Discard" {
  set_time_limit(120s)
  tab = open_any_form()
  tab.type(css("textarea"), "Ask.")
  mishap = each(Mishap.stray_click, :escape, :narrow_window, :deleted_elsewhere)
  match mishap {
    :stray_click => click_outside(tab)
    :escape => tab.press("escape")
    :narrow_window => tab.resize(800, 1100)
    :deleted_elsewhere => {
      other = open_tab("/")
      for step in ["Policy", "Delete Breeze", "Delete", "Delete Show badge", "Delete"] {
        other.click(step)
      }
    }
  }

  if mishap is :stray_click | :escape { tab.click("Keep editing") }
  expect tab.value(css("textarea")) == "Ask."
}

test "a change to any field is asked about before it's discarded or the page is left" {
  set_time_limit(120s)
  tab = open_any_form()
  match each(1, 2, 3) {
    1 => tab.type("Name", "Mine")
    2 => tab.type(css("textarea"), "Ask.")
    else => tab.click(role(:checkbox, "Mark changes"))
  }

  if each(true, false) {
    tab.press("escape")
    tab.click("Discard")
    expect tab.count(css("dialog")) == 0 and tab.is_disabled("Undo")
  } else {
    tab.reload()
    expect tab.browser_messages() == ["Leave site?"]
  }
}

test "a form with nothing changed closes without a question" {
  tab = open_any_form()
  tab.press("escape")
  expect tab.count(css("dialog")) == 0
}

test "a form can still be saved after another tab has deleted what it edits" {
  (tab, other) = (open_tab("/"), open_tab("/"))
  name = each("Breeze", "Show badge")
  for step in ["Policy", "Edit {name}"] { tab.click(step) }
  tab.type(css("textarea"), "Ask.")
  for step in ["Policy", "Delete {name}", "Delete"] { other.click(step) }
  for step in ["Save", "Keep editing"] { tab.click(step) }
  expect not other.is_visible("Ask.")
  for step in ["Save", "Save anyway"] { tab.click(step) }
  expect other.is_visible("Ask.") and tab.count(css("dialog")) == 0
}
