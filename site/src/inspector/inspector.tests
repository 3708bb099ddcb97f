import test_tabs { css, open_tab, role }
import ../page_helpers { banner, saved_work }
import ../rules/helpers { id_of }

with test_tabs

test "recording a license clears the way, unless it's one that the policy doesn't know" {
  tab = open_tab("/")
  for step in ["Fix fastcrc.c", "Choices", "Use these"] { tab.click(step) }
  tab.type("Licenses", "Homemade")
  tab.press("enter")
  expect tab.is_disabled("Approve") and tab.is_visible("Unknown: Homemade")
  tab.click(css(".chip-remove"))
  tab.type("Licenses", "breeze")
  tab.press("enter")
  tab.click("Approve")
  expect banner(tab).status == "Approved"

  tab.type("Version", "2")
  expect banner(tab).status == "Changed since approval"
  tab.click(css(".chip-remove"))
  expect banner(tab).status == "Blocked"
}

test "a wire's kind decides whether an unknown license blocks or only warns" {
  tab = open_tab("/")
  tab.click("fastcrc.c is copied into Trail Camera")
  for (kind, ships) in [("Network", false), ("Linked", true), ("Build only", false)] {
    tab.click(css(".kinds button", showing: kind))
    expect tab.has_text(css(".problems"), "fastcrc.c") == ships
    expect tab.is_visible("Worth checking") == not ships
  }
}

test "reversing or deleting a wire cuts off what it brought" {
  tab = open_tab("/")
  for step in ["Imaging Core is linked into Trail Camera", "Reverse"] { tab.click(step) }
  expect tab.texts(css(".inspector h2")) == ["Trail Camera is linked into Imaging Core"]
  expect tab.texts(css(".duty h4")) == ["Keep secret"]
  for step in ["LensKit SDK is linked into Trail Camera", "Delete"] { tab.click(step) }
  expect tab.is_visible("No duty reaches this product.")
}

test "a shared component that's cut from one product stays in the other's notices" {
  tab = open_tab("/")
  tab.click("Imaging Core is linked into Trail Camera")
  tab.click(css(".inspector button", showing: each("Delete", "Reverse", "Build only")))
  tab.click("Notices")
  expect tab.texts(css(".notices h4")) == ["Trail Camera 2.0", "fastcrc.c", "LensKit SDK 7.1"]
  tab.click("Review Field Desktop")
  for heading in ["Imaging Core", "inkjson 1.8", "pixelmill 4.2"] {
    expect tab.texts(css(".notices h4")).has(heading)
  }
}

test "a product can refuse another duty" {
  tab = open_tab("/")
  tab.click(role(:button, "Field Desktop"))
  tab.type("Refuses", "badge")
  tab.click(role(:option, "Show badge"))
  expect tab.texts(css(".problems span")) == [
    "“Publish source” is owed, but this product refuses it.",
    "“Show badge” is owed, but this product refuses it.",
  ]
}

test "the review moves on when its product is deleted or stops being one" {
  tab = open_tab("/")
  for step in [role(:button, "Trail Camera"), "Delete"] { tab.click(step) }
  expect tab.texts(css(".products [aria-pressed=true]")) == ["Field Desktop"]
  for step in [role(:button, "Field Desktop"), "In-house"] { tab.click(step) }
  expect tab.is_visible("Add a product, and what it owes will show here.")
}

test "a component that's drawn twice gets a warning" {
  tab = open_tab("/")
  tab.click("Add component")
  tab.type("Name", each("inkjson", "InkJSON"))
  expect tab.count(css(".inspector .warning")) == 0
  tab.type("Version", "1.8")
  expect tab.has_text(css(".inspector .warning"), "Another box has this name and version.")
}

test "a wire can't be reversed onto one that runs the other way" {
  tab = open_tab("/")
  for step in [role(:button, "Imaging Core"), "Wire into…", role(:menuitem, "inkjson")] {
    tab.click(step)
  }

  expect tab.is_disabled("Reverse")
}

test "keys that are meant for the list of licenses leave the component alone" {
  tab = open_tab("/")
  for step in [role(:button, "pixelmill"), "Licenses"] { tab.click(step) }
  tab.press("escape")

  // Each of these removes a chip.
  for key in ["delete", "backspace"] {
    tab.press_in("Licenses", "left")
    tab.press(key)
  }

  expect tab.value("Name") == "pixelmill" and tab.count(css(".chip")) == 1
}

test "a license that's left half typed stays with its own component" {
  tab = open_tab("/")
  tab.click("Fix fastcrc.c")
  tab.type("Licenses", "Homem")
  tab.click(role(:button, "inkjson"))
  expect tab.texts(css(".box[aria-label='fastcrc.c'] .caption")) == ["Unknown: Homem"]
  expect tab.count(css(".chip")) == 1
}

test "an unknown license prevents approval even if its name starts with a known one and a comma" {
  tab = open_tab("/")
  for step in ["Fix fastcrc.c", "Choices", "Use these"] { tab.click(step) }
  tab.type("Licenses", "Breeze, noncommercial edition")
  tab.press("enter")
  expect banner(tab).status == "Blocked"
}

test "part of a license's name is never taken for that license, unless it's picked" {
  tab = open_tab("/")
  tab.click("Fix fastcrc.c")
  for _ in 0..2 {
    tab.type("Licenses", "Hedge")
    tab.press("enter")
    expect tab.texts(css(".chip")) == ["Hedge (not in the policy) ×"]
  }

  tab.type("Licenses", "well")
  tab.click(role(:option, "Commonwell"))
  tab.press("tab")
  expect tab.texts(css(".chip")) == ["Hedge (not in the policy) ×", "Commonwell ×"]
}

test "Enter records no license while nothing is typed" {
  tab = open_tab("/")
  for step in ["Fix fastcrc.c", "Licenses"] { tab.click(step) }
  if each(false, true) { tab.type("Licenses", " ") }
  expect tab.is_visible(role(:option, "Breeze"))
  tab.press("enter")
  expect tab.is_disabled("Undo")
}

test "a half-typed license is still being typed after a look at another window" {
  tab = open_tab("/")
  tab.click("Fix fastcrc.c")
  tab.type("Licenses", "Homem")

  // That blurs the field, though the page's focus stays there.
  tab.fire_event("Licenses", "blur")
  expect tab.value("Licenses") == "Homem" and tab.is_focused("Licenses") and tab.is_disabled("Undo")
}

test "whatever is entered as a license is recorded whole, as one more offer" {
  set_time_limit(120s)
  printable = List.filled_by(95, i => "{Char(u8(' ' + i))}")
  name = "Breeze{each(printable, printable.reversed()).join("")}2"
  tab = open_tab("/")
  tab.click(role(:button, "OtterDB"))
  if each(true, false) { tab.paste("Licenses", name) } else { tab.type("Licenses", name) }
  tab.press(each("enter", "tab"))

  work = saved_work(tab)
  expect work.diagram.components[id_of(work, "OtterDB")].offers.keys() == ["Commonwell", name]
  expect tab.value("Licenses") == ""
}

test "a key that's held to remove our own code's licenses stops short of deleting the box" {
  tab = open_tab("/")
  for step in [role(:button, "inkjson"), "In-house", "Fix inkjson"] { tab.click(step) }
  tab.press("left")
  for _ in 0..4 { tab.press("backspace") }
  expect tab.count(css(".box")) == 12 and tab.count(css(".chip")) == 0
}
