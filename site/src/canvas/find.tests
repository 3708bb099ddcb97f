import test_tabs { css, open_tab, role }
import ../page_helpers { open_with, save_work }
import ../rules/helpers { sample_with_parts }
import ../rules/imports/releases { approved_kiosk }
import ./layout { tidy }

with test_tabs

test "Find lists the boxes whose names contain what's typed, ignoring capitals" {
  tab = open_with(approved_kiosk())
  (typed, names) = each(
    ("CRC", "crc 0.9|fastcrc.c"),
    (" co", "Imaging Core|Anvil Compiler 12|Anvil Compiler 12"),
    ("kiosk", "Kiosk 1.0"),
    ("0.9", ""),
    (" ", ""),
  )
  tab.type("Find", typed)
  expect tab.texts(css(".found [role=option] span")).join("|") == names
}

test "boxes with one name are told apart by the product that imported them" {
  tab = open_with(approved_kiosk())
  tab.type("Find", "anvil")
  expect tab.texts(css(".found small")) == ["Third party", "Imported for Kiosk"]
  tab.click(css(".found small", text: "Imported for Kiosk"))
  expect tab.value("Name") == "Anvil Compiler" and tab.value("Copyright") == ""
}

test "the box that's chosen is shown at a readable size, with its form open" {
  set_time_limit(120s)
  var work = sample_with_parts(100)
  tidy(edit work.diagram)
  tab = open_tab("/")
  tab.resize(each(1360, 390), 820)
  save_work(tab, work)
  body = css(".box[aria-label='part 177'] .body")
  expect tab.bounding_box(body).width < 100.0

  tab.type("Find", "177")
  tab.press("enter")
  (box, canvas) = (tab.bounding_box(body), tab.bounding_box(css("#canvas")))
  expect 160.0 < box.width < 200.0 and tab.value("Name") == "part 177"
  expect canvas.x < box.x and box.x + box.width < canvas.x + canvas.width
  expect canvas.y < box.y and box.y + box.height < canvas.y + canvas.height

  // The keys that clear the field leave the box alone.
  for _ in 0..4 { tab.press("backspace") }
  expect tab.value("Find") == "" and tab.is_disabled("Undo")
}
