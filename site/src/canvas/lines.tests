import test_tabs { css }
import ../page_helpers { find_box, labeled, open_in_chromium, open_with, save_work }
import ../rules/imports/releases { five_hundred_libraries, take_in }
import ../rules/sample { sample }
import ./layout { tidy }

with test_tabs

test "among thousands of wires, one has its label once it's near or selected, and can be deleted" {
  set_time_limit(300s)
  var work = sample()
  for name in ["P1", "P2"] { take_in(edit work, five_hundred_libraries(name)) }
  tidy(edit work.diagram)

  // Find needs the canvas's real size to close in on a box.
  tab = open_in_chromium()
  save_work(tab, work)
  (all, words) = (work.diagram.wires.size, "OtterDB is linked into Sync Service")
  label = css(".label[aria-label='{words}']")

  // These three carry Trail Camera's conflicts.
  expect all > 2000 and tab.count(css(".wire")) == all and tab.count(css(".wire .label")) == 3
  tab.press_in(labeled(words), "enter")
  expect tab.texts(css(".inspector h2")) == [words] and tab.count(label) == 1
  tab.press("delete")
  expect tab.count(css(".wire")) == all - 1

  tab.click(labeled("Undo"))
  expect tab.count(label) == 0
  find_box(tab, "OtterDB")
  expect tab.texts(label) == ["Linked"]
}

test "Enter and Space select a wire, whether or not it has its label, unless Shift is held" {
  set_time_limit(300s)
  var work = sample()
  if each(false, true) {
    for name in ["P1", "P2"] { take_in(edit work, five_hundred_libraries(name)) }
  }

  tab = open_with(work)
  for key in ["enter", "space", "ctrl+enter", "shift+enter", "shift+space"] {
    tab.press_in(labeled("OtterDB is linked into Sync Service"), key)
    expect tab.count(css(".label[aria-pressed=true]"))
      == if key.starts_with("shift") { 0 } else { 1 }
    tab.press("escape")
  }
}
