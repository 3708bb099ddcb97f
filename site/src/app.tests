import test_tabs { css, open_tab, role }
import ./page_helpers { banner, open_with }
import ./rules/diagram { Component }
import ./rules/sample { sample }
import ./rules/wires { Wire }

with test_tabs

test "each screen fits a phone" {
  tab = open_tab("/")
  tab.resize(390, 800)
  for step in [role(:button, "pixelmill"), "Choices", "Notices", "Policy"] {
    tab.click(step)
    expect not tab.overflows_horizontally(css("html"))
  }

  last_tick = tab.bounding_box("Hallmark: Show badge crosses Build only")
  card = tab.bounding_box(css(".license:last-child > header"))
  expect last_tick.x + last_tick.width < card.x + card.width
}

test "nothing panics under random use" {
  set_time_limit(120s)
  open_tab("/").run_random_steps(120)
}

test "a diagram of 200 more components can be opened, tidied and edited" {
  set_time_limit(120s)
  var work = sample()
  for number in 0..200 {
    names: List<Text> = if number % 5 == 0 { ["Commonwell", "Breeze"] } else { ["Breeze"] }
    offers = Set.of(names)
    from = work.diagram.add(Component { name: "part {number}", origin: :third_party, offers })

    // The first few go into Imaging Core, and each of the rest into an earlier one.
    work.diagram.connect(Wire {
      from,
      to: if number < 5 { 3 } else { 12 + number / 5 },
      kind: :linked,
    })
  }

  tab = open_with(work)
  for step in ["Tidy", "Fix fastcrc.c", "Choices", "Use these", "Notices"] { tab.click(step) }
  for version in 1..=5 { tab.type("Version", "{version}") }
  expect tab.is_visible("206 components ship")
  expect banner(tab).detail == "1 unknown license, 0 conflicts"
}
