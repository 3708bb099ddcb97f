import test_tabs { css, open_tab, role }

with test_tabs

test "each screen fits a phone" {
  tab = open_tab("/")
  tab.resize(390, 800)
  for step in [role(:button, "pixelmill"), "Choices", "Notices", "Policy"] {
    tab.click(step)
    expect not tab.overflows_horizontally(css("html"))
  }

  last_tick = tab.bounding_box("Hallmark: Show badge crosses Build only")
  card = tab.bounding_box(css(".license:last-child > header"))
  expect last_tick.x + last_tick.width < card.x + card.width
}

test "nothing panics under random use" {
  set_time_limit(120s)
  open_tab("/").run_random_steps(120)
}
