import test_tabs { css }
import ./driver { fill_in_plan, open_at }
import ./rules/helpers { card_2 }

with test_tabs

test "a ceremony fits a phone" {
  tab = open_at(:seal(card_2))
  tab.resize(360, 740)
  for sheet in ["Script", "Custody", "Minutes"] {
    tab.click(sheet)
    expect not tab.overflows_horizontally(css("html"))
  }
}

test "the planner and the front page fit a phone" {
  tab = fill_in_plan()
  tab.resize(360, 740)
  expect not tab.overflows_horizontally(css("html"))
  tab.click("Back")
  expect not tab.overflows_horizontally(css("html"))
}

test "random presses never crash the page" {
  set_time_limit(120s)
  tab = if each(true, false) { open_at(:seal(card_2)) } else { fill_in_plan() }
  expect tab.run_random_steps(80) succeeds
}
