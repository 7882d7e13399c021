import test_tabs { css, wait }
import ./driver { fill_in_plan, heading, open_at, rehearse, sign_and_tick, type_new_bag }
import ./rules/helpers { card_2, drive, lettered_plan, machine, typed_seal }

with test_tabs

test "the README's example runs as it's shown" {
  set_time_limit(120s)
  tab = rehearse()
  expect heading(tab) == "Open the ceremony"
  sign_and_tick(tab)
  tab.click("Someone left")
  tab.type("Who left?", "Chen Wei")
  detour = tab.texts(css(".preview li"))
  expect detour.size == 3 and detour.has("Swear in Elif Demir for Card 3")
  tab.click("Put it on the record")
  tab.click("Let the cast play")
  wait(59s)
  expect tab.is_visible("The ceremony is closed")
  tab.click("Read the minutes")
  expect tab.count(css(".attested")) == 40
  expect tab.texts(css(".inventory td"))[24..26] == ["Card 3", "With Elif Demir"]
}

test "a ceremony fits a phone" {
  tab = open_at(:seal(card_2))
  tab.resize(360, 740)
  for sheet in ["Script", "Custody", "Minutes"] {
    tab.click(sheet)
    expect not tab.overflows_horizontally(css("html"))
  }
}

test "a ceremony with the widest of numbers fits a phone" {
  set_time_limit(120s)
  widest = "WWWWWWWWWWWWWWW8"
  var plan = lettered_plan()
  plan.card_seals[0] = typed_seal(widest)
  tab = open_at(:check_seal(card_2), plan: plan)
  tab.resize(360, 740)
  expect not tab.overflows_horizontally(css("html"))
  tab.click("Custody")
  tab.type("Object or bag", "Bag {widest}")
  expect not tab.overflows_horizontally(css("html"))
  tab.click("Minutes")
  tab.click("Attach every custody history")
  expect not tab.overflows_horizontally(css("html"))
  tab.click("Script")
  tab.type("Number on the bag", widest)
  sign_and_tick(tab, keeper: "Ben Lindqvist")
  expect not tab.overflows_horizontally(css("dialog"))
}

test "the planner and the front page fit a phone" {
  tab = fill_in_plan()
  tab.resize(360, 740)
  expect not tab.overflows_horizontally(css("html"))
  tab.click("Back")
  expect not tab.overflows_horizontally(css("html"))
}

test "every dialog's heading stands clear of what's below it" {
  set_time_limit(120s)
  tab = open_at(:check_seal(machine))
  for opener in [
    "Someone left", "Someone arrived", "Damage or loss", "Recess", "Call it off", "More",
    "Tick this step",
  ] {
    match opener {
      "More" => {
        tab.click(opener)
        tab.click("End the rehearsal…")
      }
      "Tick this step" => {
        tab.type("Number on the bag", "9")
        sign_and_tick(tab)
      }
      else => tab.click(opener)
    }

    title = tab.bounding_box(css("dialog h2"))
    below = tab.bounding_box(css("dialog h2 + *"))
    expect below.y - (title.y + title.height) >= 4.0
    tab.press("escape")
  }
}

test "random presses never crash the page" {
  set_time_limit(120s)
  tab = if each(true, false) { open_at(:seal(card_2)) } else { fill_in_plan() }
  expect tab.run_random_steps(80) succeeds
}

test "the buttons for mishaps share one row on a laptop" {
  tab = open_at(:seal(card_2))
  tab.resize(1366, 768)
  expect tab.bounding_box("Call it off").y == tab.bounding_box("Someone left").y
}

test "the warning of unsaved steps stays in sight, and pushes nothing off the screen" {
  set_time_limit(120s)
  tab = open_at(:seal(drive))
  tab.set_storage_full(true)
  type_new_bag(tab, "8", "8")
  sign_and_tick(tab)
  tab.click("Dismiss")
  tab.resize(1200, 700)
  expect tab.bounding_box(css("html")).height == 700.0
  tab.resize(360, 740)
  expect not tab.overflows_horizontally(css("html"))
  tab.click("Minutes")
  tab.hover(css(".signatures"))
  expect tab.bounding_box(css(".unsaved")).y == 0.0
}
