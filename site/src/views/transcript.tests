import test_tabs { css, open_blank_tab, open_tab, wait }
import time
import ../driver { open_at, open_on, saved_text, sign_and_tick }
import ../rules/helpers {
  at_step, card_1, card_2, finish, go_to, machine, report, report_trouble, tick,
}
import ../rules/old_records
import ../rules/plan { Plan }
import ../rules/record { Record }
import ../rules/rehearsal { sample_plan }
import ../rules/seals { Seal }
import ../rules/steps { Step }

with test_tabs

test "a smooth ceremony ends with its counts, and with minutes that attest each step" {
  tab = open_at(:close)
  sign_and_tick(tab)
  expect tab.is_visible("The ceremony is closed") and not tab.is_visible("Someone left")
  expect tab.has_text(css(".ending p"), "3 of their 4 cards")
  expect tab.texts(css(".ending dd")) == ["37", "6", "0"]
  tab.click("Read the minutes")
  expect tab.texts(css(".summary"))
    == ["3 of 4 cards open the count. Each step needs 2 witnesses. The ceremony was completed."]
  attested = tab.texts(css(".attested"))
  expect attested.size == 37
    and attested[2] == "The seal read 40117. Confirmed by Grace Tan and Hugo Silva."
  expect attested[11]
    == "The new bag is 70001. Confirmed by Amara Okafor, Grace Tan and Hugo Silva."
}

test "the minutes of a ceremony that was called off have its mishaps, and every history" {
  var ceremony = at_step(:seal(card_1))
  report(edit ceremony, :call_off)
  go_to(edit ceremony, :call_off(none))
  tick(edit ceremony)
  tab = open_on(ceremony)

  // After 11 steps come the announcement, the erasing, three bags to seal, two to put away, and
  // the end.
  expect tab.is_visible("The ceremony was called off")
    and tab.texts(css(".ending dd")) == ["19", "3", "1"]
  tab.click("Minutes")
  expect tab.texts(css(".events .detour h4"))[..2] == [
    "Reported: The chair is calling the ceremony off",
    "12. Announce: The chair is calling the ceremony off",
  ]
  expect tab.count(css(".signatures li")) == 10
  tab.click("Attach every custody history")
  expect tab.count(css(".history")) == 23
}

test "a step that's taken after an overnight recess is dated the next day" {
  tab = open_at(:unseal(machine))
  wait(24h)
  sign_and_tick(tab)
  tab.click("Minutes")
  expect tab.texts(css(".events time")).last()?.starts_with("Mar 2, 2027") == true
  tab.click("Attach every custody history")
  expect tab.texts(css(".history td:nth-child(2)"))[2].starts_with("Mar 2, 2027")
}

test "the minutes and the histories give each step's own day, where the ceremony is held" {
  set_time_limit(120s)
  (zone, offset) = each(("Pacific/Auckland", 13h), ("America/Los_Angeles", -8h))
  var ceremony = at_step(:make_key)

  // These cross midnight in each zone and in UTC, and come round to the same day a year later.
  var record = Record.of(ceremony)
  for index, hours in [0, 1, 3, 16, 24, 366 * 24] { record.events[index].at += 1h * hours }
  days = record.events.map(event => time.date(event.at + offset))
  dates = days.map(day => "Mar {day.day}, {day.year}")

  tab = open_blank_tab()
  tab.set_time_zone(zone)
  tab.visit("/")
  tab.store(:unsent, "ceremony", saved_text(record.replay() else panic("only the times differ")))
  tab.click("Minutes")
  expect tab.has_text(css(".transcript header"), "March 1, 2027")
  for index, shown in tab.texts(css(".events time")) {
    expect if days[index] == days[0] {
      not shown.contains("Mar")
    } else {
      shown.starts_with(dates[index])
    }
  }

  // The machine is moved at the third and fourth steps, and the drive at the next two.
  tab.click("Attach every custody history")
  times = tab.texts(css(".history td:nth-child(2)")).filter(shown => not shown.is_empty())
  for index, date in dates[2..] { expect times[index].starts_with(date) }
}

// Only the machine is erased, so a key that has been made may still be on the cards.
test "whenever a ceremony is called off, its minutes forbid the key, and don't say that it's gone" {
  set_time_limit(120s)
  var ceremony = at_step(each(Step.make_key, Step.seal(card_1), Step.wipe, Step.close))
  report(edit ceremony, :call_off)
  finish(edit ceremony)
  tab = open_on(ceremony)
  tab.click("Minutes")
  expect tab.texts(css(".summary b"))
    == ["The ceremony was called off, and no key from it may be used."]
}

test "after a call-off, the last screen doesn't say that a torn bag is under seal" {
  set_time_limit(120s)
  (is_torn, what) = each((true, "in the room that has not been struck"), (false, "in the room"))
  var ceremony = at_step(:check_seal(card_2))
  if is_torn { report_trouble(edit ceremony, card_1, :torn) }
  report(edit ceremony, :call_off)
  finish(edit ceremony)
  expect open_on(ceremony).texts(css(".ending p"))
    == ["Everything {what} is under seal, and no key from this ceremony may be used."]
}

test "the outcome says that a machine was set aside with a key on it" {
  var ceremony = at_step(:check_seal(card_2))
  report(edit ceremony, :recess)
  go_to(edit ceremony, :check_seal(machine))
  tick(edit ceremony, number: Seal(999))
  finish(edit ceremony)
  tab = open_on(ceremony)
  tab.click("Minutes")
  expect tab.texts(css(".summary b")) == [
    "The ceremony was completed. The Key machine in the evidence box may still hold a void key.",
  ]
}

test "the minutes of a call-off have the erasing, unless they're from before there was one" {
  set_time_limit(120s)
  var ceremony = at_step(:wipe)
  report(edit ceremony, :call_off)
  finish(edit ceremony)
  is_new = each(true, false)
  tab = open_tab("/")
  saved = if is_new { saved_text(ceremony) } else { `{"record":` + old_records.unwiped + "}" }
  tab.store(:unsent, "ceremony", saved)
  tab.click("Minutes")
  expect tab.texts(css(".events h4"))[33]
    == if is_new {
      "33. Erase the void key from the Key machine"
    } else {
      "33. Seal the Key machine"
    }

  expect tab.texts(css(".transcript")).join("").lower_ascii().contains("eras") == is_new
}

test "a table before the signatures has each object's place and seal, and why it was struck" {
  var ceremony = at_step(:write_share(card_1), plan: Plan {
    ..sample_plan,
    card_seals: sample_plan.card_seals + [Seal(52000)],
  })

  report(edit ceremony, :left("Amara Okafor", true))
  go_to(edit ceremony, :close)
  report(edit ceremony, :left("Chen Wei", true))
  report(edit ceremony, :recess)
  go_to(edit ceremony, :check_seal(card_2))
  tick(edit ceremony, number: Seal(9))
  go_to(edit ceremony, :void_key)
  tick(edit ceremony)
  tab = open_on(ceremony)
  tab.click("Minutes")
  expect tab.texts(css(".transcript h3")) == ["Proceedings", "Cards and equipment", "Signatures"]
  rows = tab.texts(css(".inventory td")).chunks(4).map(cells => cells.join("|"))
  expect rows.size == 11 and rows[0] == "Key machine|In the safe|70007|"
  expect rows[4..8] == [
    "Card 1|With Amara Okafor, out of the room|Not in a bag|It was taken out of the room",
    "Card 2|In the evidence box|70004|Its seal was wrong",
    "Card 3|With Chen Wei, out of the room|70005|It had gone home when its key was voided",
    "Card 4|With Dara Murphy|70006|",
  ]
}

test "the minutes' table of objects has every row, however far down the page it is" {
  set_time_limit(120s)
  card_seals = List.filled_by(120, index => Seal(index + 1))
  tab = open_at(:close, plan: Plan { ..sample_plan, card_seals })
  tab.resize(1000, 600)
  tab.click("Minutes")
  expect tab.bounding_box(css(".inventory")).y > 600.0
  expect tab.texts(css(".inventory td:nth-child(1)"))[4..]
    == List.filled_by(120, index => "Card {index + 1}")
}
