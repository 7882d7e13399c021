import test_tabs { css, wait }
import ../driver { open_at, open_on, sign_and_tick }
import ../rules/helpers { card_1, go_to, machine, report, tick }
import ../rules/rehearsal { sample_plan }

with test_tabs

test "the end of a smooth ceremony" {
  tab = open_at(:close)
  sign_and_tick(tab)
  expect tab.is_visible("The ceremony is closed") and not tab.is_visible("Someone left")
  expect tab.has_text(css(".ending p"), "3 of their 4 cards")
  expect tab.texts(css(".ending dd")) == ["37", "6", "0"]
  tab.click("Read the minutes")
  expect tab.texts(css(".summary"))
    == ["3 of 4 cards open the count. Each step needs 2 witnesses. The ceremony was completed."]
  attested = tab.texts(css(".attested"))
  expect attested.size == 37
    and attested[2] == "The seal read 40117. Confirmed by Grace Tan and Hugo Silva."
  expect attested[11]
    == "The new bag is 70001. Confirmed by Amara Okafor, Grace Tan and Hugo Silva."
}

test "the minutes of one that was called off have its mishaps, and every history" {
  var ceremony = Ceremony(sample_plan)
  go_to(edit ceremony, :seal(card_1))
  report(edit ceremony, :call_off)
  go_to(edit ceremony, :call_off(none))
  tick(edit ceremony)
  tab = open_on(ceremony)

  // After 11 steps come the announcement, three bags to seal, two to put away, and the end.
  expect tab.is_visible("The ceremony was called off")
    and tab.texts(css(".ending dd")) == ["18", "3", "1"]
  tab.click("Minutes")
  expect tab.texts(css(".events .detour h4"))[..2] == [
    "Reported: The chair is calling the ceremony off",
    "12. Announce: The chair is calling the ceremony off",
  ]
  expect tab.count(css(".signatures li")) == 10
  tab.click("Attach every custody history")
  expect tab.count(css(".history")) == 23
}

test "a step that's taken after an overnight recess is dated the next day" {
  tab = open_at(:unseal(machine))
  wait(24h)
  sign_and_tick(tab)
  tab.click("Minutes")
  expect tab.texts(css(".events time")).last()?.starts_with("Mar 2, 2027") == true
  tab.click("Attach every custody history")
  expect tab.texts(css("td:nth-child(2)"))[2].starts_with("Mar 2, 2027")
}
