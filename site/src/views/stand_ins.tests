import test_tabs { css, wait }
import ../driver { heading, open_at, rehearse, saved_text, sign_and_tick }
import ../rules/ceremony { Ceremony }
import ../rules/helpers { at_step, card_1, machine, real_plan, typed_seal }

with test_tabs

test "the cast plays until something is reported, and then plays the detour too" {
  tab = rehearse()
  tab.click("Let the cast play")
  wait(6.5s)  // The first step is ticked at once, and the sixth after six seconds.
  tab.click("Someone left")
  wait(1m)
  expect heading(tab) == "Make the key"
  tab.type("Who left?", "Chen Wei")
  tab.click("Put it on the record")
  tab.click("Let the cast play")
  wait(2m)

  // The detour announces, seals two bags, swears in a deputy, checks and opens both, and returns.
  expect tab.texts(css(".ending dd")) == ["46", "8", "1"]
}

test "a rehearsal reads its own bags" {
  tab = open_at(:seal(card_1))
  tab.click("Take a new bag")
  sign_and_tick(tab, keeper: "Amara Okafor")
  tab.click("Hear the right number")
  expect tab.is_visible("Matches the record")
  tab.click("Hear a wrong one")
  expect tab.value("Number on the bag") == "51528"
}

test "a real ceremony has no stand-ins" {
  tab = open_at(:check_seal(machine), plan: real_plan)
  expect tab.is_visible("Tick this step")
  expect not tab.is_visible(each("Let the cast play", "Hear the right number"))
}

test "the cast stops if another tab puts a real ceremony in the rehearsal's place" {
  tab = rehearse()
  tab.click("Let the cast play")
  tab.store(:unsent, "ceremony", saved_text(Ceremony(real_plan)))
  wait(1m)
  expect heading(tab) == "Open the ceremony"
}

// A tab that the browser has frozen misses what the others save.
test "a cast that was left playing in a sleeping tab confirms nothing in a real ceremony" {
  tab = rehearse()
  tab.click("Let the cast play")
  var real = at_step(:call_roll, plan: real_plan)
  tab.store(:unsent, "ceremony", saved_text(real), is_heard: false)
  wait(1m)
  tab.reload()
  expect heading(tab) == "Call the roll"
}

test "a rehearsal can be ended while its cast plays on" {
  tab = rehearse()
  tab.click("Let the cast play")
  tab.click("More")
  tab.click("End the rehearsal…")
  wait(5s)
  tab.click("End it")
  expect tab.is_visible("Try a rehearsal")
}

test "the wrong number that a rehearsal hears is a seal's, and isn't the bag's" {
  (on_bag, heard) =
    each(("1", "2"), ("51400", "51399"), ("004-1170", "004-1160"), ("A10 B", "A20 B"))
  expect misread(typed_seal(on_bag)) == heard
}
