// What happens when there are too few spares for all that must be replaced.
import ../words/minutes { minutes, outcome }
import ../words/outline { consequence_of }
import ./ceremony { Ceremony }
import ./chance { random_ceremony, restless_ceremony, unlucky_ceremony }
import ./forecast { forecast }
import ./helpers {
  at_step, card_1, card_2, card_3, card_4, card_5, finish, go_to, machine, real_plan, report,
  report_trouble, tick, titles_ahead, will_say,
}
import ./incidents { take_report }
import ./observer { observe }
import ./plan { Plan }
import ./rehearsal { sample_plan }
import ./script { next_cue }
import ./situation { Situation }
import ./steps { Step }

// The first few custodians leave with their written cards, and the rehearsal has two spares.
fn after_walkout(count: Int) -> Ceremony {
  var ceremony = at_step(:check_seal(card_4))
  for name in sample_plan.custodians[..count] { report(edit ceremony, :left(name, true)) }
  ceremony
}

test "with too few spares, the call-off begins at once, and the chair says why" {
  ceremony = after_walkout(3)
  expect titles_ahead(ceremony)[3..] == [
    "Erase the void key from the Key machine",
    "Seal the Key machine",
    "Seal the Boot drive",
    "Put the Key machine in the safe",
    "Put the Boot drive in the safe",
    "Call the ceremony off",
  ]
  expect will_say(ceremony, "There are too few spares for all that must be replaced.")
}

test "when the spares run out, the machine is erased once, and ends sealed in the safe" {
  var ceremony = after_walkout(3)
  expect titles_ahead(ceremony).count(title => title.starts_with("Erase")) == 1
  go_to(edit ceremony, :call_off(card_3))
  expect ceremony.room.item(machine).place == :safe and ceremony.room.is_sealed(machine)
}

test "with just enough spares, both are brought in" {
  titles = titles_ahead(after_walkout(2))
  expect titles[2..7] == [
    "Seal the Key machine",
    "Seal the Boot drive",
    "Declare the key void",
    "Replace Card 1 with Card 5",
    "Replace Card 2 with Card 6",
  ]
  expect titles.last() == "Close the ceremony"
}

// Two cards go home after the wipe, and then a third spoils the key.
fn after_going_home() -> Ceremony {
  var ceremony = at_step(:seal(machine))
  for name in sample_plan.custodians[..2] {
    report(edit ceremony, :left(name, true))
    tick(edit ceremony)
  }

  report_trouble(edit ceremony, card_3, :damaged)
  ceremony
}

test "the cards that voiding the key would strike need spares too" {
  ceremony = after_going_home()
  expect titles_ahead(ceremony)[1..] == [
    "Seal the Key machine",
    "Seal the Boot drive",
    "Quarantine Card 3",
    "Put the Key machine in the safe",
    "Put the Boot drive in the safe",
    "Call the ceremony off",
  ]
  expect will_say(ceremony, "too few spares") and not will_say(ceremony, "We will make a new key")
}

test "a card that comes back before a call-off's last step may leave enough spares for a new key" {
  var ceremony = after_going_home()
  report(edit ceremony, :left("Dara Murphy", false))
  go_to(edit ceremony, each(Step.quarantine(card_3), Step.call_off(card_3)))
  expect consequence_of(ceremony, :report(:returned("Amara Okafor")))?.warning
    == "The key will be void, and every card will have to be written again."
  report(edit ceremony, :returned("Amara Okafor"))
  finish(edit ceremony)
  expect ceremony.room.phase == :closed and ceremony.room.struck == [card_3, card_2]
  observe(ceremony)
}

test "with no spare at all, the chair still says which card has none" {
  var ceremony = Ceremony(Plan { ..sample_plan, card_seals: sample_plan.card_seals[..4] })
  report_trouble(edit ceremony, card_3, :damaged)
  expect will_say(ceremony, "There is no spare left for Card 3. Everything")
}

fn last_words(ceremony: Ceremony) -> Text {
  minutes(ceremony).last()?.speech else panic("nothing has been ticked")
}

test "a spare that's damaged can leave too few for the cards that were carried off or lost" {
  var ceremony = at_step(:check_seal(card_2), plan: real_plan)
  report(edit ceremony, :left("Amara Okafor", true))
  report_trouble(edit ceremony, card_5, :damaged)
  report_trouble(edit ceremony, card_3, :missing)
  expect titles_ahead(ceremony)[3..] == [
    "Erase the void key from the Key machine",
    "Seal the Key machine",
    "Seal the Boot drive",
    "Quarantine Card 5",
    "Put the Key machine in the safe",
    "Put the Boot drive in the safe",
    "Call the ceremony off",
  ]
  finish(edit ceremony)
  expect last_words(ceremony).starts_with("There are too few spares for all that must be replaced.")
  expect outcome(ceremony.room).ends_with("Card 3 is missing, and was last in the safe.")
}

test "once the chair calls it off, a card that comes back doesn't save the ceremony" {
  var ceremony = at_step(:seal(machine), plan: real_plan)
  for name in sample_plan.custodians[..2] { report(edit ceremony, :left(name, true)) }
  go_to(edit ceremony, :seal(machine))
  report_trouble(edit ceremony, card_3, :damaged)
  go_to(edit ceremony, :stow(machine))
  report(edit ceremony, :call_off)
  report(edit ceremony, :returned("Amara Okafor"))
  expect titles_ahead(ceremony)[2..] == [
    "Put the Key machine in the safe",
    "Put the Boot drive in the safe",
    "Call the ceremony off",
  ]
  finish(edit ceremony)
  expect not last_words(ceremony).contains("spare")
}

test "with too many cards lost before the first step, the opening still gives the plan's number" {
  var ceremony = Ceremony(real_plan)
  for card in [card_1, card_2, card_3] { report_trouble(edit ceremony, card, :missing) }
  expect titles_ahead(ceremony) == [
    "Open the ceremony",
    "Announce: Card 1 is missing",
    "Announce: Card 2 is missing",
    "Announce: Card 3 is missing",
    "Call the ceremony off",
  ]
  tick(edit ceremony)
  expect last_words(ceremony).contains("Today we hand out 4 cards")
  finish(edit ceremony)
  expect last_words(ceremony).contains("too few spares")
}

// This doesn't count spares. It plays on from each step, and sees how the ceremony ends.
test "the chair never promises a key, or brings in a spare, on the way to a call-off" (seed: u32) {
  set_time_limit(120s)
  for ceremony in [random_ceremony(seed), restless_ceremony(seed), unlucky_ceremony(seed)] {
    for entry in ceremony.log {
      if next_cue(entry.before)?.step is some(:void_key | :bring_spare(_, _) | :make_key) {
        expect not ends_in_call_off(entry.before)
      }
    }
  }
}

// Deputies are signed in as they're needed, so only the spares can run out.
fn ends_in_call_off(take room: Situation) -> Bool {
  for seat in 0..room.seats.size { take_report(edit room, :joined("Helper {seat}", :deputy)) }
  forecast(room).last()?.cue.step is some(:call_off(_))
}
