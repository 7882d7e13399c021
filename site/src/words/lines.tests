import ../rules/ceremony { Ceremony }
import ../rules/chance { ceremonies, random_ceremony, unlucky_ceremony }
import ../rules/edition { Edition }
import ../rules/helpers {
  at_step, card_1, card_2, card_3, card_6, drive, finish, go_to, machine, next_step, real_plan,
  report, report_trouble, tick,
}
import ../rules/rehearsal { sample_plan }
import ../rules/script { next_cue }
import ../rules/seals { Seal }
import ./minutes { minutes }

fn speech_at(edit ceremony: Ceremony, step: Step) -> Text {
  go_to(edit ceremony, step)
  line_for(ceremony.plan, ceremony.room, step).speech
}

test "a check doesn't give the number away, and a wrong one is announced with both numbers" {
  var ceremony = Ceremony(sample_plan)
  expect not speech_at(edit ceremony, :check_seal(machine)).contains("40117")
  tick(edit ceremony, number: Seal(40711))
  step = next_step(ceremony)
  expect speech_at(edit ceremony, step)
    .contains("the Key machine reads 40711, and the record says 40117.")
}

test "the words follow a card from its custodian to their deputy" {
  var ceremony = Ceremony(sample_plan)
  expect speech_at(edit ceremony, :withdraw(card_2))
    .starts_with("Ben Lindqvist, please take Card 2")
  report(edit ceremony, :left("Ben Lindqvist", false))
  expect speech_at(edit ceremony, :withdraw(card_2)).starts_with("I am ejecting Card 2")
  oath = speech_at(edit ceremony, :appoint(card_2, "Elif Demir"))
  expect oath.starts_with("Elif Demir, will you take charge of Card 2 in place of Ben Lindqvist,")
  expect speech_at(edit ceremony, :close).contains("Elif Demir holds Card 2, in bag 70002.")
}

test "the opening gives the plan's numbers, and the roll has people as they now stand" {
  var ceremony = Ceremony(sample_plan)
  report(edit ceremony, :left("Chen Wei", false))
  expect speech_at(edit ceremony, :open).contains("we hand out 4 cards. It will take 3 of them")
  expect speech_at(edit ceremony, :call_roll)
    == "Please answer to your name. "
      + "As custodian: Amara Okafor, Ben Lindqvist, Dara Murphy and Elif Demir. "
      + "As deputy: Farid Haddad. As witness: Grace Tan, Hugo Silva and Ines Moreau. "
      + "No step counts until it is confirmed by 2 witnesses."
  expect speech_at(edit ceremony, :make_key).contains("split it into 4 shares")
}

test "someone who took their card home isn't told to stand down when its key is voided" {
  var ceremony = at_step(:close)
  report(edit ceremony, :left("Amara Okafor", true))
  report(edit ceremony, :recess)
  go_to(edit ceremony, :check_seal(card_2))
  tick(edit ceremony, number: Seal(1))
  expect speech_at(edit ceremony, :quarantine(card_2))
    .starts_with("Ben Lindqvist, you now stand down.")
  go_to(edit ceremony, :void_key)
  tick(edit ceremony)
  report(edit ceremony, :returned("Amara Okafor"))
  expect speech_at(edit ceremony, :quarantine(card_1))
    .starts_with("Amara Okafor, your card belongs to a key that is void. Please put the bag")
  expect speech_at(edit ceremony, :close).contains("Amara Okafor holds Card 6")
}

const all_but_struck = "Everything in this room that has not been struck is under seal"
const cards_in_use = "Every card that is in use is sealed and accounted for."

fn minuted(ceremony: Ceremony, title: Str) -> Text {
  minutes(ceremony).last_where(it => it.title == title)?.speech else panic("{title} wasn't ticked")
}

test "a card that was carried off with no bag isn't said to be sealed" {
  var ceremony = at_step(:seal(card_2))
  report(edit ceremony, :left("Ben Lindqvist", true))
  go_to(edit ceremony, :resume)
  report(edit ceremony, :recess)
  (at_recess, at_wipe) = (speech_at(edit ceremony, :adjourn), speech_at(edit ceremony, :wipe))
  expect at_recess.starts_with(all_but_struck) and at_wipe.starts_with(cards_in_use)
  finish(edit ceremony)
  expect minuted(ceremony, "Take the recess") == at_recess
  expect minuted(ceremony, "Wipe the Key machine") == at_wipe
}

test "a card that was carried off in its bag isn't said to be accounted for" {
  var ceremony = at_step(:check_seal(card_3))
  report(edit ceremony, :left("Amara Okafor", true))
  expect speech_at(edit ceremony, :wipe).starts_with(cards_in_use)
}

test "a call-off doesn't say that a torn bag is under seal" {
  var ceremony = at_step(:check_seal(card_2))
  report_trouble(edit ceremony, card_1, :torn)
  report(edit ceremony, :call_off)
  expect speech_at(edit ceremony, :call_off(none)).starts_with("{all_but_struck}. Any key")
}

test "a torn bag that waits for a deputy isn't said to stay sealed" {
  var ceremony =
    at_step(:check_seal(card_2), plan: Plan { ..sample_plan, deputies: [], threshold: 2 })
  is_torn = each(true, false)
  if is_torn { report_trouble(edit ceremony, card_1, :torn) }
  report(edit ceremony, :left("Amara Okafor", false))
  stays = if is_torn { "It stays in its torn bag," } else { "It stays sealed where it is" }
  expect speech_at(edit ceremony, :await_deputy(card_1)).contains(stays)
}

test "a recess leaves out a card that has gone home, until it comes back" {
  var ceremony = at_step(:close)
  report(edit ceremony, :left("Amara Okafor", true))
  report(edit ceremony, :recess)
  expect speech_at(edit ceremony, :adjourn).starts_with(all_but_struck)
  report(edit ceremony, :returned("Amara Okafor"))
  expect speech_at(edit ceremony, :adjourn).starts_with("Everything is under seal")
}

test "the wipe leaves out a struck spare card, but says nothing of struck equipment" {
  var ceremony = Ceremony(sample_plan)
  (id, start) = each((card_6, cards_in_use), (drive, "Every card is sealed"))
  report_trouble(edit ceremony, id, :damaged)
  expect speech_at(edit ceremony, :wipe).starts_with(start)
}

test "with a spare missing, a recess has its edition's words, and the wipe leaves the spare out" {
  (edition, start) = each(
    (Edition.third, all_but_struck),
    (Edition.second, "Everything that is not missing is under seal"),
  )
  var ceremony = at_step(:check_seal(card_2), plan: real_plan, edition: edition)
  report_trouble(edit ceremony, card_6, :missing)
  report(edit ceremony, :recess)
  expect speech_at(edit ceremony, :adjourn).starts_with(start)
  expect speech_at(edit ceremony, :wipe).starts_with(cards_in_use)
}

test "with nothing struck or out of the room, everything is said to be sealed" {
  var ceremony = at_step(:check_seal(card_2))
  report(edit ceremony, :recess)
  expect speech_at(edit ceremony, :adjourn).starts_with("Everything is under seal, and")
  expect speech_at(edit ceremony, :wipe).starts_with("Every card is sealed and accounted for.")
  report(edit ceremony, :call_off)
  expect speech_at(edit ceremony, :call_off(none))
    .starts_with("Everything in this room is under seal.")
}

test "after any mishaps, a step's words name what it touches, and whose hands that's in" (
  seed: u32,
  edition: Edition,
) {
  set_time_limit(120s)
  for ceremony in ceremonies(seed, edition) {
    for at, entry in ceremony.log {
      :tick(ticked) = entry.event.action else continue
      (before, after) = (entry.before, ceremony.log.get(at + 1)?.before else ceremony.room)
      line = line_for(ceremony.plan, before, ticked.step)
      for id in before.ids().filter(it => before.item(it) != after.item(it)) {
        expect line.title.contains(before.item(id).name)
          and line.speech.contains(before.item(id).name)
        if (before.holder_of(id) else after.holder_of(id)) is some(holder) {
          expect line.speech.contains("{holder}, ")
        }
      }

      expect not line.speech.contains("your card belongs to a key that is void")
        or ceremony.log[..at].any(it => it.event.action is :tick(past) and past.step == :void_key)

      for person in before.people {
        if line.speech.contains("{person.name} was holding it") { expect person.is_stood_down }
        if line.speech.starts_with("{person.name}, ") { expect ticked.signers.has(person.name) }
        if line.speech.starts_with("{person.name}, you now stand down") {
          expect person.is_stood_down
        }
      }
    }
  }
}

// The items that a sentence says are sealed. A new sentence of that kind has to be added here.
fn called_sealed(room: Situation, step: Step, sentence: Str) -> List<ItemId> {
  in_room = room.ids().filter(id => room.is_at_hand(id))
  for (words, ids) in [
    ("Everything is under seal", room.ids()),
    ("Everything that is not missing is", room.ids().filter(id => not room.missing.has(id))),
    ("Everything in this room is under seal", in_room),
    (all_but_struck, in_room.filter(id => not room.struck.has(id))),
    ("Every card is sealed", room.ids().filter(id => room.item(id).is_card)),
    ("Every card that is in use is sealed", room.seats.map(seat => seat.card)),
    ("Keep them sealed", room.seats.map(seat => seat.card)),
  ] {
    if sentence.starts_with(words) { return ids }
  }

  // An oath is about what's to come.
  if sentence.contains("will you take charge") { return [] }
  [step.subject() else panic("it isn't known what this is about: {sentence}")]
}

fn is_under_seal(room: Situation, id: ItemId) -> Bool {
  room.is_sealed(id)
    and not room.torn.has(id)
    and not room.missing.has(id)
    and room.struck_for.get(id) is not some(:torn | :damaged | :wrong_seal)
}

test "whatever goes wrong, the chair never calls something sealed that isn't" (seed: u32) {
  set_time_limit(120s)
  var all = List.filled_by(5, more => unlucky_ceremony(seed +% u32(more)))
  all.push(random_ceremony(seed))
  for ceremony in all {
    for entry in ceremony.log {
      room = entry.before
      step = next_cue(room)?.step else continue
      for sentence in line_for(ceremony.plan, room, step).speech.split_text(". ") {
        if not sentence.contains("sealed") and not sentence.contains("under seal") { continue }
        for id in called_sealed(room, step, sentence) {
          expect is_under_seal(room, id)
          expect room.is_at_hand(id) or not sentence.contains("accounted for")
        }
      }
    }
  }
}
