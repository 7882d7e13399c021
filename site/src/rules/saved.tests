import json
import random
import ./ceremony { Ceremony, Tick }
import ./chance { play, unlucky_ceremony }
import ./helpers {
  at_step, card_1, card_2, card_3, card_4, card_5, drive, go_to, numbered, real_plan,
  report_trouble, tick, typed_seal,
}
import ./plan { Plan }
import ./rehearsal { sample_plan }

fn record_at_sealing(plan: Plan) -> Record { Record.of(at_step(:seal(card_1), plan: plan)) }

test "a real ceremony bars each broken seal once, however often it's put away" {
  is_rehearsal = each(false, true)
  record = record_at_sealing(Plan { ..sample_plan, is_rehearsal })
  var saved = Saved()
  for _ in 0..2 {
    saved.open(record)
    expect saved.forget(record)
  }

  expect saved.barred == if is_rehearsal { [] } else { numbered([40117, 40238, 51403]) }
}

test "the barred numbers are saved under the name that they have always had" {
  expect json.encode(Saved { barred: numbered([800]) }) == `{"retired":[800]}`
}

test "a barred number only stops a real ceremony's new bag" {
  (is_rehearsal, number) = (each(false, true), Seal(each(800, 801)))
  record = record_at_sealing(Plan { ..sample_plan, is_rehearsal })
  var saved = json.decode<Saved>(`{"retired":[800]}`)
  saved.open(record)
  sealing = Tick { step: :seal(card_1), signers: sample_plan.witnesses + ["Amara Okafor"], number }
  expect saved.add(record, Event { at: Clock.now(), action: :tick(sealing) })
    == (is_rehearsal or number == Seal(801))
}

test "a barred number stops a new bag, however either is spelled" {
  (typed, is_barred) = each(("0 800", true), ("ab1", true), ("A800", false), ("AB01", false))
  record = record_at_sealing(real_plan)
  var saved = json.decode<Saved>(`{"retired":[800,"A-B 1"]}`)
  saved.open(record)
  signers = sample_plan.witnesses + ["Amara Okafor"]
  sealing = Tick { step: :seal(card_1), signers, number: typed_seal(typed) }
  expect saved.add(record, Event { at: Clock.now(), action: :tick(sealing) }) != is_barred
}

test "each bag that was damaged or missing is barred once, even if it turned up" {
  is_rehearsal = each(false, true)
  var ceremony = at_step(:check_seal(card_2), plan: Plan { ..sample_plan, is_rehearsal })
  report_trouble(edit ceremony, card_1, :torn)
  go_to(edit ceremony, :seal(card_1))
  report_trouble(edit ceremony, card_1, :failed)
  report_trouble(edit ceremony, drive, :torn)
  report_trouble(edit ceremony, card_3, :damaged)
  for card in [card_1, card_3, card_4, card_5] { report_trouble(edit ceremony, card, :missing) }
  report_trouble(edit ceremony, card_4, :found)
  var saved = Saved()
  saved.open(Record.of(ceremony))
  expect saved.forget(Record.of(ceremony))
  expect saved.barred
    == if is_rehearsal {
      []
    } else {
      numbered([40117, 40238, 51403, 70001, 70003, 51648, 51771, 51886])
    }
}

// Somewhere in a random ceremony, a bag is read as any number that it has had, in another spelling.
// Some are put away at once, before that's even announced.
fn misread_ceremony(seed: u32) -> Ceremony {
  var rng = random.new(seed)
  whole = unlucky_ceremony(seed)
  var ceremony = Ceremony(whole.plan)
  bags = whole.room.ledger.broken + whole.room.ledger.items.filter_map(item => item.seal)
  for entry in whole.log {
    if entry.event.action is :tick(ticked) and ticked.step is :check_seal(_) and rng.below(6) == 0 {
      tick(edit ceremony, number: typed_seal("0-{bags[rng.below(bags.size)]}"))
      return if rng.below(4) == 0 { ceremony } else { play(ceremony, edit rng) }
    }

    ceremony.record(entry.event)
  }

  ceremony
}

// Each number that was cut from a bag, or that anything was ever found to be amiss with.
fn numbers_in_doubt(ceremony: Ceremony) -> List<Text> {
  var found = ceremony.room.ledger.broken.map(seal => seal.identity)
  for entry in ceremony.log {
    numbers = entry.before.ledger.items.map(item => item.seal?.identity)
    match entry.event.action {
      :report(:trouble(id, trouble, _)) if trouble != :found and numbers[id] is some(number) =>
        found.push(number)
      :tick(ticked) if ticked.step is :check_seal(id) and ticked.number?.identity != numbers[id] =>
        found += [numbers[id], ticked.number?.identity].filter_map(number => number)
      else => {}
    }
  }

  Set.of(found).keys().sorted()
}

test "whatever went wrong, just the numbers that are in doubt are barred, once each" (
  seed: u32,
  is_rehearsal: Bool,
) {
  set_time_limit(120s)
  ceremony = misread_ceremony(seed)
  record = Record { ..Record.of(ceremony), plan: Plan { ..ceremony.plan, is_rehearsal } }
  var saved = Saved()
  saved.open(record)
  expect saved.forget(record)
  expect saved.barred.map(seal => seal.identity).sorted()
    == if is_rehearsal { [] } else { numbers_in_doubt(ceremony) }
}
