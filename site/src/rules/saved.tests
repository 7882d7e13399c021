import json
import ./ceremony { Ceremony, Tick }
import ./helpers {
  numbered, card_1, card_2, card_3, card_4, card_5, drive, go_to, report_trouble, typed_seal,
}
import ./plan { Plan }
import ./rehearsal { sample_plan }

fn record_at_sealing(plan: Plan) -> Record {
  var ceremony = Ceremony(plan)
  go_to(edit ceremony, :seal(card_1))
  ceremony.to_record()
}

test "a real ceremony retires each broken seal once, however often it's put away" {
  is_rehearsal = each(false, true)
  record = record_at_sealing(Plan { ..sample_plan, is_rehearsal })
  var saved = Saved()
  for _ in 0..2 {
    saved.open(record)
    expect saved.forget(record)
  }

  expect saved.retired == if is_rehearsal { [] } else { numbered([40117, 40238, 51403]) }
}

test "a retired number only stops a real ceremony's new bag" {
  (is_rehearsal, number) = (each(false, true), Seal(each(800, 801)))
  record = record_at_sealing(Plan { ..sample_plan, is_rehearsal })
  var saved = json.decode<Saved>(`{"retired":[800]}`)
  saved.open(record)
  sealing = Tick { step: :seal(card_1), signers: sample_plan.witnesses + ["Amara Okafor"], number }
  expect saved.add(record, Event { at: Clock.now(), action: :tick(sealing) })
    == (is_rehearsal or number == Seal(801))
}

test "and it does so however either is spelled" {
  (typed, is_barred) = each(("0 800", true), ("ab1", true), ("A800", false), ("AB01", false))
  record = record_at_sealing(Plan { ..sample_plan, is_rehearsal: false })
  var saved = json.decode<Saved>(`{"retired":[800,"A-B 1"]}`)
  saved.open(record)
  signers = sample_plan.witnesses + ["Amara Okafor"]
  sealing = Tick { step: :seal(card_1), signers, number: typed_seal(typed) }
  expect saved.add(record, Event { at: Clock.now(), action: :tick(sealing) }) != is_barred
}

test "each bag that was damaged or missing is barred once, even if it turned up" {
  is_rehearsal = each(false, true)
  var ceremony = Ceremony(Plan { ..sample_plan, is_rehearsal })
  go_to(edit ceremony, :check_seal(card_2))
  report_trouble(edit ceremony, card_1, :torn)
  go_to(edit ceremony, :seal(card_1))
  report_trouble(edit ceremony, card_1, :failed)
  report_trouble(edit ceremony, drive, :torn)
  report_trouble(edit ceremony, card_3, :damaged)
  for card in [card_1, card_3, card_4, card_5] { report_trouble(edit ceremony, card, :missing) }
  report_trouble(edit ceremony, card_4, :found)
  var saved = Saved()
  saved.open(ceremony.to_record())
  expect saved.forget(ceremony.to_record())
  expect saved.retired
    == if is_rehearsal {
      []
    } else {
      numbered([40117, 40238, 51403, 70001, 70003, 51648, 51771, 51886])
    }
}
