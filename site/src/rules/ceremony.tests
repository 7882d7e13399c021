import ./chance { ceremonies }
import ./helpers { numbered, act, card_1, card_2, go_to, tick }
import ./ledger { Breach }
import ./rehearsal { sample_plan, stand_in_tick }

test "a step needs two witnesses, and the custodian whose card it's about" {
  var ceremony = Ceremony(sample_plan)
  step = Step.unseal(card_2)
  go_to(edit ceremony, step)
  too_few: List<Name> = ["Grace Tan", "Amara Okafor", each("Ben Lindqvist", "Hugo Silva")]
  expect act(edit ceremony, :tick(Tick { step, signers: too_few })) fails Refusal.unwitnessed
  act(edit ceremony, :tick(Tick { step, signers: ["Grace Tan", "Ben Lindqvist", "Ines Moreau"] }))
  expect ceremony.room.item(card_2).place == :held_by("Ben Lindqvist")
}

test "a step can't be skipped, or ticked twice" {
  var ceremony = Ceremony(sample_plan)
  tick(edit ceremony)
  wrong = Tick { step: each(Step.open, Step.make_key), signers: sample_plan.witnesses }
  expect act(edit ceremony, :tick(wrong)) fails Refusal.out_of_turn
}

test "a card can't go back under the number that it came out of" {
  var ceremony = Ceremony(sample_plan)
  go_to(edit ceremony, :seal(card_1))
  expect tick(edit ceremony, number: Seal(51403)) fails Breach.seal_used(Seal {
    printed: "51403",
    ..,
  })
}

test "a saved record plays back to the same ceremony, unless a step has been cut out of it" {
  var ceremony = Ceremony(sample_plan)
  go_to(edit ceremony, :close)
  saved = json.encode(ceremony.to_record())
  var record = json.decode<Record>(saved)
  expect record.replay() == ceremony
  _ = record.events.remove(2)
  expect record.replay() is none
}

test "any ceremony plays back from its file to just the same" (seed: u32, edition: Edition) {
  set_time_limit(120s)
  for ceremony in ceremonies(seed, edition) {
    expect json.decode<Record>(json.encode(ceremony.to_record())).replay() == ceremony
  }
}

// Two tabs can show the same step, and each adds its tick to whatever was saved last.
test "a saved record takes a step once, and takes nothing that would make it unreadable" {
  opening = Event {
    at: Clock.now(),
    action: :tick(Tick { step: :open, signers: sample_plan.witnesses }),
  }

  var record = Record(sample_plan)
  expect not record.add(Event { ..opening, action: :tick(Tick { step: :open, signers: [] }) })
  expect record.add(opening)
  expect not record.add(opening)
  expect record.events == [opening] and record.replay()?.steps_done() == 1
}

test "a record with an unsound plan neither opens nor grows" {
  unsound = each(
    Plan { ..sample_plan, threshold: 1 },
    Plan { ..sample_plan, witnesses_needed: 0 },
    Plan { ..sample_plan, witnesses: ["Grace Tan", "Grace Tan"] },
    Plan { ..sample_plan, card_seals: numbered([1, 2, 3, 40117]) },
  )
  var record = Record(unsound)
  expect record.replay() is none
  expect not record.add(Event { at: Clock.now(), action: :report(:recess) })
}

test "a wrong seal's number can't be added for a new bag, but a record that has one still opens" {
  var ceremony = Ceremony(sample_plan)
  go_to(edit ceremony, :check_seal(card_1))
  tick(edit ceremony, number: Seal(70001))
  tick(edit ceremony)
  offered = stand_in_tick(ceremony) else panic("the machine is to be sealed")
  reusing = Event { at: Clock.now(), action: :tick(Tick { ..offered, number: Seal(70001) }) }
  var record = ceremony.to_record()
  expect Record { ..record, events: record.events + [reusing] }.replay() is not none
  expect not record.add(reusing)
  expect record.add(Event { ..reusing, action: :tick(offered) })
}
