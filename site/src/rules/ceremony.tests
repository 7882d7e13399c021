import ./helpers { act, card_1, card_2, go_to, tick }
import ./ledger { Breach }
import ./rehearsal { sample_plan }

test "a step needs two witnesses, and the custodian whose card it's about" {
  var ceremony = Ceremony(sample_plan)
  step = Step.unseal(card_2)
  go_to(edit ceremony, step)
  too_few: List<Name> = ["Grace Tan", "Amara Okafor", each("Ben Lindqvist", "Hugo Silva")]
  expect act(edit ceremony, :tick(Tick { step, signers: too_few })) fails Refusal.unwitnessed
  act(edit ceremony, :tick(Tick { step, signers: ["Grace Tan", "Ben Lindqvist", "Ines Moreau"] }))
  expect ceremony.room.item(card_2).place == :held_by("Ben Lindqvist")
}

test "a step can't be skipped, or ticked twice" {
  var ceremony = Ceremony(sample_plan)
  tick(edit ceremony)
  wrong = Tick { step: each(Step.open, Step.make_key), signers: sample_plan.witnesses }
  expect act(edit ceremony, :tick(wrong)) fails Refusal.out_of_turn
}

test "a card can't go back under the number that it came out of" {
  var ceremony = Ceremony(sample_plan)
  go_to(edit ceremony, :seal(card_1))
  expect tick(edit ceremony, number: 51403) fails Breach.seal_used(51403)
}

test "a saved record plays back to the same ceremony, unless a step has been cut out of it" {
  var ceremony = Ceremony(sample_plan)
  go_to(edit ceremony, :close)
  saved = json.encode(ceremony.to_record())
  var record = json.decode<Record>(saved)
  expect record.replay() == ceremony
  _ = record.events.remove(2)
  expect record.replay() is none
}
