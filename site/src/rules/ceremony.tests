import ./helpers { act, at_step, card_1, card_2, tick }
import ./ledger { Breach }
import ./rehearsal { sample_plan }

test "a step needs two witnesses, and the custodian whose card it's about" {
  step = Step.unseal(card_2)
  var ceremony = at_step(step)
  too_few: List<Name> = ["Grace Tan", "Amara Okafor", each("Ben Lindqvist", "Hugo Silva")]
  expect act(edit ceremony, :tick(Tick { step, signers: too_few })) fails Refusal.unwitnessed
  act(edit ceremony, :tick(Tick { step, signers: ["Grace Tan", "Ben Lindqvist", "Ines Moreau"] }))
  expect ceremony.room.item(card_2).place == :held_by("Ben Lindqvist")
}

test "a step can't be skipped, or ticked twice" {
  var ceremony = Ceremony(sample_plan)
  tick(edit ceremony)
  wrong = Tick { step: each(Step.open, Step.make_key), signers: sample_plan.witnesses }
  expect act(edit ceremony, :tick(wrong)) fails Refusal.out_of_turn
}

test "a card can't go back under the number that it came out of" {
  var ceremony = at_step(:seal(card_1))
  expect tick(edit ceremony, number: Seal(51403)) fails Breach.seal_used(Seal {
    printed: "51403",
    ..,
  })
}
