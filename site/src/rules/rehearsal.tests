import ./helpers { act, at_step, report, tick }

test "the stand-in cast confirms a whole ceremony, and only those who are needed sign" {
  var ceremony = Ceremony(sample_plan)
  while stand_in_tick(ceremony) is some(next) {
    expect next.signers.count(name => not sample_plan.witnesses.has(name)) <= 1
    act(edit ceremony, :tick(next))
  }

  expect ceremony.room.phase == :closed
}

test "the stand-in cast waits for a witness or a deputy, as a real one would" {
  var ceremony =
    at_step(:close, plan: Plan { ..sample_plan, deputies: [], threshold: 2, witnesses_needed: 3 })
  leaver = each("Grace Tan", "Chen Wei")
  report(edit ceremony, :left(leaver, false))
  if leaver == "Chen Wei" { tick(edit ceremony) }
  expect stand_in_tick(ceremony) is none
}
