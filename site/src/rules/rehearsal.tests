import ./helpers { act, go_to, report, tick }

test "the stand-in cast confirms a whole ceremony, and only those who are needed sign" {
  var ceremony = Ceremony(sample_plan)
  while stand_in_tick(ceremony) is some(next) {
    expect next.signers.count(name => not sample_plan.witnesses.has(name)) <= 1
    act(edit ceremony, :tick(next))
  }

  expect ceremony.room.phase == :closed
}

test "the stand-in cast waits for a witness or a deputy, as a real one would" {
  var ceremony = Ceremony(Plan { ..sample_plan, deputies: [], threshold: 2, witnesses_needed: 3 })
  go_to(edit ceremony, :close)
  leaver = each("Grace Tan", "Chen Wei")
  report(edit ceremony, :left(leaver, false))
  if leaver == "Chen Wei" { tick(edit ceremony) }
  expect stand_in_tick(ceremony) is none
}
