import ./ceremony { Tick }
import ./chance { ceremonies }
import ./helpers { at_step, card_1, numbered, tick }
import ./rehearsal { sample_plan, stand_in_tick }
import ./seals { Seal }

test "a saved record plays back to the same ceremony, unless a step has been cut out of it" {
  var ceremony = at_step(:close)
  saved = json.encode(Record.of(ceremony))
  var record = json.decode<Record>(saved)
  expect record.replay() == ceremony
  _ = record.events.remove(2)
  expect record.replay() is none
}

test "any ceremony plays back from its file to just the same" (seed: u32, edition: Edition) {
  set_time_limit(120s)
  for ceremony in ceremonies(seed, edition) {
    expect json.decode<Record>(json.encode(Record.of(ceremony))).replay() == ceremony
  }
}

// Two tabs can show the same step, and each adds its tick to whatever was saved last.
test "a saved record takes a step once, and takes nothing that would make it unreadable" {
  opening = Event {
    at: Clock.now(),
    action: :tick(Tick { step: :open, signers: sample_plan.witnesses }),
  }

  var record = Record(sample_plan)
  expect not record.add(Event { ..opening, action: :tick(Tick { step: :open, signers: [] }) }, [])
  expect record.add(opening, [])
  expect not record.add(opening, [])
  expect record.events == [opening] and record.replay()?.steps_done() == 1
}

test "a record with an unsound plan neither opens nor grows" {
  unsound = each(
    Plan { ..sample_plan, threshold: 1 },
    Plan { ..sample_plan, witnesses_needed: 0 },
    Plan { ..sample_plan, witnesses: ["Grace Tan", "Grace Tan"] },
    Plan { ..sample_plan, card_seals: numbered([1, 2, 3, 40117]) },
  )
  var record = Record(unsound)
  expect record.replay() is none
  expect not record.add(Event { at: Clock.now(), action: :report(:recess) }, [])
}

test "a wrong seal's number can't be added for a new bag, but a record that has one still opens" {
  var ceremony = at_step(:check_seal(card_1))
  tick(edit ceremony, number: Seal(70001))
  tick(edit ceremony)
  offered = stand_in_tick(ceremony) else panic("the machine is to be sealed")
  reusing = Event { at: Clock.now(), action: :tick(Tick { ..offered, number: Seal(70001) }) }
  var record = Record.of(ceremony)
  expect Record { ..record, events: record.events + [reusing] }.replay() is not none
  expect not record.add(reusing, [])
  expect record.add(Event { ..reusing, action: :tick(offered) }, [])
}
