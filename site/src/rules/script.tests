import ./helpers { numbered }
import ./forecast { forecast }
import ./plan { Equipment, Plan }
import ./rehearsal { sample_plan }
import ./situation { UnsoundPlan }
import ./seals { Seal }

// The machine is item 0, and the cards are items 1 and 2.
const smallest = Plan {
  ..sample_plan,
  custodians: ["Ann", "Bo"],
  threshold: 2,
  equipment: [Equipment { name: "Machine", seal: Seal(70001) }],
  card_seals: numbered([11, 12]),
}

test "with nothing going wrong, each card is opened, written and sealed in turn, and read back" {
  expect forecast(Situation(smallest)).map(it => it.cue.step) == [
    :open, :call_roll, :check_seal(0), :unseal(0), :make_key,
    :check_seal(1), :unseal(1), :write_share(1), :withdraw(1), :seal(1),
    :check_seal(2), :unseal(2), :write_share(2), :withdraw(2), :seal(2),
    :check_seal(1), :check_seal(2), :wipe, :seal(0), :stow(0), :close,
  ]
}

test "the script ends with the machine in the safe and each card with its custodian, in new bags" {
  ahead = forecast(Situation(smallest))
  ledger = ahead[ahead.size - 1].room.ledger
  expect ledger.items.map(item => item.place) == [:safe, :held_by("Ann"), :held_by("Bo")]
  expect ledger.items.filter_map(item => item.seal) == numbered([70004, 70002, 70003])
  expect ledger.broken == numbered([70001, 11, 12])
}

expect Situation(Plan { ..smallest, witnesses_needed: 0 }) fails UnsoundPlan {}
