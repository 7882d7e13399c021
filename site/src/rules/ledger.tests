const machine = 0

// A machine under seal 10, and cards 1 to 3 under seals 11 to 13.
fn stocked(threshold: Threshold) -> Ledger {
  var ledger = Ledger(threshold)
  ledger.stock("Machine", false, Seal(10))
  for n in 1..=3 { ledger.stock("Card {n}", true, Seal(10 + n)) }
  ledger
}

test "a person may hold one card fewer than it takes, and any equipment" {
  var ledger = stocked(3)
  for id in [machine, 1, 2] { ledger.carry(id, :held_by("Ann")) }
  expect ledger.carry(3, :held_by("Ann")) fails Breach.too_many_cards("Ann")
  expect ledger.items[3].place == :safe
}

test "a card that has been put down still counts, but may be taken back" {
  var ledger = stocked(2)
  ledger.carry(1, :held_by("Ann"))
  ledger.carry(1, :table)
  expect ledger.carry(2, :held_by("Ann")) fails Breach.too_many_cards("Ann")
  ledger.carry(1, :held_by("Ann"))
  expect ledger.items[1].handlers == ["Ann"]
}

test "a new bag needs a number that no bag has had" {
  var ledger = stocked(2)
  ledger.unseal(1)
  expect ledger.unseal(1) fails Breach.not_sealed
  expect ledger.seal(1, Seal(11)) fails Breach.seal_used(Seal { printed: "11", .. })
  expect ledger.seal(1, Seal(12)) fails Breach.seal_used(Seal { printed: "12", .. })
  ledger.seal(1, Seal(20))
  expect ledger.seal(1, Seal(21)) fails Breach.already_sealed
  expect ledger.broken == [Seal(11)] and ledger.items[1].seal == Seal(20)
}

test "the machine takes one bare card, and stays open on the table while it has it" {
  var ledger = stocked(2)
  for id in [machine, 1, 2] { ledger.unseal(id) }
  expect ledger.carry(1, :inside(machine)) fails Breach.does_not_fit
  ledger.carry(machine, :table)
  expect ledger.carry(3, :inside(machine)) fails Breach.does_not_fit
  ledger.carry(1, :inside(machine))
  expect ledger.carry(2, :inside(machine)) fails Breach.in_use
  expect ledger.carry(machine, :held_by("Ann")) fails Breach.in_use
  expect ledger.seal(each(machine, 1), Seal(20)) fails Breach.in_use
}
