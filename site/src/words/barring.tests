import ../rules/seals { Seal }

// Only the counts matter to the words.
fn said_of(broken: Size, bags: Size, wrong: Size) -> Text {
  barring(Barred {
    broken: List.filled(broken, Seal(1)),
    damaged_or_missing: List.filled(bags, Seal(2)),
    wrong: List.filled(wrong, Seal(3)),
  })
}

test "if only broken seals are barred, the chair is told so with no total" {
  expect said_of(0, 0, 0) == "It has no broken seals, so none will be barred in this browser."
  expect said_of(1, 0, 0)
    == "Its 1 broken seal {for_good}, so no other ceremony here can use the same number."
  expect said_of(2, 0, 0)
    == "Its 2 broken seals {for_good}, so no other ceremony here can use the same numbers."
}

test "if more than broken seals are barred, the chair is given a total and a count of each kind" {
  expect said_of(0, 1, 0) == "1 number {for_good}: 0 broken seals and 1 damaged or missing bag."
  expect said_of(1, 0, 1) == "2 numbers {for_good}: 1 broken seal and 1 number from a wrong seal."
  expect said_of(1000, 2, 3)
    == "1,005 numbers {for_good}: "
      + "1,000 broken seals, 2 damaged or missing bags and 3 numbers from a wrong seal."
}
