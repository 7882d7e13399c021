// What the chair is told about the numbers that putting a real ceremony away will bar.
import ../rules/barred { Barred }
import ./phrases { listed }

const for_good = "will be barred in this browser for good"

pub fn barring(barred: Barred) -> Text {
  total = barred.all().size
  numbers = if total == 1 { "number" } else { "numbers" }
  match counts_by_kind(barred) {
    _ if total == 0 => "It has no broken seals, so none will be barred in this browser."
    [broken] => "Its {broken} {for_good}, so no other ceremony here can use the same {numbers}."
    counts => "{total.with_commas()} {numbers} {for_good}: {listed(counts)}."
  }
}

// The broken seals always come first, even if there are none.
fn counts_by_kind(barred: Barred) -> List<Text> {
  others = [
    (barred.damaged_or_missing.size, "damaged or missing bag", "damaged or missing bags"),
    (barred.wrong.size, "number from a wrong seal", "numbers from a wrong seal"),
  ]
  [barred.broken.size.with_noun("broken seal")]
    + others.filter(kind => kind.0 > 0).map(((count, one, many)) => count.with_noun(one, many))
}
