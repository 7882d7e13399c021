// The numbers that putting a real ceremony away bars from every later one.
import ./ceremony { Ceremony, Entry }
import ./seals { Seal }

// Each number is only in the first of these lists that fits it.
pub data Barred { broken: List<Seal>, damaged_or_missing: List<Seal>, wrong: List<Seal> }

pub fn Barred.of(ceremony: Ceremony) -> Barred {
  (broken, damaged_or_missing) = (ceremony.room.ledger.broken, bags_reported(ceremony))
  Barred { broken, damaged_or_missing, wrong: wrong_numbers(ceremony, broken + damaged_or_missing) }
}

pub fn Barred.all(self) -> List<Seal> { @broken + @damaged_or_missing + @wrong }

// The number of the bag that this reports as torn, damaged or missing.
fn bag_reported(entry: Entry) -> Seal? {
  :report(:trouble(id, :torn | :damaged | :missing, _)) = entry.event.action else return none
  (try entry.before.ledger.items.get(id)).seal
}

// The bags that were reported so, and haven't been cut open.
fn bags_reported(ceremony: Ceremony) -> List<Seal> {
  claim every entry in ceremony.log {
    if bag_reported(entry) is some(seal) {
      result.has(seal) or ceremony.room.ledger.broken.has(seal)
    }
  }

  var found = List<Seal>()
  for entry in ceremony.log {
    seal = bag_reported(entry) else continue
    if not found.has(seal) and not ceremony.room.ledger.broken.has(seal) { found.push(seal) }
  }

  found
}

// Both numbers of each wrong seal, once each, apart from those that are already `counted`.
fn wrong_numbers(ceremony: Ceremony, counted: [Seal]) -> List<Seal> {
  claim every entry in ceremony.log {
    if entry.wrong_seal() is some(wrong) {
      every seal in [wrong.on_record, wrong.reading] {
        seal.is_among(result) or seal.is_among(counted)
      }
    }
  }

  var found = List<Seal>()
  for entry in ceremony.log {
    wrong = entry.wrong_seal() else continue
    for seal in [wrong.on_record, wrong.reading] {
      if not seal.is_among(found) and not seal.is_among(counted) { found.push(seal) }
    }
  }

  found
}
