// Where the chair types the numbers that are read out from bags.
import icons { Icon }
import ../rules/ceremony { Ceremony }
import ../rules/seals { Seal, read_seal }
import ../rules/steps { Step }

// A new bag's number is typed twice, since a slip would later pass for tampering.
pub data Typed { number: Text = "", read_back: Text = "" }

// `retired` has the seals that were broken, damaged or lost in earlier ceremonies.
pub fn Typed.problem(self, ceremony: Ceremony, retired: [Seal], step: Step) -> Text? {
  if step is not :check_seal(_) | :seal(_) { return none }
  number =
    read_seal(@number) else return "Type the seal's number: up to 12 digits, with no letters."
  if step is :check_seal(_) { return none }
  ledger = ceremony.room.ledger
  if ledger.broken.has(number) {
    return "Seal {number} has been broken, and can never be used again. Take another bag."
  }

  if retired.has(number) and not ceremony.plan.is_rehearsal {
    return "Seal {number} has been broken or lost, and can never be used again. Take another bag."
  }

  if ledger.has_used(number) {
    return "Seal {number} is already on another bag. Take a new one."
  }

  if ceremony.numbers_read().has(number) {
    return "Seal {number} was read from a bag that can't be trusted. Take another bag."
  }

  if read_seal(@read_back) != number { return "The two readings differ. Have the bag read again." }
  none
}

pub view SealFields(ceremony: Ceremony, step: Step, edit typed: Typed) {
  match step {
    :check_seal(id) => <div class="fields">
      <SealField label="Number on the bag" text={edit @typed.number}/>
      if read_seal(@typed.number) == ceremony.room.item(id).seal {
        <p class="match"><Icon name={icons.shield_check}/>"Matches the record"</p>
      }
    </div>
    :seal(_) => <div class="fields">
      <SealField label="Number on the new bag" text={edit @typed.number}/>
      <SealField label="As it's read back" text={edit @typed.read_back}/>
    </div>
    else => {}
  }
}

view SealField(label: Str, edit text: Text) {
  <label>
    {label}
    <input class="digits" inputmode="numeric" autocomplete="off" value={edit @text}/>
  </label>
}
