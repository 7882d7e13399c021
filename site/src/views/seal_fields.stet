// Where the chair types the numbers that are read out from bags.
import icons { Icon }
import ../rules/ceremony { Ceremony }
import ../rules/seals { Seal, is_same_seal, read_seal, what_is_allowed }
import ../rules/steps { Step }
import ./seal_input { SealInput }

// A new bag's number is typed twice, since a slip would later pass for tampering.
pub data Typed { number: Text = "", read_back: Text = "" }

// `barred` has the numbers that earlier ceremonies have barred in this browser.
pub fn Typed.problem(self, ceremony: Ceremony, barred: [Seal], step: Step) -> Text? {
  if step is not :check_seal(_) | :seal(_) { return none }
  number = read_seal(@number) else return "Type the seal's number: {what_is_allowed}."
  if step is :check_seal(_) { return none }

  // Each of these names the other bag as that one's number is written.
  ledger = ceremony.room.ledger
  if number.as_in(ledger.broken) is some(used) {
    return "Seal {used} has been broken, and can never be used again. Take another bag."
  }

  if number.as_in(barred) is some(used) and not ceremony.plan.is_rehearsal {
    return "Seal {used} has been broken or lost, and can never be used again. Take another bag."
  }

  if number.as_in(ledger.items.filter_map(item => item.seal)) is some(used) {
    return "Seal {used} is already on another bag. Take a new one."
  }

  if number.as_in(ceremony.numbers_read()) is some(used) {
    return "Seal {used} was read from a bag that can't be trusted. Take another bag."
  }

  read_back =
    read_seal(@read_back) else return "Type the number as it's read back: {what_is_allowed}."
  if not is_same_seal(read_back, number) {
    return "The two readings differ. Have the bag read again."
  }

  none
}

pub view SealFields(ceremony: Ceremony, step: Step, edit typed: Typed) {
  match step {
    :check_seal(id) => <div class="fields">
      <SealInput label="Number on the bag" text={edit @typed.number}/>
      if is_same_seal(read_seal(@typed.number), ceremony.room.item(id).seal) {
        <p class="match"><Icon name={icons.shield_check}/>"Matches the record"</p>
      }
    </div>
    :seal(_) => <div class="fields">
      <SealInput label="Number on the new bag" text={edit @typed.number}/>
      <SealInput label="As it's read back" text={edit @typed.read_back}/>
    </div>
    else => {}
  }
}
