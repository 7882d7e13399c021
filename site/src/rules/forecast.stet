// Looks ahead by playing the rest of the ceremony on a copy of the room, with nothing going wrong.
import ./script { Cue, next_cue }
import ./seals { PlainNumber, Seal }
import ./situation { Situation }
import ./soundness { is_sound }
import ./steps { Step, perform }

// A step to come, and the room as it will be just before.
pub data Foreseen { cue: Cue, room: Situation }

pub fn forecast(take room: Situation) -> List<Foreseen> {
  proved require is_sound(room)

  // The ledger never refuses a step. What's left out is looking up an item, and running out of
  // 12-digit numbers.
  claim never panics except [Situation.item, unused_number]

  var ahead = List<Foreseen>()
  while next_cue(room) is some(cue) {
    ahead.push(Foreseen { cue, room })
    if cue.step is :await_deputy(_) { break }
    perform(edit room, cue.step, good_number(room, cue.step)) catch _ {
      panic("the script only asks for what the ledger allows")
    }
  }

  ahead
}

// A number with which the step goes smoothly: the one on record, or an unused one for a new bag.
pub fn good_number(room: Situation, step: Step, avoiding: [Seal] = []) -> Seal? {
  match step {
    :check_seal(id) => room.item(id).seal
    :seal(_) => unused_number(room, avoiding)
    else => none
  }
}

fn unused_number(room: Situation, avoiding: [Seal]) -> Seal {
  var number: PlainNumber = 70001
  while room.ledger.has_used(Seal(number)) or Seal(number).is_among(avoiding) { number += 1 }
  Seal(number)
}
