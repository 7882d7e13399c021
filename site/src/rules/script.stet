// Chooses the next step. The cards are opened, written and sealed again one at a time, so a mishap
// finds at most one of them exposed.
import ./ledger { ItemId }
import ./situation { Situation }
import ./steps { Step }

pub table Part | title: Str {
  opening      | "Opening"
  equipment    | "The equipment"
  cards        | "The cards"
  read_back    | "Reading back the seals"
  closing      | "Closing"
}

pub data Cue { part: Part, step: Step }

// Returns none once the ceremony is over.
pub fn next_cue(room: Situation) -> Cue? {
  match room.phase {
    :not_begun => Cue { part: :opening, step: :open }
    :roll_call => Cue { part: :opening, step: :call_roll }
    :unpacking => Cue { part: :equipment, step: unpack(room) else :make_key }
    :issuing => issue(room) else read_back(room) else Cue { part: :closing, step: :wipe }
    :packing => Cue { part: :closing, step: pack(room) else :close }
    :closed | :called_off => none
  }
}

// No bag is cut open until its number has been checked.
fn open_bag(room: Situation, id: ItemId) -> Step {
  if room.checked.has(id) { :unseal(id) } else { :check_seal(id) }
}

fn unpack(room: Situation) -> Step? {
  open_bag(room, try room.equipment.first_where(id => room.is_sealed(id)))
}

fn issue(room: Situation) -> Cue? {
  for seat in room.seats {
    card = seat.card
    step: Step = match (room.written.has(card), room.is_sealed(card)) {
      (false, true) => open_bag(room, card)
      (false, false) => :write_share(card)
      (true, false) if room.item(card).place is :inside(_) => :withdraw(card)
      (true, false) => :seal(card)
      (true, true) => continue
    }

    return Cue { part: :cards, step }
  }

  none
}

fn read_back(room: Situation) -> Cue? {
  unread = try room.seats.first_where(seat => not room.checked.has(seat.card))
  Cue { part: :read_back, step: :check_seal(unread.card) }
}

fn pack(room: Situation) -> Step? {
  piece = try room.equipment.first_where(id => room.item(id).place == :table)
  if room.is_sealed(piece) { :stow(piece) } else { :seal(piece) }
}
