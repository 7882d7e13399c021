// Chooses the next step. The cards are opened, written and sealed again one at a time, so a mishap
// finds at most one of them exposed.
import ./detour { mend }
import ./ledger { ItemId }
import ./promises { are_all_issued }
import ./situation { Situation }
import ./soundness { is_on_course, is_unpacked, may_ask_for }
import ./steps { Step, has_good_reading }

pub table Part | title: Str {
  opening      | "Opening"
  equipment    | "The equipment"
  cards        | "The cards"
  read_back    | "Read-back"
  closing      | "Closing"
  detour       | "Detour"
}

pub data Cue { part: Part, step: Step }

// Returns none once the ceremony is over.
pub fn next_cue(room: Situation) -> Cue? {
  claim may_ask_for(room, result?.step)

  if room.phase == :not_begun or room.is_over() { return planned_cue(room) }
  if room.unannounced.first() is some(incident) {
    return Cue { part: :detour, step: :announce(incident) }
  }

  step: Step = match room.halt {
    none => return planned_cue(room)
    some(:reopening) => reopen(room) else :resume
    else => mend(room) else reopen(room) else :resume
  }

  Cue { part: :detour, step }
}

// A detour only opens a bag, or erases a key, when the planned script is waiting for that.
fn reopen(room: Situation) -> Step? {
  step = try planned_cue(room)?.step
  match step {
    :check_seal(id) | :unseal(id) if room.to_reopen.has(id) => step
    :erase(_) => step
    else => none
  }
}

fn planned_cue(room: Situation) -> Cue? {
  claim if is_on_course(room) { may_ask_for(room, result?.step) }

  match room.phase {
    :not_begun => Cue { part: :opening, step: :open }
    :roll_call => Cue { part: :opening, step: :call_roll }
    :unpacking => unpack(room) else erase(room) else Cue { part: :equipment, step: :make_key }
    :issuing => unpack(room)
      else issue(room)
      else read_back(room)
      else Cue { part: :closing, step: :wipe }
    :packing => read_back(room) else Cue { part: :closing, step: pack(room) else :close }
    :closed | :called_off => none
  }
}

// No bag is cut open until its number has been checked.
pub fn open_bag(room: Situation, id: ItemId) -> Step {
  if has_good_reading(room, id) { :unseal(id) } else { :check_seal(id) }
}

fn unpack(room: Situation) -> Cue? {
  piece = try room.equipment.first_where(id => room.is_sealed(id))
  Cue { part: :equipment, step: open_bag(room, piece) }
}

fn erase(room: Situation) -> Cue? {
  Cue { part: :detour, step: :erase(try room.machine_to_erase()) }
}

fn issue(room: Situation) -> Cue? {
  claim if result is none { are_all_issued(room) }
  claim if room.phase == :issuing and is_unpacked(room) and is_on_course(room) {
    may_ask_for(room, result?.step)
  }

  for seat in room.seats {
    card = seat.card
    step: Step = match (room.written.has(card), room.is_sealed(card)) {
      (false, true) => open_bag(room, card)
      (false, false) => :write_share(card)
      (true, false) if room.item(card).place is :inside(_) => :withdraw(card)
      (true, false) => :seal(card)
      (true, true) => continue
    }

    return Cue { part: :cards, step }
  }

  none
}

fn read_back(room: Situation) -> Cue? {
  unread = try room.seats.first_where(
    seat => not room.checked.has(seat.card) and not room.is_outside(seat.card)
  )
  Cue { part: :read_back, step: :check_seal(unread.card) }
}

fn pack(room: Situation) -> Step? {
  piece =
    try room.equipment.first_where(id => room.item(id).place == :table and not room.missing.has(id))
  if room.is_sealed(piece) { :stow(piece) } else { :seal(piece) }
}
