// Chooses the next step while the planned script is halted. Each line of `mend` looks for one kind
// of trouble, the most urgent first, so a mishap in the middle of a detour needs no special case.
import ./ledger { ItemId, Name }
import ./promises { is_secured }
import ./script { open_bag }
import ./situation { Situation }
import ./soundness { is_halted, is_on_course, is_sound, may_ask_for }
import ./steps { Step, has_good_reading }

// Returns none when nothing is left to put right.
pub fn mend(room: Situation) -> Step? {
  claim if is_halted(room) { may_ask_for(room, result) }
  claim if is_sound(room) and result is none { is_on_course(room) }

  secure(room)
    else quarantine(room)
    else wind_up(room)
    else adjourn(room)
    else void_key(room)
    else bring_spare(room)
    else fill_vacancy(room)
    else change_bag(room)
    else hand_over(room)
}

// The machine can't be bagged with a card in it, so that comes out first. If the ceremony is being
// called off, this is also the last chance to erase it.
fn secure(room: Situation) -> Step? {
  claim if is_halted(room) { may_ask_for(room, result) }
  claim if result is none { is_secured(room) }

  exposed = room.exposed()
  id = try (exposed.first_where(it => room.item(it).is_card) else exposed.first())
  if room.item(id).place is :inside(_) { return :withdraw(id) }
  if room.is_winding_up() and room.machine_to_erase() == id { :erase(id) } else { :seal(id) }
}

fn quarantine(room: Situation) -> Step? {
  :quarantine(
    try room.struck.first_where(id => room.is_at_hand(id) and room.item(id).place != :evidence_box)
  )
}

// Once the machine's bag is open, `secure` has it erased and bagged afresh.
fn wind_up(room: Situation) -> Step? {
  if not room.is_winding_up() { return none }
  if room.machine_to_erase() is some(machine) { return open_bag(room, machine) }
  :stow(room.found_at(:table).first() else return :call_off(room.lacking()))
}

fn adjourn(room: Situation) -> Step? {
  if room.halt == :recess { :adjourn } else { none }
}

fn void_key(room: Situation) -> Step? {
  if room.is_key_spoiled { :void_key } else { none }
}

fn bring_spare(room: Situation) -> Step? {
  id = try room.to_replace().first()
  :bring_spare(id, try room.spare_for(id))
}

fn fill_vacancy(room: Situation) -> Step? {
  card = try room.seats.first_where(seat => room.is_vacant(seat))?.card
  if room.holder_of(card) is not none { return :surrender(card) }
  :appoint(card, successor(room, card) else return :await_deputy(card))
}

// Someone who has no card comes first. Failing that, a custodian takes another, as long as they're
// still short of the threshold.
fn successor(room: Situation, card: ItemId) -> Name? {
  able = room.people.filter(person => person.role != :witness and room.can_keep(person.name, card))
  able.min_by(person => rank(room, person.name, card))?.name
}

// Of those who have no card, the lowest is the one who would then have held the fewest.
fn rank(room: Situation, name: Name, card: ItemId) -> (Int, Int) {
  seats = room.seats.count(seat => seat.custodian == name)
  if seats > 0 or not room.edition.has(:free_card_to_fewest) { return (seats, 0) }
  (0, room.ids().count(id => id == card or room.item(id).handlers.has(name)))
}

// Once a torn bag is open, `secure` has what was in it sealed afresh.
fn change_bag(room: Situation) -> Step? { open_bag(room, try room.torn.first()) }

// Whoever takes a bag from the table has its seal checked first.
fn hand_over(room: Situation) -> Step? {
  card = try room.seats.first_where(seat => room.item(seat.card).place == :table)?.card
  if has_good_reading(room, card) { :hand_over(card) } else { :check_seal(card) }
}
