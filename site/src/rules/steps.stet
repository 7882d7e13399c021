// The steps of a ceremony: who has to confirm each, and what it changes.
import json { Json }
import ./incidents { Incident, strike }
import ./ledger { Breach, ItemId, Name, Place }
import ./promises {
  earns_phase, has_no_overdue_tear, has_same_people, has_too_few_spares, is_bagged, has_left,
  cards_wanted, spare_cards,
}
import ./seals { Seal, is_same_seal }
import ./situation { Seat, Situation }
import ./soundness { can_be_taken, is_breaking_off, is_due, is_equipment, is_sound }
import ./troubles { settle_tears }

pub type Step =
  | open
  | call_roll
  | check_seal(ItemId)
  | unseal(ItemId)
  | make_key
  | write_share(ItemId)
  | withdraw(ItemId)
  | seal(ItemId)
  | wipe
  | stow(ItemId)
  | close
  // The rest only come in a detour.
  | announce(Incident)
  | quarantine(ItemId)
  | void_key
  | erase(ItemId)
  | bring_spare(struck: ItemId, spare: ItemId)
  | surrender(ItemId)
  | appoint(card: ItemId, successor: Name)
  | await_deputy(ItemId)
  | hand_over(ItemId)
  | adjourn
  | resume
  | call_off(lacking: ItemId?)

pub Step is Json

pub type NotReady = number_missing | nobody_to_appoint

// The item that all eyes should be on.
pub fn Step.subject(self) -> ItemId? {
  match self {
    :check_seal(id) | :unseal(id) | :write_share(id) | :withdraw(id) | :seal(id) | :stow(id) => id
    :quarantine(id) | :surrender(id) | :await_deputy(id) | :hand_over(id) | :erase(id) => id
    :bring_spare(_, id) | :appoint(id, _) => id
    else => none
  }
}

// The person who has to confirm a step along with the witnesses, since it's about their card.
pub fn keeper_for(room: Situation, step: Step) -> Name? {
  match step {
    :check_seal(id) | :unseal(id) | :seal(id) => keeper_of(room, id)
    :write_share(card) | :withdraw(card) | :hand_over(card) => keeper_of(room, card)
    :quarantine(id) | :surrender(id) => room.holder_of(id)
    :appoint(_, successor) => successor
    else => none
  }
}

// Who has an item, or else is about to. That's nobody while its custodian is being replaced.
fn keeper_of(room: Situation, id: ItemId) -> Name? {
  if room.holder_of(id) is some(holder) { return holder }
  custodian = try room.custodian_of(id)
  if room.can_keep(custodian, id) { custodian } else { none }
}

// Whether a bag can be cut open or handed over without being read again.
pub fn has_good_reading(room: Situation, id: ItemId) -> Bool {
  room.checked.has(id)
    and (not room.edition.has(:taker_hears_reading) or room.heard_by.get(id) == keeper_of(room, id))
}

// `number` is what was read from the bag, in a step that checks one or seals one.
pub fn perform(edit room: Situation, step: Step, number: Seal?) {
  proved require is_sound(room), is_due(room, step)
  proved require if step.subject() is some(id) { id < room.ledger.items.size }
  claim succeeds == can_be_taken(old room, step, number)
  claim if succeeds { is_sound(room) }
  claim never panics
  claim every id in old room.struck { room.struck.has(id) }
  claim if succeeds and step is :check_seal(id) {
    is_same_seal(number, (old room).ledger.items[id].seal) or room.struck.has(id)
  }

  claim if succeeds and step is :check_seal(id) {
    if is_same_seal(number, (old room).ledger.items[id].seal) { room.checked.has(id) }
  }

  claim if succeeds and step is :seal(id) { room.ledger.items[id].seal == number }
  claim has_same_people(old room, room) and earns_phase(old room, step, room)
  claim room.missing == old room.missing
  claim if succeeds { has_no_overdue_tear(room) }
  claim every id in old room.torn {
    room.torn.has(id) or room.struck.has(id) or step == :unseal(id)
  }

  claim if old room.phase == :issuing or step == :make_key { room.equipment == old room.equipment }

  // How it keeps the notes of what's been made, written and read.
  claim if succeeds {
    every card: ItemId {
      is_still_written = (old room.written).has(card) and step is not :make_key | :void_key
      room.written.has(card) == (step == :write_share(card) or is_still_written)
    }
  }

  claim if succeeds {
    is_still_live = old room.phase == :issuing and step is not :void_key | :wipe | :call_off(_)
    (room.phase == :issuing) == (step == :make_key or is_still_live)
  }

  claim if succeeds {
    every id: ItemId {
      is_machine = (old room.equipment).first() == id
      is_cleared = step == :erase(id) or (step == :wipe and is_machine)
      room.keyed.has(id)
        == ((step == :make_key and is_machine) or ((old room.keyed).has(id) and not is_cleared))
    }
  }

  claim if succeeds {
    every id, name in room.heard_by {
      if step == :check_seal(id) and is_same_seal(number, (old room).ledger.items[id].seal) {
        keeper_for(old room, step) == name
      } else {
        (old room.heard_by).get(id) == name and not (step is :appoint(card, _) and card == id)
      }
    }
  }

  claim if succeeds {
    every id, watch in room.watch {
      is_seen_whole = step == :seal(id)
        or (step == :check_seal(id) and is_same_seal(number, (old room).ledger.items[id].seal))
      if is_seen_whole {
        watch == :in_view
      } else if step == :adjourn {
        watch == :left_for_recess
      } else {
        (old room.watch).get(id) == watch
      }
    }
  }

  claim if succeeds and step != :adjourn and is_breaking_off(old room) { is_breaking_off(room) }
  claim if succeeds {
    every id in room.checked {
      if is_bagged(room, id) {
        seal = room.ledger.items[id].seal
        (step == :check_seal(id) and is_same_seal(number, seal))
          or (step != :adjourn
            and (old room.checked).has(id)
            and (old room).ledger.items[id].seal == seal)
      }
    }
  }

  // It touches no item but its subject, and no hands but its keeper's.
  claim if succeeds { room.ledger.follows(old room.ledger, step.subject()) }
  claim if succeeds
      and step.subject() is some(id)
      and step is not :bring_spare(_, _) | :appoint(_, _) {
    every place in [(old room).item(id).place, room.item(id).place] {
      if place is :held_by(name) { keeper_for(old room, step) == name }
    }
  }

  claim if succeeds and room.edition != :first {
    every id, was in (old room).ledger.items {
      now = room.ledger.items[id]
      if was.seal is not none and now.place != was.place and now.place is :held_by(name) {
        (old room.checked).has(id) and (old room.heard_by).get(id) == name
      }
    }
  }

  claim if step is :bring_spare(_, _) | :appoint(_, _) { identical(room.ledger, old room.ledger) }
  claim room.seats.size == old room.seats.size
  claim every at, seat in room.seats {
    seat.custodian == (old room.seats)[at].custodian
      or (step is :appoint(_, successor) and seat.custodian == successor)
  }

  match step {
    :open => room.phase = :roll_call
    :call_roll => room.phase = :unpacking
    :check_seal(id) => check_seal(edit room, id, number else fail NotReady.number_missing)
    :unseal(id) => unseal(edit room, id)
    :make_key => make_key(edit room)
    :write_share(id) => write_share(edit room, id)
    :withdraw(id) => room.ledger.carry(id, rightful_place(room, id))
    :seal(id) => seal(edit room, id, number else fail NotReady.number_missing)
    :wipe => wipe(edit room)
    :stow(id) => room.ledger.carry(id, :safe)
    :close => room.phase = :closed
    :announce(_) => _ = room.unannounced.remove(0)
    :quarantine(id) => room.ledger.carry(id, :evidence_box)
    :void_key => void_key(edit room)
    :erase(id) => erase(edit room, id)
    :bring_spare(struck, spare) => bring_spare(edit room, struck, spare)
    :surrender(card) => room.put_down(card)
    :appoint(card, successor) => appoint(edit room, card, successor)
    :await_deputy(_) => fail NotReady.nobody_to_appoint
    :hand_over(card) => room.ledger.carry(card, rightful_place(room, card))
    :adjourn => adjourn(edit room)
    :resume => resume(edit room)
    :call_off(_) => room.phase = :called_off
  }

  prove is_sound(room) by { cases step }

  // A step may have shown that the spares have run out.
  settle_tears(edit room)
}

fn check_seal(edit room: Situation, id: ItemId, reading: Seal) {
  proved require is_sound(room), is_due(room, :check_seal(id))
  claim succeeds and is_sound(room)
  claim never panics
  claim every other in old room.torn { room.torn.has(other) or room.struck.has(other) }
  claim if is_breaking_off(old room) { is_breaking_off(room) }
  claim is_same_seal(reading, (old room).ledger.items[id].seal) or room.struck.has(id)
  claim every other in room.checked {
    (old room.checked).has(other)
      or (other == id and is_same_seal(reading, room.ledger.items[id].seal))
  }

  keeper = keeper_of(room, id)
  if room.item(id).place == :safe { room.ledger.carry(id, :table) }
  on_record = room.item(id).seal else fail Breach.not_sealed
  if is_same_seal(reading, on_record) {
    room.checked.push(id)
    room.watch[id] = :in_view
    if keeper is some(name) { room.heard_by[id] = name } else { _ = room.heard_by.swap_remove(id) }
  } else {
    room.unannounced.push(:wrong_seal(id, on_record, reading))
    strike(edit room, id, :wrong_seal)
  }
}

fn unseal(edit room: Situation, id: ItemId) {
  proved require is_sound(room), is_due(room, :unseal(id))
  claim succeeds and is_sound(room)
  claim never panics
  claim every other in old room.torn { room.torn.has(other) or other == id }

  place = rightful_place(room, id)

  // What comes out of a torn bag is sealed again, and so is a machine that a call-off erases.
  if room.halt is not none and not room.is_winding_up() and not room.torn.has(id) {
    room.halt = :reopening
  }

  room.torn.retain(other => other != id)
  room.ledger.unseal(id)
  room.ledger.carry(id, place)
  room.to_reopen.retain(other => other != id)
}

fn make_key(edit room: Situation) {
  proved require room.equipment.size > 0
  claim never panics

  room.phase = :issuing
  room.keyed.push(room.machine())
}

fn write_share(edit room: Situation, card: ItemId) {
  proved require is_sound(room), is_due(room, :write_share(card))
  claim succeeds and is_sound(room)

  room.ledger.carry(card, :inside(room.machine()))
  room.written.push(card)
}

fn seal(edit room: Situation, id: ItemId, number: Seal) {
  proved require is_sound(room), is_due(room, :seal(id))
  claim fails == (old room).ledger.has_used(number)
  claim if succeeds { is_sound(room) }

  room.ledger.seal(id, number)
  room.watch[id] = :in_view
  room.checked.retain(other => other != id)
  if room.halt is not none and not room.written.has(id) { room.to_reopen.push(id) }
}

fn wipe(edit room: Situation) {
  proved require room.equipment.size > 0
  claim never panics

  machine = room.machine()
  room.phase = :packing
  room.keyed.retain(other => other != machine)
}

// Unlike the wipe, this leaves the phase alone, so no card may go home. A call-off erases a key
// that was never declared void, and nothing may go on with that one either.
fn erase(edit room: Situation, machine: ItemId) {
  room.keyed.retain(other => other != machine)
  if room.phase == :issuing { room.is_key_spoiled = true }
}

// Every card has to be written again, so those that have gone home are of no more use.
fn void_key(edit room: Situation) {
  proved require is_sound(room), is_due(room, :void_key)
  claim is_sound(room) and room.written.is_empty() and room.checked.is_empty()
  claim every id in old room.struck { room.struck.has(id) }
  claim identical(room, Situation {
    ..old room,
    phase: :unpacking,
    is_key_spoiled: false,
    written: room.written,
    checked: room.checked,
    struck: room.struck,
    struck_for: room.struck_for,
  })

  // The chair has just promised a new key, and there are spares for all that this strikes.
  claim not has_too_few_spares(room)

  room.phase = :unpacking
  room.is_key_spoiled = false
  room.written.clear()
  room.checked.clear()
  for card in room.ids().filter(id => room.is_outside(id) and not room.struck.has(id)) {
    room.struck.push(card)
    room.struck_for[card] = :gone_home
  }

  prove every id in 0..room.ledger.items.size {
    room.struck.has(id) == ((old room.struck).has(id) or has_left(old room, id))
  }

  prove cards_wanted(room) == cards_wanted(old room)
  prove spare_cards(room) == spare_cards(old room)
}

fn bring_spare(edit room: Situation, struck: ItemId, spare: ItemId) {
  proved require is_sound(room), is_due(room, :bring_spare(struck, spare))
  claim is_sound(room)
  claim if room.phase == :issuing { room.equipment == old room.equipment }

  for edit piece in room.equipment {
    if piece == struck { piece = spare }
  }

  for edit seat in room.seats {
    if seat.card == struck { seat.card = spare }
  }

  room.to_reopen.push(spare)
}

fn appoint(edit room: Situation, card: ItemId, successor: Name) {
  proved require is_sound(room), is_due(room, :appoint(card, successor))
  claim is_sound(room)
    and identical(room, Situation { ..old room, seats: room.seats, heard_by: room.heard_by })
  claim room.seats == (old room.seats).map(seat => if seat.card == card {
    Seat { custodian: successor, card }
  } else {
    seat
  })

  for edit seat in room.seats {
    if seat.card == card { seat.custodian = successor }
  }

  _ = room.heard_by.swap_remove(card)
}

// A seal that was right before a break has to be read again after it.
fn adjourn(edit room: Situation) {
  room.halt = :mishap
  room.checked.clear()
  for _, edit watch in room.watch { watch = :left_for_recess }
}

fn resume(edit room: Situation) {
  room.halt = none
  room.to_reopen.clear()
}

fn rightful_place(room: Situation, id: ItemId) -> Place {
  proved require id < room.ledger.items.size
  claim never panics
  claim result == :table or result is :held_by(name) and room.ledger.may_hold(name, id)
  claim if is_equipment(room, id) and is_sound(room) { result == :table }

  :held_by(keeper_of(room, id) else return :table)
}
