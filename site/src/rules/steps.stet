// The steps of a ceremony: who has to confirm each, and what it changes.
import json { Json }
import ./incidents { strike }
import ./ledger { Breach, ItemId, Name, Place }
import ./seals { Seal }
import ./situation { Situation }

pub type Step =
  | open
  | call_roll
  | check_seal(ItemId)
  | unseal(ItemId)
  | make_key
  | write_share(ItemId)
  | withdraw(ItemId)
  | seal(ItemId)
  | wipe
  | stow(ItemId)
  | close

pub Step is Json

pub data NumberMissing {}

// The person who has to confirm a step along with the witnesses, since it's about their card.
pub fn keeper_for(room: Situation, step: Step) -> Name? {
  match step {
    :check_seal(id) | :unseal(id) | :seal(id) => room.custodian_of(id)
    :write_share(card) | :withdraw(card) => room.custodian_of(card)
    else => none
  }
}

// `number` is what was read from the bag, in a step that checks one or seals one.
pub fn perform(edit room: Situation, step: Step, number: Seal?) {
  match step {
    :open => room.phase = :roll_call
    :call_roll => room.phase = :unpacking
    :check_seal(id) => check_seal(edit room, id, number else fail NumberMissing {})
    :unseal(id) => unseal(edit room, id)
    :make_key => room.phase = :issuing
    :write_share(id) => write_share(edit room, id)
    :withdraw(id) => room.ledger.carry(id, place_when_open(room, id))
    :seal(id) => seal(edit room, id, number else fail NumberMissing {})
    :wipe => room.phase = :packing
    :stow(id) => room.ledger.carry(id, :safe)
    :close => room.phase = :closed
  }
}

fn check_seal(edit room: Situation, id: ItemId, reading: Seal) {
  if room.item(id).place == :safe { room.ledger.carry(id, :table) }
  on_record = room.item(id).seal else fail Breach.not_sealed
  if reading == on_record {
    room.checked.push(id)
  } else {
    room.unannounced.push(:wrong_seal(id, on_record, reading))
    strike(edit room, id)
  }
}

fn unseal(edit room: Situation, id: ItemId) {
  room.ledger.unseal(id)
  room.ledger.carry(id, place_when_open(room, id))
}

fn write_share(edit room: Situation, card: ItemId) {
  room.ledger.carry(card, :inside(room.machine()))
  room.written.push(card)
}

fn seal(edit room: Situation, id: ItemId, number: Seal) {
  room.ledger.seal(id, number)
  room.checked.retain(other => other != id)
}

fn place_when_open(room: Situation, id: ItemId) -> Place {
  :held_by(room.custodian_of(id) else return :table)
}
