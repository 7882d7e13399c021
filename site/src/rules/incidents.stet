// What can happen that the script didn't ask for. These are facts, so they change the room at once,
// and the witnesses confirm each one when it's announced.
import json { Json }
import ./ledger { Item, ItemId, Name }
import ./people { Person, Role }
import ./plan { is_nameless }
import ./promises {
  follows_the_door, has_no_overdue_tear, has_same_people, heeds_report, may_go_home, only_puts_down,
}
import ./seals { Seal }
import ./situation { Situation }
import ./soundness { is_breaking_off, is_halted, is_sound }
import ./troubles { Trouble, give_up_on_tear, note_trouble, settle_tears }

pub type Report =
  | left(name: Name, took_cards: Bool)
  | returned(Name)
  | joined(Name, Role)
  | recess
  | call_off
  | trouble(id: ItemId, trouble: Trouble, note: Text)

pub Report is Json

pub type Incident =
  | reported(Report)
  | wrong_seal(id: ItemId, on_record: Seal, reading: Seal)
  // A bag that tore in full view wasn't changed in time, and now counts as found damaged.
  | left_torn(ItemId)

// Why the planned script has stopped. Once all is well again, it's only for `reopening` the bags.
pub type Halt = mishap | recess | for_good | reopening

// Why an item was struck. A card that has `gone_home` is struck if its key is voided.
pub type Cause = wrong_seal | carried_off | gone_home | torn | damaged | failed | missing

pub type BadReport = not_here | not_away | name_missing | name_taken | not_now

pub fn take_report(edit room: Situation, report: Report) {
  proved require is_sound(room)
  claim if succeeds { is_sound(room) and only_puts_down(old room, report, room) }
  claim if succeeds { follows_the_door(old room, report, room) }
  claim room.written == old room.written and room.phase == old room.phase
  claim room.keyed == old room.keyed and identical(room.heard_by, old room.heard_by)
  claim if succeeds and report == :recess { room.checked.is_empty() }
  claim every id in room.checked { (old room.checked).has(id) }
  claim every id, watch in room.watch { (old room.watch).get(id) == watch }
  claim if succeeds and (report == :recess or is_breaking_off(old room)) { is_breaking_off(room) }
  claim if succeeds {
    has_no_overdue_tear(room) and heeds_report(old room, report, room)
  }

  claim every id in old room.struck { room.struck.has(id) }

  if room.is_over() { fail BadReport.not_now }
  room.unannounced.push(:reported(report))
  match report {
    :left(name, took_cards) => note_departure(edit room, name, took_cards)
    :returned(name) => note_return(edit room, name)
    :joined(name, role) => sign_in(edit room, name, role)
    :recess if room.can_recess() => call_recess(edit room)
    :call_off if room.halt != :for_good => room.halt = :for_good
    :recess | :call_off => fail BadReport.not_now
    :trouble(id, trouble, _) => note_trouble(edit room, id, trouble)
  }

  settle_tears(edit room)
}

fn note_departure(edit room: Situation, name: Name, took_cards: Bool) {
  proved require is_sound(room)
  claim is_sound(room)
  claim if succeeds { only_puts_down(old room, :left(name, took_cards), room) }
  claim if succeeds { follows_the_door(old room, :left(name, took_cards), room) }
  claim if is_breaking_off(old room) { is_breaking_off(room) }
  claim every id in old room.struck { room.struck.has(id) }
  claim if succeeds and took_cards and old room.phase != :packing {
    every id, item in room.ledger.items { item.place != :held_by(name) or room.struck.has(id) }
  }

  claim if succeeds { heeds_report(old room, :left(name, took_cards), room) }

  at = room.people.find_where(p => p.name == name and p.is_present) else fail BadReport.not_here
  held = room.found_at(:held_by(name))
  for done, card in held {
    invariant is_sound(room) and room.phase == old room.phase
    invariant every id in held[..done] {
      not took_cards or room.struck.has(id) or may_go_home(old room, id)
    }

    invariant every id in old room.struck { room.struck.has(id) }
    invariant every id in old room.torn { room.torn.has(id) or room.struck.has(id) }
    invariant every id in room.torn { (old room.torn).has(id) }
    invariant has_same_people(old room, room)
    invariant if is_breaking_off(old room) { is_breaking_off(room) }
    invariant is_halted(room) or every id in held { took_cards or not room.struck.has(id) }
    invariant room.ledger.items.size == (old room).ledger.items.size
    invariant every id, was in (old room).ledger.items {
      room.ledger.items[id]
        == if not took_cards and held[..done].has(id) { Item { ..was, place: :table } } else { was }
    }

    prove every id: ItemId {
      held[..done + 1].has(id) == (held[..done].has(id) or id == card)
    }

    if took_cards { carry_off(edit room, card) } else { room.put_down(card) }
  }

  room.people[at].is_present = false
  if room.seats.any(seat => room.is_vacant(seat)) { room.stop() }
}

// A card may only go home after the wipe, and in a bag that's whole.
fn carry_off(edit room: Situation, card: ItemId) {
  proved require is_sound(room), card < room.ledger.items.size

  _ = room.watch.swap_remove(card)
  if room.torn.has(card) {
    give_up_on_tear(edit room, card)
  } else if room.phase != :packing or not room.is_sealed(card) {
    strike(edit room, card, :carried_off)
  }
}

fn note_return(edit room: Situation, name: Name) {
  at = room.people.find_where(p => p.name == name and not p.is_present) else fail BadReport.not_away
  room.people[at].is_present = true
  if room.found_at(:held_by(name)).any(card => room.struck.has(card)) { room.stop() }
}

fn sign_in(edit room: Situation, name: Name, role: Role) {
  if role == :custodian { fail BadReport.not_now }
  if is_nameless(name) { fail BadReport.name_missing }
  if room.knows(name) { fail BadReport.name_taken }

  room.people.push(Person { name, role })
}

// The ceremony may be called off before the recess is ticked, and that can't rely on a reading
// from before the break.
fn call_recess(edit room: Situation) {
  room.halt = :recess
  room.checked.clear()
  room.watch.clear()
}

// Takes an item out of use for good. That spoils the key if it had any part in it, and whoever was
// keeping it stands down, unless it has only failed.
pub fn strike(edit room: Situation, id: ItemId, cause: Cause) {
  proved require is_sound(room), id < room.ledger.items.size
  claim if is_halted(old room) { room.halt == old room.halt }
  claim is_sound(room) and identical(room.ledger, old room.ledger)
  claim has_same_people(old room, room)
  claim every other: ItemId {
    room.struck.has(other) == (other == id or (old room.struck).has(other))
      and room.torn.has(other) == (other != id and (old room.torn).has(other))
  }

  // Carrying off a card that's already in doubt changes nothing, but a failed one wasn't in doubt.
  if cause == :carried_off and room.struck.has(id) and room.struck_for.get(id) != :failed { return }
  if not room.struck.has(id) {
    room.struck.push(id)
    room.struck_for[id] = cause
  }

  room.torn.retain(other => other != id)
  room.stop()
  if room.is_in_key(id) { room.is_key_spoiled = true }
  if cause == :failed { return }
  holder = room.holder_of(id)
  for edit person in room.people {
    if holder == person.name { person.is_stood_down = true }
  }
}
