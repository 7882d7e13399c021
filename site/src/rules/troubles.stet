// Damage, failure and loss: what can be reported of an object, and what that changes at once.
import ./incidents { BadReport, strike }
import ./ledger { ItemId }
import ./promises { has_no_overdue_tear, has_same_people, only_puts_down }
import ./situation { Situation }
import ./soundness { is_breaking_off, is_sound, only_strikes }

pub table Trouble | label: Str {
  torn            | "Its bag tore in full view"
  damaged         | "Its bag was found damaged"
  failed          | "It doesn't work"
  missing         | "It's missing"
  found           | "It has turned up"
}

// How a bag has been watched since it was last sealed or read right. Nobody watches one during a
// recess, even if it was sealed for that.
pub type Watch = in_view | left_for_recess

// Whether the chair may make this report now.
pub fn is_offered(room: Situation, id: ItemId, trouble: Trouble) -> Bool {
  may_be_on_record(room, id, trouble) and (trouble != :torn or room.watch.get(id) == :in_view)
}

pub fn troubles_offered(room: Situation, id: ItemId) -> List<Trouble> {
  Trouble.all.filter(trouble => is_offered(room, id, trouble))
}

// This is looser than `is_offered` in one way, which is only there so that older records still
// open: they may have a tear in full view in a bag that was left for a recess.
pub fn may_be_on_record(room: Situation, id: ItemId, trouble: Trouble) -> Bool {
  if not room.edition.has(:damage_and_loss) or id >= room.ledger.items.size { return false }
  if room.missing.has(id) { return trouble == :found }
  place = room.item(id).place
  if room.is_outside(id) or place == :evidence_box { return false }
  match trouble {
    :found => false
    :missing => place is not :inside(_) and room.items_at(:inside(id)).is_empty()
    _ if room.struck.has(id) => false
    :torn => room.watch.has(id) and room.is_sealed(id) and not room.torn.has(id)
    :damaged => room.is_sealed(id)
    :failed => not room.is_sealed(id)
  }
}

pub fn note_trouble(edit room: Situation, id: ItemId, trouble: Trouble) {
  proved require is_sound(room)
  claim if succeeds { is_sound(room) and has_same_people(old room, room) }
  claim if succeeds { only_puts_down(old room, :trouble(id, trouble, ""), room) }
  claim if is_breaking_off(old room) { is_breaking_off(room) }
  claim every other in old room.struck { room.struck.has(other) }

  if not may_be_on_record(room, id, trouble) { fail BadReport.not_now }
  match trouble {
    :torn => {
      room.torn.push(id)
      room.checked.retain(other => other != id)
      room.stop()
    }
    :damaged => strike(edit room, id, :damaged)
    :failed => strike(edit room, id, :failed)
    :missing => {
      strike(edit room, id, :missing)
      room.missing.push(id)
    }
    :found => {
      room.put_down(id)
      room.missing.retain(other => other != id)
      room.stop()
    }
  }
}

// A torn bag is only trusted while the room is watching it, and neither a recess nor a call-off
// stops to change one.
pub fn settle_tears(edit room: Situation) {
  proved require is_sound(room)
  claim is_sound(room) and has_no_overdue_tear(room) and has_same_people(old room, room)
  claim only_strikes(old room, room)
  claim every id in old room.struck { room.struck.has(id) }
  claim every id in old room.torn { room.torn.has(id) or room.struck.has(id) }
  claim never panics

  if room.torn.is_empty() or not (room.halt == :recess or room.is_winding_up()) { return }
  torn = copy room.torn
  for done, id in torn {
    invariant is_sound(room) and has_same_people(old room, room) and only_strikes(old room, room)
    invariant every other in old room.struck + torn[..done] { room.struck.has(other) }
    invariant every other in room.torn { torn.has(other) }

    give_up_on_tear(edit room, id)
  }
}

pub fn give_up_on_tear(edit room: Situation, id: ItemId) {
  proved require is_sound(room), id < room.ledger.items.size

  strike(edit room, id, :torn)
  room.unannounced.push(:left_torn(id))
}
