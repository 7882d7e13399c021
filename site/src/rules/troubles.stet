// Damage, failure and loss: what can be reported of an object, and what that changes at once.
import ./incidents { BadReport, strike }
import ./ledger { ItemId }
import ./situation { Situation }

pub table Trouble | label: Str {
  torn            | "Its bag tore in full view"
  damaged         | "Its bag was found damaged"
  failed          | "It doesn't work"
  missing         | "It's missing"
  found           | "It has turned up"
}

pub fn can_report(room: Situation, id: ItemId, trouble: Trouble) -> Bool {
  if room.edition == :first or id >= room.ledger.items.size { return false }
  if room.missing.has(id) { return trouble == :found }
  place = room.item(id).place
  if room.is_outside(id) or place == :evidence_box { return false }
  match trouble {
    :found => false
    :missing => place is not :inside(_) and room.items_at(:inside(id)).is_empty()
    _ if room.struck.has(id) => false
    :torn => room.in_view.has(id) and room.is_sealed(id) and not room.torn.has(id)
    :damaged => room.is_sealed(id)
    :failed => not room.is_sealed(id)
  }
}

pub fn troubles_for(room: Situation, id: ItemId) -> List<Trouble> {
  Trouble.all.filter(trouble => can_report(room, id, trouble))
}

pub fn note_trouble(edit room: Situation, id: ItemId, trouble: Trouble) {
  if not can_report(room, id, trouble) { fail BadReport.not_now }
  match trouble {
    :torn => {
      room.torn.push(id)
      room.checked.retain(other => other != id)
      room.stop()
    }
    :damaged => strike(edit room, id, :damaged)
    :failed => strike(edit room, id, :failed)
    :missing => {
      strike(edit room, id, :missing)
      room.missing.push(id)
    }
    :found => {
      room.put_down(id)
      room.missing.retain(other => other != id)
      room.stop()
    }
  }
}

// A torn bag is only trusted while the room is watching it, and neither a recess nor a call-off
// stops to change one.
pub fn settle_tears(edit room: Situation) {
  if room.torn.is_empty() or not (room.halt == :recess or room.is_winding_up()) { return }
  for id in copy room.torn { give_up_on_tear(edit room, id) }
}

pub fn give_up_on_tear(edit room: Situation, id: ItemId) {
  strike(edit room, id, :torn)
  room.unannounced.push(:left_torn(id))
}
