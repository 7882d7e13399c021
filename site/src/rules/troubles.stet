// Damage, failure and loss: what can be reported of an object, and what that changes at once.
import ./incidents { BadReport, strike }
import ./ledger { ItemId }
import ./situation { Situation }

pub type Trouble = damaged | failed | missing | found

pub fn can_report(room: Situation, id: ItemId, trouble: Trouble) -> Bool {
  if room.edition == :first or id >= room.ledger.items.size { return false }
  if room.missing.has(id) { return trouble == :found }
  place = room.item(id).place
  if room.is_outside(id) or place == :evidence_box { return false }
  match trouble {
    :found => false
    :missing => place is not :inside(_) and room.items_at(:inside(id)).is_empty()
    _ if room.struck.has(id) => false
    :damaged => room.is_sealed(id)
    :failed => not room.is_sealed(id)
  }
}

pub fn note_trouble(edit room: Situation, id: ItemId, trouble: Trouble) {
  if not can_report(room, id, trouble) { fail BadReport.not_now }
  match trouble {
    :damaged => strike(edit room, id, :damaged)
    :failed => strike(edit room, id, :failed)
    :missing => {
      strike(edit room, id, :missing)
      room.missing.push(id)
    }
    :found => {
      room.put_down(id)
      room.missing.retain(other => other != id)
      room.stop()
    }
  }
}
