// The ceremony that this browser has open. Only its record is saved, and the rest is played back
// from that, so a reload or a second tab shows just the same.
import storage
import ./rules/ceremony { Action, Ceremony, Event }
import ./rules/record { Record }
import ./rules/saved { Saved }
import ./saved_draft { saved_draft }

// What's in the `unsent` area outlives a browser that crashes.
live saved = storage.slot("ceremony", Saved(), area: :unsent)
live draft = saved_draft()

pub live ceremony: Ceremony? = @saved.value.record?.replay()

pub live is_save_unreadable =
  @saved.is_unreadable or (@saved.value.record is not none and @ceremony is none)

// A change that couldn't be saved is still shown, and is saved along with the next one that can be.
pub live is_unsaved = @saved.has_failed

pub live barred = @saved.value.barred

pub fn saved_text() -> Text { Storage.get(:unsent, "ceremony") else "" }

pub fn open(record: Record) { @saved.change(it => it.open(record)) }

// Returns false, and changes nothing, if what's saved is no longer this record.
pub fn forget(record: Record) -> Bool {
  if not @saved.change(it => it.forget(record)) { return false }
  @draft.blank_barred(@barred)
  true
}

// Returns false, and changes nothing, if the rules refuse the action or this tab is out of date.
pub fn record(action: Action) -> Bool {
  shown = copy @saved.value.record else return false
  event = Event { at: Clock.now(), action }
  @saved.change(it => it.add(shown, event))
}
