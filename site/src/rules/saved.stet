// What a browser keeps. A tab may be behind the others, so each change names the record that its
// tab was showing. It's refused, and returns false, if that isn't the one that's saved.
import json { Json }
import ./ceremony { Event, Record }

pub data Saved { record: Record? = none }
pub Saved is Json

pub fn Saved.add(edit self, shown: Record, event: Event) -> Bool {
  claim if result {
    old @record == shown and @record == Record { ..shown, events: shown.events + [event] }
  } else {
    identical(self, old self)
  }

  @record == shown and edit @record is some(record) and record.add(event)
}

pub fn Saved.forget(edit self, shown: Record) -> Bool {
  claim result == (old @record == shown)
  claim if result { @record is none } else { identical(self, old self) }

  if @record != shown { return false }
  @record = none
  true
}
