// A ceremony as it's saved and downloaded.
import json { Json }
import ./admission { admits }
import ./ceremony { Ceremony, Event }
import ./edition { Edition, latest_edition }
import ./plan { Plan }
import ./promises { was_watched }
import ./seals { Seal, is_same_seal }

// Everything else is worked out again from this, by the same rules. The default edition is part of
// the saved form, so begin a ceremony with `Record(plan)`.
pub data Record { plan: Plan, events: List<Event> = [], edition: Edition = :second }

pub Record is Json {
  is_saved = true
  version = 2
  fn upgrade(take old: RecordV1) -> Record {
    Record { plan: old.plan, events: old.events, edition: :first }
  }
}

pub fn Record.new(plan: Plan) -> Record { Record { plan, edition: latest_edition } }

// A record that was saved while there was only one script.
data RecordV1 { plan: Plan, events: List<Event> = [] }
pub RecordV1 is Json

pub fn Record.of(ceremony: Ceremony) -> Record {
  claim result.plan == ceremony.plan and result.events == ceremony.log.map(entry => entry.event)
  claim result.edition == ceremony.room.edition

  Record {
    plan: ceremony.plan,
    events: ceremony.log.map(entry => entry.event),
    edition: ceremony.room.edition,
  }
}

// Returns none if the plan or any event breaks a rule, as one that was edited by hand may.
pub fn Record.replay(self) -> Ceremony? {
  // No event is skipped or altered on the way in.
  claim if result is some(ceremony) {
    ceremony.plan == @plan and ceremony.log.map(entry => entry.event) == @events
  }

  claim if result is some(ceremony) { ceremony.room.edition == @edition }

  var ceremony = Ceremony(@plan, edition: @edition) catch _ { return none }
  for event in @events {
    ceremony.record(event) catch _ { return none }
  }

  ceremony
}

// Returns false if the ceremony's rules refuse the event, or the rules of admission do.
pub fn Record.add(edit self, event: Event, barred: [Seal]) -> Bool {
  claim if result {
    identical(self, Record { ..old self, events: old @events + [event] })
  } else {
    identical(self, old self)
  }

  claim if result { Ceremony.record(event: event) returned _ }

  // A new bag's number hasn't been read out before, even from a bag that should have had another.
  claim if result and event.action is :tick(sealing) and sealing.step is :seal(_) {
    every earlier in old @events {
      if earlier.action is :tick(tick) { not is_same_seal(tick.number, sealing.number) }
    }
  }

  // A bag that was left for a recess can't tear in full view until it's been read right or sealed.
  claim if result and event.action is :report(:trouble(id, :torn, _)) {
    (old self).replay() is some(before) and was_watched(before.log, id)
  }

  var ceremony = @replay() else return false
  if not admits(ceremony, event, barred) { return false }
  ceremony.record(event) catch _ { return false }
  @events.push(event)
  true
}
