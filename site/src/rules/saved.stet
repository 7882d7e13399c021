// What a browser keeps. A tab may be behind the others, so each change names the record that its
// tab was showing. It's refused, and returns false, if that isn't the one that's saved.
import json { Json }
import ./barred { Barred }
import ./ceremony { Event }
import ./record { Record }
import ./seals { Seal, is_same_seal }

pub type Saved {
  pub readonly record: Record? = none,
  // All the numbers that the real ceremonies that have been put away have barred.
  pub readonly barred: List<Seal> = [],
}
  claim every method { @barred.starts_with(old @barred) }

pub Saved is Json {
  is_saved = true
  barred as "retired"
}

pub fn Saved.new() -> Saved { Saved {} }

pub fn Saved.open(edit self, record: Record) {
  // This never replaces a ceremony, such as one that another tab has just opened.
  claim if old @record?.replay() is none { @record == record } else { identical(self, old self) }

  if @record?.replay() is none { @record = record }
}

pub fn Saved.add(edit self, shown: Record, event: Event) -> Bool {
  claim if result {
    old @record == shown and @record == Record { ..shown, events: shown.events + [event] }
  } else {
    identical(self, old self)
  }

  claim if result
      and not shown.plan.is_rehearsal
      and event.action is :tick(tick)
      and tick.step is :seal(_) {
    every seal in @barred { not is_same_seal(tick.number, seal) }
  }

  @record == shown and edit @record is some(record) and record.add(event, @barred)
}

pub fn Saved.forget(edit self, shown: Record) -> Bool {
  claim result == (old @record == shown)
  claim if result { @record is none } else { identical(self, old self) }
  claim if result and not shown.plan.is_rehearsal and shown.replay() is some(ceremony) {
    every seal in ceremony.room.ledger.broken { seal.is_among(@barred) }
  }

  claim if result and not shown.plan.is_rehearsal and shown.replay() is some(ceremony) {
    every entry in ceremony.log {
      if entry.event.action is :report(:trouble(id, :torn | :damaged | :missing, _))
          and entry.before.ledger.items.get(id)?.seal is some(seal) {
        seal.is_among(@barred)
      }
    }
  }

  // When a bag was read, the number that was heard and the one on record agreed, or both are
  // barred.
  claim if result and not shown.plan.is_rehearsal and shown.replay() is some(ceremony) {
    every entry in ceremony.log {
      if entry.event.action is :tick(tick)
          and tick.step is :check_seal(id)
          and tick.number is some(reading)
          and entry.before.ledger.items.get(id)?.seal is some(seal) {
        is_same_seal(reading, seal) or (reading.is_among(@barred) and seal.is_among(@barred))
      }
    }
  }

  if @record != shown { return false }
  if not shown.plan.is_rehearsal and shown.replay() is some(ceremony) {
    @barred += Barred.of(ceremony).all().filter(seal => not seal.is_among(@barred))
  }

  @record = none
  true
}
