// What was said and done, event by event.
import fields
import ../rules/ceremony { Ceremony, Tick }
import ../rules/ledger { ItemId, Name }
import ../rules/script { Part, next_cue }
import ../rules/seals { as_recorded }
import ../rules/situation { Phase, Situation }
import ./detour_lines { describe }
import ./lines { line_for }
import ./phrases { place_of, reason_for, the_at_start, where_it_is }

// A report isn't a step, so it has no number, no speech and no signers.
pub data Minute {
  number: Int? = none,
  at: Moment,
  part: Part,
  title: Text,
  speech: Text = "",
  reading: Text = "",
  signers: List<Name> = [],
  note: Text = "",
}

pub fn minutes(ceremony: Ceremony) -> List<Minute> {
  var found = List<Minute>(), number = 0
  for entry in ceremony.log {
    at = entry.event.at
    match entry.event.action {
      :report(report) => found.push(Minute {
        at,
        part: :detour,
        title: describe(entry.before, report),
        note: if report is :trouble(_, _, note) { note } else { "" },
      })
      :tick(tick) => {
        number += 1
        line = line_for(ceremony.plan, entry.before, tick.step)
        found.push(Minute {
          number,
          at,
          part: next_cue(entry.before)?.part else panic("a step was ticked in its turn"),
          title: line.title,
          speech: line.speech,
          reading: reading_in(entry.before, tick),
          signers: tick.signers,
        })
      }
    }
  }

  found
}

fn reading_in(room: Situation, tick: Tick) -> Text {
  match (tick.step, tick.number) {
    (:check_seal(id), some(number)) => "The seal read {as_recorded(number, room.item(id).seal)}."
    (:seal(_), some(number)) => "The new bag is {number}."
    else => ""
  }
}

// How one card or piece of equipment stands. `why_struck` is empty if it wasn't.
pub data Holding { key name: Text, place: Text, seal: Text, why_struck: Text }

pub Holding is fields.Fields

pub fn inventory(room: Situation) -> List<Holding> {
  room.ids().map(id => Holding {
    name: room.item(id).name,
    place: place_of(room, id),
    seal: room.item(id).seal.map(seal => "{seal}") else "Not in a bag",
    why_struck: room.struck_for.get(id).map(cause => Text(reason_for(cause))) else "",
  })
}

pub fn outcome(room: Situation) -> Text {
  warnings = room.ids().filter_map(id => warning_about(room, id))
  ending(room.phase) + warnings.map(warning => " {warning}").join("")
}

fn warning_about(room: Situation, id: ItemId) -> Text? {
  (name, place) = (the_at_start(room.item(id)), where_it_is(room, id))
  match (room.missing.has(id), room.struck.has(id) and room.keyed.has(id)) {
    (true, true) => "{name} is missing, and may hold a void key. It was last {place}."
    (true, false) => "{name} is missing, and was last {place}."
    (false, true) => "{name} {place} may still hold a void key."
    (false, false) => none
  }
}

table ending(phase: Phase) -> Str {
  :closed     => "The ceremony was completed."
  :called_off => "The ceremony was called off, and no key from it may be used."
  else        => "The ceremony isn't over yet."
}
