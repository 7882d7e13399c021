// Records that an earlier version saved, with a line break put before each event. Between them they
// have every step that can be ticked and every kind of report. edition.tests opens them.
//
// An official may hold a file like these, so never edit one or write it afresh to make a test pass.
// If the form or the order of steps has to change, go on reading the old one, and add a new file.
import json
import ./ceremony { Ceremony }
import ./record { Record }

pub const smooth: Str = embed "old_records/smooth.json"
pub const eventful: Str = embed "old_records/eventful.json"
pub const no_spare: Str = embed "old_records/no_spare.json"
pub const called_off: Str = embed "old_records/called_off.json"
pub const on_hold: Str = embed "old_records/on_hold.json"
pub const unwiped: Str = embed "old_records/unwiped.json"
pub const second_key: Str = embed "old_records/second_key.json"

// These have the second edition of the script, and those above have the first.
pub const erased_twice: Str = embed "old_records/erased_twice.json"
pub const damage_and_loss: Str = embed "old_records/damage_and_loss.json"
pub const torn_after_recess: Str = embed "old_records/torn_after_recess.json"
pub const lettered: Str = embed "old_records/lettered.json"
pub const carried_off_bare: Str = embed "old_records/carried_off_bare.json"
pub const too_few_spares: Str = embed "old_records/too_few_spares.json"
pub const one_spare_in: Str = embed "old_records/one_spare_in.json"
pub const gone_home: Str = embed "old_records/gone_home.json"

// This has the third.
pub const spares_counted: Str = embed "old_records/spares_counted.json"

// What the planner saved while there was only the first.
pub const draft: Str = embed "old_records/draft.json"

pub fn opened(saved: Str) -> Ceremony {
  json.decode<Record>(saved).replay() else panic("the rules refuse an old record")
}
