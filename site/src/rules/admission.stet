// The rules of admission, which only apply as the chair enters something. `Ceremony.record` leaves
// them out, because a record has to open even if it's older than they are, and in a browser that
// has barred other numbers.
import ./ceremony { Ceremony, Event }
import ./seals { Seal }
import ./troubles { is_offered }

// `barred` has the numbers that earlier ceremonies have barred in this browser.
pub fn admits(ceremony: Ceremony, event: Event, barred: [Seal]) -> Bool {
  not takes_barred_number(ceremony, event, barred)
    and not takes_number_read(ceremony, event)
    and not reports_unwatched_tear(ceremony, event)
}

fn takes_barred_number(ceremony: Ceremony, event: Event, barred: [Seal]) -> Bool {
  not ceremony.plan.is_rehearsal and event.new_seal() is some(seal) and seal.is_among(barred)
}

// The ledger refuses any bag's own number, so this adds those that were read from wrong seals.
fn takes_number_read(ceremony: Ceremony, event: Event) -> Bool {
  event.new_seal() is some(seal) and seal.is_among(ceremony.numbers_read())
}

fn reports_unwatched_tear(ceremony: Ceremony, event: Event) -> Bool {
  event.action is :report(:trouble(id, :torn, _)) and not is_offered(ceremony.room, id, :torn)
}
