import json
import time
import ../rules/chance { ceremonies }
import ../rules/edition { Edition }
import ../rules/helpers { typed_seal }
import ../rules/old_records { opened }
import ../rules/record { Record }
import ../rules/seals { Seal }
import ./histories { as_csv, histories }

test "the outcome names what's missing, and each struck machine that wasn't cleared of its key" (
  seed: u32,
  edition: Edition,
) {
  set_time_limit(120s)
  for ceremony in ceremonies(seed, edition) {
    titles = minutes(ceremony).map(minute => minute.title)
    for id, item in ceremony.room.ledger.items {
      made_at = ceremony.log.find_last_where(
        entry => entry.event.action is :tick(tick)
          and tick.step == :make_key
          and entry.before.machine() == id
      )
      clearings = ["Wipe the {item.name}", "Erase the void key from the {item.name}"]
      is_left = made_at is some(at) and not titles[at..].any(title => clearings.has(title))
      is_warned_of = is_left and ceremony.room.struck.has(id)
      name = if item.is_card { item.name } else { "The {item.name}" }
      is_missing = titles.count(it => it == "{name} is missing")
        > titles.count(it => it == "{name} has turned up")
      said = outcome(ceremony.room)
      expect said.contains("{name} in the evidence box") == (is_warned_of and not is_missing)
      expect said.contains("{name} is missing, and may hold") == (is_warned_of and is_missing)
      expect said.contains("{name} is missing") == is_missing
    }
  }
}

// Every word of the minutes, their table and the histories.
pub fn all_words(ceremony: Ceremony) -> Text {
  var words = ""
  for it in minutes(ceremony) {
    words.add("{it.number else 0}|{it.title}|{it.speech}|{it.reading}|{it.signers}|{it.note}\n")
  }

  for it in inventory(ceremony.room) {
    words.add("{it.name}|{it.place}|{it.seal}|{it.why_struck}\n")
  }

  words + outcome(ceremony.room) + as_csv(histories(ceremony), false)
}

// The CSV gives each time to the microsecond, and the simulated clock's differ from run to run.
pub fn at_fixed_time(ceremony: Ceremony) -> Ceremony {
  at = time.parse("2027-03-01T09:00:00.000252Z") else panic("that's a time")
  var record = Record.of(ceremony)
  for edit event in record.events { event.at = at }
  record.replay() else panic("only the times differ")
}

// The only wrong reading in a random ceremony is 1, which keeps its spelling.
fn with_prefix(prefix: Str, seal: Seal) -> Seal {
  if seal == Seal(1) { seal } else { typed_seal("{prefix}{seal}") }
}

// The same ceremony, with one prefix on each bag's number, and another on each right reading.
fn respelled(take record: Record, on_bag: Str, as_read: Str) -> Record {
  for edit seal in record.plan.card_seals { seal = with_prefix(on_bag, seal) }
  for edit piece in record.plan.equipment {
    piece.seal = with_prefix(on_bag, piece.seal)
    piece.spare_seal = piece.spare_seal.map(seal => with_prefix(on_bag, seal))
  }

  for edit event in record.events {
    if edit event.action is :tick(tick) {
      prefix = if tick.step is :seal(_) { on_bag } else { as_read }
      tick.number = tick.number.map(seal => with_prefix(prefix, seal))
      if edit tick.step is :announce(:wrong_seal(_, on_record, _)) {
        on_record = with_prefix(on_bag, on_record)
      }
    }
  }

  record
}

test "after any mishaps, a bag's number is written one way, however it was read out" (
  seed: u32,
  edition: Edition,
  has_letters: Bool,
) {
  set_time_limit(120s)
  (on_bag, printed, as_read) = if has_letters {
    (" bb  0-", "BB 0-", "b-B0")
  } else {
    ("00-0 ", "00-0 ", "0 ")
  }

  for plain in ceremonies(seed, edition).map(at_fixed_time) {
    ceremony = opened(json.encode(respelled(Record.of(plain), on_bag, as_read)))

    // The plain numbers are from 69990 up, and no other figure in the words begins as they do.
    expected = all_words(plain)
      .replace("6999", "{printed}6999")
      .replace("700", "{printed}700")
      .replace("701", "{printed}701")
    expect all_words(ceremony) == expected
  }
}
