import codec
import json
import sha256
import time
import ../rules/chance { ceremonies }
import ../rules/edition { Edition }
import ../rules/helpers { card_1, finish, typed_seal }
import ../rules/old_records { opened }
import ../rules/record { Record }
import ../rules/rehearsal { sample_plan }
import ../rules/seals { Seal }
import ./histories { as_csv, histories }

test "the outcome names what's missing, and each struck machine that wasn't cleared of its key" (
  seed: u32,
  edition: Edition,
) {
  set_time_limit(120s)
  for ceremony in ceremonies(seed, edition) {
    titles = minutes(ceremony).map(minute => minute.title)
    for id, item in ceremony.room.ledger.items {
      made_at = ceremony.log.find_last_where(
        entry => entry.event.action is :tick(tick)
          and tick.step == :make_key
          and entry.before.machine() == id
      )
      clearings = ["Wipe the {item.name}", "Erase the void key from the {item.name}"]
      is_left = made_at is some(at) and not titles[at..].any(title => clearings.has(title))
      is_warned_of = is_left and ceremony.room.struck.has(id)
      name = if item.is_card { item.name } else { "The {item.name}" }
      is_missing = titles.count(it => it == "{name} is missing")
        > titles.count(it => it == "{name} has turned up")
      said = outcome(ceremony.room)
      expect said.contains("{name} in the evidence box") == (is_warned_of and not is_missing)
      expect said.contains("{name} is missing, and may hold") == (is_warned_of and is_missing)
      expect said.contains("{name} is missing") == is_missing
    }
  }
}

// Every word of the minutes, their table and the histories.
fn all_words(ceremony: Ceremony) -> Text {
  var words = ""
  for it in minutes(ceremony) {
    words.add("{it.number else 0}|{it.title}|{it.speech}|{it.reading}|{it.signers}|{it.note}\n")
  }

  for it in inventory(ceremony.room) {
    words.add("{it.name}|{it.place}|{it.seal}|{it.why_struck}\n")
  }

  words + outcome(ceremony.room) + as_csv(histories(ceremony), false)
}

fn fingerprint(ceremony: Ceremony) -> Text { codec.hex(sha256.sha256(all_words(ceremony))[..4]) }

// These were taken while a seal's number could only be digits.
test "each record that was saved earlier has the minutes and histories that it had" {
  records = [
    old_records.smooth, old_records.eventful, old_records.no_spare, old_records.called_off,
    old_records.on_hold, old_records.unwiped, old_records.second_key, old_records.erased_twice,
    old_records.damage_and_loss, old_records.torn_after_recess,
  ]
  expect records.map(saved => fingerprint(opened(saved))).join(" ")
    == "11b01e9e 30c70fe4 a69fae31 1015b85a f556f1a6 328f3962 9bfd4fab b5b853ea 0fa30e33 5ce0a19b"
}

// These were taken while the second edition was the latest.
test "and so has each in which the chair said more than was so" {
  records = [old_records.carried_off_bare, old_records.too_few_spares, old_records.gone_home]
  expect records.map(saved => fingerprint(opened(saved))).join(" ") == "58166668 983f501e b0f09072"
}

// This goes with the fingerprints of the steps in old_records.tests, and changes for the same
// reasons.
test "a ceremony of each edition has the words that were read, whatever went wrong" {
  set_time_limit(120s)
  (edition, expected) = each(
    (Edition.first, "924127cd35390126"),
    (Edition.second, "6c575b0fc0dcc2dc"),
    (Edition.third, "7761eaa19cf53683"),
  )
  var hash = sha256.Sha256()
  for seed in 0..200 {
    for ceremony in ceremonies(u32(seed), edition) {
      for minute in minutes(ceremony) { hash.add(minute.title + minute.speech) }
    }
  }

  expect codec.hex(hash.digest()[..8]) == expected
}

// The CSV gives each time to the microsecond, and the simulated clock's differ from run to run.
fn at_fixed_time(ceremony: Ceremony) -> Ceremony {
  at = time.parse("2027-03-01T09:00:00.000252Z") else panic("that's a time")
  var record = Record.of(ceremony)
  for edit event in record.events { event.at = at }
  record.replay() else panic("only the times differ")
}

test "and so has a smooth rehearsal" {
  var ceremony = Ceremony(sample_plan)
  finish(edit ceremony)
  expect ceremony.steps_done() == 37 and inventory(ceremony.room)[card_1].seal == "70001"
  expect fingerprint(at_fixed_time(ceremony)) == "7c3971f7"
}

// The only wrong reading in a random ceremony is 1, which keeps its spelling.
fn with_prefix(prefix: Str, seal: Seal) -> Seal {
  if seal == Seal(1) { seal } else { typed_seal("{prefix}{seal}") }
}

// The same ceremony, with one prefix on each bag's number, and another on each right reading.
fn respelled(take record: Record, on_bag: Str, as_read: Str) -> Record {
  for edit seal in record.plan.card_seals { seal = with_prefix(on_bag, seal) }
  for edit piece in record.plan.equipment {
    piece.seal = with_prefix(on_bag, piece.seal)
    piece.spare_seal = piece.spare_seal.map(seal => with_prefix(on_bag, seal))
  }

  for edit event in record.events {
    if edit event.action is :tick(tick) {
      prefix = if tick.step is :seal(_) { on_bag } else { as_read }
      tick.number = tick.number.map(seal => with_prefix(prefix, seal))
      if edit tick.step is :announce(:wrong_seal(_, on_record, _)) {
        on_record = with_prefix(on_bag, on_record)
      }
    }
  }

  record
}

test "after any mishaps, a bag's number is written one way, however it was read out" (
  seed: u32,
  edition: Edition,
  has_letters: Bool,
) {
  set_time_limit(120s)
  (on_bag, printed, as_read) = if has_letters {
    (" bb  0-", "BB 0-", "b-B0")
  } else {
    ("00-0 ", "00-0 ", "0 ")
  }

  for plain in ceremonies(seed, edition).map(at_fixed_time) {
    ceremony = opened(json.encode(respelled(Record.of(plain), on_bag, as_read)))

    // The plain numbers are from 69990 up, and no other figure in the words begins as they do.
    expected = all_words(plain)
      .replace("6999", "{printed}6999")
      .replace("700", "{printed}700")
      .replace("701", "{printed}701")
    expect all_words(ceremony) == expected
  }
}
