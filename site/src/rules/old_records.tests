// Records that an earlier version saved, with a line break put before each event. Between them they
// have every step that can be ticked and every kind of report.
//
// An official may hold a file like these, so never edit one or write it afresh to make a test pass.
// If the form or the order of steps has to change, go on reading the old one, and add a new file.
import codec
import json
import sha256
import ./ceremony { Ceremony }
import ./chance { random_ceremony, restless_ceremony, unlucky_ceremony }
import ./edition { Edition }
import ./helpers { card_2, card_3, card_6, drive, finish, machine, next_step, report }
import ./record { Record }
import ./steps { Step }

pub const smooth: Str = embed "old_records/smooth.json"
pub const eventful: Str = embed "old_records/eventful.json"
pub const no_spare: Str = embed "old_records/no_spare.json"
pub const called_off: Str = embed "old_records/called_off.json"
pub const on_hold: Str = embed "old_records/on_hold.json"
pub const unwiped: Str = embed "old_records/unwiped.json"
pub const second_key: Str = embed "old_records/second_key.json"

// These have the second edition of the script, and those above have the first.
pub const erased_twice: Str = embed "old_records/erased_twice.json"
pub const damage_and_loss: Str = embed "old_records/damage_and_loss.json"
pub const torn_after_recess: Str = embed "old_records/torn_after_recess.json"
pub const lettered: Str = embed "old_records/lettered.json"
pub const carried_off_bare: Str = embed "old_records/carried_off_bare.json"
pub const too_few_spares: Str = embed "old_records/too_few_spares.json"
pub const one_spare_in: Str = embed "old_records/one_spare_in.json"
pub const gone_home: Str = embed "old_records/gone_home.json"

// This has the third.
pub const spares_counted: Str = embed "old_records/spares_counted.json"

// What the planner saved while there was only the first.
pub const draft: Str = embed "old_records/draft.json"

pub fn opened(saved: Str) -> Ceremony {
  json.decode<Record>(saved).replay() else panic("the rules refuse an old record")
}

fn steps_of(ceremony: Ceremony) -> List<Step> {
  ceremony.log.filter_map(entry => if entry.event.action is :tick(ticked) {
    ticked.step
  } else {
    none
  })
}

fn whereabouts(ceremony: Ceremony) -> List<Text> {
  ceremony.room.ledger.items.map(item => {
    place = match item.place {
      :held_by(name) => name
      :safe => "safe"
      :table => "table"
      :evidence_box => "evidence"
      :inside(_) => "machine"
    }

    "{item.name}: {place}, {item.seal?.printed else "0"}"
  })
}

test "an old record of a smooth ceremony" {
  ceremony = opened(smooth)
  expect ceremony.room.phase == :closed and ceremony.steps_done() == 31
  expect ceremony.plan.title == "Élection du conseil" and not ceremony.plan.is_rehearsal
  expect "{ceremony.log[0].event.at}" == "2027-03-01T09:00:41.000252Z"
  expect whereabouts(ceremony) == [
    "Laptop: safe, 70004", "Laptop (spare): safe, 11", "Drive: safe, 70005",
    "Card 1: Ann, 70001", "Card 2: Bo, 70002", "Card 3: Cy, 70003",
    "Card 4: safe, 24", "Card 5: safe, 25",
  ]
}

test "an old record with two wrong seals, two recesses and a second key" {
  ceremony = opened(eventful)
  expect ceremony.room.phase == :closed and ceremony.log.size == 117
  expect whereabouts(ceremony) == [
    "Laptop: evidence, 10", "Laptop (spare): safe, 70014", "Drive: safe, 70015",
    "Card 1: evidence, 70001", "Card 2: Cy, 70012", "Card 3: Cy, 70013",
    "Card 4: Eve, 70011", "Card 5: safe, 25",
  ]
  expect ceremony.room.item(4).handlers == ["Bo", "Di", "Ann", "Cy"]
}

test "old records of ceremonies that were called off" {
  (saved, is_rehearsal, broken) =
    each((no_spare, false, [10][..]), (called_off, true, [10, 999_999_999_999, 21][..]))
  ceremony = opened(saved)
  expect ceremony.room.phase == :called_off and ceremony.plan.is_rehearsal == is_rehearsal
  expect ceremony.room.ledger.broken.map(seal => seal.printed) == broken.map(number => "{number}")
}

test "an old record that stops in a detour can be carried on to the end" {
  var ceremony = opened(on_hold)
  expect next_step(ceremony) == :await_deputy(6)
  report(edit ceremony, :joined("Eve", :deputy))
  finish(edit ceremony)
  expect ceremony.room.phase == :closed
  expect ceremony.room.seats.map(seat => seat.custodian) == ["Eve", "Bo", "Cy"]
}

test "an old record that was called off just before the wipe" {
  ceremony = opened(unwiped)
  expect ceremony.room.phase == :called_off
  expect steps_of(ceremony)[31..] == [
    :announce(:reported(:call_off)), :seal(machine), :seal(drive),
    :stow(machine), :stow(drive), :call_off(none),
  ]
}

test "an old record that stops before its second key goes on by the script that it began with" {
  var ceremony = opened(second_key)
  expect steps_of(ceremony)[21..] == [:unseal(drive), :resume] and next_step(ceremony) == :make_key
  finish(edit ceremony)
  expect ceremony.room.phase == :closed and ceremony.steps_done() == 23 + 31
}

test "a record in which a key is erased after a void, and another in a call-off" {
  ceremony = opened(erased_twice)
  expect ceremony.room.edition == :second and ceremony.room.phase == :called_off
  expect steps_of(ceremony).count(step => step == :erase(machine)) == 2
}

test "a record with every kind of damage and loss" {
  ceremony = opened(damage_and_loss)
  expect ceremony.room.phase == :closed and ceremony.room.missing.is_empty()
  expect ceremony.room.struck_for.values() == [:failed, :missing, :damaged, :torn]
  expect ceremony.room.seats.map(seat => ceremony.room.item(seat.card).name)
    == ["Card 1", "Card 5", "Card 6", "Card 4"]
}

test "a record in which a bag tore in full view just after a recess still has its key" {
  ceremony = opened(torn_after_recess)
  expect ceremony.log[16].event.action is :tick(ticked) and ticked.step == :adjourn
  expect ceremony.log[17].event.action == :report(:trouble(machine, :torn, ""))
  expect ceremony.room.phase == :closed and ceremony.room.struck.is_empty()
  expect steps_of(ceremony).count(step => step == :make_key) == 1
}

test "a record whose seals have letters, zeros and dashes" {
  ceremony = opened(lettered)
  expect ceremony.room.phase == :closed and ceremony.room.struck == [machine]
  expect whereabouts(ceremony)[machine] == "Key machine: evidence, BB 4658-4614"
  expect whereabouts(ceremony)[4] == "Card 1: Amara Okafor, TEB-000731"
  expect ceremony.room.ledger.broken[2].printed == "004-1170"
}

test "a record that has brought in one of too few spares goes on to bring in the other" {
  var ceremony = opened(one_spare_in)
  expect next_step(ceremony) == :bring_spare(card_2, card_6)
  finish(edit ceremony)
  expect steps_of(ceremony) == steps_of(opened(too_few_spares))
  expect steps_of(ceremony).last() == :call_off(card_3)
}

test "a record that was called off as soon as its spares were too few" {
  ceremony = opened(spares_counted)
  expect ceremony.room.edition == :third and ceremony.room.phase == :called_off
  expect not steps_of(ceremony).any(step => step is :void_key | :bring_spare(_, _))
}

test "a record whose seals are plain numbers is saved again just as it was" {
  saved = each(erased_twice, damage_and_loss, torn_after_recess)
  expect json.encode(Record.of(opened(saved))) == saved.replace("\n", "")
}

// The files above can't have every detour, so this stands for a thousand more. If it fails, the
// script has changed, and records that were saved before may no longer open. The only other reason
// is an edit to chance.tests or helpers.tests. Then take the new value, in a commit that leaves the
// rules alone.
test "the steps come in the order that they always have, and ask for the same people" {
  set_time_limit(120s)
  (edition, expected) = each(
    (Edition.first, "817925dccd6b5f57"),
    (Edition.second, "1a7c764da8cbc5f8"),
    (Edition.third, "a4ecb82ae1f00e64"),
  )
  expect fingerprint(1000, seed => random_ceremony(seed, edition: edition)) == expected
}

test "and so they do when the cards keep changing hands" {
  set_time_limit(120s)
  (edition, expected) = each(
    (Edition.first, "47ee5cf0456f40ba"),
    (Edition.second, "fe7dbf556bc42aec"),
    (Edition.third, "b93278a7a1cc0581"),
  )
  expect fingerprint(300, seed => restless_ceremony(seed, edition: edition)) == expected
}

test "and when things tear, fail or go missing" {
  set_time_limit(120s)
  (edition, expected) =
    each((Edition.second, "b26675e913d97420"), (Edition.third, "cb24996da95a0c20"))
  expect fingerprint(1000, seed => unlucky_ceremony(seed, edition: edition)) == expected
}

fn fingerprint(count: u32, make: fn(u32) -> Ceremony) -> Text {
  var hash = sha256.Sha256()
  for seed in 0..count {
    for entry in make(seed).log {
      :tick(ticked) = entry.event.action else continue
      hash.add(json.encode(ticked.step) + ticked.signers.join(","))
    }
  }

  codec.hex(hash.digest()[..8])
}
