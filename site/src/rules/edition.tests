// Pins each edition's steps, words and histories, first by the records that were saved under it,
// and then by fingerprints. If one of these fails, the script has changed, and a record that an
// official holds may no longer open, or may get other minutes.
import codec
import json
import sha256
import ../words/histories { histories }
import ../words/minutes { all_words, at_fixed_time, inventory, minutes }
import ./ceremony { Ceremony }
import ./chance { ceremonies, random_ceremony, restless_ceremony, unlucky_ceremony }
import ./helpers { card_1, card_2, card_3, card_6, drive, finish, machine, next_step, report }
import ./old_records { opened }
import ./record { Record }
import ./rehearsal { sample_plan }
import ./steps { Step }

fn steps_of(ceremony: Ceremony) -> List<Step> {
  ceremony.log.filter_map(entry => if entry.event.action is :tick(ticked) {
    ticked.step
  } else {
    none
  })
}

fn whereabouts(ceremony: Ceremony) -> List<Text> {
  ceremony.room.ledger.items.map(item => {
    place = match item.place {
      :held_by(name) => name
      :safe => "safe"
      :table => "table"
      :evidence_box => "evidence"
      :inside(_) => "machine"
    }

    "{item.name}: {place}, {item.seal?.printed else "0"}"
  })
}

test "an old record of a smooth ceremony opens with everything where it was" {
  ceremony = opened(old_records.smooth)
  expect ceremony.room.phase == :closed and ceremony.steps_done() == 31
  expect ceremony.plan.title == "Élection du conseil" and not ceremony.plan.is_rehearsal
  expect "{ceremony.log[0].event.at}" == "2027-03-01T09:00:41.000252Z"
  expect whereabouts(ceremony) == [
    "Laptop: safe, 70004", "Laptop (spare): safe, 11", "Drive: safe, 70005",
    "Card 1: Ann, 70001", "Card 2: Bo, 70002", "Card 3: Cy, 70003",
    "Card 4: safe, 24", "Card 5: safe, 25",
  ]
}

test "an old record with two wrong seals, two recesses and a second key still opens" {
  ceremony = opened(old_records.eventful)
  expect ceremony.room.phase == :closed and ceremony.log.size == 117
  expect whereabouts(ceremony) == [
    "Laptop: evidence, 10", "Laptop (spare): safe, 70014", "Drive: safe, 70015",
    "Card 1: evidence, 70001", "Card 2: Cy, 70012", "Card 3: Cy, 70013",
    "Card 4: Eve, 70011", "Card 5: safe, 25",
  ]
  expect ceremony.room.item(4).handlers == ["Bo", "Di", "Ann", "Cy"]
}

test "old records of ceremonies that were called off open with the seals that they broke" {
  (saved, is_rehearsal, broken) = each(
    (old_records.no_spare, false, [10][..]),
    (old_records.called_off, true, [10, 999_999_999_999, 21][..]),
  )
  ceremony = opened(saved)
  expect ceremony.room.phase == :called_off and ceremony.plan.is_rehearsal == is_rehearsal
  expect ceremony.room.ledger.broken.map(seal => seal.printed) == broken.map(number => "{number}")
}

test "an old record that stops in a detour can be carried on to the end" {
  var ceremony = opened(old_records.on_hold)
  expect next_step(ceremony) == :await_deputy(6)
  report(edit ceremony, :joined("Eve", :deputy))
  finish(edit ceremony)
  expect ceremony.room.phase == :closed
  expect ceremony.room.seats.map(seat => seat.custodian) == ["Eve", "Bo", "Cy"]
}

test "an old record that was called off just before the wipe has no erasing" {
  ceremony = opened(old_records.unwiped)
  expect ceremony.room.phase == :called_off
  expect steps_of(ceremony)[31..] == [
    :announce(:reported(:call_off)), :seal(machine), :seal(drive),
    :stow(machine), :stow(drive), :call_off(none),
  ]
}

test "an old record that stops before its second key goes on by the script that it began with" {
  var ceremony = opened(old_records.second_key)
  expect steps_of(ceremony)[21..] == [:unseal(drive), :resume] and next_step(ceremony) == :make_key
  finish(edit ceremony)
  expect ceremony.room.phase == :closed and ceremony.steps_done() == 23 + 31
}

test "a record in which one key is erased after a void, and another in a call-off, still opens" {
  ceremony = opened(old_records.erased_twice)
  expect ceremony.room.edition == :second and ceremony.room.phase == :called_off
  expect steps_of(ceremony).count(step => step == :erase(machine)) == 2
}

test "a record with every kind of damage and loss still opens" {
  ceremony = opened(old_records.damage_and_loss)
  expect ceremony.room.phase == :closed and ceremony.room.missing.is_empty()
  expect ceremony.room.struck_for.values() == [:failed, :missing, :damaged, :torn]
  expect ceremony.room.seats.map(seat => ceremony.room.item(seat.card).name)
    == ["Card 1", "Card 5", "Card 6", "Card 4"]
}

test "a record in which a bag tore in full view just after a recess still has its key" {
  ceremony = opened(old_records.torn_after_recess)
  expect ceremony.log[16].event.action is :tick(ticked) and ticked.step == :adjourn
  expect ceremony.log[17].event.action == :report(:trouble(machine, :torn, ""))
  expect ceremony.room.phase == :closed and ceremony.room.struck.is_empty()
  expect steps_of(ceremony).count(step => step == :make_key) == 1
}

test "a record whose seals have letters, zeros and dashes keeps their spelling" {
  ceremony = opened(old_records.lettered)
  expect ceremony.room.phase == :closed and ceremony.room.struck == [machine]
  expect whereabouts(ceremony)[machine] == "Key machine: evidence, BB 4658-4614"
  expect whereabouts(ceremony)[4] == "Card 1: Amara Okafor, TEB-000731"
  expect ceremony.room.ledger.broken[2].printed == "004-1170"
}

test "a record that has brought in one of too few spares goes on to bring in the other" {
  var ceremony = opened(old_records.one_spare_in)
  expect next_step(ceremony) == :bring_spare(card_2, card_6)
  finish(edit ceremony)
  expect steps_of(ceremony) == steps_of(opened(old_records.too_few_spares))
  expect steps_of(ceremony).last() == :call_off(card_3)
}

test "a record that was called off as soon as its spares were too few still opens" {
  ceremony = opened(old_records.spares_counted)
  expect ceremony.room.edition == :third and ceremony.room.phase == :called_off
  expect not steps_of(ceremony).any(step => step is :void_key | :bring_spare(_, _))
}

test "a record whose seals are plain numbers is saved again just as it was" {
  saved = each(old_records.erased_twice, old_records.damage_and_loss, old_records.torn_after_recess)
  expect json.encode(Record.of(opened(saved))) == saved.replace("\n", "")
}

fn fingerprint(text: Str, bytes: Size = 8) -> Text { codec.hex(sha256.sha256(text)[..bytes]) }

fn fingerprints_of(records: [Str]) -> Text {
  records.map(saved => fingerprint(all_words(opened(saved)), bytes: 4)).join(" ")
}

// These were taken while a seal's number could only be digits.
test "each record that was saved earlier has the minutes and histories that it had" {
  records = [
    old_records.smooth, old_records.eventful, old_records.no_spare, old_records.called_off,
    old_records.on_hold, old_records.unwiped, old_records.second_key, old_records.erased_twice,
    old_records.damage_and_loss, old_records.torn_after_recess,
  ]
  expect fingerprints_of(records)
    == "11b01e9e 30c70fe4 a69fae31 1015b85a f556f1a6 328f3962 9bfd4fab b5b853ea 0fa30e33 5ce0a19b"
}

// These were taken while the second edition was the latest.
test "each record in which the chair said more than was so keeps its minutes and histories" {
  records = [old_records.carried_off_bare, old_records.too_few_spares, old_records.gone_home]
  expect fingerprints_of(records) == "58166668 983f501e b0f09072"
}

test "a smooth rehearsal has the minutes and histories that it always had" {
  var ceremony = Ceremony(sample_plan)
  finish(edit ceremony)
  expect ceremony.steps_done() == 37 and inventory(ceremony.room)[card_1].seal == "70001"
  expect fingerprint(all_words(at_fixed_time(ceremony)), bytes: 4) == "7c3971f7"
}

// The saved records can't have every detour, so the tests below stand for thousands more. An edit
// to chance.tests or helpers.tests can change their fingerprints too. Only then take the new
// values, in a commit that leaves the rules and the words alone.
fn steps_and_signers(count: u32, make: fn(u32) -> Ceremony) -> Text {
  var all = ""
  for seed in 0..count {
    for entry in make(seed).log {
      :tick(ticked) = entry.event.action else continue
      all.add(json.encode(ticked.step) + ticked.signers.join(","))
    }
  }

  all
}

test "each edition's steps come in the order that they always have, and ask for the same people" {
  set_time_limit(120s)
  (edition, expected) = each(
    (Edition.first, "817925dccd6b5f57"),
    (Edition.second, "1a7c764da8cbc5f8"),
    (Edition.third, "a4ecb82ae1f00e64"),
  )
  steps = steps_and_signers(1000, seed => random_ceremony(seed, edition: edition))
  expect fingerprint(steps) == expected
}

test "each edition keeps its steps and their people when the cards keep changing hands" {
  set_time_limit(120s)
  (edition, expected) = each(
    (Edition.first, "47ee5cf0456f40ba"),
    (Edition.second, "fe7dbf556bc42aec"),
    (Edition.third, "b93278a7a1cc0581"),
  )
  steps = steps_and_signers(300, seed => restless_ceremony(seed, edition: edition))
  expect fingerprint(steps) == expected
}

test "each edition keeps its steps and their people when things tear, fail or go missing" {
  set_time_limit(120s)
  (edition, expected) =
    each((Edition.second, "b26675e913d97420"), (Edition.third, "cb24996da95a0c20"))
  steps = steps_and_signers(1000, seed => unlucky_ceremony(seed, edition: edition))
  expect fingerprint(steps) == expected
}

test "a ceremony of each edition has the words that were read, whatever went wrong" {
  set_time_limit(120s)
  (edition, expected) = each(
    (Edition.first, "924127cd35390126"),
    (Edition.second, "6c575b0fc0dcc2dc"),
    (Edition.third, "7761eaa19cf53683"),
  )
  var words = ""
  for seed in 0..200 {
    for ceremony in ceremonies(u32(seed), edition) {
      for minute in minutes(ceremony) { words.add(minute.title + minute.speech) }
    }
  }

  expect fingerprint(words) == expected
}

test "a ceremony of the first edition has the histories that it always had" {
  set_time_limit(120s)
  var rows = ""
  for seed in 0..200 {
    for history in histories(random_ceremony(u32(seed), edition: :first)) {
      for it in history.changes {
        rows.add("{history.name} {it.step else 0} {it.place} {it.state} {it.cause} {it.signers}")
      }
    }
  }

  expect fingerprint(rows) == "a76c77573b5fd9a8"
}
