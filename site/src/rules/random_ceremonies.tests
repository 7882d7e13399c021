// Looks for harm in ceremonies that have random mishaps.
import random
import ./ceremony { Ceremony }
import ./chance { play, random_ceremony, restless_ceremony, unlucky_ceremony }
import ./edition { Edition }
import ./forecast { forecast }
import ./helpers { report }
import ./observer { observe }
import ./plan { Plan }
import ./record { Record }
import ./rehearsal { sample_plan }
import ./situation { Situation }
import ./steps { Step, keeper_for }

type CardsNeeded = Int where 2 <= it <= 4

test "whatever goes wrong, the script reaches a safe end" (
  seed: u32,
  threshold: CardsNeeded,
  has_deputies: Bool,
  edition: Edition,
) {
  set_time_limit(120s)
  var rng = random.new(seed)
  deputies = if has_deputies { sample_plan.deputies } else { [] }
  expect_no_harm(
    play(Ceremony(Plan { ..sample_plan, threshold, deputies }, edition: edition), edit rng)
  )
}

test "the script reaches a safe end for any cast, equipment and spares" (
  seed: u32,
  edition: Edition,
) {
  set_time_limit(120s)
  expect_no_harm(random_ceremony(seed, edition: edition))
}

test "the script reaches a safe end however often the cards change hands" (
  seed: u32,
  edition: Edition,
) {
  set_time_limit(120s)
  expect_no_harm(restless_ceremony(seed, edition: edition))
}

test "the script reaches a safe end whatever tears, fails or goes missing" (seed: u32) {
  set_time_limit(120s)
  edition = each(Edition.second, Edition.third)
  for more in 0..5 {
    expect_no_harm(unlucky_ceremony(seed +% u32(more), edition: edition))
  }
}

// Few random ceremonies are called off by the chair, and fewer have a mishap after that.
test "the script reaches a safe end wherever it's called off" (seed: u32, edition: Edition) {
  set_time_limit(120s)
  var rng = random.new(seed)
  var record = Record.of(random_ceremony(seed, edition: edition))
  record.events.truncate(rng.below(record.events.size))
  var ceremony = record.replay() else panic("a record can stop anywhere")
  if ceremony.room.halt != :for_good { report(edit ceremony, :call_off) }
  expect_no_harm(play(ceremony, edit rng))
}

fn expect_no_harm(ceremony: Ceremony) {
  for at, entry in ceremony.log {
    after = ceremony.log.get(at + 1)?.before else ceremony.room
    if entry.event.action is :tick(tick) { expect_safe_step(entry.before, tick.step, after) }

    // The main screen looks ahead after each mishap, and a panic there would blank it.
    if after.unannounced.size > entry.before.unannounced.size {
      expect forecast(after).last()?.cue.step is some(:close | :call_off(_) | :await_deputy(_))
    }
  }

  expect_safe_end(ceremony)
  observe(ceremony)
}

fn expect_safe_step(before: Situation, step: Step, after: Situation) {
  // Nothing reaches or leaves anyone's hands without their word.
  for id in before.ids() {
    if before.holder_of(id) == after.holder_of(id) { continue }
    for holder in [before.holder_of(id), after.holder_of(id)] {
      expect holder is none or holder == keeper_for(before, step)
    }
  }

  // Nothing lies open while people change over or take a break.
  if step is :appoint(_, _) | :hand_over(_) | :adjourn | :call_off(_) | :close {
    expect before.ids()
      .all(id => before.is_sealed(id) or before.is_outside(id) or before.missing.has(id))
  }

  // Nothing that's in doubt is ever used.
  if step is :unseal(id) | :write_share(id) | :hand_over(id) { expect not before.struck.has(id) }
}

fn expect_safe_end(ceremony: Ceremony) {
  room = ceremony.room
  expect room.is_over() and room.items_at(:table).all(id => room.missing.has(id))
  if room.phase == :called_off { return }

  // Every card was written from the last key, and has been above suspicion ever since.
  made_at =
    ceremony.log.find_last_where(entry => entry.before.phase == :unpacking) else panic("no key")
  since = ceremony.log[made_at + 1..]
  for seat in room.seats {
    expect since.any(entry => entry.before.item(seat.card).place == :inside(room.machine()))
    expect since.all(
      entry => entry.before.phase == :packing or not entry.before.is_outside(seat.card)
    )
    expect room.holder_of(seat.card) == seat.custodian and room.is_sealed(seat.card)
    expect not room.struck.has(seat.card)
  }

  // The equipment is in the safe, unless it was struck after the wipe.
  for id in room.equipment {
    expect since.all(entry => entry.before.phase == :packing or not entry.before.struck.has(id))
    expect (room.item(id).place == :safe and not room.missing.has(id)) != room.struck.has(id)
  }
}
