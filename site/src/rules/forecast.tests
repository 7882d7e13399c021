// Plays whole ceremonies in which anything may go wrong at any time, and looks for harm.
import random
import ./ceremony { Ceremony }
import ./helpers { next_step, report, tick }
import ./observer { observe }
import ./plan { Equipment, Plan }
import ./rehearsal { sample_plan }
import ./steps { keeper_for }

type CardsNeeded = Int where 2 <= it <= 4

test "whatever goes wrong, the script reaches a safe end" (
  seed: u32,
  threshold: CardsNeeded,
  has_deputies: Bool,
) {
  set_time_limit(120s)
  var rng = random.new(seed)
  deputies = if has_deputies { sample_plan.deputies } else { [] }
  play(Plan { ..sample_plan, threshold, deputies }, edit rng)
}

test "and so it does for any cast, equipment and spares" (seed: u32) {
  set_time_limit(120s)
  var rng = random.new(seed)
  play(random_plan(edit rng), edit rng)
}

// The seals begin near the numbers that `forecast` makes up for new bags, so that those may be
// taken.
fn random_plan(edit rng: random.Rng) -> Plan {
  (custodians, witnesses) = (2 + rng.below(5), 1 + rng.below(3))
  var seals = List.filled_by(20, index => Seal(69990 + index))
  rng.shuffle(edit seals)
  var equipment = List<Equipment>()
  for index in 0..1 + rng.below(3) {
    spare_seal: Seal? = if rng.below(3) > 0 { seals[10 + index] } else { none }
    equipment.push(Equipment { name: "Device {index}", seal: seals[15 + index], spare_seal })
  }

  Plan {
    title: "An election",
    chair: "The chair",
    custodians: List.filled_by(custodians, index => "Custodian {index}"),
    deputies: List.filled_by(rng.below(4), index => "Deputy {index}"),
    witnesses: List.filled_by(witnesses, index => "Witness {index}"),
    threshold: 2 + rng.below(custodians - 1),
    witnesses_needed: 1 + rng.below(witnesses),
    equipment,
    card_seals: seals[..custodians + rng.below(5)],
  }
}

fn play(plan: Plan, edit rng: random.Rng) {
  var ceremony = Ceremony(plan)
  for _ in 0..rng.below(10) {
    // Half the mishaps follow closely on the last, so that they land inside its detour.
    for _ in 0..rng.below(if rng.below(2) == 0 { 5 } else { 40 }) { advance(edit ceremony) }
    if ceremony.room.is_over() { break }
    make_trouble(edit ceremony, rng.below(30), rng.below(100))

    // The main screen looks ahead after every event, and a panic there would blank it.
    ahead = forecast(ceremony.room)
    expect ahead.last()?.cue.step is some(:close | :call_off(_) | :await_deputy(_))
  }

  for _ in 0..200 { advance(edit ceremony) }
  expect_safe_end(ceremony)
  observe(ceremony)
}

fn make_trouble(edit ceremony: Ceremony, kind: Int, pick: Int) {
  person = ceremony.room.people[pick % ceremony.room.people.size]
  match kind {
    0 if ceremony.room.can_recess() => report(edit ceremony, :call_off)
    1..=3 if ceremony.room.can_recess() => report(edit ceremony, :recess)
    4..=18 if next_step(ceremony) is :check_seal(_) => tick(edit ceremony, number: 1)
    _ if person.is_present => report(edit ceremony, :left(person.name, kind % 3 == 0))
    else => report(edit ceremony, :returned(person.name))
  }
}

// Ticks a step, or else signs in the person for whom it's waiting.
fn advance(edit ceremony: Ceremony) {
  if ceremony.room.is_over() { return }
  (before, step) = (ceremony.room, next_step(ceremony))
  newcomer = "Newcomer {before.people.size}"
  witnesses = before.people.count(person => person.role == :witness and person.is_present)
  if witnesses < ceremony.plan.witnesses_needed {
    report(edit ceremony, :joined(newcomer, :witness))
  } else if step is :await_deputy(_) {
    report(edit ceremony, :joined(newcomer, :deputy))
  } else {
    tick(edit ceremony)
    expect_safe_step(before, step, ceremony.room)
  }
}

fn expect_safe_step(before: Situation, step: Step, after: Situation) {
  // Nothing reaches or leaves anyone's hands without their word.
  for id in before.ids() {
    if before.holder_of(id) == after.holder_of(id) { continue }
    for holder in [before.holder_of(id), after.holder_of(id)] {
      expect holder is none or holder == keeper_for(before, step)
    }
  }

  // Nothing lies open while people change over or take a break.
  if step is :appoint(_, _) | :hand_over(_) | :adjourn | :call_off(_) | :close {
    expect before.ids().all(id => before.is_sealed(id) or before.is_outside(id))
  }

  // Nothing that's in doubt is ever used.
  if step is :unseal(id) | :write_share(id) | :hand_over(id) { expect not before.struck.has(id) }
}

fn expect_safe_end(ceremony: Ceremony) {
  room = ceremony.room
  expect room.is_over() and room.items_at(:table).is_empty()
  if room.phase == :called_off { return }

  // Every card was written from the last key, and has been above suspicion ever since.
  made_at =
    ceremony.log.find_last_where(entry => entry.before.phase == :unpacking) else panic("no key")
  since = ceremony.log[made_at + 1..]
  for seat in room.seats {
    expect since.any(entry => entry.before.item(seat.card).place == :inside(room.machine()))
    expect since.all(
      entry => entry.before.phase == :packing or not entry.before.is_outside(seat.card)
    )
    expect room.holder_of(seat.card) == seat.custodian and room.is_sealed(seat.card)
    expect not room.struck.has(seat.card)
  }

  expect room.equipment.all(id => room.item(id).place == :safe and not room.struck.has(id))
}
