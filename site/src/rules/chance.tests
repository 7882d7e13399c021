// Makes up whole ceremonies in which anything may go wrong at any time.
import random
import ./ceremony { Ceremony }
import ./edition { Edition, latest_edition }
import ./helpers { next_step, report, report_trouble, tick }
import ./plan { Equipment, Plan }
import ./script { next_cue }
import ./seals { Seal }
import ./situation { Situation }
import ./steps { keeper_for }
import ./troubles { Trouble, may_be_on_record }

pub fn random_ceremony(seed: u32, edition: Edition = latest_edition) -> Ceremony {
  var rng = random.new(seed)
  play(Ceremony(random_plan(edit rng), edition: edition), edit rng)
}

// The seals begin near the numbers that `forecast` makes up for new bags, so that those may be
// taken.
fn random_plan(edit rng: random.Rng) -> Plan {
  (custodians, witnesses) = (2 + rng.below(5), 1 + rng.below(3))
  var seals = List.filled_by(20, index => Seal(69990 + index))
  rng.shuffle(edit seals)
  var equipment = List<Equipment>()
  for index in 0..1 + rng.below(3) {
    spare_seal: Seal? = if rng.below(3) > 0 { seals[10 + index] } else { none }
    equipment.push(Equipment { name: "Device {index}", seal: seals[15 + index], spare_seal })
  }

  Plan {
    title: "An election",
    chair: "The chair",
    custodians: List.filled_by(custodians, index => "Custodian {index}"),
    deputies: List.filled_by(rng.below(3), index => "Deputy {index}"),
    witnesses: List.filled_by(witnesses, index => "Witness {index}"),
    threshold: 2 + rng.below(custodians - 1),
    witnesses_needed: 1 + rng.below(witnesses),
    equipment,
    card_seals: seals[..custodians + rng.below(5)],
  }
}

pub fn play(take ceremony: Ceremony, edit rng: random.Rng) -> Ceremony {
  for _ in 0..rng.below(14) {
    // Half the mishaps follow closely on the last, so that they land inside its detour. Some wait
    // for the read-back or the wipe, since few steps come after those and most is at stake there.
    match rng.below(8) {
      0..=3 => advance_until(edit ceremony, rng.below(5), _ => false)
      4..=5 => advance_until(edit ceremony, rng.below(40), room => next_cue(room)?.step == :close)
      6 => advance_until(edit ceremony, 200, room => next_cue(room)?.part == :read_back)
      else => advance_until(edit ceremony, 200, room => room.phase == :packing)
    }

    if not ceremony.room.is_over() { cause_mishap(edit ceremony, edit rng) }
  }

  advance_until(edit ceremony, 200, _ => false)
  ceremony
}

// Here cards change hands far more often: whoever is wanted for a step walks out, and others
// return.
pub fn restless_ceremony(seed: u32, edition: Edition = latest_edition) -> Ceremony {
  var rng = random.new(seed)
  var ceremony = Ceremony(random_plan(edit rng), edition: edition)
  for _ in 0..30 {
    advance_until(edit ceremony, rng.below(8), _ => false)
    if ceremony.room.is_over() { break }
    if rng.below(2) == 0
        and rng.choice(ceremony.room.people.filter(it => not it.is_present)) is some(absentee) {
      report(edit ceremony, :returned(absentee.name))
    } else if keeper_for(ceremony.room, next_step(ceremony)) is some(keeper) {
      report(edit ceremony, :left(keeper, rng.below(8) == 0))
    }
  }

  play(ceremony, edit rng)
}

// Here things also tear, fail, go missing and turn up, often inside each other's detours.
pub fn unlucky_ceremony(seed: u32, edition: Edition = latest_edition) -> Ceremony {
  var rng = random.new(seed)
  var ceremony = Ceremony(random_plan(edit rng), edition: edition)
  for _ in 0..1 + rng.below(16) {
    match rng.below(8) {
      0..=4 => advance_until(edit ceremony, rng.below(7), _ => false)
      5..=6 => advance_until(edit ceremony, rng.below(40), room => next_cue(room)?.step == :close)
      else => advance_until(edit ceremony, 200, room => room.phase == :packing)
    }

    if ceremony.room.is_over() { break }
    match rng.below(16) {
      0 if ceremony.room.halt != :for_good => report(edit ceremony, :call_off)
      1..=2 if keeper_for(ceremony.room, next_step(ceremony)) is some(keeper) =>
        report(edit ceremony, :left(keeper, rng.below(2) == 0))
      1..=5 => cause_mishap(edit ceremony, edit rng)
      6..=9 => cause_trouble(edit ceremony, :torn, edit rng)
      else => cause_trouble(edit ceremony, Trouble.all[rng.below(Trouble.all.size)], edit rng)
    }
  }

  advance_until(edit ceremony, 400, _ => false)
  ceremony
}

// Reports this damage or loss of something, if there's anything that it could happen to.
fn cause_trouble(edit ceremony: Ceremony, trouble: Trouble, edit rng: random.Rng) {
  open_to_it = ceremony.room.ids().filter(id => may_be_on_record(ceremony.room, id, trouble))
  if rng.choice(open_to_it) is some(id) { report_trouble(edit ceremony, id, trouble) }
}

// The first edition has no damage or loss. The others get a ceremony of each kind.
pub fn ceremonies(seed: u32, edition: Edition) -> List<Ceremony> {
  var found: List<Ceremony> = [random_ceremony(seed, edition: edition)]
  if edition != :first { found.push(unlucky_ceremony(seed, edition: edition)) }
  found
}

// Someone comes or goes, a seal is wrong, or a recess or the end is called.
fn cause_mishap(edit ceremony: Ceremony, edit rng: random.Rng) {
  room = ceremony.room
  person = room.people[rng.below(room.people.size)]
  away = rng.choice(room.people.filter(it => not it.is_present))
  match rng.below(40) {
    0 if room.halt != :for_good => report(edit ceremony, :call_off)
    1..=6 if room.can_recess() => report(edit ceremony, :recess)
    7..=14 if away is some(absentee) => report(edit ceremony, :returned(absentee.name))
    15..=30 if next_step(ceremony) is :check_seal(_) => tick(edit ceremony, number: Seal(1))
    _ if person.is_present => report(edit ceremony, :left(person.name, rng.below(2) == 0))
    else => report(edit ceremony, :returned(person.name))
  }
}

fn advance_until(edit ceremony: Ceremony, most_steps: Int, is_far_enough: fn(Situation) -> Bool) {
  for _ in 0..most_steps {
    if ceremony.room.is_over() or is_far_enough(ceremony.room) { return }
    advance(edit ceremony)
  }
}

// Ticks a step, or else signs in the person for whom it's waiting.
fn advance(edit ceremony: Ceremony) {
  newcomer = "Newcomer {ceremony.room.people.size}"
  if ceremony.lacks_witnesses() {
    report(edit ceremony, :joined(newcomer, :witness))
  } else if next_step(ceremony) is :await_deputy(_) {
    report(edit ceremony, :joined(newcomer, :deputy))
  } else {
    tick(edit ceremony)
  }
}
