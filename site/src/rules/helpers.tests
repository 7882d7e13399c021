import ../words/lines { Line, line_for }
import ../words/outline { outline }
import ./ceremony { Action, Ceremony, Event, Tick }
import ./edition { Edition, latest_edition }
import ./forecast { forecast, good_number }
import ./incidents { Report }
import ./ledger { ItemId }
import ./plan { Plan }
import ./rehearsal { sample_plan }
import ./script { next_cue }
import ./seals { PlainNumber, Seal, read_seal }
import ./steps { Step, keeper_for }
import ./troubles { Trouble }

// The items of the sample plan.
pub const machine = 0
pub const spare_machine = 1
pub const drive = 2
pub const spare_drive = 3
pub const card_1 = 4
pub const card_2 = 5
pub const card_3 = 6
pub const card_4 = 7
pub const card_5 = 8
pub const card_6 = 9

pub fn numbered(numbers: [PlainNumber]) -> List<Seal> { numbers.map(number => Seal(number)) }

pub fn typed_seal(typed: Str) -> Seal { read_seal(typed) else panic("{typed} isn't a seal") }

// A real ceremony, with the rehearsal's people and seals.
pub const real_plan = Plan { ..sample_plan, is_rehearsal: false }

// The same, but two of its seals aren't plain numbers.
pub fn lettered_plan() -> Plan {
  var plan = real_plan
  plan.equipment[0].seal = typed_seal("BB 4658-4614")
  plan.card_seals[0] = typed_seal("004-1170")
  plan
}

pub fn act(edit ceremony: Ceremony, action: Action) {
  ceremony.record(Event { at: Clock.now(), action })
}

pub fn report(edit ceremony: Ceremony, what: Report) { act(edit ceremony, :report(what)) }

pub fn report_trouble(edit ceremony: Ceremony, id: ItemId, trouble: Trouble, note: Str = "") {
  report(edit ceremony, :trouble(id, trouble, note))
}

pub fn next_step(ceremony: Ceremony) -> Step {
  next_cue(ceremony.room)?.step else panic("the ceremony is over")
}

// Ticks the next step, with just the confirmations that it needs.
pub fn tick(edit ceremony: Ceremony, number: Seal? = none) {
  step = next_step(ceremony)
  witnesses = ceremony.room.people.filter(person => person.role == :witness and person.is_present)
  var signers = witnesses[..ceremony.plan.witnesses_needed].map(person => person.name)
  if keeper_for(ceremony.room, step) is some(keeper) { signers.insert(0, keeper) }
  act(edit ceremony, :tick(Tick {
    step,
    signers,
    number: number else good_number(ceremony.room, step),
  }))
}

// Ticks steps until this one is next.
pub fn go_to(edit ceremony: Ceremony, step: Step) {
  while next_step(ceremony) != step { tick(edit ceremony) }
}

// A ceremony that has gone smoothly until this step is next.
pub fn at_step(
  step: Step,
  plan: Plan = sample_plan,
  edition: Edition = latest_edition,
) -> Ceremony {
  var ceremony = Ceremony(plan, edition: edition)
  go_to(edit ceremony, step)
  ceremony
}

pub fn finish(edit ceremony: Ceremony) {
  while not ceremony.room.is_over() { tick(edit ceremony) }
}

// These three are about the steps that are still to come, if nothing more goes wrong.
pub fn titles_ahead(ceremony: Ceremony) -> List<Text> {
  outline(ceremony)[ceremony.steps_done()..].map(heading => heading.title)
}

pub fn lines_ahead(ceremony: Ceremony) -> List<Line> {
  forecast(ceremony.room).map(it => line_for(ceremony.plan, it.room, it.cue.step))
}

pub fn will_say(ceremony: Ceremony, words: Str) -> Bool {
  lines_ahead(ceremony).any(line => line.speech.contains(words))
}
