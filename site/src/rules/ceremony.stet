// A ceremony is its plan and all that has happened since. `Ceremony.record` is the only way to add
// to that, and there's no way to take anything back.
import ./edition { Edition, latest_edition }
import ./incidents { Report, take_report }
import ./ledger { ItemId, Name }
import ./people { Quorum }
import ./plan { Plan }
import ./promises {
  earns_phase, follows_the_door, has_consent, has_same_people, holds_key, is_bagged, is_key_live,
  is_read, is_safe, is_vouched_for, leaves_no_key, only_puts_down, takes_no_bag_unheard, was_heard,
  was_written, closes_on_a_good_key, handles_nothing_missing, has_no_overdue_tear, heeds_report,
  holds_latest_key, is_finding, uses_nothing_struck, waits_for_tears, was_watched, watch_follows,
}
import ./script { next_cue }
import ./seals { Seal, is_same_seal }
import ./situation { Situation }
import ./soundness { can_be_taken, is_sound }
import ./steps { Step, keeper_for, perform }

pub data Tick { step: Step, signers: List<Name>, number: Seal? = none }
pub type Action = tick(Tick) | report(Report)
pub data Event { at: Moment, action: Action }

// The number that was read out, rightly or not.
fn Event.number(self) -> Seal? {
  if @action is :tick(tick) { tick.number } else { none }
}

// The number of the bag that this seals, if it seals one.
pub fn Event.new_seal(self) -> Seal? {
  if @action is :tick(tick) and tick.step is :seal(_) { tick.number } else { none }
}

pub data Entry { event: Event, before: Situation }

pub data WrongSeal { id: ItemId, on_record: Seal, reading: Seal }

// Returns none unless this is the check of a seal, and its reading was wrong.
pub fn Entry.wrong_seal(self) -> WrongSeal? {
  :tick(tick) = @event.action else return none
  :check_seal(id) = tick.step else return none
  (on_record, reading) = (try @before.ledger.items.get(id)?.seal, try tick.number)
  if is_same_seal(reading, on_record) { none } else { WrongSeal { id, on_record, reading } }
}

pub type Refusal = out_of_turn | unwitnessed

pub type Ceremony {
  pub readonly plan: Plan,
  pub readonly room: Situation,
  pub readonly log: List<Entry> = [],
}
  // No step is ticked without its witnesses.
  claim every entry in @log {
    if entry.event.action is :tick(tick) { is_witnessed(@plan, entry.before, tick) }
  }
  claim @room.ledger.threshold == @plan.threshold
  claim @plan.witnesses_needed >= 1 and @room.chair == @plan.chair
  claim @room.seats.size == @plan.custodians.size
  claim is_sound(@room)
  // No bag stays torn once a recess is called, or the ceremony is being called off.
  claim has_no_overdue_tear(@room)
  claim every entry in @log { is_sound(entry.before) }
  // No method takes anything back, even one that's added later.
  claim every method { @plan == old @plan and @log.starts_with(old @log) }
  claim every method { @room.edition == old @room.edition }
  // The script's notes agree with the log.
  claim every card: ItemId { @room.written.has(card) == was_written(@log, card) }
  claim (@room.phase == :issuing) == is_key_live(@log)
  claim every id: ItemId { @room.keyed.has(id) == holds_key(@log, id) }
  claim every id: ItemId {
    if holds_latest_key(@log, id) {
      @room.phase != :packing and (@room.phase != :issuing or @room.equipment.first() == id)
    }
  }
  claim every id, watch in @room.watch { (watch == :in_view) == was_watched(@log, id) }
  claim every id in @room.checked {
    if is_bagged(@room, id) { is_read(@log, @room, id) }
  }
  claim every id in @room.checked {
    if is_bagged(@room, id) and @room.heard_by.get(id) is some(name) {
      was_heard(@log, id, @room.ledger.items[id].seal, name)
    }
  }

pub fn quorum_for(plan: Plan, room: Situation, step: Step) -> Quorum {
  claim result.witnesses == plan.witnesses_needed

  Quorum { witnesses: plan.witnesses_needed, keeper: keeper_for(room, step) }
}

fn is_witnessed(plan: Plan, room: Situation, tick: Tick) -> Bool {
  spec seen_by =
    room.people.count(p => p.role == :witness and p.is_present and tick.signers.has(p.name))
  claim if result { seen_by >= plan.witnesses_needed }
  claim if result and keeper_for(room, tick.step) is some(keeper) { tick.signers.has(keeper) }

  quorum_for(plan, room, tick.step).is_met(room.people, tick.signers)
}

pub fn Ceremony.new(plan: Plan, edition: Edition = latest_edition) -> Ceremony {
  Ceremony { plan, room: Situation(plan, edition: edition) }
}

pub fn Ceremony.record(edit self, event: Event) {
  claim if fails { identical(self, old self) }
  claim if succeeds { @log == old @log + [Entry { event, before: old @room }] }

  // The step that the script asks for is never refused, once it has its witnesses and its number.
  claim if event.action is :tick(tick) and next_cue(old @room) returns cue {
    succeeds
      == (cue?.step == tick.step
        and is_witnessed(@plan, old @room, tick)
        and can_be_taken(old @room, tick.step, tick.number))
  }

  // These say who has to confirm a step by what it does, and don't take `keeper_for`'s word for it.
  claim if succeeds and event.action is :tick(tick) {
    has_consent(old @room, tick.step, tick.signers, @room)
  }

  claim if succeeds and event.action is :report(report) { only_puts_down(old @room, report, @room) }

  // Who counts as being in the room is just what was reported.
  claim if succeeds {
    match event.action {
      :report(report) => follows_the_door(old @room, report, @room)
      :tick(_) => has_same_people(old @room, @room)
    }
  }

  // A wrong seal, or being carried off before the wipe, strikes an item for good.
  claim every id in old @room.struck { @room.struck.has(id) }
  claim if succeeds and event.action is :tick(tick) and tick.step is :check_seal(id) {
    is_same_seal(tick.number, (old @room).item(id).seal) or @room.struck.has(id)
  }

  // A right reading counts however it's spelled, and a new bag has its number just as it was given.
  claim if succeeds and event.action is :tick(tick) and tick.step is :check_seal(id) {
    if is_same_seal(tick.number, (old @room).item(id).seal) { @room.checked.has(id) }
  }

  claim if succeeds and event.action is :tick(tick) and tick.step is :seal(id) {
    @room.item(id).seal == tick.number
  }

  claim if succeeds and event.action is :report(:left(name, true)) and old @room.phase != :packing {
    every id, item in @room.ledger.items { item.place != :held_by(name) or @room.struck.has(id) }
  }

  // So does damage, failure or loss, and nothing that's struck is used or has a part in the result.
  claim if succeeds and event.action is :report(report) { heeds_report(old @room, report, @room) }
  claim if succeeds and event.action is :tick(tick) { uses_nothing_struck(old @room, tick.step) }
  claim if succeeds and event.action is :tick(tick) and tick.step == :close {
    closes_on_a_good_key(old @log, old @room)
  }

  // Until what's missing is found, nothing moves it and nobody is asked to handle it.
  claim if event.action is :tick(_) { @room.missing == old @room.missing }
  claim every id in old @room.missing {
    (event.action is :report(report) and is_finding(report, id))
      or (@room.missing.has(id) and @room.item(id) == (old @room).item(id))
  }

  claim if succeeds and event.action is :tick(tick) {
    handles_nothing_missing(old @room, tick.step)
  }

  // The script waits until a torn bag has been cut open, or else struck.
  claim if succeeds and event.action is :tick(tick) {
    waits_for_tears(old @room, tick.step) and every id in old @room.torn {
      @room.torn.has(id) or @room.struck.has(id) or tick.step == :unseal(id)
    }
  }

  // No step is ticked at a time when it could do harm.
  claim if succeeds and event.action is :tick(tick) { is_safe(old @room, tick.step) }
  claim if succeeds and event.action is :tick(tick) {
    is_vouched_for(old @log, old @room, tick.step)
  }

  // The first edition didn't see to these two.
  claim if succeeds and @room.edition != :first and event.action is :tick(tick) {
    leaves_no_key(old @log, old @room, tick.step)
  }

  claim if succeeds and @room.edition != :first { takes_no_bag_unheard(old @log, old @room, @room) }

  claim if event.action is :tick(tick) {
    earns_phase(old @room, tick.step, @room)
  } else {
    @room.phase == old @room.phase
  }

  // Nothing makes the ledger forget an item, a bag or who has held what.
  claim every seal in old @room.ledger.broken { @room.ledger.broken.has(seal) }
  claim @room.ledger.items.size == old @room.ledger.items.size
  claim every id, item in old @room.ledger.items {
    now = @room.ledger.items[id]
    now.is_card == item.is_card and every name in item.handlers { now.handlers.has(name) }
  }

  claim every id, item in old @room.ledger.items {
    if item.seal is some(seal) {
      @room.ledger.items[id].seal == seal or @room.ledger.broken.has(seal)
    }
  }

  var room = @room
  match event.action {
    :report(report) => take_report(edit room, report)
    :tick(tick) => {
      if next_cue(room)?.step != tick.step { fail Refusal.out_of_turn }
      if not is_witnessed(@plan, room, tick) { fail Refusal.unwitnessed }
      perform(edit room, tick.step, tick.number)
    }
  }

  prove every id, watch in room.watch {
    (watch == :in_view) == was_watched(@log + [Entry { event, before: @room }], id)
  } by {
    watch_follows(@log, Entry { event, before: @room }, id)
  }

  @log.push(Entry { event, before: replace(edit @room, room) })
}

pub fn Ceremony.steps_done(self) -> Int { @log.count(entry => entry.event.action is :tick(_)) }

pub fn Ceremony.numbers_read(self) -> List<Seal> { @log.filter_map(entry => entry.event.number()) }

pub fn Ceremony.lacks_witnesses(self) -> Bool {
  @room.people.count(it => it.role == :witness and it.is_present) < @plan.witnesses_needed
}
