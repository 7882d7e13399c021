// An observer who has read the README, and objects to anything that it rules out. They see the
// people, the objects and the steps. They keep their own notes, and never look at the script's,
// such as `checked` or `struck`, nor ask it who should confirm a step.
import ./ceremony { Ceremony, Tick }
import ./incidents { Report }
import ./ledger { ItemId, Name, Place }
import ./plan { Plan }
import ./script { next_cue }
import ./situation { Situation }
import ./steps { Step }
import ./troubles { Trouble, is_offered, may_be_on_record }

type Notes {
  plan: Plan,
  // The equipment and cards that are in use, and who's meant to keep each of those cards.
  in_use: List<ItemId>,
  custodians: Map<ItemId, Name>,
  // The bags that were read right, and haven't been changed, put down or left for a recess since.
  trusted: Set<ItemId> = Set(),
  // Who confirmed the latest reading of each bag, unless someone has been sworn in for it since.
  listeners: Map<ItemId, List<Name>> = Map(),
  doubted: Set<ItemId> = Set(),
  // What has been in full view since it was sealed or read, and which of those bags have torn.
  watched: Set<ItemId> = Set(),
  torn: Set<ItemId> = Set(),
  // What was sealed for a recess, and hasn't been read right or sealed since the break.
  left_alone: Set<ItemId> = Set(),
  failed: Set<ItemId> = Set(),
  lost: Set<ItemId> = Set(),
  stood_down: Set<Name> = Set(),
  // All that has had a part in the present key.
  in_key: Set<ItemId> = Set(),
  // The machines that have a key on them, be it good or void.
  loaded: Set<ItemId> = Set(),
  is_wiped: Bool = false,
  is_recess_due: Bool = false,
  is_end_due: Bool = false,
  unannounced: Int = 0,
}

// Each step has to have been ticked with no more confirmations than the script asked for.
pub fn observe(ceremony: Ceremony) {
  rooms = ceremony.log.map(entry => entry.before) + [ceremony.room]
  var notes = Notes(ceremony.plan, rooms[0])
  for at, entry in ceremony.log {
    (before, after) = (rooms[at], rooms[at + 1])
    if next_cue(before)?.step is some(:await_deputy(card)) {
      expect not before.people.any(person => notes.may_take(before, person.name, card))
    }

    notes.expect_offers(before)
    match entry.event.action {
      :report(report) => notes.hear(before, report, after)
      :tick(tick) => {
        notes.expect_right_signers(before, tick, after)
        expect_done(before, tick, after)
        notes.expect_safe(before, tick.step)
        notes.expect_needed(before, tick.step)
        notes.expect_left_alone(before, tick.step)
        if ceremony.room.edition != :first {
          notes.expect_no_stray_key(before, tick.step)
          notes.expect_heard(before, after)
        }

        notes.see(before, tick)
      }
    }

    if notes.is_recess_due or notes.is_ending(after) {
      for id in notes.torn.keys() { notes.doubt_tear(after, id) }
    }

    expect after.people.all(it => it.is_stood_down == notes.stood_down.has(it.name))
  }
}

fn Notes.new(plan: Plan, room: Situation) -> Notes {
  cards = room.ids().filter(id => room.item(id).is_card)[..plan.custodians.size]
  equipment = room.ids().filter(id => plan.equipment.any(it => it.name == room.item(id).name))
  var custodians = Map<ItemId, Name>()
  for index, card in cards { custodians[card] = plan.custodians[index] }
  Notes { plan, in_use: equipment + cards, custodians }
}

fn Notes.machine(self) -> ItemId { @in_use[0] }

fn Notes.hear(edit self, before: Situation, report: Report, after: Situation) {
  @unannounced += 1
  if report == :recess {
    (@trusted, @watched, @is_recess_due) = (Set<ItemId>(), Set<ItemId>(), true)
  }

  if report is :trouble(id, trouble, _) { @hear_of(before, id, trouble) }
  if report == :call_off { @is_end_due = true }
  for id in before.ids() {
    var place = copy before.item(id).place
    if report is :trouble(found, :found, _) and found == id { place = :table }
    if report is :left(name, took_cards) and place == :held_by(name) and not @lost.has(id) {
      if took_cards { _ = @watched.swap_remove(id) }
      if not took_cards {
        place = :table
        _ = @trusted.swap_remove(id)
      } else if @torn.has(id) {
        @doubt_tear(before, id)
      } else if not @is_wiped or not before.is_sealed(id) {
        @doubt(before, id)
        if @failed.has(id) { @blame(before, id) }
      }
    }

    expect after.item(id).place == place and after.item(id).seal == before.item(id).seal
  }
}

fn Notes.hear_of(edit self, room: Situation, id: ItemId, trouble: Trouble) {
  match trouble {
    :torn => {
      _ = @torn.add(id)
      _ = @trusted.swap_remove(id)
    }
    :damaged => @doubt(room, id)
    :failed => {
      _ = @doubted.add(id)
      _ = @failed.add(id)
    }
    :missing => {
      @doubt(room, id)
      @blame(room, id)
      _ = @lost.add(id)
    }
    :found => _ = @lost.swap_remove(id)
  }
}

// The chair is offered just the reports that the README's table gives. An older record may also
// have a tear in a bag that was left alone for a recess.
fn Notes.expect_offers(self, room: Situation) {
  for id, item in room.ledger.items {
    is_here = not @is_aside(room, id)
    is_good = is_here and not @doubted.has(id)
    is_slotted = item.place is :inside(_) or room.ledger.items.any(it => it.place == :inside(id))
    for trouble in Trouble.all {
      applies = match trouble {
        :torn => is_good and item.seal is not none and @watched.has(id) and not @torn.has(id)
        :damaged => is_good and item.seal is not none
        :failed => is_good and item.seal is none
        :missing => is_here and not is_slotted
        :found => @lost.has(id)
      }

      expect may_be_on_record(room, id, trouble) == (applies and room.edition != :first)
      is_unseen = trouble == :torn and @left_alone.has(id)
      expect is_offered(room, id, trouble) == (applies and room.edition != :first and not is_unseen)
    }
  }
}

fn Notes.is_aside(self, room: Situation, id: ItemId) -> Bool {
  room.item(id).place == :evidence_box or room.is_outside(id) or @lost.has(id)
}

// What's in doubt is only taken out, bagged and set aside, and what's lost isn't even that.
fn Notes.expect_left_alone(self, room: Situation, step: Step) {
  if step.subject() is some(id) and @doubted.has(id) {
    expect not @lost.has(id) and step is :withdraw(_) | :seal(_) | :quarantine(_)
  }

  if step is :make_key | :write_share(_) | :wipe { expect not @in_use.any(id => @doubted.has(id)) }

  if step is :hand_over(_) | :adjourn | :resume | :call_off(_) | :close { expect @torn.is_empty() }
}

// After the wipe, the equipment is only needed again if the key is in doubt.
fn Notes.is_needed(self, room: Situation, id: ItemId) -> Bool {
  @in_use.has(id)
    and (room.item(id).is_card or not @is_wiped or @doubted.any(it => @in_key.has(it)))
}

fn Notes.doubt(edit self, room: Situation, id: ItemId) {
  if @doubted.has(id) { return }
  _ = @doubted.add(id)
  _ = @torn.swap_remove(id)
  @blame(room, id)
}

fn Notes.doubt_tear(edit self, room: Situation, id: ItemId) {
  @doubt(room, id)
  @unannounced += 1
}

fn Notes.blame(edit self, room: Situation, id: ItemId) {
  if room.holder_of(id) is some(holder) { _ = @stood_down.add(holder) }
}

fn Notes.see(edit self, before: Situation, tick: Tick) {
  match tick.step {
    :announce(_) => @unannounced -= 1
    :check_seal(id) if tick.number?.identity == before.item(id).seal?.identity => {
      _ = @trusted.add(id)
      _ = @watched.add(id)
      _ = @left_alone.swap_remove(id)
      @listeners[id] = tick.signers
    }
    :check_seal(id) => {
      @doubt(before, id)
      @unannounced += 1
    }
    :unseal(id) => _ = @torn.swap_remove(id)
    :seal(id) => {
      _ = @trusted.swap_remove(id)
      _ = @watched.add(id)
      _ = @left_alone.swap_remove(id)
    }
    :surrender(id) => _ = @trusted.swap_remove(id)
    :make_key => {
      @in_key = Set.of(@in_use.filter(id => not before.item(id).is_card))
      _ = @loaded.add(@machine())
    }
    :write_share(card) => _ = @in_key.add(card)
    :wipe => {
      @is_wiped = true
      @in_key = Set.of(@in_key.keys().filter(id => before.item(id).is_card))
      _ = @loaded.swap_remove(@machine())
    }
    :erase(id) => _ = @loaded.swap_remove(id)
    :void_key => {
      (@in_key, @is_wiped) = (Set<ItemId>(), false)
      for id in before.ids().filter(it => before.is_outside(it)) { _ = @doubted.add(id) }
    }
    :bring_spare(struck, spare) => {
      @in_use = @in_use.map(id => if id == struck { spare } else { id })
      if @custodians.swap_remove(struck) is some(custodian) { @custodians[spare] = custodian }
    }
    :appoint(card, successor) => {
      @custodians[card] = successor
      @listeners[card] = []
    }
    :adjourn => (@trusted, @left_alone, @is_recess_due) = (Set<ItemId>(), @watched, false)
    else => {}
  }
}

// The step's object ends up as its words say.
fn expect_done(before: Situation, tick: Tick, after: Situation) {
  id = tick.step.subject() else return
  (was, now) = (before.item(id), after.item(id))
  expect match tick.step {
    :check_seal(_) => now.place == if was.place == :safe { Place.table } else { was.place }
    :unseal(_) => if was.is_card { now.place is :held_by(_) } else { now.place == :table }
    :write_share(_) => now.place == :inside(before.machine())
    :withdraw(_) => was.place is :inside(_) and now.place is :table | :held_by(_)
    :stow(_) => now.place == :safe
    :quarantine(_) => now.place == :evidence_box
    :surrender(_) => now.place == :table
    :hand_over(_) => was.place == :table and now.place is :held_by(_)
    else => now.place == was.place
  }

  expect now.seal == match tick.step {
    :seal(_) => tick.number
    :unseal(_) => none
    else => was.seal
  }
}

fn Notes.expect_right_signers(self, before: Situation, tick: Tick, after: Situation) {
  witnesses = before.people.filter(it => it.role == :witness and it.is_present).map(it => it.name)
  expect tick.signers.count(name => witnesses.has(name)) == @plan.witnesses_needed
  asked = tick.signers.first_where(name => not witnesses.has(name))
  expect asked == @who_confirms(before, tick.step, after)

  // Only the object that the step names is touched, and a card only goes to its own custodian.
  for id in before.ids().filter(it => before.item(it) != after.item(it)) {
    expect tick.step.subject() == id
    if after.holder_of(id) is some(taker) and before.holder_of(id) != taker {
      expect @custodians.get(id) == taker and @may_take(before, taker, id)
    }
  }
}

// That's whoever has the card, gets it or is sworn in for it. A bag that nobody holds is read or
// sealed before the person who's to have it.
fn Notes.who_confirms(self, before: Situation, step: Step, after: Situation) -> Name? {
  if step is :appoint(_, successor) { return successor }
  id = try step.subject()
  if (before.holder_of(id) else after.holder_of(id)) is some(holder) { return holder }
  custodian = try @custodians.get(id)
  is_due = step is :check_seal(_) or (step is :seal(_) and @may_take(before, custodian, id))
  if is_due { custodian } else { none }
}

fn Notes.may_take(self, room: Situation, name: Name, card: ItemId) -> Bool {
  is_here = room.people.any(it => it.name == name and it.is_present and it.role != :witness)
  others = room.ids()
    .count(id => id != card and (room.item(id).handlers.has(name) or @custodians.get(id) == name))
  is_here
    and not @stood_down.has(name)
    and (room.item(card).handlers.has(name) or others + 1 < @plan.threshold)
}

fn Notes.expect_safe(self, room: Situation, step: Step) {
  if step is not :announce(_) | :open { expect @unannounced == 0 }
  if step is :unseal(id) | :hand_over(id) { expect @trusted.has(id) and not @doubted.has(id) }
  if step is :make_key | :write_share(_) | :wipe {
    expect @in_use.all(id => room.item(id).is_card or not room.is_sealed(id))
  }

  if step is :wipe | :close {
    for card, custodian in @custodians {
      expect @in_key.has(card) and room.holder_of(card) == custodian and room.is_sealed(card)
      expect @trusted.has(card) or (step == :close and room.is_outside(card))
    }
  }

  // At most one card lies open.
  expect room.exposed().count(id => room.item(id).is_card and not @doubted.has(id)) <= 1

  // A call-off opens one bag, to erase its key, once all that's in doubt is out of the way.
  if step is :unseal(id) and room.edition != :first and @is_ending(room) {
    expect id == @machine() and @loaded.has(id) and room.exposed().is_empty()
    expect @doubted.all(it => @is_aside(room, it))
    return
  }

  // No other is opened, and the planned script doesn't go on, while anything is amiss.
  if step is :unseal(_) | :resume or (next_cue(room)?.part != :detour and step != :open) {
    expect not @is_recess_due and not @is_end_due
    for id in @doubted {
      expect not @is_needed(room, id) and not @in_key.has(id) and @is_aside(room, id)
    }

    for card, custodian in @custodians {
      expect room.is_outside(card) or @may_take(room, custodian, card)
    }
  }
}

// A key is only ever left on a machine that's in doubt, and so can't be opened.
fn Notes.expect_no_stray_key(self, room: Situation, step: Step) {
  match step {
    :make_key => expect not @loaded.has(@machine())
    :seal(id) if @is_ending(room) => expect not @loaded.has(id) or @doubted.has(id)
    :stow(id) => expect not @loaded.has(id)
    :close | :call_off(_) => for id in @loaded {
      expect @doubted.has(id) and (room.item(id).place == :evidence_box or @lost.has(id))
    }
    else => {}
  }
}

// Whatever step puts a bag in someone's hands, they confirmed its reading.
fn Notes.expect_heard(self, before: Situation, after: Situation) {
  for id in before.ids().filter(it => before.is_sealed(it)) {
    if after.holder_of(id) is some(taker) and before.holder_of(id) != taker {
      expect @trusted.has(id) and @listeners[id].has(taker)
    }
  }
}

// A script that gave up, or waited, at every mishap would be safe too.
fn Notes.expect_needed(self, room: Situation, step: Step) {
  match step {
    :quarantine(id) => expect @doubted.has(id) and room.is_sealed(id)
    :void_key => expect @doubted.any(id => @in_key.has(id)) and not @is_ending(room)
    :erase(id) => {
      expect room.edition != :first and @loaded.has(id) and not @doubted.has(id)
      expect not room.is_sealed(id) and not room.exposed().any(it => room.item(it).is_card)
      is_unpacked = @in_use.all(it => room.item(it).is_card or not room.is_sealed(it))
      expect @is_ending(room) or (@in_key.is_empty() and is_unpacked)
    }
    :adjourn => expect @is_recess_due
    :bring_spare(struck, spare) => {
      expect @doubted.has(struck) and @is_needed(room, struck) and @can_replace(room, struck, spare)
      expect not @is_ending(room)
    }
    :call_off(none) => expect @is_end_due
    :call_off(some(lacking)) if @has_too_few_cards(room) and @cards_wanted(room).has(lacking) => {}
    :call_off(some(lacking)) => {
      expect @doubted.has(lacking) and @is_needed(room, lacking)
      expect not room.ids().any(spare => @can_replace(room, lacking, spare))
    }
    :appoint(card, successor) => {
      expect not @may_take(room, @custodians[card], card)
      able = room.people.map(it => it.name).filter(name => @may_take(room, name, card))
      at = able.find(successor) else panic("{successor} may not take the card")
      expect able[..at].all(it => @has_better_right(room, card, successor, it))
      expect not able.any(it => @has_better_right(room, card, it, successor))
    }
    else => {}
  }
}

// If neither has, the card goes to the one who's listed first.
fn Notes.has_better_right(self, room: Situation, card: ItemId, name: Name, rival: Name) -> Bool {
  seats = @custodians.values().count(it => it == name)
  rival_seats = @custodians.values().count(it => it == rival)
  if seats > 0 or rival_seats > 0 or room.edition == :first { return seats < rival_seats }
  others_held(room, card, name) < others_held(room, card, rival)
}

fn others_held(room: Situation, card: ItemId, name: Name) -> Int {
  room.ids().count(id => id != card and room.item(id).handlers.has(name))
}

fn Notes.is_ending(self, room: Situation) -> Bool {
  wanting = @in_use.filter(id => @doubted.has(id) and @is_needed(room, id))
  @is_end_due
    or wanting.any(id => not room.ids().any(spare => @can_replace(room, id, spare)))
    or @has_too_few_cards(room)
}

// The cards in use that are in doubt, or that have gone home with a share of a key that is.
fn Notes.cards_wanted(self, room: Situation) -> List<ItemId> {
  is_key_doubted = @doubted.any(id => @in_key.has(id))
  @custodians.keys()
    .filter(card => @doubted.has(card) or (is_key_doubted and room.is_outside(card)))
}

// The first two editions didn't count them.
fn Notes.has_too_few_cards(self, room: Situation) -> Bool {
  wanted = @cards_wanted(room)
  card = wanted.first() else return false
  room.edition is not :first | :second
    and room.ids().count(spare => @can_replace(room, card, spare)) < wanted.size
}

fn Notes.can_replace(self, room: Situation, struck: ItemId, spare: ItemId) -> Bool {
  (lost, found) = (room.item(struck), room.item(spare))
  is_alike = if lost.is_card { found.is_card } else { found.name == "{lost.name} (spare)" }
  is_alike and found.place == :safe and not @in_use.has(spare) and not @doubted.has(spare)
}
