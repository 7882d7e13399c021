// How things stand in the room. The script keeps no place of its own: it works out each step from
// this, which is what lets it find its way back after any number of mishaps.
import ./edition { Edition, latest_edition }
import ./incidents { Cause, Halt, Incident }
import ./ledger { Item, ItemId, Ledger, Name, Place, Threshold }
import ./people { Person }
import ./plan { Plan, card_name, is_same_name }
import ./promises {
  cards_wanted, has_too_few_spares, spare_cards, has_left, have_own_names, is_bagged, is_given_up,
  is_gone,
}
import ./soundness { is_sound }
import ./stays { Mark }
import ./troubles { Watch }

pub type Phase = not_begun | roll_call | unpacking | issuing | packing | closed | called_off

// One share of the key, with the card that's meant for it and the person who's to keep that.
pub data Seat { custodian: Name, card: ItemId }

pub data Situation {
  edition: Edition,
  ledger: Ledger,
  chair: Name,
  people: List<Person>,
  seats: List<Seat> = [],
  // The equipment that's in use, beginning with the machine that makes the key.
  equipment: List<ItemId> = [],
  // The spare for each piece of equipment that has one.
  twins: Map<ItemId, ItemId> = Map(),
  phase: Phase = :not_begun,
  // The cards that have a share of the key.
  written: List<ItemId> = [],
  // The machines that hold a key, be it good or void.
  keyed: List<ItemId> = [],
  // The items whose present seal has been read out, and was right.
  checked: List<ItemId> = [],
  // Who confirmed each card's latest reading as its keeper, unless someone has been sworn in since.
  heard_by: Map<ItemId, Name> = Map(),
  // The items that were sealed or read right since the last recess was called, and haven't left.
  watch: Map<ItemId, Watch> = Map(),
  // The items whose bags tore in full view, and are yet to be changed.
  torn: List<ItemId> = [],
  unannounced: List<Incident> = [],
  halt: Halt? = none,
  // The items that can no longer be trusted.
  struck: List<ItemId> = [],
  // The reason for which each was first struck.
  struck_for: Map<ItemId, Cause> = Map(),
  // The ledger has each of these where it was last seen.
  missing: List<ItemId> = [],
  is_key_spoiled: Bool = false,
  // The bags that the detour has to open before the planned script can go on.
  to_reopen: List<ItemId> = [],
}

pub data UnsoundPlan {}

pub fn Situation.new(plan: Plan, edition: Edition = latest_edition) -> Situation {
  claim if succeeds {
    is_sound(result) and result.seats.size == plan.custodians.size and result.edition == edition
  }

  if not plan.problems().is_empty() { fail UnsoundPlan {} }
  var room = Situation {
    edition,
    ledger: Ledger(Threshold.of(plan.threshold) else fail UnsoundPlan {}),
    chair: plan.chair,
    people: plan.people(),
  }

  room.fill_safe(plan) catch _ { fail UnsoundPlan {} }
  room
}

fn Situation.fill_safe(edit self, plan: Plan) {
  proved require identical(self, Situation {
    edition: @edition,
    ledger: @ledger,
    chair: @chair,
    people: @people,
  })

  proved require @ledger.items.is_empty(), not plan.equipment.is_empty()
  proved require have_own_names(@people, @chair)
  proved require every name in plan.custodians { @people.has(Person { name, role: :custodian }) }
  claim if succeeds { is_sound(self) }
  claim if succeeds {
    @seats.size == min(plan.custodians.size, plan.card_seals.size)
  }

  for piece in plan.equipment {
    id = @ledger.items.size
    @equipment.push(id)
    @ledger.stock(piece.name, false, piece.seal)
    if piece.spare_seal is some(seal) {
      @twins[id] = @ledger.items.size
      @ledger.stock(piece.spare_name(), false, seal)
    }
  }

  for index, seal in plan.card_seals {
    if plan.custodians.get(index) is some(custodian) {
      @seats.push(Seat { custodian, card: @ledger.items.size })
    }

    @ledger.stock(card_name(index), true, seal)
  }
}

pub fn Situation.item(self, id: ItemId) -> read Item { @ledger.items[id] }

pub fn Situation.ids(self) -> List<ItemId> { List.filled_by(@ledger.items.size, id => id) }

pub fn Situation.items_at(self, place: Place) -> List<ItemId> {
  claim every id in result { id < @ledger.items.size and @item(id).place == place }
  claim every id, item in @ledger.items {
    if item.place == place { result.has(id) }
  }

  @ids().filter(id => @item(id).place == place)
}

// What's really there, and not just on the record.
pub fn Situation.found_at(self, place: Place) -> List<ItemId> {
  claim every id in result {
    id < @ledger.items.size and @item(id).place == place and not @missing.has(id)
  }

  claim every id, item in @ledger.items {
    if item.place == place and not @missing.has(id) { result.has(id) }
  }

  @items_at(place).filter(id => not @missing.has(id))
}

pub fn Situation.machine(self) -> ItemId { @equipment[0] }

pub fn Situation.is_sealed(self, id: ItemId) -> Bool { @item(id).seal is not none }

// Who's to keep this card. Equipment has nobody, and nor does a card that's not in use.
pub fn Situation.custodian_of(self, id: ItemId) -> Name? {
  @seats.first_where(seat => seat.card == id)?.custodian
}

pub fn Situation.knows(self, name: Str) -> Bool {
  is_same_name(name, @chair) or @people.any(person => is_same_name(name, person.name))
}

pub fn Situation.has_seat(self, name: Str) -> Bool { @seats.any(seat => seat.custodian == name) }

pub fn Situation.holder_of(self, id: ItemId) -> Name? {
  if @item(id).place is :held_by(name) { name } else { none }
}

pub fn Situation.is_outside(self, id: ItemId) -> Bool {
  claim result == has_left(self, id)

  @people.any(person => not person.is_present and @holder_of(id) == person.name)
}

pub fn Situation.is_at_hand(self, id: ItemId) -> Bool {
  not @is_outside(id) and not @missing.has(id)
}

pub fn Situation.mark(self, id: ItemId) -> Mark {
  if @missing.has(id) { :missing } else if @struck.has(id) { :struck } else { :good }
}

// What's in the room and out of its bag.
pub fn Situation.exposed(self) -> List<ItemId> {
  claim every id in result {
    id < @ledger.items.size and not is_bagged(self, id) and not is_gone(self, id)
  }

  claim every id in 0..@ledger.items.size {
    is_bagged(self, id) or is_gone(self, id) or result.has(id)
  }

  @ids().filter(id => not @is_sealed(id) and @is_at_hand(id))
}

// Whether someone may keep this card. The cards that they're yet to be given count too, so that the
// script never plans a step that the ledger would refuse.
pub fn Situation.can_keep(self, name: Name, card: ItemId) -> Bool {
  claim if result { @ledger.may_hold(name, card) }

  if not @people.any(p => p.name == name and p.is_present and not p.is_stood_down) { return false }
  if @item(card).handlers.has(name) { return true }
  cards =
    @ids().count(id => id == card or @item(id).handlers.has(name) or @custodian_of(id) == name)
  cards < @ledger.threshold
}

// A custodian who has gone with their card leaves nothing to take over.
pub fn Situation.is_vacant(self, seat: Seat) -> Bool {
  not @is_outside(seat.card) and not @can_keep(seat.custodian, seat.card)
}

// Whoever picks it up will have its seal checked afresh.
pub fn Situation.put_down(edit self, card: ItemId) {
  proved require card < @ledger.items.size
  claim never panics

  @ledger.carry(card, :table)
  @checked.retain(other => other != card)
}

pub fn Situation.is_in_key(self, id: ItemId) -> Bool {
  @written.has(id) or (@phase == :issuing and @equipment.has(id))
}

// After the wipe, the equipment is only needed if another key has to be made.
pub fn Situation.to_replace(self) -> List<ItemId> {
  needs_equipment = @phase is not :packing | :closed or @is_key_spoiled
  @struck.filter(id => (needs_equipment and @equipment.has(id)) or @custodian_of(id) is not none)
}

pub fn Situation.spare_for(self, id: ItemId) -> ItemId? {
  if not @item(id).is_card {
    twin = try @twins.get(id)
    return if @struck.has(twin) { none } else { twin }
  }

  @ids().first_where(it => @is_spare_card(it))
}

fn Situation.is_spare_card(self, id: ItemId) -> Bool {
  item = @item(id)
  item.is_card and item.place == :safe and @custodian_of(id) is none and not @struck.has(id)
}

// The ceremony can't go on without something that has no spare, or would be left with none.
pub fn Situation.lacking(self) -> ItemId? {
  @to_replace().first_where(id => @spare_for(id) is none) else @card_left_over()
}

// The first card to go without, once the spares are shared out. Those that have gone home need one
// too if the key is to be voided.
fn Situation.card_left_over(self) -> ItemId? {
  claim (result is not none) == has_too_few_spares(self)

  if not @edition.has(:spares_counted) { return none }
  wanting =
    @seats.filter(seat => @struck.has(seat.card) or (@is_key_spoiled and @is_outside(seat.card)))
  spares = @ids().count(id => @is_spare_card(id))
  prove wanting.size == cards_wanted(self)
  prove spares == spare_cards(self)
  wanting.get(spares)?.card
}

pub fn Situation.is_winding_up(self) -> Bool {
  claim result == is_given_up(self)

  @halt == :for_good or @lacking() is not none
}

// A key is erased once it's void, or the ceremony is being called off. A machine that's struck is
// never opened, so it keeps its key.
pub fn Situation.machine_to_erase(self) -> ItemId? {
  if not @edition.has(:key_erasing) { return none }
  if @phase == :issuing and not @is_winding_up() { return none }
  @keyed.first_where(id => not @struck.has(id))
}

pub fn Situation.is_over(self) -> Bool { @phase is :closed | :called_off }

pub fn Situation.can_recess(self) -> Bool { @halt != :recess and @halt != :for_good }

pub fn Situation.stop(edit self) {
  if @halt is none or @halt == :reopening { @halt = :mishap }
}
