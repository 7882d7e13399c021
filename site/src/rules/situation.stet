// How things stand in the room. The script keeps no place of its own: it works out each step from
// this, which is what lets it find its way back after any number of mishaps.
import ./ledger { Item, ItemId, Ledger, Name, Threshold }
import ./people { Person }
import ./plan { Plan, card_name }

pub type Phase = not_begun | roll_call | unpacking | issuing | packing | closed

// One share of the key, with the card that's meant for it and the person who's to keep that.
pub data Seat { custodian: Name, card: ItemId }

pub data Situation {
  ledger: Ledger,
  people: List<Person>,
  seats: List<Seat> = [],
  // The equipment that's in use, beginning with the machine that makes the key.
  equipment: List<ItemId> = [],
  phase: Phase = :not_begun,
  // The cards that have a share of the key.
  written: List<ItemId> = [],
  // The items whose present seal has been read out, and was right.
  checked: List<ItemId> = [],
}

pub data UnsoundPlan {}

pub fn Situation.new(plan: Plan) -> Situation {
  if not plan.problems().is_empty() { fail UnsoundPlan {} }
  var room = Situation {
    ledger: Ledger(Threshold.of(plan.threshold) else fail UnsoundPlan {}),
    people: plan.people(),
  }

  room.fill_safe(plan) catch _ { fail UnsoundPlan {} }
  room
}

fn Situation.fill_safe(edit self, plan: Plan) {
  for piece in plan.equipment {
    @equipment.push(@ledger.items.size)
    @ledger.stock(piece.name, false, piece.seal)
    if piece.spare_seal is some(seal) { @ledger.stock(piece.spare_name(), false, seal) }
  }

  for index, seal in plan.card_seals {
    if plan.custodians.get(index) is some(custodian) {
      @seats.push(Seat { custodian, card: @ledger.items.size })
    }

    @ledger.stock(card_name(index), true, seal)
  }
}

pub fn Situation.item(self, id: ItemId) -> read Item { @ledger.items[id] }

pub fn Situation.machine(self) -> ItemId { @equipment[0] }

pub fn Situation.is_sealed(self, id: ItemId) -> Bool { @item(id).seal is not none }

// Who's to keep this card. Equipment has nobody, and nor does a card that's not in use.
pub fn Situation.custodian_of(self, id: ItemId) -> Name? {
  @seats.first_where(seat => seat.card == id)?.custodian
}
