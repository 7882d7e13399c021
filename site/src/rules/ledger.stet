// The ledger says where every object is. Only this file can change one, so the claims on `Ledger`
// hold whatever the script asks for.
import ./seals { Seal, is_same_seal }

// People are known by their names, and items by their positions in the ledger.
pub type Name = Text
pub type ItemId = Size

pub type Place = safe | table | evidence_box | held_by(Name) | inside(ItemId)

// A card or a piece of equipment. One that has a `seal` is in the bag of that number, and `place`
// is then where the bag is. `handlers` has everyone who has ever held it, in a bag or not.
pub data Item {
  name: Text,
  is_card: Bool,
  place: Place = :safe,
  seal: Seal?,
  handlers: List<Name> = [],
}

pub type Breach =
  | seal_used(Seal)
  | too_many_cards(Name)
  | already_sealed
  | not_sealed
  | in_use
  | does_not_fit

// How many cards it takes to open the count.
pub type Threshold = Int where it >= 2

pub type Ledger {
  pub readonly threshold: Threshold,
  pub readonly items: List<Item> = [],
  // The bags that have been cut open, which are kept in the evidence box.
  pub readonly broken: List<Seal> = [],
}
  // A bag is in one place: it's never round two items, nor round one after it has been cut open.
  claim every i, a in @items {
    every j, b in @items { i == j or a.seal is none or not is_same_seal(a.seal, b.seal) }
  }
  claim every item in @items {
    if item.seal is some(seal) { not seal.is_among(@broken) }
  }
  // What holds a card is open equipment on the table, so nothing is inside itself, and nobody can
  // come by a card by carrying off what it's in.
  claim every item in @items {
    if item.place is :inside(host) { can_go_inside(item) and can_host(@items, host) }
  }
  // Nobody has held enough cards to act alone, even one after another.
  claim every item in @items {
    if item.place is :held_by(name) { item.handlers.has(name) }
  }
  claim every name: Name { cards_handled(@items, name) < @threshold }

fn can_go_inside(item: Item) -> Bool { item.is_card and item.seal is none }

fn can_host(items: [Item], id: ItemId) -> Bool {
  id < items.size and not items[id].is_card and items[id].seal is none and items[id].place == :table
}

fn cards_handled(items: [Item], name: Str) -> Int {
  items.count(item => item.is_card and item.handlers.has(name))
}

// The harm itself, in words that don't rely on `handlers`.
pub proof fn nobody_can_act_alone(ledger: Ledger, name: Name) {
  claim ledger.items.count(item => item.is_card and item.place == :held_by(name)) < ledger.threshold

  held_cards_were_handled(ledger.items, name)
}

proof fn held_cards_were_handled(items: [Item], name: Name) {
  require every item in items {
    if item.place == :held_by(name) { item.handlers.has(name) }
  }

  claim items.count(item => item.is_card and item.place == :held_by(name))
    <= cards_handled(items, name)

  if items.size > 0 { held_cards_were_handled(items[1..], name) }
}

pub fn Ledger.new(threshold: Threshold) -> Ledger { Ledger { threshold } }

// Whether any bag has had this number, be it whole or cut open, and however it's written.
pub fn Ledger.has_used(self, seal: Seal) -> Bool {
  seal.is_among(@broken) or @items.any(item => is_same_seal(item.seal, seal))
}

fn Ledger.is_hosting(self, id: ItemId) -> Bool { @items.any(item => item.place == :inside(id)) }

// Whether this card would leave someone short of the threshold.
pub spec fn Ledger.may_hold(self, name: Name, id: ItemId) -> Bool {
  id < @items.size
    and (@items[id].handlers.has(name) or cards_handled(@items, name) + 1 < @threshold)
}

// Enters an item that's sealed in the safe.
pub fn Ledger.stock(edit self, name: Str, is_card: Bool, seal: Seal) {
  claim fails == old @has_used(seal)
  claim @broken == old @broken and @threshold == old @threshold
  claim if succeeds { @items == old @items + [Item { name, is_card, seal }] }

  if @has_used(seal) { fail Breach.seal_used(seal) }
  @items.push(Item { name, is_card, seal })
}

// Puts an item in a new bag, where it is.
pub fn Ledger.seal(edit self, id: ItemId, seal: Seal) {
  require id < @items.size
  claim if old @has_used(seal) { fails }
  claim @broken == old @broken and changes_only(old self, self, id)
  claim if fails {
    identical(self, old self)
  } else {
    @items[id] == Item { ..old @items[id], seal }
  }

  if @has_used(seal) { fail Breach.seal_used(seal) }
  if @items[id].seal is not none { fail Breach.already_sealed }
  if @items[id].place is :inside(_) or @is_hosting(id) { fail Breach.in_use }
  @items[id].seal = seal
}

// Cuts an item's bag open, which lists its number as broken for good.
pub fn Ledger.unseal(edit self, id: ItemId) {
  require id < @items.size
  claim changes_only(old self, self, id)
  claim @items[id] == Item { ..old @items[id], seal: none }
  claim match old @items[id].seal {
    some(seal) => succeeds and @broken == old @broken + [seal]
    none => fails and identical(self, old self)
  }

  seal = @items[id].seal else fail Breach.not_sealed
  @items[id].seal = none
  @broken.push(seal)
}

// Moves an item, with its bag if it's in one.
pub fn Ledger.carry(edit self, id: ItemId, to: Place) {
  require id < @items.size
  claim @broken == old @broken and changes_only(old self, self, id)
  claim if fails { identical(self, old self) } else { @items[id].place == to }
  claim @items[id].seal == old @items[id].seal and @items[id].is_card == old @items[id].is_card
  claim every name in old @items[id].handlers { @items[id].handlers.has(name) }
  claim if succeeds and to is not :held_by(_) { @items[id] == Item { ..old @items[id], place: to } }

  if @is_hosting(id) { fail Breach.in_use }
  if to is :inside(host) {
    if not (can_go_inside(@items[id]) and can_host(@items, host)) { fail Breach.does_not_fit }
    if @is_hosting(host) { fail Breach.in_use }
  }

  if to is :held_by(name) and not @items[id].handlers.has(name) {
    if @items[id].is_card and cards_handled(@items, name) + 1 >= @threshold {
      fail Breach.too_many_cards(name)
    }

    @items[id].handlers.push(name)
  }

  @items[id].place = to
}

// At most this one item has changed, and nothing about it has been forgotten.
pub spec fn Ledger.follows(self, before: Ledger, changed: ItemId?) -> Bool {
  @threshold == before.threshold
    and @items.size == before.items.size
    and (every seal in before.broken { @broken.has(seal) })
    and every id, was in before.items {
      now = @items[id]
      if changed == id {
        now.is_card == was.is_card
          and (every name in was.handlers { now.handlers.has(name) })
          and (if was.seal is some(seal) { now.seal == seal or @broken.has(seal) } else { true })
      } else {
        now == was
      }
    }
}

// No object appears or vanishes, and all but one are as they were.
spec fn changes_only(before: Ledger, after: Ledger, id: ItemId) -> Bool {
  after.threshold == before.threshold
    and after.items.size == before.items.size
    and every i, item in before.items { i == id or after.items[i] == item }
}
