// Small pieces of English that the script and the records share.
import ../rules/incidents { Cause }
import ../rules/ledger { Item, ItemId, Place }
import ../rules/people { Person }
import ../rules/situation { Situation }

// As in "Ann, Bo and Cy".
pub fn listed(names: [Text]) -> Text {
  last = names.last() else return "nobody"
  if names.size == 1 { last } else { "{names[..names.size - 1].join(", ")} and {last}" }
}

// An item's name inside a sentence, as in "Card 2" or "the Key machine".
pub fn the(item: Item) -> Text {
  if item.is_card { item.name } else { "the {item.name}" }
}

pub fn the_at_start(item: Item) -> Text {
  if item.is_card { item.name } else { "The {item.name}" }
}

pub fn whereabouts(place: Place, items: [Item]) -> Text {
  match place {
    :safe => "In the safe"
    :table => "On the table"
    :evidence_box => "In the evidence box"
    :held_by(name) => "With {name}"
    :inside(host) => "In {the(items[host])}"
  }
}

// The same inside a sentence, as in "on the table".
pub fn where_it_is(room: Situation, id: ItemId) -> Text {
  place = whereabouts(room.item(id).place, room.ledger.items)
  place[..1].lower_ascii() + place[1..]
}

pub fn place_of(room: Situation, id: ItemId) -> Text {
  if room.missing.has(id) { return "Missing, last {where_it_is(room, id)}" }
  place = whereabouts(room.item(id).place, room.ledger.items)
  if room.is_outside(id) { "{place}, out of the room" } else { place }
}

// Whether it's too much to say that everything is under seal.
pub fn must_qualify_sealed(room: Situation) -> Bool {
  room.edition.has(:under_seal_omits_struck)
    and room.ids().any(id => room.struck.has(id) or room.is_outside(id))
}

pub table reason_for(cause: Cause) -> Str {
  :wrong_seal  => "Its seal was wrong"
  :carried_off => "It was taken out of the room"
  :gone_home   => "It had gone home when its key was voided"
  :torn        => "Its bag tore, and counted as found damaged"
  :damaged     => "Its bag was found damaged"
  :failed      => "It didn't work"
  :missing     => "It went missing"
}

// The part that someone has now, which may not be the one that they came for.
pub fn standing(room: Situation, person: Person) -> Text {
  if person.is_stood_down { return "Stood down" }
  match (person.role, room.has_seat(person.name)) {
    (:deputy, true) => "Acting custodian"
    (:custodian, false) => "Former custodian"
    else => person.role.label
  }
}

expect listed([]) == "nobody" and listed(["Ann"]) == "Ann"
expect listed(["Ann", "Bo", "Cy"]) == "Ann, Bo and Cy"
