// What the chair reads out in a detour.
import ../rules/incidents { Incident, Report }
import ../rules/ledger { Item, ItemId }
import ../rules/situation { Situation }
import ./lines { Line, bag_of }
import ./phrases { must_qualify_sealed, the }
import ./trouble_lines

const all_but_struck = "Everything in this room that has not been struck"

pub fn describe(room: Situation, report: Report) -> Text {
  match report {
    :left(name, false) => "{name} has left the room"
    :left(name, true) => "{name} has left the room, taking what they held"
    :returned(name) => "{name} has come back"
    :joined(name, role) => "{name} has joined as a {role.name}"
    :recess => "A recess has been called"
    :call_off => "The chair is calling the ceremony off"
    :trouble(id, trouble, _) => trouble_lines.describe(room.item(id), trouble)
  }
}

pub fn announce(room: Situation, incident: Incident) -> Line {
  match incident {
    :wrong_seal(id, on_record, reading) => Line {
      title: "Announce the wrong seal on {the(room.item(id))}",
      speech: "Please stop. The seal on {the(room.item(id))} reads {reading}, and the record says "
        + "{on_record}. That bag will not be opened, and what is in it will not be used.",
      aside: "Let the observers see the bag. Nobody should touch anything else.",
    }
    :left_torn(id) => trouble_lines.left_torn(room.item(id))
    :reported(:trouble(id, trouble, _)) => trouble_lines.announce(room, id, trouble)
    :reported(report) => Line {
      title: "Announce: {describe(room, report)}",
      speech: if room.halt is none {
        "This is for the record. {describe(room, report)}."
      } else {
        "{describe(room, report)}. Please touch nothing until I ask you to."
      },
    }
  }
}

// Someone who took their card home when that was allowed loses it if the key is voided, but isn't
// stood down.
pub fn quarantine(room: Situation, id: ItemId) -> Line {
  item = room.item(id)
  request = match room.holder_of(id) {
    some(name) if room.people.any(it => it.name == name and it.is_stood_down) =>
      "{name}, you now stand down. Please put"
    some(name) if room.struck_for.get(id) == :failed => "{name}, please put"
    some(name) => "{name}, your card belongs to a key that is void. Please put"
    none => "We now put"
  }

  Line {
    title: "Quarantine {the(item)}",
    speech: "{request} the bag with {the(item)} in the evidence box, unopened.",
    aside: "It stays there for whoever looks into this afterward.",
  }
}

pub fn void_key(room: Situation) -> Line {
  reason = if room.struck_for.all((id, cause) => cause == :failed or not room.is_in_key(id)) {
    "Something that had a part in the key has failed"
  } else {
    "Part of the key may have been exposed"
  }

  Line {
    title: "Declare the key void",
    speech: "{reason}, so I declare that key void, with every share of it. We will make a new "
      + "key, and write every card afresh.",
  }
}

pub fn erase(machine: Item) -> Line {
  Line {
    title: "Erase the void key from {the(machine)}",
    speech: "The key on {the(machine)} is void, and must never be used. I am erasing it now, so "
      + "that nothing is stored on the machine.",
    aside: "Turn the screen to the witnesses. This isn't the closing wipe, so no card may go home.",
  }
}

pub fn bring_spare(struck: Item, spare: Item) -> Line {
  Line {
    title: "Replace {the(struck)} with {the(spare)}",
    speech: "I strike {the(struck)} from this ceremony. In its place we will use {the(spare)}, "
      + "which is sealed in the safe.",
  }
}

pub fn surrender(card: Item, holder: Str) -> Line {
  Line {
    title: "Take {card.name} back from {holder}",
    speech: "{holder}, since you have stood down, please put {card.name} on the table, in its bag.",
  }
}

pub fn appoint(room: Situation, id: ItemId, successor: Str) -> Line {
  card = room.item(id)
  predecessor =
    room.custodian_of(id) else panic("someone is only sworn in for a card that's in use")
  has_another = room.has_seat(successor)
  reason = "No deputy is free. Even with this card, {successor} has too few to act alone. "
  Line {
    title: "Swear in {successor} for {card.name}",
    speech: (if has_another { reason } else { "" })
      + "{successor}, will you take charge of {card.name} in place of "
      + "{predecessor}, keep it sealed, and bring it to the count?",
    aside: "Wait for a clear “I will”.",
  }
}

// A torn bag isn't changed until someone has been sworn in for it.
pub fn await_deputy(room: Situation, id: ItemId) -> Line {
  card = room.item(id)
  is_torn = room.torn.has(id) and room.edition.has(:torn_bag_called_torn)
  stays = if is_torn { "in its torn bag, where everyone can see it," } else { "sealed where it is" }
  Line {
    title: "Find a deputy for {card.name}",
    speech: "No deputy is free to take {card.name}, and no custodian may take it, since nobody may "
      + "handle enough cards to act alone. It stays {stays} until someone comes.",
  }
}

pub fn hand_over(card: Item, keeper: Str) -> Line {
  Line {
    title: "Hand {card.name} to {keeper}",
    speech: "{keeper}, please take {bag_of(card)} from the table. {card.name} is now in your keeping.",
  }
}

pub fn adjourn(room: Situation) -> Line {
  secured = if must_qualify_sealed(room) {
    all_but_struck
  } else if room.missing.is_empty() {
    "Everything"
  } else {
    // Only the second edition gets here. Nothing goes missing before `damage_and_loss`, and since
    // what's missing is struck, `under_seal_omits_struck` takes the first branch.
    "Everything that is not missing"
  }

  Line {
    title: "Take the recess",
    speech: "{secured} is under seal, and we are in recess. No bag is to leave this room.",
    aside: "Tick this step when everyone is back.",
  }
}

pub fn resume() -> Line {
  Line {
    title: "Return to the script",
    speech: "That ends the detour, and all of it is on the record. We now return to the script.",
  }
}

pub fn call_off(room: Situation, lacking: ItemId?) -> Line {
  reason = match lacking {
    none => ""
    some(id) if room.spare_for(id) is none => "There is no spare left for {the(room.item(id))}. "
    else => "There are too few spares for all that must be replaced. "
  }

  secured = if must_qualify_sealed(room) { all_but_struck } else { "Everything in this room" }
  Line {
    title: "Call the ceremony off",
    speech: "{reason}{secured} is under seal. Any key that was made today is void, and must not be "
      + "used. This ceremony is called off.",
    aside: "Lock the safe.",
  }
}
