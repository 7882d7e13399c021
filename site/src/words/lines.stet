// What the chair reads out at each step.
import ../rules/ledger { Item, ItemId }
import ../rules/people { Person, Role }
import ../rules/plan { Plan }
import ../rules/situation { Situation }
import ../rules/steps { Step, keeper_for }
import ./detour_lines
import ./phrases { listed, the }

// `speech` is read aloud, and `aside` is for the chair alone.
pub data Line { title: Text, speech: Text, aside: Text = "" }

// `room` is as it stands just before the step.
pub fn line_for(plan: Plan, room: Situation, step: Step) -> Line {
  keeper = keeper_for(room, step)
  machine = room.item(room.machine())
  match step {
    :open => open(plan)
    :call_roll => call_roll(plan, room)
    :check_seal(id) => check_seal(room.item(id))
    :unseal(id) => unseal(room.item(id), keeper)
    :make_key => make_key(plan, machine)
    :write_share(card) => write_share(room.item(card), machine, addressee(keeper))
    :withdraw(card) => withdraw(room.item(card), machine, keeper)
    :seal(id) => seal(room, id)
    :wipe => wipe(room, machine)
    :stow(id) => stow(room.item(id))
    :close => close(room)
    :announce(incident) => detour_lines.announce(room, incident)
    :quarantine(id) => detour_lines.quarantine(room, id)
    :void_key => detour_lines.void_key(room)
    :erase(id) => detour_lines.erase(room.item(id))
    :bring_spare(struck, spare) => detour_lines.bring_spare(room.item(struck), room.item(spare))
    :surrender(card) => detour_lines.surrender(room.item(card), addressee(keeper))
    :appoint(card, successor) => detour_lines.appoint(room, card, successor)
    :await_deputy(card) => detour_lines.await_deputy(room, card)
    :hand_over(card) => detour_lines.hand_over(room.item(card), addressee(keeper))
    :adjourn => detour_lines.adjourn(room)
    :resume => detour_lines.resume()
    :call_off(lacking) => detour_lines.call_off(room, lacking)
  }
}

fn addressee(keeper: Text?) -> Text { keeper else panic("this step is asked of a card's keeper") }

// As in "bag 51403".
pub fn bag_of(item: Item) -> Text {
  seal = item.seal else panic("the script only names the bag of what's in one")
  "bag {seal}"
}

fn open(plan: Plan) -> Line {
  Line {
    title: "Open the ceremony",
    speech: "Welcome to this key ceremony: {plan.title}. I am {plan.chair}, and I will read each "
      + "step before it is done. Today we hand out {plan.custodians.size} cards. It will take "
      + "{plan.threshold} of them, together, to open the count.",
    aside: "Close the doors, and see that every observer has a clear view of the table.",
  }
}

fn present(room: Situation, role: Role) -> Text {
  listed(room.people.filter(it => it.is_present and role_now(room, it) == role).map(it => it.name))
}

// A deputy may have been sworn in before the roll is called.
fn role_now(room: Situation, person: Person) -> Role {
  if person.role == :witness { return :witness }
  if room.has_seat(person.name) { :custodian } else { :deputy }
}

fn call_roll(plan: Plan, room: Situation) -> Line {
  Line {
    title: "Call the roll",
    speech: "Please answer to your name. As custodian: {present(room, :custodian)}. As deputy: "
      + "{present(room, :deputy)}. As witness: {present(room, :witness)}. No step counts until "
      + "it is confirmed by {plan.witnesses_needed.with_noun("witness", "witnesses")}.",
    aside: "Check each person's identification as they answer.",
  }
}

// The number on record is left unsaid, so that it's read from the bag and not repeated from memory.
fn check_seal(item: Item) -> Line {
  showing = match item.place {
    :safe => "We now bring the bag with {the(item)} from the safe to the table."
    :held_by(name) => "{name}, please hold up the bag with {the(item)}."
    else => "The bag with {the(item)} is on the table."
  }

  Line {
    title: "Check the seal on {the(item)}",
    speech: "{showing} Will a witness look it over, and read its seal number aloud?",
    aside: "Type the number as you hear it.",
  }
}

fn unseal(item: Item, keeper: Text?) -> Line {
  opening = match keeper {
    some(name) => "{name}, please cut it open, take out {the(item)} and show it to the room."
    none => "I am cutting it open, and setting {the(item)} on the table."
  }

  Line {
    title: "Unseal {the(item)}",
    speech: "The seal on {bag_of(item)} matches the record. {opening} That number is now retired.",
    aside: "Put the empty bag in the evidence box.",
  }
}

fn make_key(plan: Plan, machine: Item) -> Line {
  Line {
    title: "Make the key",
    speech: "I am starting {the(machine)} with nothing stored on it. It will make a new election "
      + "key, and split it into {plan.custodians.size} shares, one for each card.",
    aside: "Turn the screen to the witnesses. No part of the key is ever typed into this page.",
  }
}

fn write_share(card: Item, machine: Item, keeper: Str) -> Line {
  Line {
    title: "Write a share to {card.name}",
    speech: "{keeper}, please put {card.name} into {the(machine)}, which will write your share to it.",
    aside: "If the card needs a PIN, have everyone look away while it's chosen.",
  }
}

fn withdraw(card: Item, machine: Item, keeper: Text?) -> Line {
  Line {
    title: "Take {card.name} out",
    speech: match keeper {
      some(name) => "{name}, please take {card.name} out of {the(machine)}, and keep it in sight."
      none =>
        "I am ejecting {card.name} from {the(machine)} onto the table. Nobody is to pick it up."
    },
    aside: "Show the witnesses that the slot is empty.",
  }
}

fn seal(room: Situation, id: ItemId) -> Line {
  item = room.item(id)
  sealing = match room.holder_of(id) {
    some(name) => "{name}, please seal {the(item)} in a new bag, and read out its number."
    none =>
      "I am sealing {the(item)} in a new bag, here on the table, and will read out its number."
  }

  Line {
    title: "Seal {the(item)}",
    speech: "{sealing} Will a witness then read it back?",
    aside: "Type the number both times as you hear it.",
  }
}

fn wipe(room: Situation, machine: Item) -> Line {
  left_out = if room.edition.has(:wipe_omits_struck) { room.struck } else { room.missing }
  cards = if left_out.any(id => room.item(id).is_card) { "card that is in use" } else { "card" }
  Line {
    title: "Wipe {the(machine)}",
    speech: "Every {cards} is sealed and accounted for. I am erasing {the(machine)} and switching it "
      + "off. From now on, the key exists only on the cards.",
  }
}

fn stow(item: Item) -> Line {
  Line {
    title: "Put {the(item)} in the safe",
    speech: "We now put {the(item)} in the safe, sealed in {bag_of(item)}.",
  }
}

fn close(room: Situation) -> Line {
  holdings = room.seats.map(seat => {
    card = room.item(seat.card)
    "{seat.custodian} holds {card.name}, in {bag_of(card)}."
  })

  Line {
    title: "Close the ceremony",
    speech: "{holdings.join(" ")} Keep them sealed, and keep them apart, until the count. This "
      + "ceremony is closed.",
    aside: "Lock the safe.",
  }
}
