// What the proofs know about the room between events, and about each step as it's asked for. None
// of this runs. `next_cue` only asks for a step that's due, `perform` can take any step that's due,
// and both a step and a report leave the room sound.
import ./ledger { ItemId }
import ./promises {
  are_all_issued, can_be_custodian, has_left, has_one_share_a_card, has_part_in_key,
  has_roles_apart, is_all_clear, is_bagged, is_given_up, is_issued, is_safe, is_in_use,
  handles_nothing_missing, uses_nothing_struck, waits_for_tears,
}
import ./seals { Seal }
import ./situation { Situation }
import ./steps { Step, has_good_reading }

pub spec fn is_sound(room: Situation) -> Bool {
  is_stocked(room)
    and is_tidy(room)
    and is_in_turn(room)
    and has_roles_apart(room)
    and has_one_share_a_card(room)
    and is_wary(room)
    and is_key_in_place(room)
    and are_losses_known(room)
    and are_tears_watched(room)
    and are_spares_untouched(room)
}

// There's a machine, and each list names the kind of item that it should.
spec fn is_stocked(room: Situation) -> Bool {
  room.equipment.size > 0
    and (every id in room.equipment { is_equipment(room, id) })
    and (every _, spare in room.twins { is_equipment(room, spare) })
    and (every seat in room.seats { is_card(room, seat.card) })
    and (every id in room.struck { id < room.ledger.items.size })
}

// Nobody holds equipment, and it's only ever open on the table.
spec fn is_tidy(room: Situation) -> Bool {
  every item in room.ledger.items {
    if not item.is_card {
      item.place is not :held_by(_) and (item.seal is not none or item.place == :table)
    }
  }
}

// The cards are written one at a time, and all are written by the wipe. After that, one is only
// out of its bag in a detour, and is struck if it leaves the room like that.
spec fn is_in_turn(room: Situation) -> Bool {
  is_slot_right = every id, item in room.ledger.items {
    if item.place is :inside(_) { room.written.has(id) and has_turn(room, id) }
  }

  is_slot_right
    and (not is_before_key(room) or room.written.is_empty())
    and (room.phase != :packing or every seat in room.seats { is_kept(room, seat.card) })
}

spec fn is_kept(room: Situation, card: ItemId) -> Bool {
  room.written.has(card)
    and (is_bagged(room, card)
      or (is_halted(room) and (room.struck.has(card) or not has_left(room, card))))
}

// What's missing is struck, and is neither in the machine nor has a card in it.
spec fn are_losses_known(room: Situation) -> Bool {
  (every id in room.missing { room.struck.has(id) }) and every id, item in room.ledger.items {
    if item.place is :inside(host) { not room.missing.has(id) and not room.missing.has(host) }
  }
}

spec fn are_tears_watched(room: Situation) -> Bool {
  every id in room.torn {
    is_halted(room)
      and is_in_use(room, id)
      and is_bagged(room, id)
      and not room.struck.has(id)
      and not has_left(room, id)
  }
}

// A spare isn't read or opened until it's brought in.
spec fn are_spares_untouched(room: Situation) -> Bool {
  every id, item in room.ledger.items {
    if item.seal is none or room.watch.has(id) { is_in_use(room, id) or room.struck.has(id) }
  }
}

// Whatever is struck halts the script, and spoils the key if it had a part in that.
spec fn is_wary(room: Situation) -> Bool {
  (is_halted(room) or is_all_clear(room))
    and (room.is_key_spoiled or every id in room.struck { not has_part_in_key(room, id) })
}

// A good key is on the machine that's in use, and any other is on one that's struck.
spec fn is_key_in_place(room: Situation) -> Bool {
  machine = room.equipment.first() else return false
  (room.phase != :issuing or room.is_key_spoiled or room.keyed.has(machine))
    and (room.edition == :first or every id in room.keyed {
      room.struck.has(id) or (id == machine and room.phase != :packing)
    })
}

pub spec fn is_halted(room: Situation) -> Bool { room.halt is some(:mishap | :recess | :for_good) }

pub spec fn is_breaking_off(room: Situation) -> Bool { room.halt is some(:recess | :for_good) }

// Nothing is left for a detour to put right.
pub spec fn is_on_course(room: Situation) -> Bool {
  is_all_clear(room)
    and not is_breaking_off(room)
    and room.torn.is_empty()
    and (room.phase != :packing or are_all_issued(room))
}

pub spec fn may_ask_for(room: Situation, step: Step?) -> Bool {
  if is_sound(room) and step is some(next) { is_due(room, next) } else { true }
}

pub spec fn is_due(room: Situation, step: Step) -> Bool {
  is_safe(room, step)
    and is_possible(room, step)
    and fits_halt(room, step)
    and fits_readings(room, step)
    and fits_keys(room, step)
    and uses_nothing_struck(room, step)
    and handles_nothing_missing(room, step)
    and waits_for_tears(room, step)
}

// Only a detour changes who and what is in use, or touches something that's struck.
spec fn fits_halt(room: Situation, step: Step) -> Bool {
  match step {
    :void_key | :bring_spare(_, _) | :appoint(_, _) | :call_off(_) => is_halted(room)
    else => is_halted(room)
      or if step.subject() is some(id) { not room.struck.has(id) } else { true }
  }
}

// While a recess or the end has been called, the script only relies on a reading to erase a key.
spec fn fits_readings(room: Situation, step: Step) -> Bool {
  match step {
    :unseal(id) if is_given_up(room) => has_good_reading(room, id) and is_bagged(room, id)
    :unseal(id) | :hand_over(id) =>
      not is_breaking_off(room) and has_good_reading(room, id) and is_bagged(room, id)
    :wipe | :close => not is_breaking_off(room)
      and every seat in room.seats { room.checked.has(seat.card) or has_left(room, seat.card) }
    :resume => not is_breaking_off(room)
    else => true
  }
}

// Erasing comes before a new key, the safe and the end.
spec fn fits_keys(room: Situation, step: Step) -> Bool {
  room.edition == :first or match step {
    :make_key | :close | :call_off(_) => every id in room.keyed { room.struck.has(id) }
    :stow(id) => not room.keyed.has(id)
    else => true
  }
}

spec fn is_possible(room: Situation, step: Step) -> Bool {
  match step {
    :open | :call_roll | :make_key => is_slot_empty(room) and is_before_key(room)
    :wipe => is_slot_empty(room) and room.phase == :issuing
    :void_key => is_slot_empty(room) and room.is_key_spoiled
    :close | :call_off(_) => is_slot_empty(room)
    :erase(id) => is_equipment(room, id)
    :check_seal(id) => is_bagged(room, id) and is_in_use(room, id)
    :quarantine(id) => is_bagged(room, id)
    :stow(id) => is_bagged(room, id) and room.ledger.items[id].place == :table
    :unseal(id) =>
      is_bagged(room, id) and is_slot_empty(room) and (room.phase != :packing or room.torn.has(id))
    :write_share(card) =>
      is_card(room, card) and is_bare(room, card) and has_turn(room, card) and is_slot_empty(room)
    :withdraw(card) => is_card(room, card) and is_bare(room, card) and room.phase == :issuing
    :surrender(card) | :hand_over(card) => is_card(room, card)
    :seal(id) => is_bare(room, id)
      and room.ledger.items[id].place is not :inside(_)
      and (is_card(room, id) or is_slot_empty(room))
    :announce(incident) => room.unannounced.first() == incident
    :bring_spare(struck, spare) => is_slot_empty(room)
      and room.phase != :packing
      and room.struck.has(struck)
      and is_bagged(room, spare)
      and (every seat in room.seats { seat.card != spare })
      and is_card(room, struck) == is_card(room, spare)
    :appoint(card, successor) =>
      is_card(room, card) and is_slot_empty(room) and can_be_custodian(room, successor)
    :await_deputy(card) => is_card(room, card)
    :resume => room.phase != :packing or are_all_issued(room)
    :adjourn => true
  }
}

// A step can be taken unless it waits for someone, or lacks a number that it can use.
pub spec fn can_be_taken(room: Situation, step: Step, number: Seal?) -> Bool {
  match step {
    :await_deputy(_) => false
    :check_seal(_) => number is not none
    :seal(_) => number is some(seal) and not room.ledger.has_used(seal)
    else => true
  }
}

spec fn is_before_key(room: Situation) -> Bool {
  room.phase is :not_begun | :roll_call | :unpacking
}

spec fn is_card(room: Situation, id: ItemId) -> Bool {
  id < room.ledger.items.size and room.ledger.items[id].is_card
}

pub spec fn is_equipment(room: Situation, id: ItemId) -> Bool {
  id < room.ledger.items.size and not room.ledger.items[id].is_card
}

spec fn is_bare(room: Situation, id: ItemId) -> Bool {
  id < room.ledger.items.size and room.ledger.items[id].seal is none
}

spec fn has_turn(room: Situation, card: ItemId) -> Bool {
  room.phase == :issuing
    and is_unpacked(room)
    and room.seats.first_where(seat => not is_issued(room, seat.card))?.card == card
}

pub spec fn is_unpacked(room: Situation) -> Bool {
  every id in room.equipment { is_bare(room, id) }
}

spec fn is_slot_empty(room: Situation) -> Bool {
  every item in room.ledger.items { item.place is not :inside(_) }
}

pub spec fn only_strikes(before: Situation, after: Situation) -> Bool {
  identical(after, Situation {
    ..before,
    people: after.people,
    torn: after.torn,
    unannounced: after.unannounced,
    struck: after.struck,
    struck_for: after.struck_for,
    is_key_spoiled: after.is_key_spoiled,
  })
}
