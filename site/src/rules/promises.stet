// What the people at a ceremony can count on, in words that don't lean on the code that sees to it.
// The claims in ceremony.stet say that these hold.
import ./ceremony { Entry }
import ./incidents { Report }
import ./ledger { Item, ItemId, Name }
import ./people { Person }
import ./seals { Seal, is_same_seal }
import ./situation { Situation }
import ./steps { Step }

// Everyone has a name of their own, so nobody is counted as two witnesses, and nobody who keeps or
// holds a card is a witness or the chair.
pub spec fn has_roles_apart(room: Situation) -> Bool {
  have_own_names(room.people, room.chair)
    and (every seat in room.seats { can_be_custodian(room, seat.custodian) })
    and every item in room.ledger.items {
      if item.place is :held_by(name) { can_be_custodian(room, name) }
    }
}

pub spec fn have_own_names(people: [Person], chair: Name) -> Bool {
  every at, person in people {
    person.name != chair and every earlier in 0..at { people[earlier].name != person.name }
  }
}

pub spec fn can_be_custodian(room: Situation, name: Name) -> Bool {
  any person in room.people { person.name == name and person.role != :witness }
}

// Whoever was last reported to have left is out of the room, and nobody's name or role changes.
pub spec fn follows_the_door(before: Situation, report: Report, after: Situation) -> Bool {
  after.people.size == before.people.size + Int(report is :joined(_, _))
    and every at, was in before.people {
      now = after.people[at]
      is_present = report != :left(was.name, true)
        and report != :left(was.name, false)
        and (was.is_present or report == :returned(was.name))
      now.name == was.name and now.role == was.role and now.is_present == is_present
    }
}

pub spec fn has_same_people(before: Situation, after: Situation) -> Bool {
  after.people.size == before.people.size and every at, was in before.people {
    after.people[at] == Person { ..was, is_stood_down: after.people[at].is_stood_down }
  }
}

// No card reaches or leaves anyone's hands, or has its bag read, cut or changed there, without
// their word. Nor is anyone made a custodian without it.
pub spec fn has_consent(before: Situation, step: Step, signers: [Name], after: Situation) -> Bool {
  (were, are) = (before.ledger.items, after.ledger.items)
  if are.size != were.size or after.seats.size != before.seats.size { return false }
  holders_agree = every id, was in were {
    if are[id] != was or step == :check_seal(id) {
      is_signed_for(was, signers) and is_signed_for(are[id], signers)
    }
  }

  holders_agree and every at, seat in after.seats {
    seat.custodian == before.seats[at].custodian or signers.has(seat.custodian)
  }
}

spec fn is_signed_for(item: Item, signers: [Name]) -> Bool {
  if item.place is :held_by(name) { signers.has(name) } else { true }
}

// Nobody confirms a report, so all that it can move is what someone left behind or what has turned
// up, and only to the table.
pub spec fn only_puts_down(before: Situation, report: Report, after: Situation) -> Bool {
  (were, are) = (before.ledger.items, after.ledger.items)
  after.seats == before.seats
    and after.ledger.broken == before.ledger.broken
    and are.size == were.size
    and every id, was in were {
      is_left_behind =
        report is :left(name, false) and was.place == :held_by(name) and not before.missing.has(id)
      are[id]
        == if is_left_behind or is_finding(report, id) {
          Item { ..was, place: :table }
        } else {
          was
        }
    }
}

pub spec fn is_finding(report: Report, id: ItemId) -> Bool {
  report is :trouble(found, :found, _) and found == id
}

// Whatever is reported damaged, failed or missing is struck. Only a report makes something
// missing or found, a torn bag stays so unless it's struck, and a card that may not go home is
// struck.
pub spec fn heeds_report(before: Situation, report: Report, after: Situation) -> Bool {
  is_heeded = match report {
    :trouble(id, :torn, _) => after.torn.has(id) or after.struck.has(id)
    :trouble(id, :damaged | :failed, _) => after.struck.has(id)
    :trouble(id, :missing, _) => after.struck.has(id) and after.missing.has(id)
    :left(name, true) => every id, item in before.ledger.items {
      item.place != :held_by(name) or after.struck.has(id) or may_go_home(before, id)
    }
    else => true
  }

  is_heeded
    and (every id in before.missing { after.missing.has(id) or is_finding(report, id) })
    and (every id in after.missing {
      before.missing.has(id) or (report is :trouble(lost, :missing, _) and lost == id)
    })
    and every id in before.torn { after.torn.has(id) or after.struck.has(id) }
}

pub spec fn may_go_home(room: Situation, card: ItemId) -> Bool {
  room.phase == :packing and is_bagged(room, card) and not room.torn.has(card)
}

// Each item that's been struck is out of use, and set aside.
pub spec fn is_all_clear(room: Situation) -> Bool {
  not room.is_key_spoiled
    and are_struck_set_aside(room)
    and every id in room.struck { not is_needed(room, id) }
}

// Each is in the evidence box, unless it has left the room or is missing.
spec fn are_struck_set_aside(room: Situation) -> Bool {
  every id in room.struck {
    id < room.ledger.items.size
      and (is_gone(room, id) or room.ledger.items[id].place == :evidence_box)
  }
}

// The chair has called the ceremony off, or the spares can't replace all that it needs.
pub spec fn is_given_up(room: Situation) -> Bool {
  room.halt == :for_good
    or (any id in room.struck { is_needed(room, id) and not has_spare(room, id) })
    or has_too_few_spares(room)
}

// The first two editions didn't count them.
pub spec fn has_too_few_spares(room: Situation) -> Bool {
  room.edition is not :first | :second and cards_wanted(room) > spare_cards(room)
}

// The shares whose cards are struck, or will be when the key is voided.
pub spec fn cards_wanted(room: Situation) -> Int {
  room.seats.count(
    seat => room.struck.has(seat.card) or (room.is_key_spoiled and has_left(room, seat.card))
  )
}

pub spec fn spare_cards(room: Situation) -> Int {
  range_list(0, room.ledger.items.size).count(id => is_spare_card(room, id))
}

spec fn has_spare(room: Situation, id: ItemId) -> Bool {
  if id < room.ledger.items.size and not room.ledger.items[id].is_card {
    return room.twins.get(id) is some(twin) and not room.struck.has(twin)
  }

  any spare in 0..room.ledger.items.size { is_spare_card(room, spare) }
}

spec fn is_spare_card(room: Situation, id: Int) -> Bool {
  item = room.ledger.items.get(id) else return false
  item.is_card
    and item.place == :safe
    and not room.struck.has(id)
    and every seat in room.seats { seat.card != id }
}

// It's the machine that's in use, it can be trusted, and it holds a key that's of no more use.
spec fn is_erasable(room: Situation, id: ItemId) -> Bool {
  room.edition != :first
    and room.equipment.first() == id
    and not room.struck.has(id)
    and room.keyed.has(id)
    and (room.phase != :issuing or is_given_up(room))
}

// Whoever holds it is out of the room.
pub spec fn has_left(room: Situation, id: ItemId) -> Bool {
  id < room.ledger.items.size and any person in room.people {
    not person.is_present and room.ledger.items[id].place == :held_by(person.name)
  }
}

pub spec fn is_gone(room: Situation, id: ItemId) -> Bool {
  has_left(room, id) or room.missing.has(id)
}

// After the wipe, the equipment is finished with, unless there has to be another key.
pub spec fn is_needed(room: Situation, id: ItemId) -> Bool {
  (any seat in room.seats { seat.card == id })
    or (room.equipment.has(id) and (room.phase is not :packing | :closed or room.is_key_spoiled))
}

pub spec fn is_in_use(room: Situation, id: ItemId) -> Bool {
  room.equipment.has(id) or any seat in room.seats { seat.card == id }
}

// What has to be so before each of the steps that could do harm.
pub spec fn is_safe(room: Situation, step: Step) -> Bool {
  match step {
    :unseal(id) if is_given_up(room) =>
      is_secured(room) and are_struck_set_aside(room) and is_erasable(room, id)
    :unseal(id) | :write_share(id) => is_all_clear(room) and is_in_use(room, id)
    :erase(id) => is_erasable(room, id) and not is_bagged(room, id)
    :make_key | :resume => is_all_clear(room)
    :wipe => is_all_clear(room) and are_all_issued(room)
    :close =>
      is_all_clear(room) and are_all_issued(room) and room.phase == :packing and is_packed(room)
    :appoint(_, _) | :hand_over(_) | :adjourn | :call_off(_) => is_secured(room)
    // Voiding a key promises a new one.
    :void_key => not is_given_up(room)
    // Nothing that had a part in the key is replaced until that key has been voided.
    :bring_spare(struck, _) =>
      is_secured(room) and not has_part_in_key(room, struck) and not is_given_up(room)
    else => true
  }
}

// What's struck is only ever taken out of the machine, bagged and set aside.
pub spec fn uses_nothing_struck(room: Situation, step: Step) -> Bool {
  match step {
    :withdraw(_) | :seal(_) | :quarantine(_) => true
    :make_key | :wipe => is_equipment_good(room)
    :write_share(card) => is_equipment_good(room) and not room.struck.has(card)
    else => if step.subject() is some(id) { not room.struck.has(id) } else { true }
  }
}

spec fn is_equipment_good(room: Situation) -> Bool {
  every id in room.equipment { not room.struck.has(id) }
}

// No step is about something that's missing, or about a card that's in such a thing.
pub spec fn handles_nothing_missing(room: Situation, step: Step) -> Bool {
  id = step.subject() else return true
  not room.missing.has(id)
    and every host in room.missing { room.ledger.items.get(id)?.place != :inside(host) }
}

// A bag is only torn while a detour is on its way to change it.
pub spec fn waits_for_tears(room: Situation, step: Step) -> Bool {
  match step {
    :make_key | :write_share(_) | :hand_over(_) | :wipe | :resume | :close => room.torn.is_empty()
    :unseal(id) => room.torn.is_empty() or room.torn.has(id) or is_given_up(room)
    else => true
  }
}

pub spec fn has_no_overdue_tear(room: Situation) -> Bool {
  room.torn.is_empty() or (room.halt != :recess and not is_given_up(room))
}

// Only the wipe counts as one, and only the closing step or the call-off ends the ceremony.
pub spec fn earns_phase(before: Situation, step: Step, after: Situation) -> Bool {
  match after.phase {
    :packing => before.phase == :packing or step == :wipe
    :closed => before.phase == :closed or step == :close
    :called_off => before.phase == :called_off or step is :call_off(_)
    else => true
  }
}

pub spec fn has_one_share_a_card(room: Situation) -> Bool {
  every at, seat in room.seats {
    every earlier in 0..at { room.seats[earlier].card != seat.card }
  }
}

pub spec fn has_part_in_key(room: Situation, id: ItemId) -> Bool {
  room.written.has(id) or (room.phase == :issuing and room.equipment.has(id))
}

// All that's in the room is in a bag.
pub spec fn is_secured(room: Situation) -> Bool {
  every id, item in room.ledger.items { item.seal is not none or is_gone(room, id) }
}

// The equipment that was used is in its bags and off the table, unless it's missing.
spec fn is_packed(room: Situation) -> Bool {
  every id in room.equipment {
    room.missing.has(id) or (is_bagged(room, id) and room.ledger.items[id].place != :table)
  }
}

pub spec fn are_all_issued(room: Situation) -> Bool {
  every seat in room.seats { is_issued(room, seat.card) }
}

pub spec fn is_issued(room: Situation, card: ItemId) -> Bool {
  room.written.has(card) and is_bagged(room, card)
}

pub spec fn is_bagged(room: Situation, id: ItemId) -> Bool {
  id < room.ledger.items.size and room.ledger.items[id].seal is not none
}

// What the log has to show before each step that relies on an earlier one.
pub spec fn is_vouched_for(log: [Entry], room: Situation, step: Step) -> Bool {
  match step {
    :unseal(id) | :hand_over(id) => is_read(log, room, id)
    :write_share(_) => is_key_live(log) and holds_key(log, room.equipment.first())
    :bring_spare(struck, _) =>
      not was_written(log, struck) and not (is_key_live(log) and room.equipment.has(struck))
    :wipe | :close => every seat in room.seats {
      was_written(log, seat.card) and (is_read(log, room, seat.card) or has_left(room, seat.card))
    }
    else => true
  }
}

// No key is made on top of another, and the only machine that's put away with one is a struck one.
pub spec fn leaves_no_key(log: [Entry], room: Situation, step: Step) -> Bool {
  match step {
    :make_key => not holds_key(log, room.equipment.first())
    :stow(id) => not holds_key(log, id)
    :close | :call_off(_) => every id: ItemId { room.struck.has(id) or not holds_key(log, id) }
    else => true
  }
}

// Nothing that's struck has a share of the key that the ceremony closes on, or the whole of it.
pub spec fn closes_on_a_good_key(log: [Entry], room: Situation) -> Bool {
  every id in room.struck { not was_written(log, id) and not holds_latest_key(log, id) }
}

// Whoever comes to hold what was in a bag has confirmed the reading of that bag.
pub spec fn takes_no_bag_unheard(log: [Entry], before: Situation, after: Situation) -> Bool {
  (were, are) = (before.ledger.items, after.ledger.items)
  are.size == were.size and every id, was in were {
    if was.seal is not none and are[id].place != was.place and are[id].place is :held_by(name) {
      was_heard(log, id, was.seal, name)
    }
  }
}

pub spec fn is_read(log: [Entry], room: Situation, id: ItemId) -> Bool {
  is_bagged(room, id) and was_read(log, id, room.ledger.items[id].seal)
}

// This number was read from the item's bag, and no recess has been called or taken since.
pub spec fn was_read(log: [Entry], id: ItemId, seal: Seal?) -> Bool {
  latest = log.last() else return false
  match latest.event.action {
    :tick(tick) if tick.step == :check_seal(id) and is_same_seal(tick.number, seal) => true
    :tick(tick) if tick.step == :adjourn => false
    :report(:recess) => false
    else => was_read(log[..log.size - 1], id, seal)
  }
}

// They confirmed that reading, and nobody has been sworn in for the card since.
pub spec fn was_heard(log: [Entry], id: ItemId, seal: Seal?, name: Name) -> Bool {
  latest = log.last() else return false
  match latest.event.action {
    :tick(tick) if tick.step == :check_seal(id) and is_same_seal(tick.number, seal) =>
      tick.signers.has(name)
    :tick(tick) if tick.step is :appoint(card, _) and card == id => false
    :tick(tick) if tick.step == :adjourn => false
    :report(:recess) => false
    else => was_heard(log[..log.size - 1], id, seal, name)
  }
}

// After each recess that was taken, the item's bag was read right, or it was sealed in a new one.
pub spec fn was_watched(log: [Entry], id: ItemId) -> Bool {
  every at, entry in log {
    if entry.event.action is :tick(tick) and tick.step == :adjourn {
      any later in at + 1..log.size { shows_bag_whole(log[later], id) }
    }
  }
}

// What one more entry does to `was_watched`.
pub proof fn watch_follows(log: [Entry], latest: Entry, id: ItemId) {
  spec is_recess = latest.event.action is :tick(tick) and tick.step == :adjourn
  claim was_watched(log + [latest], id)
    == (shows_bag_whole(latest, id) or (was_watched(log, id) and not is_recess))
}

spec fn shows_bag_whole(entry: Entry, id: ItemId) -> Bool {
  :tick(tick) = entry.event.action else return false
  tick.step == :seal(id)
    or (tick.step == :check_seal(id)
      and is_same_seal(tick.number, entry.before.ledger.items.get(id)?.seal))
}

// A key was made on this machine, which hasn't been wiped or erased since.
pub spec fn holds_key(log: [Entry], id: ItemId?) -> Bool {
  latest = log.last() else return false
  is_machine = latest.before.equipment.first() == id
  match latest.event.action {
    :tick(tick) if tick.step == :make_key and is_machine => true
    :tick(tick) if tick.step == :wipe and is_machine => false
    :tick(tick) if tick.step is :erase(erased) and id == erased => false
    else => holds_key(log[..log.size - 1], id)
  }
}

// The latest key was made on this machine, which hasn't been wiped since.
pub spec fn holds_latest_key(log: [Entry], id: ItemId) -> Bool {
  latest = log.last() else return false
  is_machine = latest.before.equipment.first() == id
  match latest.event.action {
    :tick(tick) if tick.step == :make_key => is_machine
    :tick(tick) if tick.step == :wipe and is_machine => false
    else => holds_latest_key(log[..log.size - 1], id)
  }
}

// A share was written to the card, and no key has been made or voided since.
pub spec fn was_written(log: [Entry], card: ItemId) -> Bool {
  latest = log.last() else return false
  match latest.event.action {
    :tick(tick) if tick.step == :write_share(card) => true
    :tick(tick) if tick.step is :make_key | :void_key => false
    else => was_written(log[..log.size - 1], card)
  }
}

// A key has been made, and hasn't been voided, wiped or given up since.
pub spec fn is_key_live(log: [Entry]) -> Bool {
  latest = log.last() else return false
  match latest.event.action {
    :tick(tick) if tick.step == :make_key => true
    :tick(tick) if tick.step is :void_key | :wipe | :call_off(_) => false
    else => is_key_live(log[..log.size - 1])
  }
}
