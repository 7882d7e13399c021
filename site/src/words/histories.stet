// The custody history of every card, piece of equipment and bag.
import csv
import fields
import ../rules/ceremony { Ceremony }
import ../rules/ledger { ItemId }
import ../rules/seals { Seal }
import ../rules/situation { Situation }
import ../rules/stays { Snapshot, Stay, stays_of }
import ./minutes { Minute, minutes }
import ./phrases { place_of, the }

// A change in where an object is or in how it's sealed, and the event that made it.
pub data Change {
  key moment: Int,
  step: Int? = none,
  at: Moment? = none,
  place: Text,
  state: Text,
  cause: Text = "Before the ceremony",
  signers: Text = "",
}

pub Change is fields.Fields

pub data History { name: Text, changes: List<Change> }

pub fn item_stays(ceremony: Ceremony, id: ItemId) -> List<Stay> {
  stays_of(ceremony.log.map(entry => snapshot(entry.before, id)) + [snapshot(ceremony.room, id)])
}

fn snapshot(room: Situation, id: ItemId) -> Snapshot {
  Snapshot { place: room.item(id).place, seal: room.item(id).seal, mark: room.mark(id) }
}

// The items come first, in the ledger's order, and then the bags.
pub fn histories(ceremony: Ceremony) -> List<History> {
  events = minutes(ceremony)
  doubts = wrong_seal_rows(ceremony, events)
  var of_items = List<History>(), of_bags = List<History>()
  for id, item in ceremony.room.ledger.items {
    stays = item_stays(ceremony, id)
    doubt = copy doubts.get(id)
    moments = Set.of(stays.map(stay => Int(stay.from)) + turning_points(ceremony, id))
    states = moments.keys().sorted().map(moment => state_at(ceremony, id, moment))
    changes = states.map(it => change_at(events, it.moment, it.place, it.condition()))
    of_items.push(History { name: item.name, changes: merged(changes, doubt) })

    for seal in Set.of(stays.filter_map(stay => stay.seal)) {
      in_bag = stays.filter(stay => stay.seal == seal)
      moves = states
        .filter(it => it.seal == seal)
        .map(it => change_at(events, it.moment, it.place, it.flagged("Holds {the(item)}")))

      // A bag that's in doubt is never opened, so it can only be the item's last.
      fate = if item.seal == seal {
        copy doubt
      } else {
        change_at(events, in_bag[in_bag.size - 1].until, "In the evidence box", "Cut open")
      }

      of_bags.push(History { name: "Bag {seal}", changes: merged(moves, fate) })
    }
  }

  of_items + of_bags.sorted_by(history => history.name)
}

// An item at one moment.
data State { moment: Int, place: Text, seal: Seal?, is_struck: Bool, trouble: Text? }

fn state_at(ceremony: Ceremony, id: ItemId, moment: Int) -> State {
  room = room_at(ceremony, moment)
  State {
    moment,
    place: place_of(room, id),
    seal: room.item(id).seal,
    is_struck: room.struck.has(id),
    trouble: trouble_with(room, id),
  }
}

// A wrong seal has a row of its own, and a card that was carried off has its place.
fn trouble_with(room: Situation, id: ItemId) -> Text? {
  if room.missing.has(id) { return "missing" }
  if room.torn.has(id) { return "bag torn in full view" }
  match try room.struck_for.get(id) {
    :torn => "bag torn, and counted as damaged"
    :damaged => "bag found damaged"
    :failed => "doesn't work"
    :missing => "was missing"
    :wrong_seal | :carried_off | :gone_home => none
  }
}

fn State.flagged(self, state: Str) -> Text { "{state} ({@trouble else return state})" }

fn State.condition(self) -> Text {
  @flagged(if @is_struck { "{sealing(@seal)}, struck" } else { sealing(@seal) })
}

fn room_at(ceremony: Ceremony, moment: Int) -> read Situation {
  if moment < ceremony.log.size { ceremony.log[moment].before } else { ceremony.room }
}

// An item can leave the room, come back or be reported torn, which no stay shows.
fn turning_points(ceremony: Ceremony, id: ItemId) -> List<Int> {
  var found = List<Int>()
  for moment in 1..=ceremony.log.size {
    was = room_at(ceremony, moment - 1)
    now = room_at(ceremony, moment)
    if (was.is_outside(id) != now.is_outside(id) and not now.missing.has(id))
        or trouble_with(was, id) != trouble_with(now, id) {
      found.push(moment)
    }
  }

  found
}

// A wrong seal belongs in an object's history, even if nothing moved when it was found. An item has
// one at most, since what's struck is never read again.
fn wrong_seal_rows(ceremony: Ceremony, events: [Minute]) -> Map<ItemId, Change> {
  var rows = Map<ItemId, Change>()
  for index, entry in ceremony.log {
    wrong = entry.wrong_seal() else continue
    place = state_at(ceremony, wrong.id, index + 1).place
    rows[wrong.id] = change_at(events, index + 1, place, "Wrong seal: it read {wrong.reading}")
  }

  rows
}

fn merged(take changes: List<Change>, take extra: Change?) -> List<Change> {
  added = extra else return changes
  changes.retain(change => change.moment != added.moment)
  changes.push(added)
  changes.sorted_by(change => change.moment)
}

pub fn sealing(seal: Seal?) -> Text { "In bag {seal else return "Exposed"}" }

fn change_at(events: [Minute], moment: Int, place: Str, state: Str) -> Change {
  if moment == 0 { return Change { moment, place, state } }
  event = events[moment - 1]
  Change {
    moment,
    place,
    state,
    step: event.number,
    at: event.at,
    cause: event.title,
    signers: event.signers.join(", "),
  }
}

// A rehearsal has the real names and seals, so each of its rows is marked, in case it's copied out.
pub fn as_csv(all: [History], is_rehearsal: Bool) -> Text {
  var out = csv.Writer.for_people(',')
  var titles: List<Text> = [
    "Object", "Step", "Time", "Where", "State", "What happened", "Confirmed by",
  ]
  if is_rehearsal { titles.push("Rehearsal") }
  out.write_row(titles)
  for history in all {
    for change in history.changes {
      step = change.step.map(number => "{number}") else ""
      time = change.at.map(at => "{at}") else ""
      var row: List<Text> = [
        history.name,
        step,
        time,
        change.place,
        change.state,
        change.cause,
        change.signers,
      ]
      if is_rehearsal { row.push("Rehearsal") }
      out.write_row(row)
    }
  }

  out.take_text()
}
