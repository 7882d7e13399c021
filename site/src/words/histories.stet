// The custody history of every card, piece of equipment and bag.
import csv
import fields
import ../rules/ceremony { Ceremony }
import ../rules/ledger { ItemId }
import ../rules/seals { Seal }
import ../rules/stays { Stay, stays_of }
import ./minutes { Minute, minutes }
import ./phrases { the, whereabouts }

// A change in where an object is or in how it's sealed, and the event that made it.
pub data Change {
  key moment: Int,
  step: Int? = none,
  at: Moment? = none,
  place: Text,
  state: Text,
  cause: Text = "Before the ceremony",
  signers: Text = "",
}

pub Change is fields.Fields

pub data History { name: Text, changes: List<Change> }

pub fn item_stays(ceremony: Ceremony, id: ItemId) -> List<Stay> {
  stays_of(ceremony.log.map(entry => copy entry.before.item(id)) + [ceremony.room.item(id)])
}

// The items come first, in the ledger's order, and then the bags.
pub fn histories(ceremony: Ceremony) -> List<History> {
  (events, items) = (minutes(ceremony), ceremony.room.ledger.items)
  var of_items = List<History>(), of_bags = List<History>()
  for id, item in items {
    stays = item_stays(ceremony, id)
    doubt = wrong_reading(ceremony, events, id)
    changes =
      stays.map(it => change_at(events, it.from, whereabouts(it.place, items), sealing(it.seal)))
    of_items.push(History { name: item.name, changes: merged(changes, doubt) })

    for seal in Set.of(stays.filter_map(stay => stay.seal)) {
      in_bag = stays.filter(stay => stay.seal == seal)
      moves = in_bag.map(
        it => change_at(events, it.from, whereabouts(it.place, items), "Holds {the(item)}")
      )

      // A bag that's in doubt is never opened, so it can only be the item's last.
      fate = if item.seal == seal {
        copy doubt
      } else {
        change_at(events, in_bag[in_bag.size - 1].until, "In the evidence box", "Cut open")
      }

      of_bags.push(History { name: "Bag {seal}", changes: merged(moves, fate) })
    }
  }

  of_items + of_bags.sorted_by(history => history.name)
}

// A wrong seal belongs in an object's history, even if nothing moved when it was found.
fn wrong_reading(ceremony: Ceremony, events: [Minute], id: ItemId) -> Change? {
  for index, entry in ceremony.log {
    :tick(tick) = entry.event.action else continue
    reading = tick.number else continue
    if tick.step != :check_seal(id) or entry.before.item(id).seal == reading { continue }
    after = ceremony.log.get(index + 1)?.before else ceremony.room
    place = whereabouts(after.item(id).place, after.ledger.items)
    return change_at(events, index + 1, place, "Wrong seal: it read {reading}")
  }

  none
}

fn merged(take changes: List<Change>, take extra: Change?) -> List<Change> {
  added = extra else return changes
  changes.retain(change => change.moment != added.moment)
  changes.push(added)
  changes.sorted_by(change => change.moment)
}

pub fn sealing(seal: Seal?) -> Text { "In bag {seal else return "Exposed"}" }

fn change_at(events: [Minute], moment: Int, place: Str, state: Str) -> Change {
  if moment == 0 { return Change { moment, place, state } }
  event = events[moment - 1]
  Change {
    moment,
    place,
    state,
    step: event.number,
    at: event.at,
    cause: event.title,
    signers: event.signers.join(", "),
  }
}

pub fn as_csv(all: [History]) -> Text {
  var out = csv.Writer.for_people(',')
  out.write_row(["Object", "Step", "Time", "Where", "State", "What happened", "Confirmed by"])
  for history in all {
    for change in history.changes {
      step = change.step.map(number => "{number}") else ""
      time = change.at.map(at => "{at}") else ""
      out.write_row([
        history.name,
        step,
        time,
        change.place,
        change.state,
        change.cause,
        change.signers,
      ])
    }
  }

  out.take_text()
}
