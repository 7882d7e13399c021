// The custody history of every card, piece of equipment and bag.
import csv
import fields
import ../rules/ceremony { Ceremony }
import ../rules/ledger { ItemId }
import ../rules/seals { Seal }
import ../rules/stays { Stay, stays_of }
import ./minutes { Minute, minutes }
import ./phrases { the, whereabouts }

// A change in where an object is or in how it's sealed, and the event that made it.
pub data Change {
  key moment: Int,
  step: Int? = none,
  at: Moment? = none,
  place: Text,
  state: Text,
  cause: Text = "Before the ceremony",
  signers: Text = "",
}

pub Change is fields.Fields

pub data History { name: Text, changes: List<Change> }

pub fn item_stays(ceremony: Ceremony, id: ItemId) -> List<Stay> {
  stays_of(ceremony.log.map(entry => copy entry.before.item(id)) + [ceremony.room.item(id)])
}

// The items come first, in the ledger's order, and then the bags.
pub fn histories(ceremony: Ceremony) -> List<History> {
  (events, items) = (minutes(ceremony), ceremony.room.ledger.items)
  var of_items = List<History>(), of_bags = Map<Seal, List<Change>>()
  for id, item in items {
    var changes = List<Change>(), last_seal: Seal? = none
    for stay in item_stays(ceremony, id) {
      place = whereabouts(stay.place, items)
      changes.push(change_at(events, stay.from, place, sealing(stay.seal)))
      if stay.seal is some(seal) {
        of_bags.get_or_insert(seal, [])
          .push(change_at(events, stay.from, place, "Holds {the(item)}"))
      } else if last_seal is some(seal) {
        of_bags.get_or_insert(seal, [])
          .push(change_at(events, stay.from, "In the evidence box", "Cut open"))
      }

      last_seal = stay.seal
    }

    of_items.push(History { name: item.name, changes })
  }

  of_items + of_bags
    .map((seal, changes) => History { name: "Bag {seal}", changes })
    .sorted_by(it => it.name)
}

pub fn sealing(seal: Seal?) -> Text { "In bag {seal else return "Exposed"}" }

fn change_at(events: [Minute], moment: Int, place: Str, state: Str) -> Change {
  if moment == 0 { return Change { moment, place, state } }
  event = events[moment - 1]
  Change {
    moment,
    place,
    state,
    step: event.number,
    at: event.at,
    cause: event.title,
    signers: event.signers.join(", "),
  }
}

pub fn as_csv(all: [History]) -> Text {
  var out = csv.Writer.for_people(',')
  out.write_row(["Object", "Step", "Time", "Where", "State", "What happened", "Confirmed by"])
  for history in all {
    for change in history.changes {
      step = change.step.map(number => "{number}") else ""
      time = change.at.map(at => "{at}") else ""
      out.write_row([
        history.name,
        step,
        time,
        change.place,
        change.state,
        change.cause,
        change.signers,
      ])
    }
  }

  out.take_text()
}
