import ../rules/chance { ceremonies }
import ../rules/edition { Edition }
import ../rules/helpers { at_step, card_1, card_2, go_to, report, report_trouble, tick }
import ./phrases { whereabouts }

// Amara leaves after step 11, with Card 1 written and in her hand.
fn interrupted() -> List<History> {
  var ceremony = at_step(:seal(card_1))
  report(edit ceremony, :left("Amara Okafor", false))
  go_to(edit ceremony, :resume)
  histories(ceremony)
}

fn told(name: Str) -> List<Text> {
  changes =
    interrupted().filter(history => history.name == name).flat_map(history => history.changes)
  changes.map(it => "{it.step else 0}: {it.place}, {it.state}")
}

expect told("Card 1") == [
  "0: In the safe, In bag 51403",
  "8: On the table, In bag 51403",
  "9: With Amara Okafor, Exposed",
  "10: In the Key machine, Exposed",
  "11: With Amara Okafor, Exposed",
  "0: On the table, Exposed",
  "13: On the table, In bag 70001",
  "18: With Elif Demir, In bag 70001",
]

expect told("Bag 51403") == [
  "0: In the safe, Holds Card 1",
  "8: On the table, Holds Card 1",
  "9: In the evidence box, Cut open",
]

expect told("Bag 70001") == ["13: On the table, Holds Card 1", "18: With Elif Demir, Holds Card 1"]
expect told("Card 6") == ["0: In the safe, In bag 51995"]

// There are ten items, the ten bags that they came in, and three new bags.
expect interrupted().size == 23

test "the spreadsheet has a row for each change" {
  rows = csv.rows(as_csv(interrupted()[..1], false), ',')
  expect rows.size == 6
  expect rows[1]
    == ["Key machine", "", "", "In the safe", "In bag 40117", "Before the ceremony", ""]
  expect rows[3][1] == "4"
    and rows[3][3..6] == ["On the table", "Exposed", "Unseal the Key machine"]
}

test "a wrong seal shows in the history of the card and of its bag" {
  var ceremony = at_step(:seal(card_1))
  go_to(edit ceremony, :check_seal(card_1))
  tick(edit ceremony, number: Seal(99))
  go_to(edit ceremony, :void_key)
  name = each("Card 1", "Bag 70001")
  history = histories(ceremony).first_where(it => it.name == name) else panic("no history")
  [.., found, set_aside] = history.changes else panic("too short")
  expect (found.step, found.place, found.state)
    == (28, "With Amara Okafor", "Wrong seal: it read 99")
  expect set_aside.place == "In the evidence box"
}

test "a card's history shows that it was carried off, and struck for it" {
  var ceremony = at_step(:check_seal(card_2))
  report(edit ceremony, :left("Amara Okafor", true))
  go_to(edit ceremony, :close)
  history = histories(ceremony).first_where(it => it.name == "Card 1") else panic("no history")
  last = history.changes.last() else panic("no changes")
  expect last.cause == "Amara Okafor has left the room, taking what they held"
  expect (last.place, last.state) == ("With Amara Okafor, out of the room", "In bag 70001, struck")
}

test "after any mishaps, each history says how its object stood at every moment" (
  seed: u32,
  edition: Edition,
) {
  set_time_limit(120s)
  for ceremony in ceremonies(seed, edition) {
    rooms = ceremony.log.map(entry => entry.before) + [ceremony.room]
    all = Map.of(histories(ceremony), history => (history.name, history.changes))
    for moment, room in rooms {
      truth = stocktake(room)
      for name, changes in all {
        latest = changes.last_where(change => change.moment <= moment)
        expect latest?.place == truth.get(name)?.0
        if latest is some(change) and not change.state.starts_with("Wrong seal") {
          expect change.state == truth[name].1
        }
      }

      expect truth.all((name, _) => all.has(name))
    }
  }
}

// The place and state of each item and each bag.
fn stocktake(room: Situation) -> Map<Text, (Text, Text)> {
  var found = Map<Text, (Text, Text)>()
  for seal in room.ledger.broken { found["Bag {seal}"] = ("In the evidence box", "Cut open") }
  for id, item in room.ledger.items {
    is_away = room.people.any(it => not it.is_present and item.place == :held_by(it.name))
    last_seen = whereabouts(item.place, room.ledger.items)
    place = if room.missing.has(id) {
      "Missing, last {last_seen[..1].lower_ascii()}{last_seen[1..]}"
    } else {
      last_seen + if is_away { ", out of the room" } else { "" }
    }

    flag = trouble_with(room, id).map(trouble => " ({trouble})") else ""
    state = item.seal.map(seal => "In bag {seal}") else "Exposed"
    found[item.name] = (place, state + if room.struck.has(id) { ", struck{flag}" } else { flag })
    if item.seal is some(seal) { found["Bag {seal}"] = (place, "Holds {the(item)}{flag}") }
  }

  found
}

fn rows_since(ceremony: Ceremony, moment: Int, name: Str) -> List<Text> {
  history = histories(ceremony).first_where(it => it.name == name) else panic("no history")
  history.changes.filter(it => it.moment > moment).map(it => "{it.cause}|{it.place}|{it.state}")
}

test "a failure shows in the histories of the card and of the bag that it's put in" {
  var ceremony = at_step(:write_share(card_2))
  report_trouble(edit ceremony, card_2, :failed)
  go_to(edit ceremony, :resume)
  expect rows_since(ceremony, 14, "Card 2") == [
    "Card 2 doesn't work|With Ben Lindqvist|Exposed, struck (doesn't work)",
    "Seal Card 2|With Ben Lindqvist|In bag 70002, struck (doesn't work)",
    "Quarantine Card 2|In the evidence box|In bag 70002, struck (doesn't work)",
  ]
  expect as_csv(histories(ceremony), false).contains("Holds Card 2 (doesn't work),Seal Card 2,")
}

test "a bag's history says that it tore, and the next bag's doesn't" {
  var ceremony = at_step(:check_seal(card_2))
  report_trouble(edit ceremony, card_1, :torn)
  go_to(edit ceremony, :resume)
  expect rows_since(ceremony, 12, "Bag 70001") == [
    "The bag with Card 1 tore in full view|With Amara Okafor|Holds Card 1 (bag torn in full view)",
    "Unseal Card 1|In the evidence box|Cut open",
  ]
  expect rows_since(ceremony, 12, "Bag 70004") == ["Seal Card 1|With Amara Okafor|Holds Card 1"]
}

test "what's missing doesn't leave the room with its last holder" {
  var ceremony = at_step(:check_seal(card_2))
  report_trouble(edit ceremony, card_1, :damaged)
  report_trouble(edit ceremony, card_1, :missing)
  report(edit ceremony, :left("Amara Okafor", false))
  report_trouble(edit ceremony, card_1, :found)
  expect rows_since(ceremony, 12, "Bag 70001") == [
    "The bag with Card 1 was found damaged|With Amara Okafor|Holds Card 1 (bag found damaged)",
    "Card 1 is missing|Missing, last with Amara Okafor|Holds Card 1 (missing)",
    "Card 1 has turned up|On the table|Holds Card 1 (bag found damaged)",
  ]
}
