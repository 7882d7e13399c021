import ../words/minutes { outcome }
import ../words/outline { consequence_of }
import ./ceremony { Ceremony, Event }
import ./edition { Edition }
import ./helpers {
  at_step, card_1, card_2, card_3, card_4, card_5, card_6, drive, finish, go_to, lines_ahead,
  machine, report, report_trouble, spare_drive, spare_machine, tick, titles_ahead, will_say,
}
import ./incidents { Report }
import ./ledger { Breach }
import ./record { Record }
import ./rehearsal { sample_plan }
import ./seals { Seal }
import ./steps { Step, keeper_for }

const reopening: List<Text> = [
  "Check the seal on the Key machine",
  "Unseal the Key machine",
  "Check the seal on the Boot drive",
  "Unseal the Boot drive",
]

fn after(step: Step, id: ItemId, trouble: Trouble) -> Ceremony {
  var ceremony = at_step(step)
  report_trouble(edit ceremony, id, trouble)
  ceremony
}

fn count_ahead(ceremony: Ceremony, start: Str) -> Int {
  titles_ahead(ceremony).count(title => title.starts_with(start))
}

fn stood_down(ceremony: Ceremony) -> List<Text> {
  ceremony.room.people.filter(person => person.is_stood_down).map(person => person.name)
}

fn offered(ceremony: Ceremony, id: ItemId) -> List<Trouble> { troubles_offered(ceremony.room, id) }

test "a card that fails at its writing is replaced, and still counts for its custodian" {
  var ceremony = after(:write_share(card_2), card_2, :failed)
  expect titles_ahead(ceremony)[..14]
    == [
      "Announce: Card 2 doesn't work",
      "Seal Card 2",
      "Seal the Key machine",
      "Seal the Boot drive",
      "Quarantine Card 2",
      "Replace Card 2 with Card 5",
    ]
      + reopening
      + [
        "Check the seal on Card 5",
        "Unseal Card 5",
        "Return to the script",
        "Write a share to Card 5",
      ]
  expect count_ahead(ceremony, "Write a share to Card 1") == 0
  expect not will_say(ceremony, "stand") and not will_say(ceremony, "void")
  expect will_say(ceremony, "Ben Lindqvist, please put the bag with Card 2 in the evidence box")
  go_to(edit ceremony, :write_share(card_5))
  report_trouble(edit ceremony, card_5, :failed)
  expect titles_ahead(ceremony)[5..7]
    == ["Replace Card 5 with Card 6", "Swear in Elif Demir for Card 6"]
  expect stood_down(ceremony).is_empty()
}

test "a card that fails once it's written voids the key, and nobody stands down" {
  ceremony = after(each(Step.withdraw(card_2), Step.seal(card_2)), card_2, :failed)
  expect will_say(ceremony, "Something that had a part in the key has failed, so I declare")
  expect count_ahead(ceremony, "Write") == 4 and count_ahead(ceremony, "Swear") == 0
}

test "whoever carries off a card that has failed stands down" {
  var ceremony = after(:write_share(card_2), card_2, :failed)
  report(edit ceremony, :left("Ben Lindqvist", true))
  expect stood_down(ceremony) == ["Ben Lindqvist"] and ceremony.room.struck == [card_2]
}

test "a machine that fails with a card in it is set aside with its key" {
  var ceremony = after(:withdraw(card_2), machine, :failed)
  expect titles_ahead(ceremony)[..8] == [
    "Announce: The Key machine doesn't work",
    "Take Card 2 out",
    "Seal Card 2",
    "Seal the Key machine",
    "Seal the Boot drive",
    "Quarantine the Key machine",
    "Declare the key void",
    "Replace the Key machine with the Key machine (spare)",
  ]
  expect count_ahead(ceremony, "Erase") == 0
  finish(edit ceremony)
  expect outcome(ceremony.room)
    == "The ceremony was completed. The Key machine in the evidence box may still hold a void key."
}

test "a drive that fails voids the key, which is erased once" {
  ceremony = after(:withdraw(card_2), drive, :failed)
  expect count_ahead(ceremony, "Declare the key void") == 1
  expect count_ahead(ceremony, "Erase the void key from the Key machine") == 1
}

test "a machine that fails before the key is made voids nothing" {
  expect count_ahead(after(:make_key, machine, :failed), "Declare") == 0
}

test "a machine that fails at a call-off's erasing keeps its key, and the call-off goes on" {
  var ceremony = at_step(:check_seal(card_2))
  report(edit ceremony, :call_off)
  go_to(edit ceremony, :erase(machine))
  report_trouble(edit ceremony, machine, :failed)
  expect titles_ahead(ceremony)[1..] == [
    "Seal the Key machine",
    "Seal the Boot drive",
    "Quarantine the Key machine",
    "Put the Boot drive in the safe",
    "Call the ceremony off",
  ]
  finish(edit ceremony)
  expect outcome(ceremony.room).ends_with("in the evidence box may still hold a void key.")
}

test "a machine that fails at the wipe voids the key, and its spare writes every card again" {
  var ceremony = after(:wipe, machine, :failed)
  expect count_ahead(ceremony, "Declare the key void") == 1
  expect lines_ahead(ceremony).count(it => it.speech.contains("into the Key machine (spare),")) == 4
  expect titles_ahead(ceremony).filter(it => it.starts_with("Wipe"))
    == ["Wipe the Key machine (spare)"]
}

test "a damaged bag from the safe is set aside unopened, and the key stands" {
  var ceremony = after(:check_seal(card_3), card_3, :damaged)
  expect count_ahead(ceremony, "Declare") == 0 and count_ahead(ceremony, "Unseal Card 3") == 0
  finish(edit ceremony)
  expect ceremony.room.phase == :closed and ceremony.room.holder_of(card_5) == "Chen Wei"
  expect ceremony.room.item(card_3).place == :evidence_box
}

test "a damaged bag at the read-back has the detour of a wrong seal" {
  var ceremony = at_step(:seal(card_4))
  go_to(edit ceremony, :check_seal(card_1))
  var misread = copy ceremony
  tick(edit misread, number: Seal(1))
  report_trouble(edit ceremony, card_1, :damaged)
  expect lines_ahead(ceremony)[1..] == lines_ahead(misread)[1..]
  expect will_say(ceremony, "Amara Okafor, you now stand down")
  expect titles_ahead(ceremony)[4..7]
    == ["Declare the key void", "Replace Card 1 with Card 5", "Swear in Elif Demir for Card 5"]
}

test "equipment that's struck after the wipe needs a spare only for another key" {
  var ceremony = after(:seal(machine), drive, :failed)
  has_spare = each(true, false)
  if not has_spare { report_trouble(edit ceremony, spare_drive, :damaged) }
  expect count_ahead(ceremony, "Replace") == 0
    and titles_ahead(ceremony).last() == "Close the ceremony"
  go_to(edit ceremony, :close)
  report_trouble(edit ceremony, card_1, :damaged)
  expect titles_ahead(ceremony).has("Replace the Boot drive with the Boot drive (spare)")
    == has_spare
  expect will_say(ceremony, "There is no spare left for the Boot drive.") == not has_spare
}

test "a report is refused for what isn't there, what's set aside, and in the first edition" {
  var ceremony = after(:check_seal(card_2), card_2, :damaged)
  report(edit ceremony, :left("Amara Okafor", true))
  go_to(edit ceremony, :resume)
  trouble = each(Trouble.all)
  expect report_trouble(edit ceremony, each(card_1, card_2, 10), trouble) fails BadReport.not_now
  var earlier = Ceremony(sample_plan, edition: :first)
  expect report_trouble(edit earlier, card_1, trouble) fails BadReport.not_now
}

test "a card that's missing stays with its last holder, who stands down" {
  var ceremony = after(:check_seal(card_2), card_1, :missing)
  expect will_say(ceremony, "Amara Okafor was holding it, and now stands down.")
  expect stood_down(ceremony) == ["Amara Okafor"] and count_ahead(ceremony, "Quarantine") == 0
  expect titles_ahead(ceremony)[3..6]
    == ["Declare the key void", "Replace Card 1 with Card 5", "Swear in Elif Demir for Card 5"]
  expect will_say(ceremony, "Every card that is in use is sealed and accounted for.")
  go_to(edit ceremony, :make_key)
  report(edit ceremony, :left("Amara Okafor", each(false, true)))
  expect offered(ceremony, card_1) == [:found]
  report(edit ceremony, :returned("Amara Okafor"))
  expect titles_ahead(ceremony)[2] == "Make the key"
  finish(edit ceremony)
  expect outcome(ceremony.room)
    == "The ceremony was completed. Card 1 is missing, and was last with Amara Okafor."
}

test "a missing card that turns up is put on the table and set aside, and the second key stands" {
  var ceremony = after(:check_seal(card_2), card_1, :missing)
  go_to(edit ceremony, :make_key)
  tick(edit ceremony)
  report_trouble(edit ceremony, card_1, :found)
  expect ceremony.room.item(card_1).place == :table
  expect titles_ahead(ceremony)[..9]
    == [
      "Announce: Card 1 has turned up",
      "Seal the Key machine",
      "Seal the Boot drive",
      "Quarantine Card 1",
    ]
      + reopening
      + ["Return to the script"]
  expect count_ahead(ceremony, "Declare") == 0
  finish(edit ceremony)
  expect outcome(ceremony.room) == "The ceremony was completed."
}

test "what turns up bare is sealed first" {
  var ceremony = after(:make_key, drive, :missing)
  expect count_ahead(ceremony, "Seal the Boot drive") == 1 and count_ahead(ceremony, "Quar") == 0
  go_to(edit ceremony, :close)
  report_trouble(edit ceremony, drive, :found)
  expect titles_ahead(ceremony)[1..4]
    == ["Seal the Boot drive", "Quarantine the Boot drive", "Return to the script"]
}

test "neither the machine nor the card that's in it can be missing" {
  ceremony = at_step(:withdraw(card_2))
  expect offered(ceremony, each(machine, card_2)) == [:failed]
  expect offered(ceremony, drive) == [:failed, :missing]
}

test "what's struck can only go missing, and then its holder stands down" {
  var ceremony = after(:write_share(card_2), card_2, :failed)
  expect offered(ceremony, card_2) == [:missing]
  report_trouble(edit ceremony, card_2, :missing)
  expect stood_down(ceremony) == ["Ben Lindqvist"] and count_ahead(ceremony, "Seal Card 2") == 0
}

test "a spare that's struck isn't replaced, and no longer counts as one" {
  var ceremony = after(:call_roll, card_5, :missing)
  report_trouble(edit ceremony, spare_machine, :damaged)
  expect titles_ahead(ceremony)[2..5]
    == ["Quarantine the Key machine (spare)", "Return to the script", "Call the roll"]
  go_to(edit ceremony, :write_share(card_2))
  report_trouble(edit ceremony, card_2, :failed)
  expect titles_ahead(ceremony).has("Replace Card 2 with Card 6")
  go_to(edit ceremony, :write_share(card_6))
  report_trouble(edit ceremony, machine, :failed)
  go_to(edit ceremony, :call_off(machine))
}

test "a drive that's missing after the wipe changes nothing else" {
  var ceremony = after(:seal(drive), drive, :missing)
  cards = ceremony.room.ledger.items[card_1..].map(card => card)
  expect titles_ahead(ceremony)[1..] == ["Return to the script", "Close the ceremony"]
  finish(edit ceremony)
  expect ceremony.room.ledger.items[card_1..] == cards
  expect outcome(ceremony.room)
    == "The ceremony was completed. The Boot drive is missing, and was last on the table."
}

test "a machine that goes missing in a recess may hold a void key" {
  var ceremony = at_step(:check_seal(card_2))
  report(edit ceremony, :recess)
  go_to(edit ceremony, :adjourn)
  report_trouble(edit ceremony, machine, :missing)
  expect titles_ahead(ceremony)[1..4] == [
    "Take the recess",
    "Declare the key void",
    "Replace the Key machine with the Key machine (spare)",
  ]
  expect will_say(ceremony, "Everything in this room that has not been struck is under seal")
  expect will_say(ceremony, "I am starting the Key machine (spare)")
  finish(edit ceremony)
  expect outcome(ceremony.room)
    == "The ceremony was completed. "
      + "The Key machine is missing, and may hold a void key. It was last on the table."
}

const changing_card_1: List<Text> = ["Check the seal on Card 1", "Unseal Card 1", "Seal Card 1"]

test "a bag that tears in full view is read and changed, and nothing is struck" {
  var ceremony = after(:check_seal(card_2), card_1, :torn)
  expect titles_ahead(ceremony)[..11]
    == [
      "Announce: The bag with Card 1 tore in full view",
      "Seal the Key machine",
      "Seal the Boot drive",
    ]
      + changing_card_1
      + reopening
      + ["Return to the script"]
  expect offered(ceremony, card_1) == [:damaged, :missing]
  for step in [Step.check_seal(card_1), :unseal(card_1), :seal(card_1)] {
    go_to(edit ceremony, step)
    expect keeper_for(ceremony.room, step) == "Amara Okafor"
  }

  expect tick(edit ceremony, number: Seal(70001)) fails Breach.seal_used(Seal {
    printed: "70001",
    ..,
  })

  expect count_ahead(ceremony, "Declare") == 0
  finish(edit ceremony)
  expect ceremony.room.holder_of(card_1) == "Amara Okafor" and ceremony.room.struck.is_empty()
}

test "a tear is only in full view if the bag has been watched since it was sealed or read" {
  var ceremony = at_step(:check_seal(card_2))
  expect offered(ceremony, card_1) == [:torn, :damaged, :missing]
  expect offered(ceremony, card_3) == [:damaged, :missing]
  report(edit ceremony, :recess)
  go_to(edit ceremony, :check_seal(machine))
  expect not offered(ceremony, card_1).has(:torn) and not offered(ceremony, machine).has(:torn)
  go_to(edit ceremony, :close)
  expect offered(ceremony, card_1).has(:torn)
  report(edit ceremony, :left("Amara Okafor", true))
  report(edit ceremony, :returned("Amara Okafor"))
  expect not offered(ceremony, card_1).has(:torn)
}

fn can_add_tear(ceremony: Ceremony, id: ItemId) -> Bool {
  var record = Record.of(ceremony)
  record.add(Event { at: Clock.now(), action: :report(:trouble(id, :torn, "")) }, [])
}

test "after a recess, a tear can only be added once the bag has been read right or sealed" {
  var ceremony = at_step(:check_seal(card_2))
  report(edit ceremony, :recess)
  go_to(edit ceremony, :adjourn)
  expect can_add_tear(ceremony, machine)
  tick(edit ceremony)
  expect not can_add_tear(ceremony, machine) and not can_add_tear(ceremony, drive)
  tick(edit ceremony)
  expect can_add_tear(ceremony, machine) and not can_add_tear(ceremony, drive)
  go_to(edit ceremony, :check_seal(card_3))
  expect can_add_tear(ceremony, card_2) and not can_add_tear(ceremony, card_1)
}

test "a recess before a torn bag is opened strikes its card, and the chair is warned" {
  var ceremony = after(:check_seal(card_2), card_1, :torn)
  go_to(edit ceremony, each(Step.seal(machine), Step.unseal(card_1)))
  expect consequence_of(ceremony, :report(:recess))?.warning
    == "The torn bag will count as found damaged, so Card 1 will be struck and Amara Okafor will "
      + "stand down. The key will be void, and every card will have to be written again."
  report(edit ceremony, :recess)
  expect titles_ahead(ceremony)[1] == "Announce that the torn bag with Card 1 counts as damaged"
  expect ceremony.room.struck == [card_1] and stood_down(ceremony) == ["Amara Okafor"]
  expect count_ahead(ceremony, "Declare") == 1 and count_ahead(ceremony, "Unseal Card 1") == 0
}

test "a recess once a torn bag is open only has its card sealed" {
  var ceremony = after(:check_seal(card_2), card_1, :torn)
  go_to(edit ceremony, :seal(card_1))
  report(edit ceremony, :recess)
  expect titles_ahead(ceremony)[1..3] == ["Seal Card 1", "Take the recess"]
  expect ceremony.room.struck.is_empty()
}

test "a bag that tears once a recess or a call-off is under way counts as damaged" {
  var ceremony = at_step(:write_share(card_2))
  report(edit ceremony, each(Report.recess, Report.call_off))
  go_to(edit ceremony, :seal(drive))
  report_trouble(edit ceremony, card_2, :torn)
  expect ceremony.room.struck == [card_2] and count_ahead(ceremony, "Unseal Card 2") == 0
}

test "a bag that's still torn when the spares run out counts as damaged" {
  // The second edition only finds that out once it has brought them in.
  (edition, is_still_torn) = each((Edition.second, true), (Edition.third, false))
  var ceremony = at_step(:check_seal(card_4), edition: edition)
  report_trouble(edit ceremony, card_4, :damaged)
  report_trouble(edit ceremony, card_1, :torn)
  for card in [card_2, card_3] { report_trouble(edit ceremony, card, :missing) }
  expect ceremony.room.torn == if is_still_torn { [card_1] } else { [] }
  expect titles_ahead(ceremony).has("Quarantine Card 1")
  go_to(edit ceremony, :call_off(card_3))
  expect ceremony.room.struck_for.get(card_1) == :torn
}

test "what's struck is dealt with before a torn bag is opened" {
  var ceremony = after(:check_seal(card_2), card_1, :torn)
  report_trouble(edit ceremony, card_2, :damaged)
  expect titles_ahead(ceremony)[4..9]
    == ["Quarantine Card 2", "Replace Card 2 with Card 5"] + changing_card_1
}

test "a torn bag that's left behind isn't handed over, but changed by the deputy" {
  var ceremony = after(:close, card_1, :torn)
  report(edit ceremony, :left("Amara Okafor", false))
  expect titles_ahead(ceremony)[2..]
    == ["Swear in Elif Demir for Card 1"]
      + changing_card_1
      + ["Return to the script", "Check the seal on Card 1", "Close the ceremony"]
}

test "even after the wipe, a card can't go home in a torn bag, or in none" {
  var ceremony = after(:close, card_1, :torn)
  go_to(edit ceremony, each(Step.unseal(card_1), Step.seal(card_1)))
  report(edit ceremony, :left("Amara Okafor", true))
  expect stood_down(ceremony) == ["Amara Okafor"] and count_ahead(ceremony, "Declare") == 1
}

test "equipment whose bag tears in the safe goes back there in a new one" {
  expect titles_ahead(after(:close, drive, :torn))[1..] == [
    "Check the seal on the Boot drive",
    "Unseal the Boot drive",
    "Seal the Boot drive",
    "Return to the script",
    "Put the Boot drive in the safe",
    "Close the ceremony",
  ]
}
