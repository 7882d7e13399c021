import ./ceremony { Ceremony }
import ./helpers { at_step, card_1, card_2, report, tick }
import ./rehearsal { sample_plan }
import ./steps { Step }

test "a card that's left behind goes on the table, and is still good" {
  var ceremony = at_step(:seal(card_1))
  report(edit ceremony, :left("Amara Okafor", false))
  expect ceremony.room.item(card_1).place == :table
  expect ceremony.room.halt == :mishap and ceremony.room.struck.is_empty()
}

test "a card that's carried off is struck, and spoils the key if it has a share" {
  (step, has_share) = each((Step.write_share(card_1), false), (Step.seal(card_1), true))
  var ceremony = at_step(step)
  report(edit ceremony, :left("Amara Okafor", true))
  expect ceremony.room.item(card_1).place == :held_by("Amara Okafor")
  expect ceremony.room.struck == [card_1] and ceremony.room.is_key_spoiled == has_share
}

test "a struck card that's carried off again is struck only once" {
  var ceremony = at_step(:seal(card_1))
  report(edit ceremony, :left("Amara Okafor", true))
  report(edit ceremony, :returned("Amara Okafor"))
  report(edit ceremony, :left("Amara Okafor", true))
  expect ceremony.room.struck == [card_1]
}

test "a custodian may take their card home once the machine has been wiped" {
  var ceremony = at_step(:close)
  report(edit ceremony, :left("Amara Okafor", true))
  expect ceremony.room.halt is none
}

test "a wrong seal on a bag from the safe is nobody's fault" {
  var ceremony = at_step(:check_seal(card_2))
  tick(edit ceremony, number: Seal(99))
  expect ceremony.room.unannounced == [:wrong_seal(card_2, Seal(51529), Seal(99))]
  expect ceremony.room.struck == [card_2] and not ceremony.room.is_key_spoiled
  expect not ceremony.room.people.any(person => person.is_stood_down)
}

test "a report that can't be true is refused" {
  var ceremony = Ceremony(sample_plan)
  report(edit ceremony, :left("Chen Wei", false))
  expect report(edit ceremony, :left("Chen Wei", false)) fails BadReport.not_here
  expect report(edit ceremony, :returned("Grace Tan")) fails BadReport.not_away
  expect report(
    edit ceremony,
    :joined(each("chen wei", "Ruth Adler"), :witness),
  ) fails BadReport.name_taken
  expect report(edit ceremony, :joined(" ", :deputy)) fails BadReport.name_missing
  expect report(edit ceremony, :joined("Zed", :custodian)) fails BadReport.not_now
  report(edit ceremony, :call_off)
  expect report(edit ceremony, each(Report.recess, Report.call_off)) fails BadReport.not_now
}

test "nothing can be reported once the ceremony is over" {
  var ceremony = at_step(:close)
  tick(edit ceremony)
  late = each(Report.left("Chen Wei", false), Report.joined("Zed", :witness), Report.recess)
  expect report(edit ceremony, late) fails BadReport.not_now
}
