import json
import test_tabs { BrowserTab, css, open_tab, role }
import ../driver {
  ask_to_put_away, fill_in, fill_in_plan, heading, kept_by, open_at, open_on, put_ceremony_away,
  sign, sign_and_tick, type_new_bag,
}
import ../rules/draft { CustodianRow, Draft, EquipmentRow }
import ../rules/helpers {
  at_step, card_1, card_2, card_3, card_6, drive, finish, go_to, lettered_plan, machine, real_plan,
  report, report_trouble, tick, typed_seal,
}
import ../rules/old_records
import ../rules/rehearsal { sample_plan }
import ../rules/steps { Step }

with test_tabs

fn choose_file(tab: BrowserTab, text: Str) {
  tab.add_file("record.json", "application/json", text.bytes)
  tab.type(css("input[type=file]"), "record.json")
}

test "a record carries on in another browser, unless it has been made to break a rule" {
  tab = open_at(:make_key)
  tab.click("More")
  tab.click("Download the record")
  saved = tab.downloads()[0].text()

  other = open_tab("/", browser: "other")
  choose_file(other, "a shopping list")
  expect other.is_visible("That file isn't the record of a ceremony.")
  choose_file(other, saved.replace(`["Grace Tan","Hugo Silva"]`, `["Grace Tan","Grace Tan"]`))
  expect other.is_visible("That record breaks the ceremony's rules. It may have been altered.")
  choose_file(other, saved)
  expect heading(other) == "Make the key"
}

test "a record from an earlier version opens, from a file or from the browser's storage" {
  tab = open_tab("/")
  if each(true, false) {
    choose_file(tab, old_records.on_hold)
  } else {
    tab.store(:unsent, "ceremony", `{"record":` + old_records.on_hold + "}")
  }

  expect heading(tab) == "Find a deputy for Card 4"
  tab.click("Minutes")
  expect tab.texts(css(".attested"))[7] == "The seal read 21. Confirmed by Ann, Wes and Xia."
}

fn downloaded(tab: BrowserTab) -> Record {
  tab.click("More")
  tab.click("Download the record")
  json.decode<Record>(tab.downloads()[0].text())
}

test "an earlier record keeps its script when it's carried on, reloaded and downloaded" {
  set_time_limit(120s)
  tab = open_tab("/")
  if each(true, false) {
    choose_file(tab, old_records.second_key)
  } else {
    tab.store(:unsent, "ceremony", `{"record":` + old_records.second_key + "}")
  }

  expect heading(tab) == "Make the key"
  sign_and_tick(tab)
  tab.reload()
  expect heading(tab) == "Check the seal on Card 5"
  expect downloaded(tab).edition == :first
}

test "however a ceremony is begun, it has the new script, even from a plan that was saved earlier" {
  set_time_limit(120s)
  tab = open_tab("/")
  tab.store(:local, "draft", old_records.draft)
  start = each("Try a rehearsal", "Begin the ceremony", "Rehearse it first")
  if start != "Try a rehearsal" { tab.click("Plan a ceremony") }
  tab.click(start)
  tab.reload()
  expect downloaded(tab).edition == :third
}

test "a real ceremony is downloaded as it's put away, and its broken seals leave the plan" {
  set_time_limit(120s)
  (start, downloads, seal) = each(("Begin the ceremony", 2, ""), ("Rehearse it first", 0, "20"))
  tab = fill_in_plan()
  tab.click(start)
  for step in 1..=4 {
    if step == 3 { tab.type("Number on the bag", "20") }
    sign_and_tick(tab)
  }

  for answer in ["Cancel", if downloads > 0 { "It's saved, so remove it" } else { "End it" }] {
    expect heading(tab) == "Make the key"
    tab.click("More")
    tab.click(if downloads > 0 { "Put the ceremony away…" } else { "End the rehearsal…" })
    tab.click(answer)
  }

  expect tab.downloads().size == downloads
  expect tab.value("Its seal") == seal and tab.value("Seal on Card 1") == "11"
}

test "an unreadable save isn't passed over in silence" {
  tab = open_tab("/")
  tab.store(:unsent, "ceremony", "torn")
  tab.click("Download what was saved")
  expect tab.downloads()[0].text() == "torn"
}

// A page isn't told if its download was blocked, or if "Save as" was canceled.
test "a real ceremony stays in the browser if its file didn't arrive" {
  tab = open_at(:make_key, plan: real_plan)
  ask_to_put_away(tab)
  expect tab.downloads().size == 1
  tab.press("escape")
  tab.reload()
  expect heading(tab) == "Make the key"
}

test "a ceremony that has gone on in another tab isn't removed for a file that lacks its steps" {
  tab = open_at(:make_key, plan: real_plan)
  other = open_tab("/")
  ask_to_put_away(tab)
  sign_and_tick(other)
  tab.click("It's saved, so remove it")
  expect tab.is_visible("The ceremony has changed in another tab, so it's been kept.")
  tab.reload()
  expect heading(tab) == "Check the seal on Card 1"
}

// Begins the plan that `fill_in` types, and calls a recess once the machine is open.
fn go_as_far_as_a_new_bag(tab: BrowserTab) {
  tab.click("Begin the ceremony")
  for step in 1..=4 {
    if step == 3 { tab.type("Number on the bag", "20") }
    sign_and_tick(tab)
  }

  tab.click("Recess")
  tab.click("Put it on the record")
  sign_and_tick(tab)
}

test "a seal that was broken in one ceremony can't go on a bag in the next" {
  set_time_limit(120s)
  tab = open_at(:make_key, plan: real_plan)
  put_ceremony_away(tab)
  fill_in(tab)
  tab.type("Its seal", "40117")
  expect tab.texts(css(".readiness li"))
    == ["Seal 40117 was broken or lost in an earlier ceremony."]

  tab.type("Its seal", "20")
  go_as_far_as_a_new_bag(tab)
  tab.type("Number on the new bag", "40238")
  tab.type("As it's read back", "40238")
  sign_and_tick(tab)
  expect tab.has_text(role(:alert), "Seal 40238 has been broken")
}

test "the question before putting a ceremony away says how many seals that bars for good" {
  set_time_limit(120s)
  (step, count, warning) = each(
    (Step.unseal(machine), 0, "It has no broken seals, so none will be barred in this browser."),
    (Step.unseal(drive), 1, "Its 1 broken seal will be barred in this browser for good"),
    (Step.close, 6, "Its 6 broken seals will be barred in this browser for good"),
  )
  tab = open_at(step, plan: real_plan)
  ask_to_put_away(tab)
  expect tab.has_text(css("dialog"), warning)
  tab.click("It's saved, so remove it")
  kept = kept_by(tab)
  expect kept.record is none and kept.barred.size == count
}

test "putting a ceremony away counts a damaged bag's number, and bars it" {
  set_time_limit(120s)
  var ceremony = at_step(:check_seal(card_3), plan: real_plan)
  report_trouble(edit ceremony, card_3, :damaged)
  finish(edit ceremony)
  tab = open_on(ceremony)
  ask_to_put_away(tab)
  expect tab.has_text(
    css("dialog"),
    " 9 numbers will be barred in this browser for good: 8 broken seals and 1 damaged or missing bag.",
  )
  tab.click("It's saved, so remove it")
  fill_in(tab)
  tab.type("Its seal", "51648")
  expect tab.texts(css(".readiness li"))
    == ["Seal 51648 was broken or lost in an earlier ceremony."]
}

// The rehearsal's plan, as it would be typed.
fn sample_draft() -> Draft {
  plan = sample_plan
  seals = plan.card_seals.map(seal => "{seal}")
  Draft {
    title: plan.title,
    chair: plan.chair,
    custodians: List.filled_by(4, at => CustodianRow {
      name: plan.custodians[at],
      seal: seals[at],
    }),
    deputies: plan.deputies,
    witnesses: plan.witnesses,
    threshold: plan.threshold,
    equipment: plan.equipment.map(it => EquipmentRow { name: it.name, seal: "{it.seal}" }),
    spare_card_seals: seals[4..],
  }
}

// Asks to put away a real ceremony in which Card 2's seal was wrong.
fn after_wrong_seal(reading: Str) -> BrowserTab {
  var ceremony = at_step(:check_seal(card_2), plan: real_plan)
  tick(edit ceremony, number: typed_seal(reading))
  finish(edit ceremony)
  tab = open_on(ceremony)
  tab.store(:local, "draft", json.encode(sample_draft()))
  ask_to_put_away(tab)
  tab
}

test "both numbers of a wrong seal are barred, from the planner and from a new bag" {
  set_time_limit(120s)
  tab = after_wrong_seal("99999")
  expect tab.has_text(
    css("dialog"),
    " 10 numbers will be barred in this browser for good: 8 broken seals and 2 numbers from a wrong seal.",
  )
  tab.click("It's saved, so remove it")
  tab.click("Plan a ceremony")
  expect tab.value("Seal on Card 2") == "" and tab.value("Seal on spare card 2") == "51995"

  tab.store(:local, "draft", none)
  tab.click("Back")
  fill_in(tab)
  for (typed, barred) in [("51529", "51529"), ("99-999", "99999")] {
    tab.type("Its seal", typed)
    expect tab.texts(css(".readiness li"))
      == ["Seal {barred} was broken or lost in an earlier ceremony."]
  }

  tab.type("Its seal", "20")
  go_as_far_as_a_new_bag(tab)
  sign(tab)
  for number in ["51529", "99999"] {
    type_new_bag(tab, number, number)
    tab.click("Tick this step")
    expect tab.has_text(role(:alert), "Seal {number} has been broken or lost")
  }
}

test "a wrong reading that's another bag's number is barred, and counted once" {
  set_time_limit(120s)
  (reading, count, left) = each(("51-886", 9, "51995"), ("51995", 10, ""))
  tab = after_wrong_seal(reading)
  expect tab.has_text(css("dialog"), " {count} numbers will be barred")
  tab.click("It's saved, so remove it")
  tab.click("Plan a ceremony")
  expect tab.value("Seal on spare card 2") == left
}

test "putting a ceremony away counts broken seals, missing bags and wrong seals apart" {
  set_time_limit(120s)
  var ceremony = at_step(:check_seal(card_2), plan: real_plan)
  tick(edit ceremony, number: typed_seal("99999"))
  go_to(edit ceremony, :resume)
  report_trouble(edit ceremony, card_6, :missing)
  finish(edit ceremony)
  expect ask_to_put_away(open_on(ceremony)).ends_with(
    " 14 numbers will be barred in this browser for good: "
      + "11 broken seals, 1 damaged or missing bag and 2 numbers from a wrong seal."
  )
}

test "a wrong reading that's also a damaged bag's number is counted as the damaged bag" {
  set_time_limit(120s)
  var ceremony = at_step(:check_seal(machine), plan: real_plan)
  tick(edit ceremony, number: typed_seal("40238"))
  report_trouble(edit ceremony, drive, :damaged)
  expect ask_to_put_away(open_on(ceremony)).ends_with(
    " 2 numbers will be barred in this browser for good: "
      + "0 broken seals, 1 damaged or missing bag and 1 number from a wrong seal."
  )
}

test "a slip that's put right at the second reading bars nothing" {
  set_time_limit(120s)
  tab = open_at(:check_seal(machine), plan: real_plan)
  tab.type("Number on the bag", "99999")
  sign_and_tick(tab)
  tab.click("Read it again")
  tab.type("Number on the bag", "40117")
  tab.click("Tick this step")
  expect heading(tab) == "Unseal the Key machine"
  put_ceremony_away(tab)
  kept = kept_by(tab)
  expect kept.record is none and kept.barred.is_empty()
}

// The minutes, with every history attached.
fn all_records(tab: BrowserTab) -> Text {
  tab.click("Minutes")
  tab.click("Attach every custody history")
  tab.texts(css(".transcript article")).join("")
}

test "a record of a loss opens in another browser with the same minutes and histories" {
  set_time_limit(120s)
  var ceremony = at_step(:check_seal(card_2))
  report(edit ceremony, :recess)
  go_to(edit ceremony, :adjourn)
  report_trouble(edit ceremony, machine, :missing, note: "Gone at 10:15, said \"Zoë\"")
  finish(edit ceremony)
  tab = open_on(ceremony)
  other = open_tab("/", browser: "other")
  choose_file(other, json.encode(downloaded(tab)))
  shown = all_records(other)
  expect shown == all_records(tab) and shown.contains("Note: Gone at 10:15, said \"Zoë\"")
  expect shown.contains("The Key machine is missing, and may hold a void key.")
}

test "a bag's number is written as it was typed in every record, and in another browser" {
  set_time_limit(120s)
  var ceremony = at_step(:seal(card_1), plan: lettered_plan())
  tick(edit ceremony, number: typed_seal("teb-000731"))
  go_to(edit ceremony, :check_seal(card_1))
  tick(edit ceremony, number: typed_seal("TEB 000731"))
  go_to(edit ceremony, :close)
  tab = open_on(ceremony)
  expect tab.has_text(css("blockquote"), "Amara Okafor holds Card 1, in bag TEB-000731.")
  sign_and_tick(tab)
  other = open_tab("/", browser: "other")
  choose_file(other, json.encode(downloaded(tab)))
  shown = all_records(other)
  expect shown == all_records(tab) and shown.contains("History of Bag TEB-000731")
  expect other.texts(css(".inventory td"))[16..19] == ["Card 1", "With Amara Okafor", "TEB-000731"]
  other.click("Custody")
  other.click("Download all as CSV")
  spreadsheet = other.downloads()[0].text()
  expect spreadsheet.contains("\r\nBag TEB-000731,12,")
    and spreadsheet.contains(",In bag TEB-000731,")
  expect not (shown + spreadsheet).contains("TEB 000731")
}

test "a barred number stays barred under any spelling" {
  set_time_limit(120s)
  tab = open_at(:seal(card_1), plan: lettered_plan())
  put_ceremony_away(tab)
  tab.reload()
  fill_in(tab)
  tab.type("Its seal", "bb46584614")
  tab.type("Seal on Card 1", "41170")
  tab.type("Seal on Card 2", "46584614")
  expect tab.texts(css(".readiness li")) == [
    "Seal BB 4658-4614 was broken or lost in an earlier ceremony.",
    "Seal 004-1170 was broken or lost in an earlier ceremony.",
  ]
}
