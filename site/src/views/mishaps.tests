import json
import test_tabs { BrowserTab, css, open_tab, role }
import ../driver {
  heading, open_at, open_on, report_damage, report_departure, report_return, sign_and_tick,
}
import ../rules/helpers { at_step, card_1, card_2, card_3, go_to, machine, report, report_trouble }
import ../rules/old_records
import ../rules/plan { Plan }
import ../rules/record { Record }
import ../rules/rehearsal { sample_plan }

with test_tabs

test "a deputy is sworn in, checks the bag and takes it" {
  tab = open_at(:close)
  report_departure(tab, "Ben Lindqvist")
  expect tab.texts(css(".baize .name")) == ["Card 2"]
  sign_and_tick(tab)
  expect heading(tab) == "Swear in Elif Demir for Card 2"
  sign_and_tick(tab, keeper: "Elif Demir")
  tab.type("Number on the bag", "70002")
  sign_and_tick(tab, keeper: "Elif Demir")
  sign_and_tick(tab, keeper: "Elif Demir")
  sign_and_tick(tab)
  expect tab.has_text(css("blockquote"), "Elif Demir holds Card 2, in bag 70002.")
}

test "the chair is warned before voiding the key, and can think again" {
  tab = open_at(:seal(card_2))
  tab.type("Number on the new bag", "123")
  tab.click("Someone left")
  expect tab.is_disabled("Put it on the record")
  tab.type("Who left?", "Amara Okafor")
  tab.click("Taken out of the room")
  expect tab.has_text(css("dialog .alert"), "The key will be void")
  tab.type("Who left?", "Ben Lindqvist")
  expect tab.is_checked("Left on the table") and tab.count(css("dialog .alert")) == 0
  tab.click("Cancel")
  expect heading(tab) == "Seal Card 2" and tab.value("Number on the new bag") == "123"
}

test "with too few witnesses, nothing can be ticked until one comes back" {
  tab = open_at(:make_key)
  report_departure(tab, "Grace Tan")
  expect tab.is_visible("Tick this step")
  report_departure(tab, "Ines Moreau")
  expect tab.has_text(css(".hold"), "too few witnesses") and not tab.is_visible("Tick this step")
  report_return(tab, "Grace Tan")
  for _ in 0..3 { sign_and_tick(tab) }
  expect heading(tab) == "Make the key"
}

test "a card that nobody may take waits for someone who's really new" {
  tab = open_at(:close, plan: Plan { ..sample_plan, threshold: 2, deputies: [] })
  report_departure(tab, "Chen Wei")
  sign_and_tick(tab)
  expect heading(tab) == "Find a deputy for Card 3" and not tab.is_visible("Tick this step")
  tab.click("Someone arrived")
  tab.type("Their name", "amara okafor ")
  expect tab.has_text(role(:alert), "already has that name")
    and tab.is_disabled("Put it on the record")
  tab.type("Their name", " Zed ")
  tab.click("Put it on the record")
  sign_and_tick(tab)
  expect heading(tab) == "Swear in Zed for Card 3"
}

test "a recess can't be called twice over, and nor can the ceremony be called off twice" {
  tab = open_at(:seal(card_1))
  for button in ["Recess", "Call it off"] {
    tab.click(button)
    tab.click("Put it on the record")
    expect tab.is_disabled(button)
  }

  expect tab.texts(css(".step-title")).last() == "Call the ceremony off"
}

test "a mishap that ends the ceremony says so, even if it voids the key first" {
  var ceremony =
    at_step(:close, plan: Plan { ..sample_plan, card_seals: sample_plan.card_seals[..5] })
  report(edit ceremony, :left("Amara Okafor", true))
  report(edit ceremony, :recess)
  go_to(edit ceremony, :check_seal(card_2))
  tab = open_on(ceremony)
  tab.type("Number on the bag", "1")
  sign_and_tick(tab, keeper: "Ben Lindqvist")
  expect tab.texts(css("dialog .alert")) == ["The ceremony will end without a key."]
}

test "even a call-off waits for witnesses, and the notice says that an observer can be one" {
  set_time_limit(120s)
  var ceremony = at_step(:seal(card_1))
  for name in sample_plan.witnesses[1..] { report(edit ceremony, :left(name, false)) }
  report(edit ceremony, :call_off)
  tab = open_on(ceremony)
  expect tab.has_text(css(".hold"), "An observer can be signed in as a witness.")
  expect not tab.is_visible("Tick this step")
  tab.click("Someone arrived")
  tab.type("Their name", "Olu")
  tab.click("Put it on the record")
  expect tab.is_visible("Tick this step") and tab.texts(css(".signers b")) == ["Grace Tan", "Olu"]
}

test "a failure is previewed, announced, and noted in the minutes" {
  set_time_limit(120s)
  tab = open_at(:write_share(card_2))
  tab.click("Damage or loss")
  tab.type("Which object?", "Card 2")
  expect tab.is_disabled("Put it on the record")
  tab.click("It doesn't work")
  tab.type("Note for the minutes (optional)", " Reader shows error 6A82 ")
  expect tab.texts(css(".preview li"))[..2] == ["Announce: Card 2 doesn't work", "Seal Card 2"]
  expect tab.count(css("dialog .alert")) == 0
  tab.click("Put it on the record")
  expect heading(tab) == "Announce: Card 2 doesn't work"
  sign_and_tick(tab)
  for keeper in [some("Ben Lindqvist"), none, none] {
    tab.click("Take a new bag")
    sign_and_tick(tab, keeper: keeper)
  }

  sign_and_tick(tab, keeper: "Ben Lindqvist")
  tab.click("Minutes")
  expect tab.texts(css(".events .note")) == ["Note: Reader shows error 6A82"]
  expect tab.texts(css(".inventory td"))[20..24]
    == ["Card 2", "In the evidence box", "70002", "It didn't work"]
}

test "only the troubles that apply are offered, and a choice doesn't carry over to another object" {
  set_time_limit(120s)
  tab = open_at(:withdraw(card_2))
  tab.click("Damage or loss")
  for (object, troubles) in [
    ("Key machine", "It doesn't work"),
    ("Card 2", "It doesn't work"),
    ("Boot drive", "It doesn't work|It's missing"),
    ("Card 1", "Its bag tore in full view|Its bag was found damaged|It's missing"),
    ("Card 3", "Its bag was found damaged|It's missing"),
  ] {
    tab.type("Which object?", object)
    offered = tab.texts(css("dialog fieldset label"))
    expect offered.join("|") == troubles and tab.is_disabled("Put it on the record")
    tab.click(offered[offered.size - 1])
    expect not tab.is_disabled("Put it on the record")
  }
}

test "what's out of the room or set aside isn't offered, and what's missing can turn up" {
  set_time_limit(120s)
  var ceremony = at_step(:check_seal(card_3))
  report(edit ceremony, :left("Ben Lindqvist", true))
  report_trouble(edit ceremony, machine, :failed)
  report_trouble(edit ceremony, card_1, :missing)
  go_to(edit ceremony, :make_key)
  tab = open_on(ceremony)
  tab.click("Damage or loss")
  expect tab.texts(css("dialog option"))[1..] == [
    "Key machine (spare)", "Boot drive", "Boot drive (spare)", "Card 1 (missing)",
    "Card 3", "Card 4", "Card 5", "Card 6",
  ]
  tab.click("Cancel")
  tab.click("Someone left")
  tab.type("Who left?", "Amara Okafor")
  expect not tab.is_visible("Left on the table")
  tab.click("Cancel")
  report_damage(tab, "Card 1 (missing)", "It has turned up")
  expect tab.texts(css(".baize .name")).has("Card 1")
}

test "a recess's preview warns that a torn bag will count as damaged" {
  tab = open_at(:check_seal(card_2))
  report_damage(tab, "Card 1", "Its bag tore in full view")
  sign_and_tick(tab)
  tab.click("Recess")
  expect tab.has_text(
    css("dialog .alert"),
    "Card 1 will be struck and Amara Okafor will stand down",
  )
  expect tab.has_text(css("dialog .alert"), "The key will be void")
}

fn offers_for(tab: BrowserTab, object: Str) -> Text {
  tab.click("Damage or loss")
  tab.type("Which object?", object)
  offered = tab.texts(css("dialog fieldset label")).join("|")
  tab.click("Cancel")
  offered
}

test "a bag that was sealed for a recess can't tear in full view until it's been read again" {
  set_time_limit(120s)
  var ceremony = at_step(:check_seal(card_2))
  report(edit ceremony, :recess)
  go_to(edit ceremony, :adjourn)
  tab = open_on(ceremony)
  sign_and_tick(tab)
  unwatched = "Its bag was found damaged|It's missing"
  expect offers_for(tab, "Key machine") == unwatched
  tab.click("Hear the right number")
  sign_and_tick(tab)
  expect offers_for(tab, "Key machine") == "Its bag tore in full view|{unwatched}"
  expect offers_for(tab, "Boot drive") == unwatched
}

test "a report that another tab has overtaken can't be made" {
  set_time_limit(120s)
  tab = open_at(:check_seal(card_2))
  other = open_tab("/")
  tab.click("Damage or loss")
  tab.type("Which object?", "Card 1")
  tab.click("Its bag tore in full view")
  report_damage(other, "Card 1", "It's missing")
  expect tab.texts(css("dialog fieldset label")) == ["It has turned up"]
  expect tab.is_disabled("Put it on the record")
}

test "an unfinished record can report damage or loss, unless it follows the first edition" {
  (saved, has_button) = each((old_records.erased_twice, true), (old_records.second_key, false))
  var record = json.decode<Record>(saved)
  record.events.truncate(20)
  tab = open_on(record.replay() else panic("a record can stop anywhere"))
  expect tab.is_visible("Someone left") and tab.is_visible("Damage or loss") == has_button
}
