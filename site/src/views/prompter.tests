import test_tabs { css, open_tab, role }
import ../driver {
  allowed, heading, not_seals, open_at, rehearse, sign, sign_and_tick, type_new_bag,
}
import ../rules/helpers { card_1, card_2, lettered_plan, machine }

with test_tabs

test "a step waits for its witnesses, and their word doesn't carry over to the next" {
  tab = rehearse()
  expect tab.texts(css(".waiting")) == ["Waiting for 2 witnesses."]
  sign(tab)
  tab.click("Hugo Silva confirms")
  expect tab.texts(css(".waiting")) == ["Waiting for 1 witness."]
    and tab.is_disabled("Tick this step")
  tab.click("Ines Moreau confirms")
  tab.click("Tick this step")
  expect heading(tab) == "Call the roll" and tab.is_disabled("Tick this step")
}

test "a step about a card waits for its custodian as well as the witnesses" {
  tab = open_at(:check_seal(card_1))
  expect tab.texts(css(".signers b")) == ["Amara Okafor", "Grace Tan", "Hugo Silva", "Ines Moreau"]
  sign(tab)
  tab.type("Number on the bag", "51403")
  tab.press("enter")
  expect tab.texts(css(".waiting")) == ["Waiting for Amara Okafor."]
}

test "a number that's misheard can be read again at no cost" {
  tab = open_at(:check_seal(machine))
  sign_and_tick(tab)
  expect tab.has_text(role(:alert), "Type the seal's number")
  tab.type("Number on the bag", "40171")
  tab.click("Tick this step")
  expect tab.is_visible("40171 isn't the number on record")
  tab.click("Read it again")
  expect not tab.is_visible("Matches the record")
  tab.type("Number on the bag", "40 117")
  expect tab.is_visible("Matches the record")
  tab.click("Tick this step")
  expect heading(tab) == "Unseal the Key machine"
}

test "a number that's really wrong starts a detour" {
  tab = open_at(:check_seal(machine))
  tab.type("Number on the bag", "40171")
  sign_and_tick(tab)
  tab.click("The seal is wrong")
  expect heading(tab) == "Announce the wrong seal on the Key machine"
}

test "a new bag needs an unused number, which is read back the same" {
  tab = open_at(:seal(card_1))
  sign(tab, keeper: "Amara Okafor")
  for (number, read_back, complaint) in [
    ("051403", "051403", "Seal 51403 has been broken"),
    ("51529", "51529", "Seal 51529 is already on another bag"),
    ("800", "880", "The two readings differ"),
  ] {
    tab.type("Number on the new bag", number)
    tab.type("As it's read back", read_back)
    tab.click("Tick this step")
    expect tab.has_text(role(:alert), complaint)
  }

  tab.type("As it's read back", "800")
  tab.click("Tick this step")
  expect heading(tab) == "Check the seal on Card 2"
}

test "a step that couldn't be saved isn't passed over in silence" {
  tab = rehearse()
  tab.set_storage_full(true)
  sign_and_tick(tab)
  expect tab.is_visible("Your changes couldn't be saved on this device.")
  tab.set_storage_full(false)
  sign_and_tick(tab)
  tab.reload()
  expect heading(tab) == "Check the seal on the Key machine"
}

test "a second tab follows along, and drops what was confirmed for a step that has passed" {
  first = rehearse()
  second = open_tab("/")
  sign(second)
  sign_and_tick(first)
  expect heading(second) == "Call the roll" and second.is_disabled("Tick this step")
  sign_and_tick(second)
  first.reload()
  expect heading(first) == "Check the seal on the Key machine"
}

test "a new bag can't have the number that was read from a wrong seal" {
  tab = open_at(:check_seal(card_1))
  tab.type("Number on the bag", "800")
  sign_and_tick(tab, keeper: "Amara Okafor")
  tab.click("The seal is wrong")
  sign_and_tick(tab)
  tab.type("Number on the new bag", "800")
  tab.type("As it's read back", "800")
  sign_and_tick(tab)
  expect heading(tab) == "Seal the Key machine"
  expect tab.has_text(role(:alert), "Seal 800 was read from a bag that can't be trusted")
}

test "a reading is right however it's spelled, and is given as the bag's own number" {
  set_time_limit(120s)
  (id, reading, printed) = each(
    (machine, "BB46584614", "BB 4658-4614"),
    (machine, "bb-4658 4614", "BB 4658-4614"),
    (card_1, "41170", "004-1170"),
  )
  tab = open_at(:check_seal(id), plan: lettered_plan())
  expect not tab.screen().contains(printed)
  tab.type("Number on the bag", reading)
  expect tab.is_visible("Matches the record")
  sign_and_tick(tab, keeper: if id == card_1 { "Amara Okafor" } else { none })
  expect tab.texts(css("blockquote"))[0].starts_with("The seal on bag {printed} matches the record")
  tab.click("Minutes")
  expect tab.texts(css(".attested")).last()?.starts_with("The seal read {printed}. ") == true
}

test "a letter or a zero makes a reading wrong, and that's given as it was typed" {
  set_time_limit(120s)
  tab = open_at(:check_seal(machine), plan: lettered_plan())
  sign(tab)
  for reading in ["46584614", "BB046584614", "bc 4658-4614"] {
    if tab.is_visible("Read it again") { tab.click("Read it again") }
    tab.type("Number on the bag", reading)
    expect not tab.is_visible("Matches the record")
    tab.click("Tick this step")
    expect tab.is_visible("{reading.upper_ascii()} isn't the number on record")
  }

  tab.click("The seal is wrong")
  expect tab.has_text(css("blockquote"), "reads BC 4658-4614, and the record says BB 4658-4614.")
  expect tab.texts(css(".step-title")).has("Replace the Key machine with the Key machine (spare)")
  tab.click("Minutes")
  expect tab.texts(css(".attested"))[2].starts_with("The seal read BC 4658-4614. ")
  tab.click("Custody")
  tab.click("Key machine")
  expect tab.texts(css("td:nth-child(4)"))
    == ["In bag BB 4658-4614", "Wrong seal: it read BC 4658-4614"]
}

test "a new bag's letters and zeros have to be read back, and it keeps its first spelling" {
  set_time_limit(120s)
  tab = open_at(:seal(card_1), plan: lettered_plan())
  sign(tab, keeper: "Amara Okafor")
  for read_back in ["TEB731", "TEB-OOO731"] {
    type_new_bag(tab, "teb-000731", read_back)
    tab.click("Tick this step")
    expect tab.has_text(role(:alert), "The two readings differ")
  }

  tab.type("As it's read back", "TEB 000731")
  tab.click("Tick this step")
  tab.click("Minutes")
  expect tab.texts(css(".attested"))[11].starts_with("The new bag is TEB-000731. ")
}

test "a used number can't come back under another spelling, and is named as its bag has it" {
  set_time_limit(120s)
  tab = open_at(:seal(card_1), plan: lettered_plan())
  sign(tab, keeper: "Amara Okafor")
  for (number, complaint) in [
    ("b-b46584614", "Seal BB 4658-4614 has been broken"),
    ("41170", "Seal 004-1170 has been broken"),
    ("0 515-29", "Seal 51529 is already on another bag"),
  ] {
    type_new_bag(tab, number, number)
    tab.click("Tick this step")
    expect tab.has_text(role(:alert), complaint)
  }
}

test "what isn't a seal's number is refused, and can't go on the record as a wrong one" {
  set_time_limit(120s)
  is_check = each(true, false)
  tab = open_at(if is_check { :check_seal(card_2) } else { :seal(card_2) }, plan: lettered_plan())
  fields: List<Text> = if is_check {
    ["Number on the bag"]
  } else {
    ["Number on the new bag", "As it's read back"]
  }

  before = tab.stored(:unsent, "ceremony")
  sign(tab, keeper: "Ben Lindqvist")
  for field in fields {
    expect tab.attribute(field, "inputmode") is none
    for typed in not_seals {
      tab.type(field, typed)
      tab.click("Tick this step")
      expect tab.has_text(role(:alert), allowed) and not tab.is_visible("The seal is wrong")
    }

    tab.type(field, "800")
  }

  expect tab.stored(:unsent, "ceremony") == before
}
