import test_tabs { css, open_tab, role }
import ../driver { heading, open_at, rehearse, sign, sign_and_tick }
import ../rules/helpers { card_1, machine }

with test_tabs

test "a step waits for its witnesses, and their word doesn't carry over to the next" {
  tab = rehearse()
  expect tab.texts(css(".waiting")) == ["Waiting for 2 witnesses."]
  sign(tab)
  tab.click("Hugo Silva confirms")
  expect tab.texts(css(".waiting")) == ["Waiting for 1 witness."]
    and tab.is_disabled("Tick this step")
  tab.click("Ines Moreau confirms")
  tab.click("Tick this step")
  expect heading(tab) == "Call the roll" and tab.is_disabled("Tick this step")
}

test "a step about a card waits for its custodian too" {
  tab = open_at(:check_seal(card_1))
  expect tab.texts(css(".signers b")) == ["Amara Okafor", "Grace Tan", "Hugo Silva", "Ines Moreau"]
  sign(tab)
  tab.type("Number on the bag", "51403")
  tab.press("enter")
  expect tab.texts(css(".waiting")) == ["Waiting for Amara Okafor."]
}

test "a number that's misheard can be read again at no cost" {
  tab = open_at(:check_seal(machine))
  sign_and_tick(tab)
  expect tab.has_text(role(:alert), "Type the seal's number")
  tab.type("Number on the bag", "40171")
  tab.click("Tick this step")
  expect tab.is_visible("40171 isn't the number on record")
  tab.click("Read it again")
  expect not tab.is_visible("Matches the record")
  tab.type("Number on the bag", "40 117")
  expect tab.is_visible("Matches the record")
  tab.click("Tick this step")
  expect heading(tab) == "Unseal the Key machine"
}

test "a number that's really wrong starts a detour" {
  tab = open_at(:check_seal(machine))
  tab.type("Number on the bag", "40171")
  sign_and_tick(tab)
  tab.click("The seal is wrong")
  expect heading(tab) == "Announce the wrong seal on the Key machine"
}

test "a new bag needs an unused number, which is read back the same" {
  tab = open_at(:seal(card_1))
  sign(tab, keeper: "Amara Okafor")
  for (number, read_back, complaint) in [
    ("051403", "051403", "Seal 51403 has been broken"),
    ("51529", "51529", "Seal 51529 is already on another bag"),
    ("800", "880", "The two readings differ"),
  ] {
    tab.type("Number on the new bag", number)
    tab.type("As it's read back", read_back)
    tab.click("Tick this step")
    expect tab.has_text(role(:alert), complaint)
  }

  tab.type("As it's read back", "800")
  tab.click("Tick this step")
  expect heading(tab) == "Check the seal on Card 2"
}

test "a step that couldn't be saved isn't passed over in silence" {
  tab = rehearse()
  tab.set_storage_full(true)
  sign_and_tick(tab)
  expect tab.is_visible("Your changes couldn't be saved on this device.")
  tab.set_storage_full(false)
  sign_and_tick(tab)
  tab.reload()
  expect heading(tab) == "Check the seal on the Key machine"
}

test "a second tab follows along, and drops what was confirmed for a step that has passed" {
  first = rehearse()
  second = open_tab("/")
  sign(second)
  sign_and_tick(first)
  expect heading(second) == "Call the roll" and second.is_disabled("Tick this step")
  sign_and_tick(second)
  first.reload()
  expect heading(first) == "Check the seal on the Key machine"
}

test "a new bag can't have the number that was read from a wrong seal" {
  tab = open_at(:check_seal(card_1))
  tab.type("Number on the bag", "800")
  sign_and_tick(tab, keeper: "Amara Okafor")
  tab.click("The seal is wrong")
  sign_and_tick(tab)
  tab.type("Number on the new bag", "800")
  tab.type("As it's read back", "800")
  sign_and_tick(tab)
  expect heading(tab) == "Seal the Key machine"
  expect tab.has_text(role(:alert), "Seal 800 was read from a bag that can't be trusted")
}
