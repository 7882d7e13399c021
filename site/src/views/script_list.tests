import test_tabs { css }
import ../driver { open_at, sign_and_tick }
import ../rules/helpers { machine }

test "the script shows a detour where it was promised" with test_tabs {
  tab = open_at(:check_seal(machine))

  // That's 2 to open, 5 for the equipment and the key, 6 for each of 4 cards, and 6 to close.
  expect tab.count(css(".script li")) == 37
  expect tab.texts(css(".script .done .step-title")) == ["Open the ceremony", "Call the roll"]

  tab.type("Number on the bag", "5")
  sign_and_tick(tab)
  promised = tab.texts(css(".preview li"))
  expect promised == [
    "Announce the wrong seal on the Key machine",
    "Quarantine the Key machine",
    "Replace the Key machine with the Key machine (spare)",
    "Check the seal on the Key machine (spare)",
    "Unseal the Key machine (spare)",
    "Return to the script",
  ]

  tab.click("The seal is wrong")
  expect tab.texts(css(".script .detour .step-title")) == promised
  expect tab.texts(css("#current-step .mark")) == ["4"]
  expect tab.count(css(".script .part")) == 7 and tab.count(css(".script li")) == 42
}
