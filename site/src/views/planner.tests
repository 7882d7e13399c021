import random
import test_tabs { css, open_tab }
import ../driver { allowed, fill_in_plan }

with test_tabs

test "an empty plan says what it needs, and can't begin" {
  tab = open_tab("/")
  tab.click("Plan a ceremony")
  expect tab.texts(css(".readiness li")) == [
    "Say which election this is for.",
    "Give everyone a name.",
    "Give a seal number for: Card 1, Card 2, Card 3, Card 4, Key machine. It can have {allowed}",
  ]
  expect tab.is_disabled("Begin the ceremony") and tab.is_disabled("Rehearse it first")
}

test "a plan outlasts a reload, and becomes the script" {
  tab = fill_in_plan()
  tab.click("Remove Custodian 1")
  tab.reload()
  tab.click("Plan a ceremony")
  tab.click("Begin the ceremony")
  expect tab.has_text(css("blockquote"), "Club vote. I am Cat,")
  expect tab.has_text(css("blockquote"), "we hand out 2 cards. It will take 2 of them")
  expect tab.texts(css(".seats b")) == ["Bo", "Cy"]
  expect tab.texts(css(".safe .tape")) == ["Seal 20", "Seal 12", "Seal 13", "Seal 14"]
}

test "slips in a plan are caught" {
  (field, typed, complaint) = each(
    ("Seal on spare card 1", "0-11", "Seal 11 is on more than one bag."),
    ("Witness 2", " ann", "Ann is listed more than once. Each person has one role."),
    (
      "Spare's seal, if any",
      "2/",
      "Give a seal number for: Key machine (spare). It can have {allowed}",
    ),
  )
  tab = fill_in_plan()
  tab.type(field, typed)
  expect tab.texts(css(".readiness li")) == [complaint]
}

test "losing a custodian doesn't quietly lower the threshold" {
  tab = fill_in_plan()
  tab.type("Cards needed to open the count", "3")
  tab.click("Remove Custodian 3")
  expect tab.texts(css(".readiness li")) == ["It can't take more cards than there are custodians."]
}

test "a planner that was left open in another tab doesn't wipe the plan" {
  idle = open_tab("/")
  idle.click("Plan a ceremony")
  tab = fill_in_plan()
  idle.type("Election", "Club election")
  tab.reload()
  tab.click("Plan a ceremony")
  expect tab.value("Election") == "Club election" and tab.value("Seal on Card 2") == "12"
}

test "whichever tab each change is made in, both end with the plan that one tab would have" {
  set_time_limit(120s)
  var rng = random.new(u32(each(0..4)))
  (tabs, alone) = ([open_tab("/"), open_tab("/")], open_tab("/", browser: "alone"))
  for tab in tabs[..] + [alone] { tab.click("Plan a ceremony") }
  for turn in 0..10 {
    change = rng.below(6)
    for tab in [tabs[rng.below(2)], alone] {
      match change {
        0 => tab.type("Election", "{turn}")
        1 => tab.type("Seal on Card 2", "{turn}")
        2 => tab.click("Add a witness")
        3 => tab.click("Add a custodian")
        4 => tab.type("Witnesses needed for each step", "{1 + turn % 2}")
        else => {
          tab.click("Back")
          tab.click("Plan a ceremony")
        }
      }
    }
  }

  for tab in tabs { expect tab.screen() == alone.screen() }
  expect tabs[0].stored(:local, "draft") == alone.stored(:local, "draft")
}
