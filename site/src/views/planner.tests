import json
import random
import test_tabs { css, open_tab }
import ../driver { allowed, fill_in_plan, kept_by, not_seals }
import ../rules/draft { CustodianRow, EquipmentRow }
import ../rules/helpers { lettered_plan }

with test_tabs

test "an empty plan says what it needs, and can't begin" {
  tab = open_tab("/")
  tab.click("Plan a ceremony")
  expect tab.texts(css(".readiness li")) == [
    "Say which election this is for.",
    "Give everyone a name.",
    "Give a seal number for: Card 1, Card 2, Card 3, Card 4, Key machine. It can have {allowed}",
  ]
  expect tab.is_disabled("Begin the ceremony") and tab.is_disabled("Rehearse it first")
}

test "a plan outlasts a reload, and becomes the script" {
  tab = fill_in_plan()
  tab.click("Remove Custodian 1")
  tab.reload()
  tab.click("Plan a ceremony")
  tab.click("Begin the ceremony")
  expect tab.has_text(css("blockquote"), "Club vote. I am Cat,")
  expect tab.has_text(css("blockquote"), "we hand out 2 cards. It will take 2 of them")
  expect tab.texts(css(".seats b")) == ["Bo", "Cy"]
  expect tab.texts(css(".safe .tape")) == ["Seal 20", "Seal 12", "Seal 13", "Seal 14"]
}

test "slips in a plan are caught" {
  (field, typed, complaint) = each(
    ("Seal on spare card 1", "0-11", "Seal 11 is on more than one bag."),
    ("Witness 2", " ann", "Ann is listed more than once. Each person has one role."),
    (
      "Spare's seal, if any",
      "2/",
      "Give a seal number for: Key machine (spare). It can have {allowed}",
    ),
  )
  tab = fill_in_plan()
  tab.type(field, typed)
  expect tab.texts(css(".readiness li")) == [complaint]
}

test "losing a custodian doesn't quietly lower the threshold" {
  tab = fill_in_plan()
  tab.type("Cards needed to open the count", "3")
  tab.click("Remove Custodian 3")
  expect tab.texts(css(".readiness li")) == ["It can't take more cards than there are custodians."]
}

test "a planner that was left open in another tab doesn't wipe the plan" {
  idle = open_tab("/")
  idle.click("Plan a ceremony")
  tab = fill_in_plan()
  idle.type("Election", "Club election")
  tab.reload()
  tab.click("Plan a ceremony")
  expect tab.value("Election") == "Club election" and tab.value("Seal on Card 2") == "12"
}

test "whichever tab each change is made in, both end with the plan that one tab would have" {
  set_time_limit(120s)
  var rng = random.new(u32(each(0..4)))
  (tabs, alone) = ([open_tab("/"), open_tab("/")], open_tab("/", browser: "alone"))
  for tab in tabs[..] + [alone] { tab.click("Plan a ceremony") }
  for turn in 0..10 {
    change = rng.below(6)
    for tab in [tabs[rng.below(2)], alone] {
      match change {
        0 => tab.type("Election", "{turn}")
        1 => tab.type("Seal on Card 2", "{turn}")
        2 => tab.click("Add a witness")
        3 => tab.click("Add a custodian")
        4 => tab.type("Witnesses needed for each step", "{1 + turn % 2}")
        else => {
          tab.click("Back")
          tab.click("Plan a ceremony")
        }
      }
    }
  }

  for tab in tabs { expect tab.screen() == alone.screen() }
  expect tabs[0].stored(:local, "draft") == alone.stored(:local, "draft")
}

test "a plan keeps each number as it was typed, only tidied" {
  set_time_limit(120s)
  plan = lettered_plan()
  tab = open_tab("/")
  tab.store(:local, "draft", json.encode(Draft {
    title: plan.title,
    chair: plan.chair,
    custodians: List.filled_by(4, at => CustodianRow {
      name: plan.custodians[at],
      seal: "{plan.card_seals[at]}",
    }),
    deputies: plan.deputies,
    witnesses: plan.witnesses,
    threshold: 3,
    equipment: [
      EquipmentRow { name: "Key machine", spare_seal: "40562" },
      EquipmentRow { name: "Boot drive", seal: "40238", spare_seal: "40674" },
    ],
    spare_card_seals: ["51886", "51995"],
  }))

  tab.click("Plan a ceremony")
  tab.type(
    css(".entry:has([aria-label='Remove Equipment 1']) label:nth-child(2) input"),
    " bb  4658-4614 ",
  )
  tab.type("Seal on Card 1", "004-1170")
  tab.click("Begin the ceremony")
  expect tab.texts(css(".safe .tape"))[..5]
    == ["Seal BB 4658-4614", "Seal 40562", "Seal 40238", "Seal 40674", "Seal 004-1170"]
  expect kept_by(tab).record?.plan == plan
}

test "each of the planner's fields takes letters, refuses what isn't a seal, and says what is" {
  set_time_limit(120s)
  (field, object) = each(
    ("Seal on Card 2", "Card 2"),
    ("Seal on spare card 1", "Card 4"),
    ("Its seal", "Key machine"),
    ("Spare's seal, if any", "Key machine (spare)"),
  )
  tab = fill_in_plan()
  for typed in not_seals {
    tab.type(field, typed)
    expect tab.texts(css(".readiness li"))
      == ["Give a seal number for: {object}. It can have {allowed}"]
    expect tab.is_disabled("Begin the ceremony")
  }

  tab.type(field, "a11")
  expect not tab.is_disabled("Begin the ceremony") and tab.attribute(field, "inputmode") is none
}
