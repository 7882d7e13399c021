import test_tabs { css }
import ../driver { heading, open_at, open_on, sign, sign_and_tick }
import ../rules/ceremony { Ceremony }
import ../rules/helpers { card_1, card_2, card_5, go_to, report, tick }
import ../rules/rehearsal { sample_plan }

with test_tabs

test "each object is drawn once, where it is" {
  tab = open_at(:withdraw(card_2))
  expect tab.count(css(".room .thing")) == 10
  expect tab.texts(css(".baize .name")) == ["Key machine", "Card 2", "Boot drive"]
  expect tab.texts(css(".slot .subject .name")) == ["Card 2"]
    and tab.count(css(".baize .bagged")) == 0
  expect tab.texts(css(".seats li:first-child .tape")) == ["Seal 70001"]
  expect tab.texts(css(".safe .name"))
    == ["Key machine (spare)", "Boot drive (spare)", "Card 3", "Card 4", "Card 5", "Card 6"]
  expect tab.texts(css(".spent s")) == ["40117", "40238", "51403", "51529"]
  expect tab.count(css(".written")) == 2
}

test "a struck card is drawn in the evidence box, or with whoever carried it off" {
  var ceremony = Ceremony(sample_plan)
  go_to(edit ceremony, :check_seal(card_1))
  tick(edit ceremony, number: 9)
  go_to(edit ceremony, :write_share(card_5))
  report(edit ceremony, :left("Amara Okafor", true))
  go_to(edit ceremony, :resume)
  tab = open_on(ceremony)
  expect tab.texts(css(".evidence .struck .name")) == ["Card 1"]
  expect tab.texts(css(".outside .struck .name")) == ["Card 5"]
  expect tab.texts(css(".outside .who small")) == ["Stood down"]
  expect tab.texts(css(".seats b")) == ["Ben Lindqvist", "Chen Wei", "Dara Murphy", "Elif Demir"]
  expect tab.texts(css(".seats li:last-child .who small")) == ["Acting custodian"]
  expect tab.texts(css(".seats li:last-child .name")) == ["Card 6"]
}

test "a deputy has to confirm a reading, and its number is hidden until that's ticked" {
  set_time_limit(120s)
  var ceremony = Ceremony(sample_plan)
  go_to(edit ceremony, :unseal(card_1))
  report(edit ceremony, :left("Amara Okafor", false))
  go_to(edit ceremony, :appoint(card_1, "Elif Demir"))
  tab = open_on(ceremony)
  expect tab.screen().contains("51403")
  sign_and_tick(tab, keeper: "Elif Demir")
  expect heading(tab) == "Check the seal on Card 1" and not tab.screen().contains("51403")
  tab.type("Number on the bag", "51403")
  sign(tab)
  expect tab.is_disabled("Tick this step") and not tab.has_text(css(".room"), "51403")
  tab.click("Elif Demir confirms")
  tab.click("Tick this step")
  expect heading(tab) == "Hand Card 1 to Elif Demir"
  expect tab.texts(css(".subject .tape")) == ["Seal 51403"]
}
