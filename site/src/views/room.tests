import test_tabs { BrowserTab, css, wait }
import ../driver {
  heading, open_at, open_on, report_damage, saved_text, sign, sign_and_tick, type_new_bag,
}
import ../rules/ceremony { Ceremony }
import ../rules/chance { random_ceremony }
import ../rules/helpers {
  at_step, card_1, card_2, card_5, go_to, lettered_plan, next_step, report, report_trouble, tick,
}
import ../rules/seals { Seal }

with test_tabs

test "each object is drawn once, where it is" {
  tab = open_at(:withdraw(card_2))
  expect tab.count(css(".room .thing")) == 10
  expect tab.texts(css(".baize .name")) == ["Key machine", "Card 2", "Boot drive"]
  expect tab.texts(css(".slot .subject .name")) == ["Card 2"]
    and tab.count(css(".baize .bagged")) == 0
  expect tab.texts(css(".seats li:first-child .tape")) == ["Seal 70001"]
  expect tab.texts(css(".safe .name"))
    == ["Key machine (spare)", "Boot drive (spare)", "Card 3", "Card 4", "Card 5", "Card 6"]
  expect tab.texts(css(".spent s")) == ["40117", "40238", "51403", "51529"]
  expect tab.count(css(".written")) == 2
}

test "a struck card is drawn in the evidence box, or with whoever carried it off" {
  var ceremony = at_step(:check_seal(card_1))
  tick(edit ceremony, number: Seal(9))
  go_to(edit ceremony, :write_share(card_5))
  report(edit ceremony, :left("Amara Okafor", true))
  go_to(edit ceremony, :resume)
  tab = open_on(ceremony)
  expect tab.texts(css(".evidence .struck .name")) == ["Card 1"]
  expect tab.texts(css(".outside .struck .name")) == ["Card 5"]
  expect tab.texts(css(".outside .who small")) == ["Stood down"]
  expect tab.texts(css(".seats b")) == ["Ben Lindqvist", "Chen Wei", "Dara Murphy", "Elif Demir"]
  expect tab.texts(css(".seats li:last-child .who small")) == ["Acting custodian"]
  expect tab.texts(css(".seats li:last-child .name")) == ["Card 6"]
}

test "a deputy has to confirm a reading, and its number is hidden until that's ticked" {
  set_time_limit(120s)
  var ceremony = at_step(:unseal(card_1))
  report(edit ceremony, :left("Amara Okafor", false))
  go_to(edit ceremony, :appoint(card_1, "Elif Demir"))
  tab = open_on(ceremony)
  expect tab.screen().contains("51403")
  sign_and_tick(tab, keeper: "Elif Demir")
  expect heading(tab) == "Check the seal on Card 1" and not tab.screen().contains("51403")
  tab.type("Number on the bag", "51403")
  sign(tab)
  expect tab.is_disabled("Tick this step") and not tab.has_text(css(".room"), "51403")
  tab.click("Elif Demir confirms")
  tab.click("Tick this step")
  expect heading(tab) == "Hand Card 1 to Elif Demir"
  expect tab.texts(css(".subject .tape")) == ["Seal 51403"]
}

// A ceremony that has stopped at a check, for each kind of check that turns up in random ones.
fn kinds_of_check() -> List<Ceremony> {
  var found = Map<Text, Ceremony>()
  for seed in 0..100 {
    whole = random_ceremony(u32(seed))
    var ceremony = Ceremony(whole.plan)
    for entry in whole.log {
      ceremony.record(entry.event)
      room = ceremony.room
      cue = next_cue(room) else continue
      :check_seal(id) = cue.step else continue
      place = if room.holder_of(id) is none { "{room.item(id).place == :safe}" } else { "held" }
      kind = "{cue.part.name} {place} {room.item(id).is_card} {room.is_winding_up()}"
      if not found.has(kind) { found[kind] = ceremony }
    }
  }

  found.values()
}

test "whatever bag is being checked, and wherever it is, its number alone is off the screen" {
  set_time_limit(120s)
  checks = kinds_of_check()
  expect checks.size >= 8
  tab = open_on(checks[0])
  for ceremony in checks {
    tab.store(:unsent, "ceremony", saved_text(ceremony))
    screen = tab.screen()
    for id, item in ceremony.room.ledger.items {
      seal = item.seal else continue
      expect screen.contains("{seal}") == (next_step(ceremony) != :check_seal(id))
    }
  }
}

test "what's missing is drawn where it was last seen, and stamped" {
  var ceremony = at_step(:write_share(card_2))
  for card in [card_1, card_5] { report_trouble(edit ceremony, card, :missing) }
  report_trouble(edit ceremony, card_2, :failed)
  report(edit ceremony, :left("Amara Okafor", false))
  tab = open_on(ceremony)
  expect tab.texts(css(".outside .missing .name")) == ["Card 1"]
  expect tab.texts(css(".safe .missing .name")) == ["Card 5"]
  expect tab.texts(css(".room .stamp")) == ["struck", "missing", "missing"]
}

fn is_inside(tab: BrowserTab, part: Str, whole: Str) -> Bool {
  (inner, outer) = (tab.bounding_box(css(part)), tab.bounding_box(css(whole)))
  outer.x <= inner.x
    and inner.x + inner.width <= outer.x + outer.width
    and outer.y <= inner.y
    and inner.y + inner.height <= outer.y + outer.height
}

fn are_apart(tab: BrowserTab, one: Str, other: Str) -> Bool {
  (a, b) = (tab.bounding_box(css(one)), tab.bounding_box(css(other)))
  a.x + a.width <= b.x or b.x + b.width <= a.x or a.y + a.height <= b.y or b.y + b.height <= a.y
}

test "a long number shows whole on its bag, covers nothing, and isn't covered by a stamp" {
  set_time_limit(120s)
  number =
    each("ABCDEFGH-12345678", "W - W - W - W - W - W - W - W - 1 - 2 - 3 - 4 - 5 - 6 - 7 - 8")
  tab = open_at(:seal(card_2), plan: lettered_plan())
  type_new_bag(tab, number, number)
  sign_and_tick(tab, keeper: "Ben Lindqvist")
  report_damage(tab, "Card 2", "Its bag was found damaged")
  wait(1s)
  seat = ".seats li:nth-child(2)"
  tape = "{seat} .tape"
  expect tab.texts(css(tape)) == ["Seal {number}"]
  for width in [360, 390, 1366] {
    tab.resize(width, 800)
    expect not tab.overflows_horizontally(css(tape)) and not tab.overflows_horizontally(css("html"))
    expect is_inside(tab, tape, "{seat} .thing") and is_inside(tab, "{seat} .thing", seat)
    for other in [".who", ".smart-card", ".name", ".stamp"] {
      expect are_apart(tab, tape, "{seat} {other}")
    }
  }
}
