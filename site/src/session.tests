import json
import random
import test_tabs { BrowserTab, css, role }
import ./driver {
  heading, kept_by, open_at, open_on, report_departure, report_return, sign, sign_and_tick,
}
import ./rules/ceremony { Ceremony }
import ./rules/helpers { at_step, go_to, machine, real_plan, report }
import ./rules/plan { Plan }
import ./rules/rehearsal { sample_plan }

with test_tabs

fn at_unsealing(plan: Plan) -> Ceremony { at_step(:unseal(machine), plan: plan) }

// The machine has been sealed for a recess, and is about to be opened for a second time.
fn at_second_unsealing(plan: Plan) -> Ceremony {
  var begun = at_unsealing(plan)
  go_to(edit begun, :make_key)
  report(edit begun, :recess)
  go_to(edit begun, :unseal(machine))
  begun
}

type Deed = tick | report | put_away

// Each does all but the last press, and returns the label of that.
fn prepare(tab: BrowserTab, deed: Deed) -> Text {
  match deed {
    :tick => {
      sign(tab)
      "Tick this step"
    }
    :report => {
      tab.click("Recess")
      "Put it on the record"
    }
    :put_away => {
      tab.click("More")
      tab.click("End the rehearsal…")
      "End it"
    }
  }
}

fn expect_untouched(other: Ceremony, deed: Deed, is_heard: Bool) {
  tab = open_on(at_unsealing(sample_plan))
  last_press = prepare(tab, deed)
  tab.store(:unsent, "ceremony", driver.saved_text(other), is_heard: is_heard)
  if tab.count(css("button:enabled", text: last_press)) > 0 { tab.click(last_press) }
  kept = kept_by(tab)
  expect kept.record == Record.of(other)
}

// In these the other record has the same step next, so the rules alone would accept the press.
test "what was agreed to for one ceremony never changes another" {
  set_time_limit(120s)
  plan = each(real_plan, Plan { ..sample_plan, title: "Other" })
  expect_untouched(
    at_unsealing(plan),
    each(Deed.tick, Deed.report, Deed.put_away),
    each(false, true),
  )
}

test "a tab that has missed some steps changes nothing" {
  set_time_limit(120s)
  expect_untouched(
    at_second_unsealing(sample_plan),
    each(Deed.tick, Deed.report, Deed.put_away),
    false,
  )
}

fn warns(tab: BrowserTab) -> Bool {
  tab.texts(role(:alert))
    .any(it => it.contains("Not saved.") and it.contains("Download the record"))
}

fn expect_warning_on_each_sheet(tab: BrowserTab) {
  for sheet in ["Custody", "Minutes", "Script"] {
    tab.click(sheet)
    expect warns(tab)
  }
}

test "steps that couldn't be saved bring a warning, until they have been" {
  set_time_limit(120s)
  tab = open_at(:make_key, plan: real_plan)
  tab.set_storage_full(true)
  expect not warns(tab)
  sign_and_tick(tab)
  tab.click("Dismiss")
  expect_warning_on_each_sheet(tab)
  tab.type("Number on the bag", "51403")
  for _ in 0..3 {
    sign_and_tick(tab, keeper: "Amara Okafor")
    tab.press("escape")
    expect_warning_on_each_sheet(tab)
  }

  expect heading(tab) == "Take Card 1 out"
  tab.click("Download the record")
  expect json.decode<Record>(tab.downloads()[0].text()).replay()?.steps_done() == 10
  tab.click("Minutes")
  tab.set_printing(true)
  expect tab.is_visible("Proceedings") and not warns(tab)
  tab.set_printing(false)

  tab.click("Script")
  tab.set_storage_full(false)
  sign_and_tick(tab, keeper: "Amara Okafor")
  expect not warns(tab)
  tab.reload()
  expect heading(tab) == "Seal Card 1" and not warns(tab)
}

test "a report that couldn't be saved brings a warning, and is saved with the next" {
  set_time_limit(120s)
  tab = open_at(:make_key, plan: real_plan)
  tab.click(prepare(tab, :report))
  tab.set_storage_full(true)
  expect not warns(tab)
  report_departure(tab, "Ines Moreau")
  expect warns(tab)

  tab.set_storage_full(false)
  report_return(tab, "Ines Moreau")
  expect not warns(tab)
  tab.reload()
  tab.click("Minutes")
  expect tab.texts(css(".events h4"))[6..] == [
    "Reported: A recess has been called",
    "Reported: Ines Moreau has left the room",
    "Reported: Ines Moreau has come back",
  ]
}

type Happening = fill | free | tick | report | begin_again | reload | save_in_another_tab

fn bring_about(tab: BrowserTab, happening: Happening, turn: Int) {
  match happening {
    :fill => tab.set_storage_full(true)
    :free => tab.set_storage_full(false)
    :tick => {
      tab.click("Let the cast play")
      tab.click("Pause")
    }
    :report => {
      tab.click("Someone arrived")
      tab.type("Their name", "{turn}")
      tab.click("Put it on the record")
    }
    :begin_again => {
      tab.click(prepare(tab, :put_away))
      tab.click("Try a rehearsal")
    }
    :reload => {
      tab.reload()
      if tab.is_visible("Try a rehearsal") { tab.click("Try a rehearsal") }
    }
    :save_in_another_tab => {
      other = at_unsealing(Plan { ..sample_plan, title: "Election {turn}" })
      tab.store(:unsent, "ceremony", driver.saved_text(other))
    }
  }
}

fn shows_what_is_saved(tab: BrowserTab) -> Bool {
  kept = kept_by(tab)
  record = kept.record else return false
  tab.click("Minutes")
  shown = (tab.texts(css(".transcript h2")), tab.count(css(".events li")))
  tab.click("Script")
  shown.0 == [record.plan.title] and shown.1 == record.events.size
}

test "whatever happens, the page warns just when the record that it shows isn't the saved one" {
  set_time_limit(120s)
  var rng = random.new(u32(each(0..3)))
  tab = open_on(at_unsealing(sample_plan))
  for turn in 0..24 {
    bring_about(tab, Happening.all[rng.below(Happening.all.size)], turn)
    if tab.is_visible("Dismiss") { tab.click("Dismiss") }
    expect warns(tab) != shows_what_is_saved(tab)
  }
}
