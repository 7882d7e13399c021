import json
import test_tabs { BrowserTab, css }
import ./driver { open_on, sign }
import ./rules/ceremony { Ceremony }
import ./rules/helpers { go_to, machine, report }
import ./rules/plan { Plan }
import ./rules/rehearsal { sample_plan }

with test_tabs

fn at_unsealing(plan: Plan) -> Ceremony {
  var begun = Ceremony(plan)
  go_to(edit begun, :unseal(machine))
  begun
}

// The machine has been sealed for a recess, and is about to be opened for a second time.
fn at_second_unsealing(plan: Plan) -> Ceremony {
  var begun = at_unsealing(plan)
  go_to(edit begun, :make_key)
  report(edit begun, :recess)
  go_to(edit begun, :unseal(machine))
  begun
}

type Deed = tick | report | put_away

// Each does all but the last press, and returns the label of that.
fn prepare(tab: BrowserTab, deed: Deed) -> Text {
  match deed {
    :tick => {
      sign(tab)
      "Tick this step"
    }
    :report => {
      tab.click("Recess")
      "Put it on the record"
    }
    :put_away => {
      tab.click("More")
      tab.click("End the rehearsal…")
      "End it"
    }
  }
}

fn expect_untouched(other: Ceremony, deed: Deed, is_heard: Bool) {
  tab = open_on(at_unsealing(sample_plan))
  last_press = prepare(tab, deed)
  tab.store(:unsent, "ceremony", driver.saved_text(other), is_heard: is_heard)
  if tab.count(css("button:enabled", text: last_press)) > 0 { tab.click(last_press) }
  kept = json.decode<Saved>(tab.stored(:unsent, "ceremony") else panic("nothing is saved"))
  expect kept.record == other.to_record()
}

// In these the other record has the same step next, so the rules alone would accept the press.
test "what was agreed to for one ceremony never changes another" {
  set_time_limit(120s)
  plan = each(Plan { ..sample_plan, is_rehearsal: false }, Plan { ..sample_plan, title: "Other" })
  expect_untouched(
    at_unsealing(plan),
    each(Deed.tick, Deed.report, Deed.put_away),
    each(false, true),
  )
}

test "a tab that has missed some steps changes nothing" {
  set_time_limit(120s)
  expect_untouched(
    at_second_unsealing(sample_plan),
    each(Deed.tick, Deed.report, Deed.put_away),
    false,
  )
}
