// Works the page as a chair would.
import json
import test_tabs { BrowserTab, css, open_tab }
import ./rules/ceremony { Ceremony }
import ./rules/helpers { at_step }
import ./rules/plan { Plan }
import ./rules/record { Record }
import ./rules/rehearsal { sample_plan }
import ./rules/saved { Saved }
import ./rules/steps { Step }

// How each refusal of a seal's number ends.
pub const allowed = "up to 16 letters (A to Z) and digits, with at least one digit from 1 to 9. "
  + "Spaces and dashes may go anywhere."

pub const not_seals: List<Text> = ["ABC", "000", "A0", "4.2", "A/17", "É17", "ABCDEFGH123456789"]

pub fn saved_text(ceremony: Ceremony) -> Text {
  `{"record":` + json.encode(Record.of(ceremony)) + "}"
}

pub fn kept_by(tab: BrowserTab) -> Saved {
  json.decode<Saved>(tab.stored(:unsent, "ceremony") else panic("nothing is saved"))
}

pub fn open_on(ceremony: Ceremony) -> BrowserTab {
  tab = open_tab("/")
  tab.store(:unsent, "ceremony", saved_text(ceremony))
  tab
}

// Opens the page on a ceremony that has gone smoothly as far as this step.
pub fn open_at(step: Step, plan: Plan = sample_plan) -> BrowserTab {
  open_on(at_step(step, plan: plan))
}

pub fn rehearse() -> BrowserTab {
  tab = open_tab("/")
  tab.click("Try a rehearsal")
  tab
}

pub fn heading(tab: BrowserTab) -> Text { tab.texts(css(".prompter > header h2")).join("") }

pub fn sign(tab: BrowserTab, keeper: Str? = none) {
  tab.click("Grace Tan confirms")
  tab.click("Hugo Silva confirms")
  if keeper is some(name) { tab.click("{name} confirms") }
}

pub fn sign_and_tick(tab: BrowserTab, keeper: Str? = none) {
  sign(tab, keeper: keeper)
  tab.click("Tick this step")
}

pub fn type_new_bag(tab: BrowserTab, number: Str, read_back: Str) {
  tab.type("Number on the new bag", number)
  tab.type("As it's read back", read_back)
}

pub fn report_departure(tab: BrowserTab, name: Str) {
  tab.click("Someone left")
  tab.type("Who left?", name)
  tab.click("Put it on the record")
}

pub fn report_return(tab: BrowserTab, name: Str) {
  tab.click("Someone arrived")
  tab.type("Who arrived?", name)
  tab.click("Put it on the record")
}

pub fn report_damage(tab: BrowserTab, object: Str, trouble: Str, note: Str = "") {
  tab.click("Damage or loss")
  tab.type("Which object?", object)
  tab.click(trouble)
  tab.type("Note for the minutes (optional)", note)
  tab.click("Put it on the record")
}

// Returns the question that the chair is then asked.
pub fn ask_to_put_away(tab: BrowserTab) -> ignorable Text {
  tab.click("More")
  tab.click("Put the ceremony away…")
  tab.texts(css("dialog p")).join(" ")
}

pub fn put_ceremony_away(tab: BrowserTab) {
  ask_to_put_away(tab)
  tab.click("It's saved, so remove it")
}

pub fn fill_in_plan() -> BrowserTab {
  tab = open_tab("/")
  fill_in(tab)
  tab
}

pub fn fill_in(tab: BrowserTab) {
  tab.click("Plan a ceremony")
  tab.type("Election", "Club vote")
  tab.type("Chair", "Cat ")
  for index, name in ["Ann", "Bo", "Cy"] {
    tab.type("Custodian {index + 1}", name)
    tab.type("Seal on Card {index + 1}", "{index + 11}")
  }

  tab.type("Witness 1", "Grace Tan")
  tab.type("Witness 2", "Hugo Silva")
  tab.type("Its seal", "20")
  tab.type("Deputy 1", "Di")
  tab.type("Seal on spare card 1", "14")
}
