import ../rules/ledger { Name }
import ../rules/people { Person, Quorum }
import ../words/phrases { listed }

// A box for each person whose word counts toward the step.
pub view Signers(people: [Person], quorum: Quorum, edit signers: List<Name>) {
  fn set(name: Name, has_signed: Bool) {
    @signers.retain(other => other != name)
    if has_signed { @signers.push(name) }
  }

  <fieldset class="signers">
    <legend class="eyebrow">"Who confirms it?"</legend>
    for person in people {
      is_keeper = quorum.keeper == person.name
      if not person.is_present or not (is_keeper or person.role == :witness) { continue }
      <label>
        <input
          type="checkbox"
          aria-label="{person.name} confirms"
          checked={@signers.has(person.name)}
          on.change={set(person.name, checked)}
        />
        <span><b>{person.name}</b><small>{person.role.label}</small></span>
      </label>
    }
  </fieldset>
}

pub fn waiting_for(missing: Quorum) -> Text {
  var awaited = List<Text>()
  if missing.keeper is some(name) { awaited.push(name) }
  if missing.witnesses > 0 {
    awaited.push(missing.witnesses.with_noun("witness", "witnesses"))
  }

  if awaited.is_empty() { "Witnessed." } else { "Waiting for {listed(awaited)}." }
}
