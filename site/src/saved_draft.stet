import storage
import ./rules/draft { Draft }
import ./rules/seals { Seal }

// The plan that's being typed, as this browser keeps it.
pub helper saved_draft(on.outside_change) {
  live slot = storage.slot("draft", Draft {}, on.outside_change: on.outside_change())

  pub live value = @slot.value

  pub fn set(draft: Draft) { @slot.set(draft) }

  pub fn blank_barred(barred: [Seal]) { @slot.change(it => it.blank_barred(barred)) }
}
