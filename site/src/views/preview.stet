import ../rules/ceremony { Action, Ceremony }
import ../words/outline { consequence_of }

// Nothing can be taken off the record, so the chair sees each detour before agreeing to it.
pub view DetourPreview(ceremony: Ceremony, action: Action) {
  consequence = consequence_of(ceremony, action) else return

  <section class="preview">
    <h3 class="eyebrow">
      "This makes a detour of {consequence.detour.size.with_noun("step", "steps")}"
    </h3>
    <ol tabindex="0" aria-label="The detour">
      for index, title in consequence.detour key index { <li>{title}</li> }
    </ol>
  </section>
  if consequence.warning is some(warning) { <p class="alert danger">{warning}</p> }
}
