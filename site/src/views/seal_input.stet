// A field for a bag's number, which the browser mustn't complete or correct. The form that it's in
// gives it its size.
pub view SealInput(label: Str, edit text: Text) {
  <label class="seal">
    {label}
    <input
      class="digits"
      autocapitalize="characters"
      autocomplete="off"
      autocorrect="off"
      spellcheck="false"
      value={edit @text}
    />
  </label>
}
