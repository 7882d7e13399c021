// Keeps a bag's number running from left to right, whatever name is drawn before it.

// Draw a sentence through this if a bag's number may come after a name. It also needs an English
// word just before the number, as in "bag 004-1170", or else the number goes in a <bdi>.
pub fn left_to_right(sentence: Str) -> Text {
  var shown = ""
  for c in sentence.chars {
    if not can_turn_text(c) { shown.push_char(c) }
  }

  shown
}

// A pasted name may have one of these invisible marks, which can turn all that follows it.
table can_turn_text(c: Char) -> Bool {
  '\u{202b}' => true  // Right-to-left embedding
  '\u{202e}' => true  // Right-to-left override
  '\u{2067}' => true  // Right-to-left isolate
  '\u{2068}' => true  // First strong isolate, which takes the direction of the name
  else       => false
}

test "the four marks that can turn a sentence are dropped, and other invisible ones stay" {
  expect left_to_right("a\u{202b}b\u{202e}c\u{2067}d\u{2068}é") == "abcdé"
  expect left_to_right("\u{202a}\u{202c}\u{2069}\u{200f}") == "\u{202a}\u{202c}\u{2069}\u{200f}"
}
