import json
import ./helpers { typed_seal }

expect typed_seal(" bb  4658-4614 ").printed == "BB 4658-4614"
expect typed_seal("004-1170").printed == "004-1170"
expect typed_seal("-a - -  1-").printed == "-A - - 1-"
expect read_seal(each("ABCDEFGH-12345678", "0000 0000 0000 0001", "1", "z9")) is not none

expect read_seal(each("ABC", "000", "A0", "4.2", "A/17", "É17", "ABCDEFGH123456789")) is none
expect read_seal(each("", " - ", "0", "+7", "00000000000000001", "1_0", "1\t", "1\n2")) is none

// Unicode would make ASCII capitals or digits out of these.
expect read_seal(each("ß1", "ı1", "ſ1", "\u{212a}1", "１")) is none

fn is_right(reading: Str, on_bag: Str) -> Bool {
  is_same_seal(typed_seal(reading), typed_seal(on_bag))
}

expect is_right(each("BB46584614", "bb-4658 4614"), "BB 4658-4614")
expect not is_right(each("46584614", "BB046584614", "0BB46584614", "bc 4658-4614"), "BB 4658-4614")
expect is_right(each("41170", "0-0 041170", " 41-17 0"), "004-1170")
expect not is_right(each("4117", "411700", "OO41170", "41107"), "004-1170")
expect not is_right(each("TEB731", "TEB-OOO731", "TBE-000731"), "TEB-000731")
expect not is_right("17A", "017A")

table Keystroke | typed: Str | shown: Str {
  zero          | "0"        | "0"
  one           | "1"        | "1"
  nine          | "9"        | "9"
  small_a       | "a"        | "A"
  big_a         | "A"        | "A"
  small_o       | "o"        | "O"
  big_z         | "Z"        | "Z"
  space         | " "        | " "
  dash          | "-"        | "-"
}

// The README's rules for a number, a keystroke at a time.
test "whatever is typed is tidied, and known by its letters and digits" (keys: List<Keystroke>) {
  var printed = "", marks = List<Keystroke>(), is_spaced = false
  for key in keys {
    if key != :space {
      printed.add(if is_spaced { " {key.shown}" } else { key.shown })
    }

    is_spaced = key == :space and not printed.is_empty()
    if key is not :space | :dash { marks.push(key) }
  }

  seal = read_seal(keys.map(key => key.typed).join(""))
  expect (seal is not none) == (marks.size <= 16 and (marks.has(:one) or marks.has(:nine)))
  if seal is none { return }
  while marks.all(key => key is :zero | :one | :nine) and marks[0] == :zero { _ = marks.remove(0) }
  expect seal?.printed == printed and seal?.identity == marks.map(key => key.shown).join("")
  expect json.decode<Seal?>(json.encode(seal)) == seal
}

test "a number is saved as it always was, unless that would lose its spelling" {
  (typed, saved) = each(
    ("1", "1"),
    (" 999999999999", "999999999999"),
    ("1000000000000", `"1000000000000"`),
    ("042", `"042"`),
    ("4-2", `"4-2"`),
    ("1e3", `"1E3"`),
  )
  expect json.encode(typed_seal(typed)) == saved and json.decode<Seal>(saved) == typed_seal(typed)
}

expect json.try_decode<Seal>(each("0", "-1", "4.2", "1000000000000", `"A0"`, `"A/17"`, "[1]"))
  is none
