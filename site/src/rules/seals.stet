// The number that's printed on a tamper-evident bag. It's a number and not a text, so that a used
// one can't come back under another spelling, such as "0042" for "42".
pub type Seal = Int where 1 <= it <= 999_999_999_999

// Reads a number as someone would type it while it's read out, with spaces or dashes anywhere.
pub fn read_seal(typed: Str) -> Seal? {
  Seal.of(try typed.replace(" ", "").replace("-", "").parse_digits(10))
}

expect read_seal(" 40-11 7") == 40117
expect read_seal("0042") == read_seal("42")
expect read_seal(each("", " - ", "0", "12a", "4.2", "+7", "1000000000000")) is none
