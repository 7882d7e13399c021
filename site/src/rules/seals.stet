// The number that's printed on a tamper-evident bag.
import format
import json { Json }

const most_marks = 16

// What to tell someone whose number is refused.
pub const what_is_allowed =
  "up to {most_marks} letters (A to Z) and digits, with at least one digit "
    + "from 1 to 9. Spaces and dashes may go anywhere"

// `printed` is how it's shown. `identity` is what's left without the spaces and dashes, or the
// leading zeros of a number with no letters. Compare that, so that a used number can't come back
// under another spelling, such as "00-42" for "42". `==` asks for the same spelling too.
pub type Seal { pub readonly printed: Text, pub readonly identity: Text }

pub Seal is Shown {
  fn text(self) -> Text { @printed }
}

// All that a seal could be before it kept its spelling.
pub type PlainNumber = Int where 1 <= it <= 999_999_999_999

pub fn Seal.new(number: PlainNumber) -> Seal { Seal { printed: "{number}", identity: "{number}" } }

pub fn Seal.plain_number(self) -> PlainNumber? {
  if @printed != @identity { return none }
  PlainNumber.of(try @printed.parse_digits(10))
}

// Reads a number as it's typed, from a bag or while it's read out.
pub fn read_seal(typed: Str) -> Seal? {
  capitals = typed.upper_ascii()
  marks = capitals.replace(" ", "").replace("-", "")
  if marks.size > most_marks or not marks.bytes.all(c => c is 'A'..='Z' | '0'..='9') { return none }
  first_digit = try marks.bytes.find_where(c => c is '1'..='9')
  has_letters = marks.bytes.any(c => c is 'A'..='Z')
  Seal {
    printed: capitals.words().list().join(" "),
    identity: if has_letters { marks } else { marks[first_digit..] },
  }
}

pub fn is_same_seal(a: Seal?, b: Seal?) -> Bool { a?.identity == b?.identity }

pub fn Seal.is_among(self, seals: [Seal]) -> Bool { seals.any(seal => seal.identity == @identity) }

// The same number, as it's written in the list.
pub fn Seal.as_in(self, seals: [Seal]) -> Seal? {
  seals.first_where(seal => seal.identity == @identity)
}

// A right reading is written as the bag's own number is, and a wrong one as it was typed.
pub fn as_recorded(reading: Seal, on_bag: Seal?) -> Seal {
  claim if on_bag?.identity == reading.identity { on_bag == result } else { result == reading }

  if on_bag is some(seal) and is_same_seal(reading, seal) { seal } else { reading }
}

// A plain number is saved as a number, as it always was, and any other as its text.
type SavedSeal = plain(PlainNumber) | printed(Text)

SavedSeal is Json { tag = :untagged }

pub Seal is Json {
  fn put_to(self, edit out: json.Out, depth: format.Levels) {
    saved: SavedSeal = if @plain_number() is some(number) {
      :plain(number)
    } else {
      :printed(@printed)
    }

    saved.put_to(edit out, depth)
  }

  fn get_from<I: format.Reader of json.In>(edit input: I, depth: format.Levels) -> Seal? {
    match try SavedSeal.get_from(edit input, depth) {
      :plain(number) => Seal(number)
      :printed(text) => input.read_or_unfit(read_seal(text), "must be a seal's number")
    }
  }
}
