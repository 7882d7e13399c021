// What's settled before the day: the people, the objects and the numbers on their bags.
import json { Json }
import unicode
import ./ledger { Name }
import ./people { Person }
import ./promises { have_own_names }
import ./seals { Seal, is_same_seal }

// `spare_seal` is on the bag of its twin, if it has one.
pub data Equipment { name: Text, seal: Seal, spare_seal: Seal? = none }

// `equipment` begins with the machine that makes the key. There's a card for each custodian, in
// order, and any further cards are spares.
pub data Plan {
  title: Text,
  chair: Name,
  custodians: List<Name>,
  deputies: List<Name>,
  witnesses: List<Name>,
  threshold: Int,
  witnesses_needed: Int,
  equipment: List<Equipment>,
  card_seals: List<Seal>,
  is_rehearsal: Bool = false,
}

pub Plan is Json

pub fn Plan.people(self) -> List<Person> {
  @custodians.map(name => Person { name, role: :custodian })
    + @deputies.map(name => Person { name, role: :deputy })
    + @witnesses.map(name => Person { name, role: :witness })
}

pub fn card_name(index: Int) -> Text { "Card {index + 1}" }

pub fn Equipment.spare_name(self) -> Text { "{@name} (spare)" }

pub fn Plan.has_seal(self, seal: Seal) -> Bool {
  seal.is_among(@card_seals)
    or @equipment.any(
      piece => is_same_seal(piece.seal, seal) or is_same_seal(piece.spare_seal, seal)
    )
}

// Returns a sentence for each thing that stops the ceremony from being held.
pub fn Plan.problems(self) -> List<Text> {
  claim if result.is_empty() { @witnesses_needed >= 1 and have_own_names(@people(), @chair) }
  claim if result.is_empty() { @card_seals.size >= @custodians.size }

  @cast_problems() + @stock_problems()
}

pub fn Plan.cast_problems(self) -> List<Text> { @naming_problems() + @counting_problems() }

fn Plan.naming_problems(self) -> List<Text> {
  claim if result.is_empty() { have_own_names(@people(), @chair) }

  var found = List<Text>()
  names = @people().map(person => person.name) + [@chair]
  if @title.is_blank() { found.push("Say which election this is for.") }
  if names.any(is_nameless) { found.push("Give everyone a name.") }
  for name in repeated(names) {
    found.push("{name} is listed more than once. Each person has one role.")
  }

  found
}

fn Plan.counting_problems(self) -> List<Text> {
  var found = List<Text>()
  if @threshold < 2 {
    found.push("It must take at least 2 cards, or one person could act alone.")
  }

  if @threshold > @custodians.size {
    found.push("It can't take more cards than there are custodians.")
  }

  if @witnesses_needed < 1 { found.push("Each step needs at least 1 witness.") }
  if @witnesses_needed > @witnesses.size {
    found.push("A step can't need more witnesses than are listed.")
  }

  found
}

fn Plan.stock_problems(self) -> List<Text> {
  var found = List<Text>()
  if @equipment.is_empty() { found.push("List the machine that makes the key.") }
  if @card_seals.size < @custodians.size { found.push("Each custodian needs a card.") }
  var names = List.filled_by(@card_seals.size, card_name)
  var seals = @card_seals
  for piece in @equipment {
    names.push(piece.name)
    seals.push(piece.seal)
    if piece.spare_seal is some(seal) {
      names.push(piece.spare_name())
      seals.push(seal)
    }
  }

  if names.any(is_nameless) { found.push("Give each piece of equipment a name.") }
  for name in repeated(names) { found.push("More than one object is called {name}.") }
  for at, seal in seals {
    if not seal.is_among(seals[..at]) and seal.is_among(seals[at + 1..]) {
      found.push("Seal {seal} is on more than one bag.")
    }
  }

  found
}

// Capitals, spaces, invisible characters and a keyboard's habits don't make two people out of one.
fn name_key(name: Str) -> Text {
  var marks = ""
  for c in unicode.nfkc(name).chars {
    if not c.is_space() and not unicode.is_default_ignorable(c) { marks.push_char(plain_form(c)) }
  }

  unicode.name_key(marks)
}

table plain_form(c: Char) -> Char {
  '‘' or '’' or 'ʼ'       => '\''
  '\u{2010}'..='\u{2015}' => '-'
  else                    => c
}

pub fn is_nameless(name: Str) -> Bool { name_key(name).is_blank() }

pub fn is_same_name(a: Str, b: Str) -> Bool { name_key(a) == name_key(b) }

// Returns the first spelling of each name that comes more than once.
fn repeated(names: [Text]) -> List<Text> {
  claim if result.is_empty() {
    every at, name in names { is_nameless(name) or not names[..at].has(name) }
  }

  var spellings = Map<Text, List<Text>>()
  for done, name in names {
    invariant every at, earlier in names[..done] {
      is_nameless(earlier)
        or (spellings.get(name_key(earlier))?.size else 0) > Int(names[..at].has(earlier))
    }

    if not is_nameless(name) { spellings.get_or_insert(name_key(name), []).push(name) }
  }

  spellings.values().filter(all => all.size > 1).map(all => all[0])
}
