import ./ceremony { Ceremony }
import ./helpers { numbered, report }
import ./incidents { BadReport }
import ./rehearsal { sample_plan }

expect sample_plan.problems().is_empty()

test "nobody has two roles, however their name is typed" {
  plan = Plan { ..sample_plan, witnesses: ["CHEN  wei", "ruth adler"] }
  expect plan.problems() == [
    "Chen Wei is listed more than once. Each person has one role.",
    "ruth adler is listed more than once. Each person has one role.",
  ]
}

test "a plan needs from two cards to all of them, and from one witness to all of them" {
  n = each(-1..=6)
  expect Plan { ..sample_plan, threshold: n }.problems().is_empty() == (2 <= n <= 4)
  expect Plan { ..sample_plan, witnesses_needed: n }.problems().is_empty() == (1 <= n <= 3)
}

test "no two objects share a name or a seal" {
  plan = Plan {
    ..sample_plan,
    equipment: [Equipment { name: "card 2", seal: Seal(7), spare_seal: Seal(51403) }],
  }

  expect plan.problems()
    == ["More than one object is called Card 2.", "Seal 51403 is on more than one bag."]
}

expect Plan { ..sample_plan, equipment: [Equipment { name: " ", seal: Seal(7) }] }.problems()
  == ["Give each piece of equipment a name."]

test "a plan says all that it lacks" {
  plan = Plan {
    ..sample_plan,
    title: " ",
    deputies: ["", ""],
    equipment: [],
    card_seals: numbered([1, 2, 3]),
  }

  expect plan.problems() == [
    "Say which election this is for.",
    "Give everyone a name.",
    "List the machine that makes the key.",
    "Each custodian needs a card.",
  ]
}

test "a name that was pasted with a no-break space, or typed on a phone, is the same person" {
  (typed, again) = each(("Chen Wei", "Chen\u{a0}Wei"), ("Dara O'Neil", "Dara O’Neil"))
  plan = Plan { ..sample_plan, custodians: [typed, again], threshold: 2 }
  expect plan.problems() == ["{typed} is listed more than once. Each person has one role."]
}

// Unicode's own lists say which characters leave no mark on the page.
fn inkless_chars() -> List<Char> {
  var found = List<Char>()
  for property in ["White_Space", "Default_Ignorable_Code_Point"] {
    ranges = unicode.property_ranges(property) else panic("Unicode has this property")
    for range in ranges.chunks(2) {
      for code in range[0]..=range[1] { found.push(Char(u32(code))) }
    }
  }

  found
}

fn expect_one_person(name: Str, twin: Str) {
  plan = Plan { ..sample_plan, chair: name }
  expect not Plan { ..plan, deputies: [twin] }.problems().is_empty()
  var ceremony = Ceremony(plan)
  expect report(edit ceremony, :joined(twin, :deputy)) fails BadReport.name_taken
}

test "nothing that leaves no mark makes a name, or a new person out of an old one" {
  set_time_limit(120s)
  for blank in inkless_chars() {
    expect is_nameless("{blank}")
    expect_one_person("Zoë Hart", "Z{blank}oe{blank}\u{308}{blank}Hart{blank}")
  }
}

test "the form that a keyboard gives a letter, an apostrophe or a hyphen makes no new person" {
  (apostrophe, hyphen) = (each("'", "’", "‘", "ʼ"), each("-", "\u{2010}", "\u{2011}", "–"))
  first = each("Sofia", "Soﬁa", "Ｓｏｆｉａ")
  expect_one_person("Sofia O'Neil-Hart", "{first} O{apostrophe}Neil{hyphen}Hart")
}

expect not is_same_name("Zoë Hart", each("Zoe Hart", "Zoë Hart 2", "Zoë B. Hart"))
expect not is_same_name("Drive 1.1", "Drive 11")
