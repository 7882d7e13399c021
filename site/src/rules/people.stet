// Who takes part, and whose word it takes to tick a step.
import ./ledger { Name }

pub table Role | label: Str {
  custodian    | "Custodian"
  deputy       | "Deputy"
  witness      | "Witness"
}

// Someone is stood down if a card went astray in their keeping, and is never given another.
pub data Person { key name: Name, role: Role, is_present: Bool = true, is_stood_down: Bool = false }

// Those who have to confirm a step: any `witnesses` of the witnesses, and the person whose card it
// concerns.
pub data Quorum { witnesses: Int, keeper: Name? }

// The signers who count as witnesses.
pub fn witnesses_among(people: [Person], signers: [Name]) -> List<Person> {
  people.filter(
    person => person.role == :witness and person.is_present and signers.has(person.name)
  )
}

// Returns the part of the quorum that's still missing.
pub fn Quorum.without(self, people: [Person], signers: [Name]) -> Quorum {
  has_keeper =
    people.any(person => @keeper == person.name and person.is_present and signers.has(person.name))
  Quorum {
    witnesses: max(0, @witnesses - witnesses_among(people, signers).size),
    keeper: if has_keeper { none } else { @keeper },
  }
}

pub fn Quorum.is_met(self, people: [Person], signers: [Name]) -> Bool {
  spec seen_by = people.count(p => p.role == :witness and p.is_present and signers.has(p.name))
  spec has_keeper = any p in people { @keeper == p.name and p.is_present and signers.has(p.name) }
  claim result == (seen_by >= @witnesses and (@keeper is none or has_keeper))

  @without(people, signers) == Quorum { witnesses: 0, keeper: none }
}

test "only witnesses who are in the room count, and each counts once" {
  people = [
    Person { name: "Ann", role: :custodian },
    Person { name: "Wes", role: :witness },
    Person { name: "Xia", role: :witness },
    Person { name: "Yan", role: :witness, is_present: false },
  ]
  quorum = Quorum { witnesses: 2, keeper: "Ann" }
  expect quorum.is_met(people, ["Xia", "Ann", "Wes"])
  expect not quorum.is_met(people, ["Wes", "Xia"])
  expect not quorum.is_met(people, ["Ann", "Wes", each("Wes", "Ann", "Yan", "A stranger")])
}
