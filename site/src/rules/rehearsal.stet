import ./ceremony { Ceremony, Tick }
import ./forecast { good_number }
import ./plan { Equipment, Plan }
import ./script { next_cue }
import ./seals { Seal }
import ./steps { keeper_for }

// A made-up ceremony to practice on.
pub const sample_plan = Plan {
  title: "Harbour City Council election",
  chair: "Ruth Adler",
  custodians: ["Amara Okafor", "Ben Lindqvist", "Chen Wei", "Dara Murphy"],
  deputies: ["Elif Demir", "Farid Haddad"],
  witnesses: ["Grace Tan", "Hugo Silva", "Ines Moreau"],
  threshold: 3,
  witnesses_needed: 2,
  equipment: [
    Equipment { name: "Key machine", seal: Seal(40117), spare_seal: Seal(40562) },
    Equipment { name: "Boot drive", seal: Seal(40238), spare_seal: Seal(40674) },
  ],
  card_seals: [Seal(51403), Seal(51529), Seal(51648), Seal(51771), Seal(51886), Seal(51995)],
  is_rehearsal: true,
}

// The next step as an imaginary cast would confirm it, or none if it has to wait for someone.
pub fn stand_in_tick(ceremony: Ceremony) -> Tick? {
  claim if not ceremony.plan.is_rehearsal { result is none }

  if not ceremony.plan.is_rehearsal or ceremony.lacks_witnesses() { return none }
  room = ceremony.room
  step = try next_cue(room)?.step
  if step is :await_deputy(_) { return none }
  var signers = room.people.filter(it => it.role == :witness and it.is_present).map(it => it.name)
  if keeper_for(room, step) is some(keeper) { signers.insert(0, keeper) }
  Tick { step, signers, number: good_number(room, step, avoiding: ceremony.numbers_read()) }
}
