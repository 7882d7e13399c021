import ./plan { Equipment, Plan }

// A made-up ceremony to practice on.
pub const sample_plan = Plan {
  title: "Harbour City Council election",
  chair: "Ruth Adler",
  custodians: ["Amara Okafor", "Ben Lindqvist", "Chen Wei", "Dara Murphy"],
  deputies: ["Elif Demir", "Farid Haddad"],
  witnesses: ["Grace Tan", "Hugo Silva", "Ines Moreau"],
  threshold: 3,
  witnesses_needed: 2,
  equipment: [
    Equipment { name: "Key machine", seal: 40117, spare_seal: 40562 },
    Equipment { name: "Boot drive", seal: 40238, spare_seal: 40674 },
  ],
  card_seals: [51403, 51529, 51648, 51771, 51886, 51995],
  is_rehearsal: true,
}
