import ./ceremony { Ceremony }
import ./forecast { forecast }
import ./helpers {
  at_step, card_1, card_2, card_3, card_4, card_5, drive, go_to, machine, next_step, report,
  spare_machine, tick, titles_ahead,
}
import ./plan { Plan }
import ./rehearsal { sample_plan }
import ./seals { Seal }
import ./steps { NotReady, keeper_for }

fn steps_ahead(ceremony: Ceremony) -> List<Step> { forecast(ceremony.room).map(it => it.cue.step) }

// The steps of the detour that lies ahead, apart from its announcements.
fn detour(ceremony: Ceremony) -> List<Step> {
  ahead = forecast(ceremony.room).filter(it => it.cue.part == :detour)
  ahead.map(it => it.cue.step).filter(step => step is not :announce(_))
}

test "if a custodian leaves while their card is in the machine, it's sealed and a deputy takes it" {
  var ceremony = at_step(:withdraw(card_2))
  report(edit ceremony, :left("Ben Lindqvist", false))
  expect detour(ceremony) == [
    :withdraw(card_2), :seal(card_2), :seal(machine), :seal(drive),
    :appoint(card_2, "Elif Demir"), :check_seal(card_2), :hand_over(card_2),
    :check_seal(machine), :unseal(machine), :check_seal(drive), :unseal(drive), :resume,
  ]
}

test "a wrong seal on the machine brings in its spare, and one on the spare ends the ceremony" {
  var ceremony = at_step(:check_seal(machine))
  tick(edit ceremony, number: Seal(1))
  expect detour(ceremony) == [
    :quarantine(machine), :bring_spare(machine, spare_machine),
    :check_seal(spare_machine), :unseal(spare_machine), :resume,
  ]
  go_to(edit ceremony, :check_seal(spare_machine))
  tick(edit ceremony, number: Seal(2))
  expect detour(ceremony) == [:quarantine(spare_machine), :call_off(spare_machine)]
}

test "a wrong seal on a written card voids the key, and its custodian stands down" {
  var ceremony = at_step(:seal(card_3))
  go_to(edit ceremony, :check_seal(card_2))
  tick(edit ceremony, number: Seal(1))
  expect detour(ceremony)[..6] == [
    :seal(machine), :seal(drive), :quarantine(card_2), :void_key,
    :bring_spare(card_2, card_5), :appoint(card_5, "Elif Demir"),
  ]
  expect forecast(ceremony.room).count(it => it.cue.step is :write_share(_)) == 4
}

test "with no deputy, a custodian takes a second card if that's too few to act alone" {
  var ceremony = at_step(:close, plan: Plan { ..sample_plan, deputies: [] })
  report(edit ceremony, :left("Chen Wei", false))
  expect detour(ceremony)[0] == :appoint(card_3, "Amara Okafor")
}

test "if a second card would be enough, the ceremony waits for a new deputy" {
  var ceremony = at_step(:close, plan: Plan { ..sample_plan, deputies: [], threshold: 2 })
  report(edit ceremony, :left("Chen Wei", false))
  tick(edit ceremony)
  expect detour(ceremony) == [:await_deputy(card_3)]
  expect tick(edit ceremony) fails NotReady.nobody_to_appoint
  report(edit ceremony, :joined("Zed", :deputy))
  expect detour(ceremony)
    == [:appoint(card_3, "Zed"), :check_seal(card_3), :hand_over(card_3), :resume]
}

test "a custodian who comes back in time gets their card again" {
  var ceremony = at_step(:close)
  report(edit ceremony, :left("Amara Okafor", false))
  report(edit ceremony, :returned("Amara Okafor"))
  expect detour(ceremony) == [:check_seal(card_1), :hand_over(card_1), :resume]
}

test "a recess seals everything, even what another detour has just reopened" {
  var ceremony = at_step(:write_share(card_1))
  report(edit ceremony, :recess)
  expect detour(ceremony)[..4] == [:seal(card_1), :seal(machine), :seal(drive), :adjourn]
  go_to(edit ceremony, :unseal(drive))
  report(edit ceremony, :recess)
  expect detour(ceremony) == [
    :seal(machine), :adjourn,
    :check_seal(machine), :unseal(machine), :check_seal(drive), :unseal(drive),
    :check_seal(card_1), :unseal(card_1), :resume,
  ]
  go_to(edit ceremony, :resume)
  tick(edit ceremony)
  expect next_step(ceremony) == :write_share(card_1)
}

test "a custodian who stands down gives up their second card too" {
  var ceremony = at_step(:wipe, plan: Plan { ..sample_plan, deputies: [] })
  report(edit ceremony, :left("Chen Wei", false))
  go_to(edit ceremony, :wipe)
  report(edit ceremony, :recess)
  go_to(edit ceremony, :check_seal(card_1))
  tick(edit ceremony, number: Seal(1))
  expect detour(ceremony)[5..8]
    == [:appoint(card_5, "Ben Lindqvist"), :surrender(card_3), :appoint(card_3, "Dara Murphy")]
}

test "a card that has gone home is replaced if the key has to be made again" {
  var ceremony = at_step(:close)
  report(edit ceremony, :left("Amara Okafor", true))
  report(edit ceremony, :left("Ben Lindqvist", false))
  go_to(edit ceremony, :check_seal(card_2))
  tick(edit ceremony, number: Seal(1))
  go_to(edit ceremony, :close)
  expect ceremony.room.struck == [card_2, card_1]
  expect ceremony.room.seats[..2].map(seat => seat.custodian) == ["Farid Haddad", "Elif Demir"]
}

test "after a recess that follows the wipe, every card's seal is read again" {
  var ceremony = at_step(:seal(machine))
  report(edit ceremony, :recess)
  expect steps_ahead(ceremony) == [
    :announce(:reported(:recess)), :seal(machine), :seal(drive), :adjourn, :resume,
    :check_seal(card_1), :check_seal(card_2), :check_seal(card_3), :check_seal(card_4),
    :stow(machine), :stow(drive), :close,
  ]
}

test "a card that has gone home misses the reading after a recess, unless it comes back" {
  var ceremony = at_step(:close)
  report(edit ceremony, :left("Ben Lindqvist", true))
  report(edit ceremony, :recess)
  go_to(edit ceremony, :check_seal(card_1))
  expect steps_ahead(ceremony)
    == [:check_seal(card_1), :check_seal(card_3), :check_seal(card_4), :close]
  go_to(edit ceremony, :close)
  report(edit ceremony, :returned("Ben Lindqvist"))
  expect steps_ahead(ceremony)[1..] == [:check_seal(card_2), :close]
}

test "a struck card that's brought back goes into the evidence box, in a bag" {
  (leaves_at, bagging) = each(
    (Step.write_share(card_1), [Step.seal(card_1)][..]),
    (Step.check_seal(card_2), List<Step>()[..]),
  )
  var ceremony = at_step(leaves_at)
  report(edit ceremony, :left("Amara Okafor", true))
  go_to(edit ceremony, :close)
  report(edit ceremony, :returned("Amara Okafor"))
  expect detour(ceremony) == bagging + [:quarantine(card_1), :resume]
  go_to(edit ceremony, :close)
  expect ceremony.room.item(card_1).place == :evidence_box
}

test "a struck card that's brought back stops the bags from being reopened" {
  var ceremony = at_step(:write_share(card_1))
  report(edit ceremony, :left("Amara Okafor", true))
  go_to(edit ceremony, :unseal(drive))
  report(edit ceremony, :returned("Amara Okafor"))
  expect detour(ceremony)[..3] == [:seal(card_1), :seal(machine), :quarantine(card_1)]
}

test "two bare cards are sealed in their order, each by whoever has it" {
  var ceremony = at_step(:write_share(card_1))
  report(edit ceremony, :left("Amara Okafor", true))
  go_to(edit ceremony, :withdraw(card_5))
  report(edit ceremony, :returned("Amara Okafor"))
  expect detour(ceremony)[..3] == [:seal(card_1), :withdraw(card_5), :seal(card_5)]
  go_to(edit ceremony, :seal(card_1))
  expect keeper_for(ceremony.room, :seal(card_1)) == "Amara Okafor"
}

test "a custodian for whom a spare would be one card too many keeps the card that they have" {
  var ceremony = at_step(:wipe, plan: Plan { ..sample_plan, deputies: [] })
  report(edit ceremony, :left("Chen Wei", false))
  go_to(edit ceremony, :wipe)
  report(edit ceremony, :left("Amara Okafor", false))
  report(edit ceremony, :returned("Amara Okafor"))
  go_to(edit ceremony, :check_seal(card_3))
  tick(edit ceremony, number: Seal(1))
  expect detour(ceremony) == [
    :quarantine(card_3), :void_key, :bring_spare(card_3, card_5), :appoint(card_5, "Ben Lindqvist"),
    :check_seal(machine), :unseal(machine), :check_seal(drive), :unseal(drive),
    :erase(machine), :resume,
  ]
}

fn erasings_ahead(ceremony: Ceremony) -> Int { steps_ahead(ceremony).count(it => it is :erase(_)) }

// The cards have been written as far as Card 1, and everything is sealed for a break.
fn in_recess(plan: Plan = sample_plan) -> Ceremony {
  var ceremony = at_step(:check_seal(card_2), plan: plan)
  report(edit ceremony, :recess)
  go_to(edit ceremony, :adjourn)
  ceremony
}

test "a void key is erased before the next one is made, and the closing wipe still comes" {
  var ceremony = at_step(:check_seal(card_2))
  report(edit ceremony, :left("Amara Okafor", true))
  titles = titles_ahead(ceremony)
  expect titles[1..13] == [
    "Seal the Key machine",
    "Seal the Boot drive",
    "Declare the key void",
    "Replace Card 1 with Card 5",
    "Swear in Elif Demir for Card 5",
    "Check the seal on the Key machine",
    "Unseal the Key machine",
    "Check the seal on the Boot drive",
    "Unseal the Boot drive",
    "Erase the void key from the Key machine",
    "Return to the script",
    "Make the key",
  ]
  expect titles.count(title => title.starts_with("Erase")) == 1
  expect titles[13..].has("Wipe the Key machine")
}

test "a ceremony that's called off erases its key before the machine goes in the safe" {
  var ceremony = at_step(:withdraw(card_2))
  report(edit ceremony, :call_off)
  expect titles_ahead(ceremony) == [
    "Announce: The chair is calling the ceremony off",
    "Take Card 2 out",
    "Seal Card 2",
    "Erase the void key from the Key machine",
    "Seal the Key machine",
    "Seal the Boot drive",
    "Put the Key machine in the safe",
    "Put the Boot drive in the safe",
    "Call the ceremony off",
  ]
}

test "a card that goes home after the wipe voids nothing, and erases nothing" {
  var ceremony = at_step(:seal(machine))
  report(edit ceremony, :left("Amara Okafor", true))
  expect steps_ahead(ceremony)[1..]
    == [:seal(machine), :stow(machine), :seal(drive), :stow(drive), :close]
}

test "a struck machine keeps its key, unopened, and its spare has none to erase" {
  var ceremony = in_recess()
  go_to(edit ceremony, :check_seal(machine))
  tick(edit ceremony, number: Seal(999))
  expect detour(ceremony) == [
    :quarantine(machine), :void_key, :bring_spare(machine, spare_machine),
    :check_seal(spare_machine), :unseal(spare_machine), :check_seal(drive), :unseal(drive), :resume,
  ]
  expect erasings_ahead(ceremony) == 0
}

test "a call-off erases nothing before the key is made, or after the wipe" {
  var ceremony = at_step(each(Step.make_key, Step.seal(machine)))
  report(edit ceremony, :call_off)
  expect detour(ceremony)
    == [:seal(machine), :seal(drive), :stow(machine), :stow(drive), :call_off(none)]
}

test "a call-off opens the machine's bag to erase it, and no other" {
  var ceremony = in_recess()
  report(edit ceremony, :call_off)
  expect detour(ceremony) == [
    :check_seal(machine), :unseal(machine), :erase(machine), :seal(machine),
    :stow(machine), :stow(drive), :call_off(none),
  ]
  go_to(edit ceremony, :call_off(none))
  expect [machine, drive].map(id => ceremony.room.item(id).seal) == [Seal(70004), Seal(70003)]
}

test "if the machine's seal is wrong in a call-off, it's set aside, and the call-off goes on" {
  var ceremony = in_recess()
  report(edit ceremony, :call_off)
  go_to(edit ceremony, :check_seal(machine))
  tick(edit ceremony, number: Seal(999))
  expect detour(ceremony) == [:quarantine(machine), :stow(drive), :call_off(none)]
}

test "a call-off doesn't open the machine on a reading from before a recess" {
  var ceremony = in_recess()
  go_to(edit ceremony, :unseal(machine))
  report(edit ceremony, :recess)
  report(edit ceremony, :call_off)
  expect detour(ceremony)[..2] == [:check_seal(machine), :unseal(machine)]
}

test "something that's struck and has no spare is set aside before the machine is opened" {
  var ceremony = in_recess(plan: Plan { ..sample_plan, card_seals: sample_plan.card_seals[..4] })
  report(edit ceremony, :left("Amara Okafor", true))
  go_to(edit ceremony, :unseal(machine))
  report(edit ceremony, :returned("Amara Okafor"))
  expect detour(ceremony) == [
    :quarantine(card_1), :unseal(machine), :erase(machine), :seal(machine),
    :stow(machine), :stow(drive), :call_off(card_1),
  ]
}

test "erasing lets nobody take a card home" {
  var ceremony = at_step(:wipe)
  report(edit ceremony, :call_off)
  go_to(edit ceremony, :seal(machine))
  report(edit ceremony, :left("Ben Lindqvist", true))
  expect ceremony.room.keyed.is_empty() and ceremony.room.struck == [card_2]
}

test "each deputy hears the seal read before taking a bag that was read to someone else" {
  var ceremony = at_step(:unseal(card_1))
  for (leaver, deputy) in [("Amara Okafor", "Elif Demir"), ("Elif Demir", "Farid Haddad")] {
    report(edit ceremony, :left(leaver, false))
    go_to(edit ceremony, :appoint(card_1, deputy))
    tick(edit ceremony)
    expect detour(ceremony)[..2] == [:check_seal(card_1), :hand_over(card_1)]
    expect keeper_for(ceremony.room, :check_seal(card_1)) == deputy
    tick(edit ceremony)
  }
}

test "a custodian who's sworn in again hears the seal read, even if they once heard it before" {
  var ceremony = at_step(:unseal(card_1))
  report(edit ceremony, :left("Amara Okafor", false))
  go_to(edit ceremony, :appoint(card_1, "Elif Demir"))
  tick(edit ceremony)
  report(edit ceremony, :left("Elif Demir", false))
  report(edit ceremony, :returned("Amara Okafor"))
  expect detour(ceremony)[..3]
    == [:appoint(card_1, "Amara Okafor"), :check_seal(card_1), :hand_over(card_1)]
}

test "a free card goes to whoever would then have held the fewest" {
  (leaver, card, heir) =
    each(("Ben Lindqvist", card_2, "Farid Haddad"), ("Elif Demir", card_1, "Amara Okafor"))
  var ceremony = at_step(:check_seal(card_2))
  report(edit ceremony, :left("Amara Okafor", false))
  go_to(edit ceremony, :check_seal(card_2))
  report(edit ceremony, :returned("Amara Okafor"))
  go_to(edit ceremony, :check_seal(card_3))
  report(edit ceremony, :left(leaver, false))
  expect detour(ceremony).filter(step => step is :appoint(_, _)) == [:appoint(card, heir)]
}
