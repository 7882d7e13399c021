// A plan while it's being typed, when any field may be blank or wrong.
import json { Json }
import ./plan { Equipment, Plan, card_name }
import ./seals { Seal, is_same_seal, read_seal, what_is_allowed }

pub data CustodianRow { name: Text = "", seal: Text = "" }
pub data EquipmentRow { name: Text = "", seal: Text = "", spare_seal: Text = "" }

pub data Draft {
  title: Text = "",
  chair: Text = "",
  custodians: List<CustodianRow> = List.filled(3, CustodianRow {}),
  deputies: List<Text> = [""],
  witnesses: List<Text> = ["", ""],
  threshold: Int = 2,
  witnesses_needed: Int = 2,
  equipment: List<EquipmentRow> = [EquipmentRow { name: "Key machine" }],
  spare_card_seals: List<Text> = [""],
}

pub Draft is Json

pub type Verdict = ready(Plan) | unfinished(List<Text>)

// `barred` has the numbers that earlier ceremonies have barred in this browser.
pub fn Draft.judge(self, barred: [Seal]) -> Verdict {
  claim if result is :ready(plan) {
    plan.threshold == @threshold and plan.witnesses_needed == @witnesses_needed
  }

  claim if result is :ready(plan) {
    every seal in barred {
      not seal.is_among(plan.card_seals) and every piece in plan.equipment {
        not is_same_seal(piece.seal, seal) and not is_same_seal(piece.spare_seal, seal)
      }
    }
  }

  var unread = List<Text>()
  plan = Plan {
    title: @title.trim(),
    chair: @chair.trim(),
    custodians: @custodians.map(row => Text(row.name.trim())),
    deputies: @deputies.map(name => Text(name.trim())),
    witnesses: @witnesses.map(name => Text(name.trim())),
    threshold: @threshold,
    witnesses_needed: @witnesses_needed,
    card_seals: @read_cards(edit unread),
    equipment: @read_equipment(edit unread),
  }

  // The stock can't be judged while some of it is missing from the plan.
  var problems = if unread.is_empty() {
    plan.problems()
  } else {
    plan.cast_problems()
      + ["Give a seal number for: {unread.join(", ")}. It can have {what_is_allowed}."]
  }

  reused = barred.filter(seal => plan.has_seal(seal))
  problems += reused.map(seal => "Seal {seal} was broken or lost in an earlier ceremony.")
  if problems.is_empty() { :ready(plan) } else { :unfinished(problems) }
}

// Clears each field that has a barred number, so that the next ceremony isn't planned with it.
pub fn Draft.blank_barred(edit self, barred: [Seal]) {
  for edit row in @custodians { blank_if_barred(edit row.seal, barred) }
  for edit typed in @spare_card_seals { blank_if_barred(edit typed, barred) }
  for edit row in @equipment {
    blank_if_barred(edit row.seal, barred)
    blank_if_barred(edit row.spare_seal, barred)
  }
}

fn blank_if_barred(edit typed: Text, barred: [Seal]) {
  if read_seal(typed) is some(seal) and seal.is_among(barred) { typed = "" }
}

fn Draft.read_cards(self, edit unread: List<Text>) -> List<Seal> {
  var seals = List<Seal>()
  for index, typed in @custodians.map(row => row.seal) + @spare_card_seals {
    if read_seal(typed) is some(seal) { seals.push(seal) } else { unread.push(card_name(index)) }
  }

  seals
}

fn Draft.read_equipment(self, edit unread: List<Text>) -> List<Equipment> {
  var pieces = List<Equipment>()
  for index, row in @equipment {
    label = if row.name.is_blank() { "Equipment {index + 1}" } else { row.name }
    spare_seal = read_seal(row.spare_seal)
    match read_seal(row.seal) {
      some(seal) => pieces.push(Equipment { name: row.name.trim(), seal, spare_seal })
      none => unread.push(label)
    }

    if spare_seal is none and not row.spare_seal.is_blank() { unread.push("{label} (spare)") }
  }

  pieces
}
