import ./helpers { numbered }

test "every barred number leaves a draft, however it was typed, and the others stay" {
  var draft = Draft {
    custodians: [
      CustodianRow { name: "Ann", seal: "0-11" },
      CustodianRow { name: "Bo", seal: "12" },
    ],
    equipment: [EquipmentRow { name: "Machine", seal: "20", spare_seal: "2 1" }],
    spare_card_seals: ["13", "014"],
  }

  draft.blank_barred(numbered([11, 14, 20, 21]))
  expect draft.custodians.map(row => row.seal) == ["", "12"]
  expect draft.equipment == [EquipmentRow { name: "Machine" }]
  expect draft.spare_card_seals == ["13", ""]
}
