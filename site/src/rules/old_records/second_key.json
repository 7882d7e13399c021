{"plan":{"title":"Harbour City Council election","chair":"Ruth Adler","custodians":["Amara Okafor","Ben Lindqvist","Chen Wei","Dara Murphy"],"deputies":["Elif Demir","Farid Haddad"],"witnesses":["Grace Tan","Hugo Silva","Ines Moreau"],"threshold":3,"witnesses_needed":2,"equipment":[{"name":"Key machine","seal":40117,"spare_seal":40562},{"name":"Boot drive","seal":40238,"spare_seal":40674}],"card_seals":[51403,51529,51648,51771,51886,51995],"is_rehearsal":true},"events":[
{"at":"2027-03-01T09:00:00.000Z","action":{"tick":{"step":"open","signers":["Grace Tan","Hugo Silva","Ines Moreau"]}}},
{"at":"2027-03-01T09:00:41.000Z","action":{"tick":{"step":"call_roll","signers":["Grace Tan","Hugo Silva","Ines Moreau"]}}},
{"at":"2027-03-01T09:01:22.000Z","action":{"tick":{"step":{"check_seal":0},"signers":["Grace Tan","Hugo Silva","Ines Moreau"],"number":40117}}},
{"at":"2027-03-01T09:02:03.000Z","action":{"tick":{"step":{"unseal":0},"signers":["Grace Tan","Hugo Silva","Ines Moreau"]}}},
{"at":"2027-03-01T09:02:44.000Z","action":{"tick":{"step":{"check_seal":2},"signers":["Grace Tan","Hugo Silva","Ines Moreau"],"number":40238}}},
{"at":"2027-03-01T09:03:25.000Z","action":{"tick":{"step":{"unseal":2},"signers":["Grace Tan","Hugo Silva","Ines Moreau"]}}},
{"at":"2027-03-01T09:04:06.000Z","action":{"tick":{"step":"make_key","signers":["Grace Tan","Hugo Silva","Ines Moreau"]}}},
{"at":"2027-03-01T09:04:47.000Z","action":{"tick":{"step":{"check_seal":4},"signers":["Amara Okafor","Grace Tan","Hugo Silva","Ines Moreau"],"number":51403}}},
{"at":"2027-03-01T09:05:28.000Z","action":{"tick":{"step":{"unseal":4},"signers":["Amara Okafor","Grace Tan","Hugo Silva","Ines Moreau"]}}},
{"at":"2027-03-01T09:06:09.000Z","action":{"tick":{"step":{"write_share":4},"signers":["Amara Okafor","Grace Tan","Hugo Silva","Ines Moreau"]}}},
{"at":"2027-03-01T09:06:50.000Z","action":{"tick":{"step":{"withdraw":4},"signers":["Amara Okafor","Grace Tan","Hugo Silva","Ines Moreau"]}}},
{"at":"2027-03-01T09:07:31.000Z","action":{"tick":{"step":{"seal":4},"signers":["Amara Okafor","Grace Tan","Hugo Silva","Ines Moreau"],"number":70001}}},
{"at":"2027-03-01T09:08:12.000Z","action":{"report":{"left":["Amara Okafor",true]}}},
{"at":"2027-03-01T09:08:53.000Z","action":{"tick":{"step":{"announce":{"reported":{"left":["Amara Okafor",true]}}},"signers":["Grace Tan","Hugo Silva","Ines Moreau"]}}},
{"at":"2027-03-01T09:09:34.000Z","action":{"tick":{"step":{"seal":0},"signers":["Grace Tan","Hugo Silva","Ines Moreau"],"number":70002}}},
{"at":"2027-03-01T09:10:15.000Z","action":{"tick":{"step":{"seal":2},"signers":["Grace Tan","Hugo Silva","Ines Moreau"],"number":70003}}},
{"at":"2027-03-01T09:10:56.000Z","action":{"tick":{"step":"void_key","signers":["Grace Tan","Hugo Silva","Ines Moreau"]}}},
{"at":"2027-03-01T09:11:37.000Z","action":{"tick":{"step":{"bring_spare":[4,8]},"signers":["Grace Tan","Hugo Silva","Ines Moreau"]}}},
{"at":"2027-03-01T09:12:18.000Z","action":{"tick":{"step":{"appoint":[8,"Elif Demir"]},"signers":["Elif Demir","Grace Tan","Hugo Silva","Ines Moreau"]}}},
{"at":"2027-03-01T09:12:59.000Z","action":{"tick":{"step":{"check_seal":0},"signers":["Grace Tan","Hugo Silva","Ines Moreau"],"number":70002}}},
{"at":"2027-03-01T09:13:40.000Z","action":{"tick":{"step":{"unseal":0},"signers":["Grace Tan","Hugo Silva","Ines Moreau"]}}},
{"at":"2027-03-01T09:14:21.000Z","action":{"tick":{"step":{"check_seal":2},"signers":["Grace Tan","Hugo Silva","Ines Moreau"],"number":70003}}},
{"at":"2027-03-01T09:15:02.000Z","action":{"tick":{"step":{"unseal":2},"signers":["Grace Tan","Hugo Silva","Ines Moreau"]}}},
{"at":"2027-03-01T09:15:43.000Z","action":{"tick":{"step":"resume","signers":["Grace Tan","Hugo Silva","Ines Moreau"]}}}]}
