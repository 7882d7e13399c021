{"stet_version":2,"plan":{"title":"Harbour City Council election","chair":"Ruth Adler","custodians":["Amara Okafor","Ben Lindqvist","Chen Wei","Dara Murphy"],"deputies":["Elif Demir","Farid Haddad"],"witnesses":["Grace Tan","Hugo Silva","Ines Moreau"],"threshold":3,"witnesses_needed":2,"equipment":[{"name":"Key machine","seal":40117,"spare_seal":40562},{"name":"Boot drive","seal":40238,"spare_seal":40674}],"card_seals":[51403,51529,51648,51771,51886,51995],"is_rehearsal":true},"events":[
{"at":"2027-03-01T09:00:00.000Z","action":{"tick":{"step":"open","signers":["Grace Tan","Hugo Silva","Ines Moreau"]}}},
{"at":"2027-03-01T09:00:41.000Z","action":{"tick":{"step":"call_roll","signers":["Grace Tan","Hugo Silva","Ines Moreau"]}}},
{"at":"2027-03-01T09:01:22.000Z","action":{"tick":{"step":{"check_seal":0},"signers":["Grace Tan","Hugo Silva","Ines Moreau"],"number":40117}}},
{"at":"2027-03-01T09:02:03.000Z","action":{"tick":{"step":{"unseal":0},"signers":["Grace Tan","Hugo Silva","Ines Moreau"]}}},
{"at":"2027-03-01T09:02:44.000Z","action":{"tick":{"step":{"check_seal":2},"signers":["Grace Tan","Hugo Silva","Ines Moreau"],"number":40238}}},
{"at":"2027-03-01T09:03:25.000Z","action":{"tick":{"step":{"unseal":2},"signers":["Grace Tan","Hugo Silva","Ines Moreau"]}}},
{"at":"2027-03-01T09:04:06.000Z","action":{"tick":{"step":"make_key","signers":["Grace Tan","Hugo Silva","Ines Moreau"]}}},
{"at":"2027-03-01T09:04:47.000Z","action":{"tick":{"step":{"check_seal":4},"signers":["Amara Okafor","Grace Tan","Hugo Silva","Ines Moreau"],"number":51403}}},
{"at":"2027-03-01T09:05:28.000Z","action":{"report":{"left":["Amara Okafor",false]}}},
{"at":"2027-03-01T09:06:09.000Z","action":{"tick":{"step":{"announce":{"reported":{"left":["Amara Okafor",false]}}},"signers":["Grace Tan","Hugo Silva","Ines Moreau"]}}},
{"at":"2027-03-01T09:06:50.000Z","action":{"tick":{"step":{"seal":0},"signers":["Grace Tan","Hugo Silva","Ines Moreau"],"number":70001}}},
{"at":"2027-03-01T09:07:31.000Z","action":{"tick":{"step":{"seal":2},"signers":["Grace Tan","Hugo Silva","Ines Moreau"],"number":70002}}},
{"at":"2027-03-01T09:08:12.000Z","action":{"tick":{"step":{"appoint":[4,"Elif Demir"]},"signers":["Elif Demir","Grace Tan","Hugo Silva","Ines Moreau"]}}},
{"at":"2027-03-01T09:08:53.000Z","action":{"tick":{"step":{"check_seal":4},"signers":["Elif Demir","Grace Tan","Hugo Silva","Ines Moreau"],"number":51403}}},
{"at":"2027-03-01T09:09:34.000Z","action":{"tick":{"step":{"hand_over":4},"signers":["Elif Demir","Grace Tan","Hugo Silva","Ines Moreau"]}}},
{"at":"2027-03-01T09:10:15.000Z","action":{"tick":{"step":{"check_seal":0},"signers":["Grace Tan","Hugo Silva","Ines Moreau"],"number":70001}}},
{"at":"2027-03-01T09:10:56.000Z","action":{"tick":{"step":{"unseal":0},"signers":["Grace Tan","Hugo Silva","Ines Moreau"]}}},
{"at":"2027-03-01T09:11:37.000Z","action":{"tick":{"step":{"check_seal":2},"signers":["Grace Tan","Hugo Silva","Ines Moreau"],"number":70002}}},
{"at":"2027-03-01T09:12:18.000Z","action":{"tick":{"step":{"unseal":2},"signers":["Grace Tan","Hugo Silva","Ines Moreau"]}}},
{"at":"2027-03-01T09:12:59.000Z","action":{"tick":{"step":"resume","signers":["Grace Tan","Hugo Silva","Ines Moreau"]}}},
{"at":"2027-03-01T09:13:40.000Z","action":{"tick":{"step":{"unseal":4},"signers":["Elif Demir","Grace Tan","Hugo Silva","Ines Moreau"]}}},
{"at":"2027-03-01T09:14:21.000Z","action":{"tick":{"step":{"write_share":4},"signers":["Elif Demir","Grace Tan","Hugo Silva","Ines Moreau"]}}},
{"at":"2027-03-01T09:15:02.000Z","action":{"tick":{"step":{"withdraw":4},"signers":["Elif Demir","Grace Tan","Hugo Silva","Ines Moreau"]}}},
{"at":"2027-03-01T09:15:43.000Z","action":{"tick":{"step":{"seal":4},"signers":["Elif Demir","Grace Tan","Hugo Silva","Ines Moreau"],"number":70003}}},
{"at":"2027-03-01T09:16:24.000Z","action":{"report":{"returned":"Amara Okafor"}}},
{"at":"2027-03-01T09:17:05.000Z","action":{"report":{"left":["Elif Demir",true]}}},
{"at":"2027-03-01T09:17:46.000Z","action":{"tick":{"step":{"announce":{"reported":{"returned":"Amara Okafor"}}},"signers":["Grace Tan","Hugo Silva","Ines Moreau"]}}},
{"at":"2027-03-01T09:18:27.000Z","action":{"tick":{"step":{"announce":{"reported":{"left":["Elif Demir",true]}}},"signers":["Grace Tan","Hugo Silva","Ines Moreau"]}}},
{"at":"2027-03-01T09:19:08.000Z","action":{"tick":{"step":{"seal":0},"signers":["Grace Tan","Hugo Silva","Ines Moreau"],"number":70004}}},
{"at":"2027-03-01T09:19:49.000Z","action":{"tick":{"step":{"seal":2},"signers":["Grace Tan","Hugo Silva","Ines Moreau"],"number":70005}}},
{"at":"2027-03-01T09:20:30.000Z","action":{"tick":{"step":"void_key","signers":["Grace Tan","Hugo Silva","Ines Moreau"]}}},
{"at":"2027-03-01T09:21:11.000Z","action":{"tick":{"step":{"bring_spare":[4,8]},"signers":["Grace Tan","Hugo Silva","Ines Moreau"]}}},
{"at":"2027-03-01T09:21:52.000Z","action":{"tick":{"step":{"appoint":[8,"Amara Okafor"]},"signers":["Amara Okafor","Grace Tan","Hugo Silva","Ines Moreau"]}}},
{"at":"2027-03-01T09:22:33.000Z","action":{"tick":{"step":{"check_seal":0},"signers":["Grace Tan","Hugo Silva","Ines Moreau"],"number":70004}}},
{"at":"2027-03-01T09:23:14.000Z","action":{"tick":{"step":{"unseal":0},"signers":["Grace Tan","Hugo Silva","Ines Moreau"]}}},
{"at":"2027-03-01T09:23:55.000Z","action":{"tick":{"step":{"check_seal":2},"signers":["Grace Tan","Hugo Silva","Ines Moreau"],"number":70005}}},
{"at":"2027-03-01T09:24:36.000Z","action":{"tick":{"step":{"unseal":2},"signers":["Grace Tan","Hugo Silva","Ines Moreau"]}}},
{"at":"2027-03-01T09:25:17.000Z","action":{"tick":{"step":{"erase":0},"signers":["Grace Tan","Hugo Silva","Ines Moreau"]}}},
{"at":"2027-03-01T09:25:58.000Z","action":{"tick":{"step":"resume","signers":["Grace Tan","Hugo Silva","Ines Moreau"]}}},
{"at":"2027-03-01T09:26:39.000Z","action":{"tick":{"step":"make_key","signers":["Grace Tan","Hugo Silva","Ines Moreau"]}}},
{"at":"2027-03-01T09:27:20.000Z","action":{"report":"recess"}},
{"at":"2027-03-01T09:28:01.000Z","action":{"tick":{"step":{"announce":{"reported":"recess"}},"signers":["Grace Tan","Hugo Silva","Ines Moreau"]}}},
{"at":"2027-03-01T09:28:42.000Z","action":{"tick":{"step":{"seal":0},"signers":["Grace Tan","Hugo Silva","Ines Moreau"],"number":70006}}},
{"at":"2027-03-01T09:29:23.000Z","action":{"tick":{"step":{"seal":2},"signers":["Grace Tan","Hugo Silva","Ines Moreau"],"number":70007}}},
{"at":"2027-03-01T09:30:04.000Z","action":{"report":"call_off"}},
{"at":"2027-03-01T09:30:45.000Z","action":{"tick":{"step":{"announce":{"reported":"call_off"}},"signers":["Grace Tan","Hugo Silva","Ines Moreau"]}}},
{"at":"2027-03-01T09:31:26.000Z","action":{"tick":{"step":{"check_seal":0},"signers":["Grace Tan","Hugo Silva","Ines Moreau"],"number":70006}}},
{"at":"2027-03-01T09:32:07.000Z","action":{"tick":{"step":{"unseal":0},"signers":["Grace Tan","Hugo Silva","Ines Moreau"]}}},
{"at":"2027-03-01T09:32:48.000Z","action":{"tick":{"step":{"erase":0},"signers":["Grace Tan","Hugo Silva","Ines Moreau"]}}},
{"at":"2027-03-01T09:33:29.000Z","action":{"tick":{"step":{"seal":0},"signers":["Grace Tan","Hugo Silva","Ines Moreau"],"number":70008}}},
{"at":"2027-03-01T09:34:10.000Z","action":{"tick":{"step":{"stow":0},"signers":["Grace Tan","Hugo Silva","Ines Moreau"]}}},
{"at":"2027-03-01T09:34:51.000Z","action":{"tick":{"step":{"stow":2},"signers":["Grace Tan","Hugo Silva","Ines Moreau"]}}},
{"at":"2027-03-01T09:35:32.000Z","action":{"tick":{"step":{"call_off":null},"signers":["Grace Tan","Hugo Silva","Ines Moreau"]}}}],"edition":"second"}
