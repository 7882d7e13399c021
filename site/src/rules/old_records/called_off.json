{"plan":{"title":"Élection du conseil","chair":"Cat","custodians":["Ann","Bo","Cy"],"deputies":["Di"],"witnesses":["Wes","Xia","Yan"],"threshold":3,"witnesses_needed":2,"equipment":[{"name":"Laptop","seal":10,"spare_seal":11},{"name":"Drive","seal":999999999999}],"card_seals":[21,22,23,24,25],"is_rehearsal":true},"events":[
{"at":"2027-03-01T09:00:41.000252Z","action":{"tick":{"step":"open","signers":["Wes","Xia"]}}},
{"at":"2027-03-01T09:01:22.000252Z","action":{"tick":{"step":"call_roll","signers":["Wes","Xia"]}}},
{"at":"2027-03-01T09:02:03.000252Z","action":{"tick":{"step":{"check_seal":0},"signers":["Wes","Xia"],"number":10}}},
{"at":"2027-03-01T09:02:44.000252Z","action":{"tick":{"step":{"unseal":0},"signers":["Wes","Xia"]}}},
{"at":"2027-03-01T09:03:25.000252Z","action":{"tick":{"step":{"check_seal":2},"signers":["Wes","Xia"],"number":999999999999}}},
{"at":"2027-03-01T09:04:06.000252Z","action":{"tick":{"step":{"unseal":2},"signers":["Wes","Xia"]}}},
{"at":"2027-03-01T09:04:47.000252Z","action":{"tick":{"step":"make_key","signers":["Wes","Xia"]}}},
{"at":"2027-03-01T09:05:28.000252Z","action":{"tick":{"step":{"check_seal":3},"signers":["Ann","Wes","Xia"],"number":21}}},
{"at":"2027-03-01T09:06:09.000252Z","action":{"tick":{"step":{"unseal":3},"signers":["Ann","Wes","Xia"]}}},
{"at":"2027-03-01T09:06:50.000252Z","action":{"tick":{"step":{"write_share":3},"signers":["Ann","Wes","Xia"]}}},
{"at":"2027-03-01T09:06:50.000252Z","action":{"report":"call_off"}},
{"at":"2027-03-01T09:07:31.000252Z","action":{"tick":{"step":{"announce":{"reported":"call_off"}},"signers":["Wes","Xia"]}}},
{"at":"2027-03-01T09:08:12.000252Z","action":{"tick":{"step":{"withdraw":3},"signers":["Ann","Wes","Xia"]}}},
{"at":"2027-03-01T09:08:53.000252Z","action":{"tick":{"step":{"seal":3},"signers":["Ann","Wes","Xia"],"number":70001}}},
{"at":"2027-03-01T09:09:34.000252Z","action":{"tick":{"step":{"seal":0},"signers":["Wes","Xia"],"number":70002}}},
{"at":"2027-03-01T09:10:15.000252Z","action":{"tick":{"step":{"seal":2},"signers":["Wes","Xia"],"number":70003}}},
{"at":"2027-03-01T09:10:56.000252Z","action":{"tick":{"step":{"stow":0},"signers":["Wes","Xia"]}}},
{"at":"2027-03-01T09:11:37.000252Z","action":{"tick":{"step":{"stow":2},"signers":["Wes","Xia"]}}},
{"at":"2027-03-01T09:12:18.000252Z","action":{"tick":{"step":{"call_off":null},"signers":["Wes","Xia"]}}}]}
