{"plan":{"title":"Élection du conseil","chair":"Cat","custodians":["Ann","Bo","Cy"],"deputies":["Di"],"witnesses":["Wes","Xia","Yan"],"threshold":3,"witnesses_needed":2,"equipment":[{"name":"Laptop","seal":10,"spare_seal":11},{"name":"Drive","seal":999999999999}],"card_seals":[21,22,23,24,25],"is_rehearsal":false},"events":[
{"at":"2027-03-01T09:00:41.000252Z","action":{"tick":{"step":"open","signers":["Wes","Xia"]}}},
{"at":"2027-03-01T09:01:22.000252Z","action":{"tick":{"step":"call_roll","signers":["Wes","Xia"]}}},
{"at":"2027-03-01T09:02:03.000252Z","action":{"tick":{"step":{"check_seal":0},"signers":["Wes","Xia"],"number":10}}},
{"at":"2027-03-01T09:02:44.000252Z","action":{"tick":{"step":{"unseal":0},"signers":["Wes","Xia"]}}},
{"at":"2027-03-01T09:02:44.000252Z","action":{"tick":{"step":{"check_seal":2},"signers":["Wes","Xia"],"number":7}}},
{"at":"2027-03-01T09:03:25.000252Z","action":{"tick":{"step":{"announce":{"wrong_seal":[2,999999999999,7]}},"signers":["Wes","Xia"]}}},
{"at":"2027-03-01T09:04:06.000252Z","action":{"tick":{"step":{"seal":0},"signers":["Wes","Xia"],"number":70001}}},
{"at":"2027-03-01T09:04:47.000252Z","action":{"tick":{"step":{"quarantine":2},"signers":["Wes","Xia"]}}},
{"at":"2027-03-01T09:05:28.000252Z","action":{"tick":{"step":{"stow":0},"signers":["Wes","Xia"]}}},
{"at":"2027-03-01T09:06:09.000252Z","action":{"tick":{"step":{"call_off":2},"signers":["Wes","Xia"]}}}]}
