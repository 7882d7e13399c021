{"stet_version":2,"plan":{"title":"Harbour City Council election","chair":"Ruth Adler","custodians":["محمد عبد الله","דוד לוי","Chen Wei","Dara Murphy"],"deputies":["Elif Demir","Farid Haddad"],"witnesses":["Grace Tan","Hugo Silva","Ines Moreau"],"threshold":3,"witnesses_needed":2,"equipment":[{"name":"Key machine","seal":40117,"spare_seal":40562},{"name":"Boot drive","seal":40238,"spare_seal":40674}],"card_seals":[51403,51529,51648,51771,51886,51995],"is_rehearsal":true},"events":[
{"at":"2027-03-01T09:00:00.000252Z","action":{"tick":{"step":"open","signers":["Grace Tan","Hugo Silva"]}}},
{"at":"2027-03-01T09:00:00.000252Z","action":{"tick":{"step":"call_roll","signers":["Grace Tan","Hugo Silva"]}}},
{"at":"2027-03-01T09:00:00.000252Z","action":{"tick":{"step":{"check_seal":0},"signers":["Grace Tan","Hugo Silva"],"number":40117}}},
{"at":"2027-03-01T09:00:00.000252Z","action":{"tick":{"step":{"unseal":0},"signers":["Grace Tan","Hugo Silva"]}}},
{"at":"2027-03-01T09:00:00.000252Z","action":{"tick":{"step":{"check_seal":2},"signers":["Grace Tan","Hugo Silva"],"number":40238}}},
{"at":"2027-03-01T09:00:00.000252Z","action":{"tick":{"step":{"unseal":2},"signers":["Grace Tan","Hugo Silva"]}}},
{"at":"2027-03-01T09:00:00.000252Z","action":{"tick":{"step":"make_key","signers":["Grace Tan","Hugo Silva"]}}},
{"at":"2027-03-01T09:00:00.000252Z","action":{"tick":{"step":{"check_seal":4},"signers":["محمد عبد الله","Grace Tan","Hugo Silva"],"number":51403}}},
{"at":"2027-03-01T09:00:00.000252Z","action":{"tick":{"step":{"unseal":4},"signers":["محمد عبد الله","Grace Tan","Hugo Silva"]}}},
{"at":"2027-03-01T09:00:00.000252Z","action":{"tick":{"step":{"write_share":4},"signers":["محمد عبد الله","Grace Tan","Hugo Silva"]}}},
{"at":"2027-03-01T09:00:00.000252Z","action":{"tick":{"step":{"withdraw":4},"signers":["محمد عبد الله","Grace Tan","Hugo Silva"]}}},
{"at":"2027-03-01T09:00:00.000252Z","action":{"tick":{"step":{"seal":4},"signers":["محمد عبد الله","Grace Tan","Hugo Silva"],"number":"004-1170"}}},
{"at":"2027-03-01T09:00:00.000252Z","action":{"tick":{"step":{"check_seal":5},"signers":["דוד לוי","Grace Tan","Hugo Silva"],"number":51529}}},
{"at":"2027-03-01T09:00:00.000252Z","action":{"tick":{"step":{"unseal":5},"signers":["דוד לוי","Grace Tan","Hugo Silva"]}}},
{"at":"2027-03-01T09:00:00.000252Z","action":{"tick":{"step":{"write_share":5},"signers":["דוד לוי","Grace Tan","Hugo Silva"]}}},
{"at":"2027-03-01T09:00:00.000252Z","action":{"tick":{"step":{"withdraw":5},"signers":["דוד לוי","Grace Tan","Hugo Silva"]}}},
{"at":"2027-03-01T09:00:00.000252Z","action":{"tick":{"step":{"seal":5},"signers":["דוד לוי","Grace Tan","Hugo Silva"],"number":"4658 4614"}}},
{"at":"2027-03-01T09:00:00.000252Z","action":{"tick":{"step":{"check_seal":6},"signers":["Chen Wei","Grace Tan","Hugo Silva"],"number":51648}}},
{"at":"2027-03-01T09:00:00.000252Z","action":{"tick":{"step":{"unseal":6},"signers":["Chen Wei","Grace Tan","Hugo Silva"]}}},
{"at":"2027-03-01T09:00:00.000252Z","action":{"tick":{"step":{"write_share":6},"signers":["Chen Wei","Grace Tan","Hugo Silva"]}}},
{"at":"2027-03-01T09:00:00.000252Z","action":{"tick":{"step":{"withdraw":6},"signers":["Chen Wei","Grace Tan","Hugo Silva"]}}},
{"at":"2027-03-01T09:00:00.000252Z","action":{"tick":{"step":{"seal":6},"signers":["Chen Wei","Grace Tan","Hugo Silva"],"number":70001}}},
{"at":"2027-03-01T09:00:00.000252Z","action":{"tick":{"step":{"check_seal":7},"signers":["Dara Murphy","Grace Tan","Hugo Silva"],"number":51771}}},
{"at":"2027-03-01T09:00:00.000252Z","action":{"tick":{"step":{"unseal":7},"signers":["Dara Murphy","Grace Tan","Hugo Silva"]}}},
{"at":"2027-03-01T09:00:00.000252Z","action":{"tick":{"step":{"write_share":7},"signers":["Dara Murphy","Grace Tan","Hugo Silva"]}}},
{"at":"2027-03-01T09:00:00.000252Z","action":{"tick":{"step":{"withdraw":7},"signers":["Dara Murphy","Grace Tan","Hugo Silva"]}}},
{"at":"2027-03-01T09:00:00.000252Z","action":{"tick":{"step":{"seal":7},"signers":["Dara Murphy","Grace Tan","Hugo Silva"],"number":70002}}},
{"at":"2027-03-01T09:00:00.000252Z","action":{"tick":{"step":{"check_seal":4},"signers":["محمد عبد الله","Grace Tan","Hugo Silva"],"number":"004-1170"}}},
{"at":"2027-03-01T09:00:00.000252Z","action":{"tick":{"step":{"check_seal":5},"signers":["דוד לוי","Grace Tan","Hugo Silva"],"number":"4658 4614"}}},
{"at":"2027-03-01T09:00:00.000252Z","action":{"tick":{"step":{"check_seal":6},"signers":["Chen Wei","Grace Tan","Hugo Silva"],"number":70001}}},
{"at":"2027-03-01T09:00:00.000252Z","action":{"tick":{"step":{"check_seal":7},"signers":["Dara Murphy","Grace Tan","Hugo Silva"],"number":70002}}},
{"at":"2027-03-01T09:00:00.000252Z","action":{"tick":{"step":"wipe","signers":["Grace Tan","Hugo Silva"]}}},
{"at":"2027-03-01T09:00:00.000252Z","action":{"tick":{"step":{"seal":0},"signers":["Grace Tan","Hugo Silva"],"number":70003}}},
{"at":"2027-03-01T09:00:00.000252Z","action":{"tick":{"step":{"stow":0},"signers":["Grace Tan","Hugo Silva"]}}},
{"at":"2027-03-01T09:00:00.000252Z","action":{"tick":{"step":{"seal":2},"signers":["Grace Tan","Hugo Silva"],"number":70004}}},
{"at":"2027-03-01T09:00:00.000252Z","action":{"tick":{"step":{"stow":2},"signers":["Grace Tan","Hugo Silva"]}}},
{"at":"2027-03-01T09:00:00.000252Z","action":{"tick":{"step":"close","signers":["Grace Tan","Hugo Silva"]}}}],"edition":"third"}
