{"plan":{"title":"Élection du conseil","chair":"Cat","custodians":["Ann","Bo","Cy"],"deputies":["Di"],"witnesses":["Wes","Xia","Yan"],"threshold":3,"witnesses_needed":2,"equipment":[{"name":"Laptop","seal":10,"spare_seal":11},{"name":"Drive","seal":999999999999}],"card_seals":[21,22,23,24,25],"is_rehearsal":false},"events":[
{"at":"2027-03-01T09:00:41.000252Z","action":{"tick":{"step":"open","signers":["Wes","Xia"]}}},
{"at":"2027-03-01T09:01:22.000252Z","action":{"tick":{"step":"call_roll","signers":["Wes","Xia"]}}},
{"at":"2027-03-01T09:01:22.000252Z","action":{"tick":{"step":{"check_seal":0},"signers":["Wes","Xia"],"number":1}}},
{"at":"2027-03-01T09:02:03.000252Z","action":{"tick":{"step":{"announce":{"wrong_seal":[0,10,1]}},"signers":["Wes","Xia"]}}},
{"at":"2027-03-01T09:02:44.000252Z","action":{"tick":{"step":{"quarantine":0},"signers":["Wes","Xia"]}}},
{"at":"2027-03-01T09:03:25.000252Z","action":{"tick":{"step":{"bring_spare":[0,1]},"signers":["Wes","Xia"]}}},
{"at":"2027-03-01T09:04:06.000252Z","action":{"tick":{"step":{"check_seal":1},"signers":["Wes","Xia"],"number":11}}},
{"at":"2027-03-01T09:04:47.000252Z","action":{"tick":{"step":{"unseal":1},"signers":["Wes","Xia"]}}},
{"at":"2027-03-01T09:05:28.000252Z","action":{"tick":{"step":"resume","signers":["Wes","Xia"]}}},
{"at":"2027-03-01T09:06:09.000252Z","action":{"tick":{"step":{"check_seal":2},"signers":["Wes","Xia"],"number":999999999999}}},
{"at":"2027-03-01T09:06:50.000252Z","action":{"tick":{"step":{"unseal":2},"signers":["Wes","Xia"]}}},
{"at":"2027-03-01T09:07:31.000252Z","action":{"tick":{"step":"make_key","signers":["Wes","Xia"]}}},
{"at":"2027-03-01T09:08:12.000252Z","action":{"tick":{"step":{"check_seal":3},"signers":["Ann","Wes","Xia"],"number":21}}},
{"at":"2027-03-01T09:08:53.000252Z","action":{"tick":{"step":{"unseal":3},"signers":["Ann","Wes","Xia"]}}},
{"at":"2027-03-01T09:09:34.000252Z","action":{"tick":{"step":{"write_share":3},"signers":["Ann","Wes","Xia"]}}},
{"at":"2027-03-01T09:10:15.000252Z","action":{"tick":{"step":{"withdraw":3},"signers":["Ann","Wes","Xia"]}}},
{"at":"2027-03-01T09:10:56.000252Z","action":{"tick":{"step":{"seal":3},"signers":["Ann","Wes","Xia"],"number":70001}}},
{"at":"2027-03-01T09:11:37.000252Z","action":{"tick":{"step":{"check_seal":4},"signers":["Bo","Wes","Xia"],"number":22}}},
{"at":"2027-03-01T09:12:18.000252Z","action":{"tick":{"step":{"unseal":4},"signers":["Bo","Wes","Xia"]}}},
{"at":"2027-03-01T09:12:59.000252Z","action":{"tick":{"step":{"write_share":4},"signers":["Bo","Wes","Xia"]}}},
{"at":"2027-03-01T09:12:59.000252Z","action":{"report":{"left":["Bo",false]}}},
{"at":"2027-03-01T09:13:40.000252Z","action":{"tick":{"step":{"announce":{"reported":{"left":["Bo",false]}}},"signers":["Wes","Xia"]}}},
{"at":"2027-03-01T09:14:21.000252Z","action":{"tick":{"step":{"withdraw":4},"signers":["Wes","Xia"]}}},
{"at":"2027-03-01T09:15:02.000252Z","action":{"tick":{"step":{"seal":4},"signers":["Wes","Xia"],"number":70002}}},
{"at":"2027-03-01T09:15:43.000252Z","action":{"tick":{"step":{"seal":1},"signers":["Wes","Xia"],"number":70003}}},
{"at":"2027-03-01T09:16:24.000252Z","action":{"tick":{"step":{"seal":2},"signers":["Wes","Xia"],"number":70004}}},
{"at":"2027-03-01T09:17:05.000252Z","action":{"tick":{"step":{"appoint":[4,"Di"]},"signers":["Di","Wes","Xia"]}}},
{"at":"2027-03-01T09:17:46.000252Z","action":{"tick":{"step":{"check_seal":4},"signers":["Di","Wes","Xia"],"number":70002}}},
{"at":"2027-03-01T09:18:27.000252Z","action":{"tick":{"step":{"hand_over":4},"signers":["Di","Wes","Xia"]}}},
{"at":"2027-03-01T09:19:08.000252Z","action":{"tick":{"step":{"check_seal":1},"signers":["Wes","Xia"],"number":70003}}},
{"at":"2027-03-01T09:19:49.000252Z","action":{"tick":{"step":{"unseal":1},"signers":["Wes","Xia"]}}},
{"at":"2027-03-01T09:20:30.000252Z","action":{"tick":{"step":{"check_seal":2},"signers":["Wes","Xia"],"number":70004}}},
{"at":"2027-03-01T09:21:11.000252Z","action":{"tick":{"step":{"unseal":2},"signers":["Wes","Xia"]}}},
{"at":"2027-03-01T09:21:52.000252Z","action":{"tick":{"step":"resume","signers":["Wes","Xia"]}}},
{"at":"2027-03-01T09:22:33.000252Z","action":{"tick":{"step":{"check_seal":5},"signers":["Cy","Wes","Xia"],"number":23}}},
{"at":"2027-03-01T09:23:14.000252Z","action":{"tick":{"step":{"unseal":5},"signers":["Cy","Wes","Xia"]}}},
{"at":"2027-03-01T09:23:14.000252Z","action":{"report":{"left":["Di",false]}}},
{"at":"2027-03-01T09:23:55.000252Z","action":{"tick":{"step":{"announce":{"reported":{"left":["Di",false]}}},"signers":["Wes","Xia"]}}},
{"at":"2027-03-01T09:24:36.000252Z","action":{"tick":{"step":{"seal":5},"signers":["Cy","Wes","Xia"],"number":70005}}},
{"at":"2027-03-01T09:25:17.000252Z","action":{"tick":{"step":{"seal":1},"signers":["Wes","Xia"],"number":70006}}},
{"at":"2027-03-01T09:25:58.000252Z","action":{"tick":{"step":{"seal":2},"signers":["Wes","Xia"],"number":70007}}},
{"at":"2027-03-01T09:26:39.000252Z","action":{"tick":{"step":{"appoint":[4,"Ann"]},"signers":["Ann","Wes","Xia"]}}},
{"at":"2027-03-01T09:27:20.000252Z","action":{"tick":{"step":{"check_seal":4},"signers":["Ann","Wes","Xia"],"number":70002}}},
{"at":"2027-03-01T09:28:01.000252Z","action":{"tick":{"step":{"hand_over":4},"signers":["Ann","Wes","Xia"]}}},
{"at":"2027-03-01T09:28:42.000252Z","action":{"tick":{"step":{"check_seal":1},"signers":["Wes","Xia"],"number":70006}}},
{"at":"2027-03-01T09:29:23.000252Z","action":{"tick":{"step":{"unseal":1},"signers":["Wes","Xia"]}}},
{"at":"2027-03-01T09:30:04.000252Z","action":{"tick":{"step":{"check_seal":2},"signers":["Wes","Xia"],"number":70007}}},
{"at":"2027-03-01T09:30:45.000252Z","action":{"tick":{"step":{"unseal":2},"signers":["Wes","Xia"]}}},
{"at":"2027-03-01T09:31:26.000252Z","action":{"tick":{"step":{"check_seal":5},"signers":["Cy","Wes","Xia"],"number":70005}}},
{"at":"2027-03-01T09:32:07.000252Z","action":{"tick":{"step":{"unseal":5},"signers":["Cy","Wes","Xia"]}}},
{"at":"2027-03-01T09:32:48.000252Z","action":{"tick":{"step":"resume","signers":["Wes","Xia"]}}},
{"at":"2027-03-01T09:32:48.000252Z","action":{"report":{"left":["Wes",false]}}},
{"at":"2027-03-01T09:33:29.000252Z","action":{"tick":{"step":{"announce":{"reported":{"left":["Wes",false]}}},"signers":["Xia","Yan"]}}},
{"at":"2027-03-01T09:34:10.000252Z","action":{"tick":{"step":{"write_share":5},"signers":["Cy","Xia","Yan"]}}},
{"at":"2027-03-01T09:34:51.000252Z","action":{"tick":{"step":{"withdraw":5},"signers":["Cy","Xia","Yan"]}}},
{"at":"2027-03-01T09:35:32.000252Z","action":{"tick":{"step":{"seal":5},"signers":["Cy","Xia","Yan"],"number":70008}}},
{"at":"2027-03-01T09:36:13.000252Z","action":{"tick":{"step":{"check_seal":3},"signers":["Ann","Xia","Yan"],"number":70001}}},
{"at":"2027-03-01T09:36:54.000252Z","action":{"tick":{"step":{"check_seal":5},"signers":["Cy","Xia","Yan"],"number":70008}}},
{"at":"2027-03-01T09:37:35.000252Z","action":{"tick":{"step":"wipe","signers":["Xia","Yan"]}}},
{"at":"2027-03-01T09:38:16.000252Z","action":{"tick":{"step":{"seal":1},"signers":["Xia","Yan"],"number":70009}}},
{"at":"2027-03-01T09:38:16.000252Z","action":{"report":"recess"}},
{"at":"2027-03-01T09:38:57.000252Z","action":{"tick":{"step":{"announce":{"reported":"recess"}},"signers":["Xia","Yan"]}}},
{"at":"2027-03-01T09:39:38.000252Z","action":{"tick":{"step":{"seal":2},"signers":["Xia","Yan"],"number":70010}}},
{"at":"2027-03-01T09:40:19.000252Z","action":{"tick":{"step":"adjourn","signers":["Xia","Yan"]}}},
{"at":"2027-03-01T09:41:00.000252Z","action":{"tick":{"step":"resume","signers":["Xia","Yan"]}}},
{"at":"2027-03-01T09:41:00.000252Z","action":{"tick":{"step":{"check_seal":3},"signers":["Ann","Xia","Yan"],"number":2}}},
{"at":"2027-03-01T09:41:00.000252Z","action":{"report":{"joined":["Eve","deputy"]}}},
{"at":"2027-03-01T09:41:41.000252Z","action":{"tick":{"step":{"announce":{"wrong_seal":[3,70001,2]}},"signers":["Xia","Yan"]}}},
{"at":"2027-03-01T09:42:22.000252Z","action":{"tick":{"step":{"announce":{"reported":{"joined":["Eve","deputy"]}}},"signers":["Xia","Yan"]}}},
{"at":"2027-03-01T09:43:03.000252Z","action":{"tick":{"step":{"quarantine":3},"signers":["Ann","Xia","Yan"]}}},
{"at":"2027-03-01T09:43:44.000252Z","action":{"tick":{"step":"void_key","signers":["Xia","Yan"]}}},
{"at":"2027-03-01T09:44:25.000252Z","action":{"tick":{"step":{"bring_spare":[3,6]},"signers":["Xia","Yan"]}}},
{"at":"2027-03-01T09:45:06.000252Z","action":{"tick":{"step":{"appoint":[6,"Eve"]},"signers":["Eve","Xia","Yan"]}}},
{"at":"2027-03-01T09:45:47.000252Z","action":{"tick":{"step":{"surrender":4},"signers":["Ann","Xia","Yan"]}}},
{"at":"2027-03-01T09:46:28.000252Z","action":{"tick":{"step":{"appoint":[4,"Cy"]},"signers":["Cy","Xia","Yan"]}}},
{"at":"2027-03-01T09:47:09.000252Z","action":{"tick":{"step":{"check_seal":4},"signers":["Cy","Xia","Yan"],"number":70002}}},
{"at":"2027-03-01T09:47:50.000252Z","action":{"tick":{"step":{"hand_over":4},"signers":["Cy","Xia","Yan"]}}},
{"at":"2027-03-01T09:48:31.000252Z","action":{"tick":{"step":"resume","signers":["Xia","Yan"]}}},
{"at":"2027-03-01T09:49:12.000252Z","action":{"tick":{"step":{"check_seal":1},"signers":["Xia","Yan"],"number":70009}}},
{"at":"2027-03-01T09:49:53.000252Z","action":{"tick":{"step":{"unseal":1},"signers":["Xia","Yan"]}}},
{"at":"2027-03-01T09:50:34.000252Z","action":{"tick":{"step":{"check_seal":2},"signers":["Xia","Yan"],"number":70010}}},
{"at":"2027-03-01T09:51:15.000252Z","action":{"tick":{"step":{"unseal":2},"signers":["Xia","Yan"]}}},
{"at":"2027-03-01T09:51:56.000252Z","action":{"tick":{"step":"make_key","signers":["Xia","Yan"]}}},
{"at":"2027-03-01T09:52:37.000252Z","action":{"tick":{"step":{"check_seal":6},"signers":["Eve","Xia","Yan"],"number":24}}},
{"at":"2027-03-01T09:53:18.000252Z","action":{"tick":{"step":{"unseal":6},"signers":["Eve","Xia","Yan"]}}},
{"at":"2027-03-01T09:53:18.000252Z","action":{"report":{"returned":"Bo"}}},
{"at":"2027-03-01T09:53:18.000252Z","action":{"report":{"joined":["Zoë","witness"]}}},
{"at":"2027-03-01T09:53:59.000252Z","action":{"tick":{"step":{"announce":{"reported":{"returned":"Bo"}}},"signers":["Xia","Yan"]}}},
{"at":"2027-03-01T09:54:40.000252Z","action":{"tick":{"step":{"announce":{"reported":{"joined":["Zoë","witness"]}}},"signers":["Xia","Yan"]}}},
{"at":"2027-03-01T09:55:21.000252Z","action":{"tick":{"step":{"write_share":6},"signers":["Eve","Xia","Yan"]}}},
{"at":"2027-03-01T09:56:02.000252Z","action":{"tick":{"step":{"withdraw":6},"signers":["Eve","Xia","Yan"]}}},
{"at":"2027-03-01T09:56:43.000252Z","action":{"tick":{"step":{"seal":6},"signers":["Eve","Xia","Yan"],"number":70011}}},
{"at":"2027-03-01T09:57:24.000252Z","action":{"tick":{"step":{"unseal":4},"signers":["Cy","Xia","Yan"]}}},
{"at":"2027-03-01T09:58:05.000252Z","action":{"tick":{"step":{"write_share":4},"signers":["Cy","Xia","Yan"]}}},
{"at":"2027-03-01T09:58:46.000252Z","action":{"tick":{"step":{"withdraw":4},"signers":["Cy","Xia","Yan"]}}},
{"at":"2027-03-01T09:59:27.000252Z","action":{"tick":{"step":{"seal":4},"signers":["Cy","Xia","Yan"],"number":70012}}},
{"at":"2027-03-01T10:00:08.000252Z","action":{"tick":{"step":{"check_seal":5},"signers":["Cy","Xia","Yan"],"number":70008}}},
{"at":"2027-03-01T10:00:49.000252Z","action":{"tick":{"step":{"unseal":5},"signers":["Cy","Xia","Yan"]}}},
{"at":"2027-03-01T10:01:30.000252Z","action":{"tick":{"step":{"write_share":5},"signers":["Cy","Xia","Yan"]}}},
{"at":"2027-03-01T10:02:11.000252Z","action":{"tick":{"step":{"withdraw":5},"signers":["Cy","Xia","Yan"]}}},
{"at":"2027-03-01T10:02:52.000252Z","action":{"tick":{"step":{"seal":5},"signers":["Cy","Xia","Yan"],"number":70013}}},
{"at":"2027-03-01T10:03:33.000252Z","action":{"tick":{"step":{"check_seal":6},"signers":["Eve","Xia","Yan"],"number":70011}}},
{"at":"2027-03-01T10:04:14.000252Z","action":{"tick":{"step":{"check_seal":4},"signers":["Cy","Xia","Yan"],"number":70012}}},
{"at":"2027-03-01T10:04:55.000252Z","action":{"tick":{"step":{"check_seal":5},"signers":["Cy","Xia","Yan"],"number":70013}}},
{"at":"2027-03-01T10:05:36.000252Z","action":{"tick":{"step":"wipe","signers":["Xia","Yan"]}}},
{"at":"2027-03-01T10:06:17.000252Z","action":{"tick":{"step":{"seal":1},"signers":["Xia","Yan"],"number":70014}}},
{"at":"2027-03-01T10:06:58.000252Z","action":{"tick":{"step":{"stow":1},"signers":["Xia","Yan"]}}},
{"at":"2027-03-01T10:07:39.000252Z","action":{"tick":{"step":{"seal":2},"signers":["Xia","Yan"],"number":70015}}},
{"at":"2027-03-01T10:08:20.000252Z","action":{"tick":{"step":{"stow":2},"signers":["Xia","Yan"]}}},
{"at":"2027-03-01T10:08:20.000252Z","action":{"report":{"left":["Cy",true]}}},
{"at":"2027-03-01T10:08:20.000252Z","action":{"report":"recess"}},
{"at":"2027-03-01T10:09:01.000252Z","action":{"tick":{"step":{"announce":{"reported":{"left":["Cy",true]}}},"signers":["Xia","Yan"]}}},
{"at":"2027-03-01T10:09:42.000252Z","action":{"tick":{"step":{"announce":{"reported":"recess"}},"signers":["Xia","Yan"]}}},
{"at":"2027-03-01T10:10:23.000252Z","action":{"tick":{"step":"adjourn","signers":["Xia","Yan"]}}},
{"at":"2027-03-01T10:11:04.000252Z","action":{"tick":{"step":"resume","signers":["Xia","Yan"]}}},
{"at":"2027-03-01T10:11:45.000252Z","action":{"tick":{"step":{"check_seal":6},"signers":["Eve","Xia","Yan"],"number":70011}}},
{"at":"2027-03-01T10:12:26.000252Z","action":{"tick":{"step":"close","signers":["Xia","Yan"]}}}]}
