{"title":"Club vote","chair":"Cat ","custodians":[{"name":"Ann","seal":"11"},{"name":"Bo","seal":"12"},{"name":"Cy","seal":"13"}],"deputies":["Di"],"witnesses":["Grace Tan","Hugo Silva"],"threshold":2,"witnesses_needed":2,"equipment":[{"name":"Key machine","seal":"20","spare_seal":""}],"spare_card_seals":["14"]}
