date,grower,event,offered,filled,refused,kg,reason
2027-07-05,Rossi,turn,80,80,,400000,
2027-07-05,Singh,turn,40,10,,50000,
2027-07-06,Nguyen,turn,40,10,30,50000,declined
2027-07-06,Walker,turn,40,40,,200000,
2027-07-08,Walker,burned,,,,250000,
2027-07-12,Rossi,turn,80,50,30,250000,mill_breakdown
2027-07-12,Singh,turn,40,20,20,100000,rain
2027-07-13,Nguyen,turn,40,30,10,150000,harvester_breakdown
2027-07-13,Walker,turn,40,,40,,paused
2027-07-14,Rossi,estimate,,,,4400000,
