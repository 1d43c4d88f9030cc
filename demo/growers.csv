grower,estimate_kg,tolerance_percent
Rossi,4000000,2
Singh,2000000,2
Nguyen,2000000,2
Walker,2000000,2.5
