spot,date,thickness,replaced,from,by,flag,thinnest,recheck_over
road-bend,2027-02-03,0.500,yes,2027-02-01,2027-02-20,INSIDE MARGIN,0.298,0.303
tundra-12,,,,2027-02-01,2027-02-20,,0.320,0.325
