spot,date,thickness,replaced
pump-4-inlet,2026-12-15,0.500,yes
river-crossing,2027-01-04,0.498,
road-bend,2026-12-18,0.298,
tundra-12,2027-01-05,0.320,
