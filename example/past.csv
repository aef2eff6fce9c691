spot,date,thickness
pump-4-inlet,2021-06-10,0.375
pump-4-inlet,2025-06-12,0.322
river-crossing,2021-01-20,0.500
river-crossing,2025-02-03,0.492
road-bend,2021-07-01,0.340
road-bend,2025-07-08,0.312
tundra-12,2021-01-05,0.360
tundra-12,2026-01-05,0.350
