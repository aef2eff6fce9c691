spot,minimum,margin,interval_months,opens,closes
pump-4-inlet,0.250,0.050,60,,
river-crossing,0.250,0.050,60,12-01,03-31
road-bend,0.250,0.050,60,,
tundra-12,0.250,0.050,60,12-01,03-31
