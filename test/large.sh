#!/bin/sh
# Runs the built program on a long pipeline: 20,000 spots, with 25 seasons of readings for each.
set -eu

awk 'BEGIN {
  print "spot,minimum,margin,interval_months,opens,closes"
  for (spot = 0; spot < 20000; spot++)
    print "KP-" spot ",0.250,0.050,60," (spot % 2 ? "12-01,03-31" : ",")
}' > spots.csv

# Prints a reading of every spot for each year from $1 to $2. Each loses up to 4 mils a year.
readings() {
  awk -v first="$1" -v last="$2" 'BEGIN {
    print "spot,date,thickness"
    for (year = first; year <= last; year++)
      for (spot = 0; spot < 20000; spot++)
        print "KP-" spot "," year "-01-05,0." (500 - (year - 2003) * (spot % 5))
  }'
}

readings 2003 2026 > past.csv
readings 2027 2027 | sed 's/^KP-7,\(.*\),.*/KP-7,\1,0.380/' > season.csv

"$PROGRAM" --today 2027-01-07 spots history.json spots.csv > out || [ $? = 3 ]
"$PROGRAM" --today 2027-01-07 add history.json past.csv > out
grep -qx 'Added 480,000 readings.' out

"$PROGRAM" --today 2027-01-07 add history.json season.csv > out
[ "$(grep -c EARLIER out)" = 1 ]
grep -q 'KP-7  *2031-01-05  2028-02-03  EARLIER' out

"$PROGRAM" --today 2027-01-07 status history.json > out
[ "$(grep -c '^  KP-.* longest interval' out)" = 19999 ]

# One more spot is measured most days for 30 years. Its first reading is the thinnest, so any two of
# the others may give a fall. The last two lose 40 mils in 180 days, and 155 mils last 697 more.
printf 'spot,minimum,margin,interval_months,opens,closes\nprobe,0.250,0.050,60,,\n' > probe.csv
awk 'BEGIN {
  print "spot,date,thickness\nprobe,1995-01-01,0.455"
  for (at = 0; at < 30 * 336; at++)
    printf "probe,%d-%02d-%02d,0.%d\n", 1996 + at / 336, 1 + at % 336 / 28, 1 + at % 28, 456 + at % 3
  print "probe,2026-07-09,0.500\nprobe,2027-01-05,0.460"
}' > daily.csv

"$PROGRAM" --today 2027-01-07 spots daily.json probe.csv > out || [ $? = 3 ]
"$PROGRAM" --today 2027-01-07 add daily.json daily.csv > out
grep -q 'probe  none  2028-12-02  *thinning has sped up to 81.2 mils/yr' out
