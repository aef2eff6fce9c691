#!/bin/sh
# Plans 50 trips of the longest length for 20,000 spots, and takes a crew's sheet back.
set -eu

# Runs a command that should take a few seconds at most, and saves what it prints in the file out.
promptly() {
  code=0
  timeout 60 "$PROGRAM" --today 2027-01-07 "$@" > out || code=$?
  [ "$code" = 3 ] || { echo "$*: exit code $code (124 is a timeout)"; exit 1; }
}

# Lists 20,000 spots that have the season $1.
spots() {
  awk -v season="$1" 'BEGIN {
    print "spot,minimum,margin,interval_months,opens,closes"
    for (spot = 0; spot < 20000; spot++) print "KP-" spot ",0.250,0.050,60," season
  }'
}

awk 'BEGIN {
  print "trip,first,last"
  for (trip = 10; trip < 60; trip++) print "T" trip ",2027-02-01,2028-02-01"
}' > trips.csv

# Every other spot is due on 2028-01-05, and the rest have never been measured.
spots , > spots.csv
awk 'BEGIN {
  print "spot,date,thickness"
  for (spot = 0; spot < 20000; spot += 2) print "KP-" spot ",2027-01-05,0.500"
}' > readings.csv

promptly spots history.json spots.csv
promptly add history.json readings.csv
cp history.json before.json
promptly trips history.json trips.csv --until 2028-06-30
grep -qx '20,000 spots, as of 2027-01-07: 20,000 on trips, 0 with no trip, 0 due after 2028-06-30.' out
grep -qx 'T10, 2027-02-01 to 2028-02-01: 20,000 spots' out

promptly trips history.json trips.csv --until 2028-06-30 --sheet T10
mv out sheet.csv
[ "$(grep -c ',,,,2027-02-01,2028-01-05,,0.500,0.505$' sheet.csv)" = 10000 ]
promptly add history.json sheet.csv
[ "$(sed '1,/^Not measured$/d' out | wc -l)" -eq 20000 ]
cmp history.json before.json

# The search is longest when no day of any trip is in season.
spots 02-29,02-29 > spots.csv
promptly spots history.json spots.csv
promptly trips history.json trips.csv --until 2028-06-30
grep -q ': 0 on trips, 20,000 with no trip, ' out
