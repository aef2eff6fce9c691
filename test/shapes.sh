#!/bin/sh
# Runs the built program on half a million readings that belong to just two spots.
set -eu

# Runs a command that should take about a second, and saves what it prints in the file out.
promptly() {
  code=0
  timeout 30 "$PROGRAM" --today 2027-01-07 "$@" > out || code=$?
  [ "$code" = 0 ] || [ "$code" = 3 ] || { echo "$*: exit code $code (124 is a timeout)"; exit 1; }
}

printf 'spot,minimum,margin,interval_months,opens,closes\n' > spots.csv
printf 'S%d,0.100,0.050,60,12-01,03-31\n' 0 1 >> spots.csv
awk 'BEGIN {
  print "spot,date,thickness"
  for (day = 0; day < 10000; day++)
    for (spot = 0; spot < 2; spot++)
      for (point = 0; point < 25; point++)
        printf "S%d,%d-%02d-%02d,0.%d\n", spot, 1997 + day / 336, 1 + day % 336 / 28, 1 + day % 28,
          700 - int(day / 40) + point
}' > readings.csv

promptly spots history.json spots.csv
promptly add history.json readings.csv
grep -qx 'Added 500,000 readings.' out
