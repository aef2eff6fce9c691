#!/bin/sh
# Checks that no command gets slow, however half a million readings are spread over spots and days.
set -eu

# Runs a command that should take about a second, and saves what it prints in the file out.
promptly() {
  code=0
  timeout 30 "$PROGRAM" --today 2027-01-07 "$@" > out || code=$?
  case $code in
    0 | 3) ;;
    *) echo "$shape: $*: exit code $code (124 is a timeout)"; exit 1 ;;
  esac
}

# Runs every command on $1 spots, each with $3 readings a day for $2 days.
try_shape() {
  shape="spots=$1 days=$2 per_day=$3"
  awk -v spots="$1" 'BEGIN {
    print "spot,minimum,margin,interval_months,opens,closes"
    for (spot = 0; spot < spots; spot++) print "S" spot ",0.100,0.050,60,12-01,03-31"
  }' > spots.csv
  awk -v spots="$1" -v days="$2" -v per_day="$3" 'BEGIN {
    print "spot,date,thickness"
    for (day = 0; day < days; day++) {
      date = sprintf("%d-%02d-%02d", 1997 + day / 336, 1 + day % 336 / 28, 1 + day % 28)
      for (spot = 0; spot < spots; spot++)
        for (point = 0; point < per_day; point++)
          print "S" spot "," date ",0." (500 - int(day / 40) + point)
    }
  }' > readings.csv

  rm -f history.json
  promptly spots history.json spots.csv
  promptly add history.json readings.csv
  grep -qx 'Added 500,000 readings.' out
  promptly add history.json readings.csv
  grep -qx 'Added 0 readings, and skipped 500,000 already there.' out
  promptly status history.json
  promptly show history.json S0
  promptly void history.json S0 1997-01-01 0.500 --reason ice
  promptly add history.json readings.csv
  grep -qx '  S0  1997-01-01  0.500  ice' out
  promptly restore history.json S0 1997-01-01 0.500
  promptly retire history.json S0 --reason dropped
  promptly resume history.json S0
  sed 's/,0.100,0.050,60,12-01,/,0.101,0.051,61,12-02,/' spots.csv > changed.csv
  promptly spots history.json changed.csv
  [ "$(sed '1,/^Changed limits$/d' out | wc -l)" -eq $((1 + 4 * $1)) ]
}

try_shape 100000 5 1
try_shape 50 10000 1
try_shape 2 10000 25
try_shape 1 1000 500
