#!/bin/sh
# Tests the built program, $PROGRAM, on real files and the real clock. It runs in an empty folder.
set -eu

# Runs the program, saves what it prints in the files out and err, and checks its exit code.
expect_exit() {
  expected_code=$1
  shift
  code=0
  "$PROGRAM" "$@" > out 2> err || code=$?
  if [ "$code" != "$expected_code" ]; then
    echo "$*: expected exit code $expected_code, but got $code: $(cat err)"
    exit 1
  fi
}

expect_text() {
  grep -qF -- "$2" "$1" || { echo "expected '$2' in $1, but got: $(cat "$1")"; exit 1; }
}

mkdir line
printf 'spot,minimum,margin,interval_months,opens,closes\nA,0.250,0.050,60,,\n' > spots.csv
expect_exit 3 spots line/history.json spots.csv
expect_text out 'NEVER MEASURED'

# Today is the local date, which is ahead of UTC's for half of each day in this zone.
printf 'spot,date,thickness\nA,%s,0.375\n' "$(TZ=AAA-12 date +%F)" > today.csv
export TZ=AAA-12
expect_exit 0 add line/history.json today.csv
expect_text line/history.json '"thousandths": 375'

printf 'spot,date,thickness\nA,9999-01-01,0.375\n' > future.csv
expect_exit 1 add line/history.json future.csv
expect_text err 'no later than today'

expect_exit 0 status line/history.json
expect_text out 'short history'

expect_exit 2 status
expect_exit 0 --help
expect_text out usage
