#!/bin/sh
# Tests the output and exit codes of the built program, $PROGRAM. It runs in an empty folder.
set -eu

# Runs a command, saves what it prints in the files out and err, and checks its exit code.
expect_exit() {
  expected_code=$1
  shift
  code=0
  "$@" > out 2> err || code=$?
  if [ "$code" != "$expected_code" ]; then
    echo "$*: expected exit code $expected_code, but got $code: $(cat err)"
    exit 1
  fi
}

expect_text() {
  grep -qF -- "$2" "$1" || { echo "expected '$2' in $1, but got: $(cat "$1")"; exit 1; }
}

expect_exit 2 "$PROGRAM" register
expect_text err "there's no book"

expect_exit 0 "$PROGRAM" init
expect_exit 0 "$PROGRAM" party grower Roos
expect_exit 0 "$PROGRAM" register
expect_text out 'Roos   grower'

# Without --today, the date is the local one. These zones are 25 hours apart.
expect_exit 0 "$PROGRAM" kind trolley --free-days 3 --rent 0.75
printf 'slip,date,type,from,to,kind,count\n1,%s,purchase,,Roos,trolley,5\n' \
  "$(TZ=EAST-14 date +%F)" > slips.csv
expect_exit 1 env TZ=WEST+11 "$PROGRAM" load slips.csv
expect_text err 'after today'
expect_exit 0 env TZ=EAST-14 "$PROGRAM" load slips.csv

# A load's --today can't be later than that. A report with --today has no need of the zone.
eastern_day=$(TZ=EAST-14 date +%F)
expect_exit 0 env TZ=EAST-14 "$PROGRAM" load slips.csv --today "$eastern_day"
expect_exit 1 env TZ=WEST+11 "$PROGRAM" load slips.csv --today "$eastern_day"
expect_text err --today
expect_exit 2 env TZ=No/Such_Zone "$PROGRAM" load slips.csv --today "$eastern_day"
expect_exit 0 env TZ=No/Such_Zone "$PROGRAM" debts --today "$eastern_day"

mkdir elsewhere
expect_exit 0 "$PROGRAM" --book elsewhere/book.json init
expect_exit 0 "$PROGRAM" party buyer Tulp --book elsewhere/book.json
expect_text elsewhere/book.json Tulp

expect_exit 0 "$PROGRAM" --help
expect_text out usage
