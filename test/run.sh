#!/bin/sh
# Tests the output and exit codes of the built program, $PROGRAM. It runs in an empty folder.
set -eu

# Runs a command, saves what it prints in the files out and err, and checks its exit code.
expect_exit() {
  expected_code=$1
  shift
  code=0
  "$@" > out 2> err || code=$?
  if [ "$code" != "$expected_code" ]; then
    echo "$*: expected exit code $expected_code, but got $code: $(cat err)"
    exit 1
  fi
}

expect_text() {
  grep -qF -- "$2" "$1" || { echo "expected '$2' in $1, but got: $(cat "$1")"; exit 1; }
}

# The sightings were simulated with a mean motion of 14.1482, an inclination of 71.012 degrees and
# one blunder, on line 9.
example=$(dirname "$0")/../example
expect_exit 0 "$PROGRAM" "$example/start.tle" "$example/sightings.txt" \
  --latitude 52.2 --longitude 0.12 --height 20 --accuracy 0.05 --from 2027-01-07T12:00:00Z --days 1
diff "$example/report.txt" out

# The new elements can be read back, and there's nothing left to improve in them.
sed -n 2,4p out > new.tle
expect_exit 0 "$PROGRAM" new.tle "$example/sightings.txt" \
  --latitude 52.2 --longitude 0.12 --height 20 --accuracy 0.05 --days 0
sed -n 2,4p out | diff new.tle -

expect_exit 1 "$PROGRAM" new.tle /dev/null --latitude 0 --longitude 0
expect_text err 'at least 3 sightings'

expect_exit 2 "$PROGRAM" missing missing --latitude 0 --longitude 0
expect_text err 'no such file or folder'

# Output that's lost to a full disk is reported.
if [ -c /dev/full ]; then
  expect_exit 3 sh -c '"$@" > /dev/full' sh \
    "$PROGRAM" new.tle "$example/sightings.txt" --latitude 52.2 --longitude 0.12 --days 0
  expect_text err 'the output is incomplete'
fi

expect_exit 0 "$PROGRAM" --help
expect_text out usage
