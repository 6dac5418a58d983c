#!/bin/sh
# Finds the orbit after a burn from 1,008 sightings, within seconds.
set -eu

case=$(dirname "$0")/../src/cases/raised
awk '{ for (copy = 0; copy < 56; copy++) print }' "$case.seen" > sightings
began=$(date +%s)
"$PROGRAM" "$case.tle" sightings --latitude 52.2 --longitude 0.12 --height 20 --accuracy 0.02 \
  --days 0 > out
test $(($(date +%s) - began)) -lt 10

# Repeating every sighting changes neither the best fit nor which of them is the blunder.
sed -n 1,3p "$case.report" > expected
sed -n 1,3p out | diff expected -
test "$(grep -c 'outlier$' out)" = 56
test "$(grep -c '18:22:10.162Z.*outlier$' out)" = 56
