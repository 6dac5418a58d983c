#!/bin/sh
# Leaves a mistimed pass out of 1,008 sightings, within seconds.
set -eu

case=$(dirname "$0")/../src/cases/mistimed_pass
awk '{ for (copy = 0; copy < 84; copy++) print }' "$case.seen" > sightings
began=$(date +%s)
"$PROGRAM" "$case.tle" sightings --latitude 52.2 --longitude 0.12 --height 20 --accuracy 0.015 \
  --days 0 > out
test $(($(date +%s) - began)) -lt 10

# Repeating every sighting changes neither the best fit nor which pass is mistimed.
sed -n 1,3p "$case.report" > expected
sed -n 1,3p out | diff expected -
test "$(grep -c 'outlier$' out)" = 252
test "$(grep -c '2026-12-31T.*outlier$' out)" = 252
