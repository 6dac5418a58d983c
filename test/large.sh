#!/bin/sh
# Fits 11,000 sightings, which is far more than a watcher makes, and predicts a month of passes.
set -eu

example=$(dirname "$0")/../example
awk '{ for (copy = 0; copy < 1000; copy++) print }' "$example/sightings.txt" > sightings
"$PROGRAM" "$example/start.tle" sightings --latitude 52.2 --longitude 0.12 --height 20 \
  --accuracy 0.05 --from 2027-01-07T12:00:00Z --days 30 > out

# Repeating every sighting changes neither the best fit nor which of them is the blunder.
# The perigee and the anomaly of so round an orbit trade off, so a fit that stops within a
# hundred-millionth of the lowest total settles them only to two places.
settled_digits() {
  sed -n 1,3p "$1"
  sed -n 4p "$1" | cut -c 1-40,43-49,52-68
}

settled_digits "$example/report.txt" > expected
settled_digits out | diff expected -

# Their sum places the satellite, so that's the same to within the last digit.
place() { awk 'NR == 4 { printf "%.0f", ($6 + $7) * 10000 }' "$1"; }
gap=$(($(place out) - $(place "$example/report.txt")))
test "${gap#-}" -le 1

# Before rounding, the example's lowest total is 12.712088, and this one's is 1,000 times that.
# Rounding the six elements adds less than 2.
awk '/^total/ { loss = $NF - 12712.08 } END { exit !(0 < loss && loss < 2) }' out

test "$(grep -c 'outlier$' out)" = 1000
test "$(grep -c '05:34:39.877Z.*outlier$' out)" = 1000
grep -q 'appears   2027-02-' out
