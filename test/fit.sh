#!/bin/sh
# Fits a choice of elements to about 1,000 sightings, within seconds.
set -eu

cases=$(dirname "$0")/../src/cases

# Takes a case, how often to repeat its sightings, a list to fit, and any other option.
run() {
  awk -v times="$2" '{ for (copy = 0; copy < times; copy++) print }' "$cases/$1.seen" > sightings
  began=$(date +%s)
  "$PROGRAM" "$cases/$1.tle" sightings --latitude 52.2 --longitude 0.12 --height 20 \
    --accuracy 0.05 --days 0 --fit "$3" ${4-} > out
  test $(($(date +%s) - began)) -lt 10
  grep -q '^Outliers: none$' out
}

# Repeating every sighting doesn't change the best fit.
expect_same_set() {
  sed -n 1,3p "$cases/$1.report" > expected
  sed -n 1,3p out | diff expected -
}

run with_drag 56 elements,drag
expect_same_set with_drag

run stopped_with_elements 56 elements,drag --no-negative-drag
expect_same_set stopped_with_elements

run one_pass 250 anomaly,node
expect_same_set one_pass

# This is far more than one pass settles, so the fit crawls.
for list in elements elements,drag; do
  run one_pass 250 $list
  grep -q "don't pin down the orbit" out
done
