#!/bin/sh
# Fits a choice of elements to about 1,000 sightings, within seconds.
set -eu
. "$(dirname "$0")/helpers.sh"

run_keeping_all() {
  run_repeated "$@" --accuracy 0.05
  grep -q '^Outliers: none$' out
}

run_keeping_all with_drag 56 --fit elements,drag
expect_same_set with_drag

run_keeping_all stopped_with_elements 56 --fit elements,drag --no-negative-drag
expect_same_set stopped_with_elements

run_keeping_all one_pass 250 --fit anomaly,node
expect_same_set one_pass

# This is far more than one pass settles, so the fit crawls.
for list in elements elements,drag; do
  run_keeping_all one_pass 250 --fit $list
  grep -q "don't pin down the orbit" out
done
