#!/bin/sh
# Finds the orbit after a burn from 1,008 sightings, within seconds.
set -eu
. "$(dirname "$0")/helpers.sh"

run_repeated raised 56 --accuracy 0.02
expect_same_set raised
expect_outliers 56 18:22:10.162Z
