#!/bin/sh
# Leaves a mistimed pass out of 1,008 sightings, within seconds.
set -eu
. "$(dirname "$0")/helpers.sh"

run_repeated mistimed_pass 84 --accuracy 0.015
expect_same_set mistimed_pass
expect_outliers 252 2026-12-31T
