# Helpers for the scripts that run a fixed case with its sightings repeated. This isn't a test.
cases=$(dirname "$0")/../src/cases

# Takes a case, how often to repeat its sightings, and the options to use in place of its own. The
# run has to take under ten seconds, and its report is left in the file out.
run_repeated() {
  name=$1
  awk -v times="$2" '{ for (copy = 0; copy < times; copy++) print }' "$cases/$name.seen" > sightings
  shift 2
  began=$(date +%s)
  "$PROGRAM" "$cases/$name.tle" sightings --latitude 52.2 --longitude 0.12 --height 20 --days 0 \
    "$@" > out
  test $(($(date +%s) - began)) -lt 10
}

# Repeating every sighting doesn't change the best fit, so out has the set in this case's report.
expect_same_set() {
  sed -n 1,3p "$cases/$1.report" > expected
  sed -n 1,3p out | diff expected -
}

# Takes how many outliers there are, and a part of the time that they all have.
expect_outliers() {
  test "$(grep -c 'outlier$' out)" = "$1"
  test "$(grep -c "$2.*outlier\$" out)" = "$1"
}
