// Errors in azimuth, which is measured around a circle.

const turn = 360_000
const half_turn = 180_000

// Returns the shorter way around for a difference of two azimuths. Both are in milli-degrees.
pub fn wrap_error(difference: Int) -> Int {
  claim -180_000 <= result < 180_000
  claim (result - difference) % 360_000 == 0
  claim never panics

  // An error that is already small, as for a good sighting, is never changed.
  claim if -180_000 <= difference < 180_000 { result == difference }

  clockwise = difference.floor_mod(turn)
  if clockwise < half_turn { clockwise } else { clockwise - turn }
}

test "an error across north is small" {
  expect wrap_error(359_900 - 100) == -200
  expect wrap_error(100 - 359_900) == 200
}

test "half a turn is negative, from either side" {
  expect wrap_error(each(180_000, -180_000, 540_000)) == -180_000
  expect wrap_error(each(179_999, -180_001)) == 179_999
}
