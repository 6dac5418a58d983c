// Whether a fit as a whole is close enough to rely on. Its miss is the root mean square of the kept
// sightings' misses.
//
// The warning goes by the miss, and the refusal by the total. They agree unless the total is over
// its limit in just the last bit or so, which the root rounds away. A run can land there, so
// writing either in terms of the other would change its answer.

// The limit for a whole fit, which needn't be the same as the one that makes a sighting an outlier.
const max_miss = 4.0

// Returns the miss of this many sightings with this total, if it's over the limit.
pub fn excessive_miss(total: F64, count: Int) -> F64? {
  miss = (total / F64(count)).sqrt()
  if miss > max_miss { miss } else { none }
}

pub fn is_close(total: F64, count: Int) -> Bool {
  claim result == (total <= 16.0 * F64(count))

  total <= max_miss * max_miss * F64(count)
}

test "a fit is either close or warned of, but for the last bit of its total" {
  expect is_close(64.0, 4) and excessive_miss(64.0, 4) is none
  expect not is_close(64.000001, 4) and excessive_miss(64.000001, 4) is not none

  one_bit_over = F64.from_bits(64.0.bits() + 1)
  expect not is_close(one_bit_over, 4) and excessive_miss(one_bit_over, 4) is none
}
