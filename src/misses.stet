// A miss is the angle between a sighting and its prediction, divided by the sighting's accuracy.
import ./elements { Elements }
import ./residuals { Model }
import ./sightings { Sighting }

// The median miss of sightings that are just as accurate as they say, which is sqrt(2 ln 2).
const expected_median_miss = 1.1774

// About one honest sighting in 3,000 misses by more than this many times the scatter.
pub const outlier_limit = 4.0

pub fn misses(model: Model, elements: Elements, sightings: [Sighting]) -> List<F64> {
  residuals = model.residuals(elements, sightings)
  List.filled_by(sightings.size, index => match residuals[index] {
    some(residual) => residual.offset.length() / sightings[index].accuracy
    none => F64.infinity()
  })
}

// Returns how many times worse than their stated accuracy most of the sightings are, and at
// least 1.
pub fn scatter(misses: [F64], fewest: Int) -> F64 {
  // The typical miss is within the limit, even if it's infinite.
  claim not (typical(misses, fewest) > outlier_limit * result)
  claim result.is_nan() == typical(misses, fewest).is_nan()

  max(typical(misses, fewest) / expected_median_miss, 1.0)
}

// Any `fewest` sightings can be fitted exactly, so this is the median of the misses after those.
pub fn typical(misses: [F64], fewest: Int) -> F64 {
  require 1 <= fewest <= misses.size
  claim 2 * misses.count(miss => not (miss > result)) >= misses.size + fewest

  misses.sorted_by(miss => miss)[(misses.size + fewest - 1) / 2]
}
