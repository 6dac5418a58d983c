// Compares fits of the same sightings, which may have different outliers.
import ./elements { Elements }
import ./misses { misses, outlier_limit, scatter }
import ./outliers { Judgment }
import ./residuals { Model }
import ./sightings { Sighting }

// Chance makes a wrong orbit's total lower than the right one's by the square of this many times
// the scatter in at most one fit in 700.
const chance_margin = 3.0

// Returns the first, unless the second fits better.
pub fn better(
  model: Model,
  take first: Judgment,
  take second: Judgment,
  sightings: [Sighting],
) -> Judgment {
  claim identical(result, old first) or identical(result, old second)

  fewest = model.fitted.min_sightings()
  first_misses = misses(model, first.fit.elements, sightings)
  second_misses = misses(model, second.fit.elements, sightings)
  limit = outlier_limit * min(scatter(first_misses, fewest), scatter(second_misses, fewest))
  if capped_total(second_misses, limit) < capped_total(first_misses, limit) {
    second
  } else {
    first
  }
}

// Says of each set of elements whether the sightings can't tell it from the best of them. That's
// so if its total is only slightly higher, or if on average it misses by no more than the accuracy.
pub fn find_contenders(model: Model, rivals: [Elements], sightings: [Sighting]) -> List<Bool> {
  all_misses = rivals.map(elements => misses(model, elements, sightings))
  least_scatter =
    all_misses.map(it => scatter(it, model.fitted.min_sightings())).min() else return []
  totals = all_misses.map(it => capped_total(it, outlier_limit * least_scatter))
  lowest = totals.min() else return []
  limit = max(lowest + (chance_margin * least_scatter).powi(2), F64(sightings.size))
  totals.map(total => total <= limit)
}

// An outlier counts as if it were at the limit, so that fits of different sightings can be
// compared.
fn capped_total(misses: [F64], limit: F64) -> F64 { misses.sum(miss => min(miss, limit).powi(2)) }
