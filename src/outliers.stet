// Judges which sightings don't belong with the others.
//
// A miss is the angle between a sighting and its prediction, divided by the sighting's accuracy.
import ./elements { Elements }
import ./fit { Fit, Problem }
import ./leads
import ./residuals { Model }
import ./sightings { Sighting }

// The median miss of sightings that are just as accurate as they say, which is sqrt(2 ln 2).
const expected_median_miss = 1.1774

// About one honest sighting in 3,000 misses by more than this many times the scatter.
pub const outlier_limit = 4.0

// A sighting that misses by this many times the scatter has half of its weight while screening.
const half_weight_miss = 2.5

// Chance makes a wrong orbit's total lower than the right one's by the square of this many times
// the scatter in at most one fit in 700.
const chance_margin = 3.0

// Honest sightings miss by about 1.4 on average, so a fit that misses by this much may be stuck.
const poor_miss = 2.0

// SGP4 counts an orbit as round up to this eccentricity.
const round_eccentricity = 1e-4

const screening_rounds = 12
const max_judging_rounds = 10

pub data Judgment {
  is_outlier: List<Bool>,  // for each sighting
  fit: Fit,                // of the others
  has_converged: Bool,
}

// On average, the kept sightings are within the limit for their stated accuracy.
pub fn Judgment.is_close(self) -> Bool {
  claim result == (@fit.total <= 16.0 * F64(@fit.problem.sightings.size))

  @fit.total <= outlier_limit * outlier_limit * F64(@fit.problem.sightings.size)
}

// What every stage of the search promises: it has fitted this model to enough of these sightings,
// and has marked just the rest.
pub spec fn Judgment.is_sound(self, model: Model, sightings: [Sighting]) -> Bool {
  identical(@fit.problem.model, model)
    and keeps_enough(@is_outlier, model.fitted.min_sightings())
    and has_the_unmarked(@fit.problem, sightings, @is_outlier)
}

// More than half of the sightings are kept, and at least `fewest`. At most half of the others
// aren't.
spec fn keeps_enough(is_outlier: [Bool], fewest: Int) -> Bool {
  kept = is_outlier.count(it => not it)
  kept >= fewest
    and 2 * kept > is_outlier.size
    and 2 * (is_outlier.size - kept) <= is_outlier.size - fewest
}

// Returns the sightings that aren't marked, in their order.
pub spec fn unmarked(sightings: [Sighting], is_outlier: [Bool]) -> [Sighting] {
  claim if is_outlier.size == sightings.size { result.size == is_outlier.count(it => not it) }

  last = sightings.size - 1
  if last < 0 or is_outlier.size != sightings.size { return [] }
  earlier = unmarked(sightings[..last], is_outlier[..last])
  if is_outlier[last] { earlier } else { earlier + [sightings[last]] }
}

// The problem has exactly the sightings that aren't marked, each weighted by its own accuracy.
pub spec fn has_the_unmarked(kept: Problem, sightings: [Sighting], is_outlier: [Bool]) -> Bool {
  is_outlier.size == sightings.size
    and identical(kept.sightings[..], unmarked(sightings, is_outlier))
    and kept.weights.size == kept.sightings.size
    and every index, sighting in kept.sightings {
      identical(kept.weights[index], 1.0 / sighting.accuracy.powi(2))
    }
}

// Fits the sightings that agree, and marks the rest.
pub fn judge(model: Model, start: Elements, sightings: [Sighting]) -> Judgment {
  require sightings.size >= model.fitted.min_sightings()
  claim result.is_sound(model, sightings)

  // Neither opening always works. Screening can be trapped by a sighting with the wrong date, and
  // judging at once can shut out a good pass that the drifted elements miss widely.
  aligned = align(model, start, sightings)
  screened = settle(model, screen(model, aligned, sightings), sightings)
  var best = better(model, screened, settle(model, aligned, sightings), sightings)
  if head_start_from_circle(model, best, aligned, sightings) is some(near) {
    freed = settle(model, near, sightings)
    if not find_contenders(model, [best.fit.elements, freed.fit.elements], sightings)[0] {
      best = freed
    }
  }

  if model.fitted.has(:anomaly) or aligned == start { return best }

  // Aligning by another quantity changes the orbit itself, and may suit half the sightings by
  // chance.
  better(model, settle(model, screen(model, start, sightings), sightings), best, sightings)
}

// Heavy drag makes the perigee matter even in a circle, which can then catch a fit that's on its
// way to mend something else. If that may have happened, returns the start as it's fitted with its
// shape held.
fn head_start_from_circle(
  model: Model,
  judgment: Judgment,
  start: Elements,
  sightings: [Sighting],
) -> Elements? {
  Fit { elements, total, .. } = judgment.fit
  is_round = model.fitted.has(:eccentricity) and elements.values.eccentricity <= round_eccentricity
  is_poor = total > poor_miss.powi(2) * F64(judgment.fit.problem.sightings.size)
  if not (is_round and is_poor) { return none }

  rest = try (try model.fitted.without(:eccentricity)).without(:perigee)
  screen(Model { ..model, fitted: rest }, start, sightings)
}

// Returns the first, unless the second fits better.
pub fn better(
  model: Model,
  take first: Judgment,
  take second: Judgment,
  sightings: [Sighting],
) -> Judgment {
  claim identical(result, old first) or identical(result, old second)

  fewest = model.fitted.min_sightings()
  first_misses = misses(model, first.fit.elements, sightings)
  second_misses = misses(model, second.fit.elements, sightings)
  limit = outlier_limit * min(scatter(first_misses, fewest), scatter(second_misses, fewest))
  if capped_total(second_misses, limit) < capped_total(first_misses, limit) {
    second
  } else {
    first
  }
}

// Says of each set of elements whether the sightings can't tell it from the best of them. That's
// so if its total is only slightly higher, or if on average it misses by no more than the accuracy.
pub fn find_contenders(model: Model, rivals: [Elements], sightings: [Sighting]) -> List<Bool> {
  all_misses = rivals.map(elements => misses(model, elements, sightings))
  least_scatter =
    all_misses.map(it => scatter(it, model.fitted.min_sightings())).min() else return []
  totals = all_misses.map(it => capped_total(it, outlier_limit * least_scatter))
  lowest = totals.min() else return []
  limit = max(lowest + (chance_margin * least_scatter).powi(2), F64(sightings.size))
  totals.map(total => total <= limit)
}

// An outlier counts as if it were at the limit, so that fits of different sightings can be
// compared.
fn capped_total(misses: [F64], limit: F64) -> F64 { misses.sum(miss => min(miss, limit).powi(2)) }

// Old elements are mostly wrong in how far along its orbit the satellite is. If that puts it below
// the horizon, the slopes there lead nowhere useful. So this tries places all around the orbit.
fn align(model: Model, start: Elements, sightings: [Sighting]) -> Elements {
  fewest = model.fitted.min_sightings()
  var best = start, best_miss = typical(misses(model, start, sightings), fewest)
  for shifted in leads.places_around(model, start, sightings) {
    miss = typical(misses(model, shifted, sightings), fewest)
    if miss < best_miss {
      best = shifted
      best_miss = miss
    }
  }

  best
}

// Fits and judges in turn, from elements that are already near most of the sightings.
pub fn settle(model: Model, start: Elements, sightings: [Sighting]) -> Judgment {
  claim result.is_sound(model, sightings)

  fewest = model.fitted.min_sightings()
  is_first_outlier = find_outliers(misses(model, start, sightings), fewest)
  var judgment = fit_without(is_first_outlier, model, start, sightings)

  // Every sighting is judged again by each new fit, so one that was wrongly set aside can return.
  for _ in 0..max_judging_rounds {
    is_outlier = find_outliers(misses(model, judgment.fit.elements, sightings), fewest)
    if is_outlier == judgment.is_outlier { break }
    judgment = fit_without(is_outlier, model, judgment.fit.elements, sightings)
  }

  judgment
}

// Marks the sightings that these elements miss, and leaves the elements as they are.
pub fn judge_as_given(model: Model, elements: Elements, sightings: [Sighting]) -> Judgment {
  require sightings.size >= model.fitted.min_sightings()
  claim result.is_sound(model, sightings) and identical(result.fit.elements, elements)

  is_outlier = find_outliers(misses(model, elements, sightings), model.fitted.min_sightings())
  fit = Fit(problem_without(is_outlier, model, sightings), elements)
  Judgment { is_outlier, fit, has_converged: true }
}

// One wild sighting can pull a plain fit so far that the good ones look as bad as it does. So these
// first fits give each sighting less weight the more that it missed by in the last (Cauchy's
// weights). None is dropped yet, as a good one may be far from elements that have drifted.
fn screen(model: Model, start: Elements, sightings: [Sighting]) -> Elements {
  var elements = start
  for _ in 0..screening_rounds {
    last_misses = misses(model, elements, sightings)
    half_weight_at = half_weight_miss * scatter(last_misses, model.fitted.min_sightings())
    var terms = List<(Sighting, F64)>()
    for index, miss in last_misses {
      if miss.is_finite() {
        terms.push((sightings[index], 1.0 / (1.0 + (miss / half_weight_at).powi(2))))
      }
    }

    var fit = Fit(problem(model, terms), elements)
    before = fit.total
    is_crawling = not fit.refine() and fit.total > 0.9 * before
    elements = fit.elements

    // If more was chosen than the sightings settle, every round would crawl like this one.
    if is_crawling { break }
  }

  elements
}

fn fit_without(
  take is_outlier: List<Bool>,
  model: Model,
  start: Elements,
  sightings: [Sighting],
) -> Judgment {
  proved require is_outlier.size == sightings.size

  claim result.is_outlier == old is_outlier and identical(result.fit.problem.model, model)
  claim has_the_unmarked(result.fit.problem, sightings, result.is_outlier)

  var fit = Fit(problem_without(is_outlier, model, sightings), start)
  has_converged = fit.refine()
  Judgment { is_outlier, fit, has_converged }
}

fn problem_without(is_outlier: [Bool], model: Model, sightings: [Sighting]) -> Problem {
  proved require is_outlier.size == sightings.size

  claim identical(result.model, model) and has_the_unmarked(result, sightings, is_outlier)

  var terms = List<(Sighting, F64)>()
  for index, sighting in sightings {
    invariant identical(
      terms.map(term => term.0)[..],
      unmarked(sightings[..index], is_outlier[..index]),
    )
    invariant every term in terms { identical(term.1, 1.0) }

    if not is_outlier[index] { terms.push((sighting, 1.0)) }
  }

  problem(model, terms)
}

// Each sighting comes with the share of its usual weight that it should have.
fn problem(model: Model, terms: [(Sighting, F64)]) -> Problem {
  Problem {
    model,
    sightings: terms.map(((sighting, _)) => sighting),
    weights: terms.map(((sighting, share)) => share / sighting.accuracy.powi(2)),
  }
}

fn misses(model: Model, elements: Elements, sightings: [Sighting]) -> List<F64> {
  residuals = model.residuals(elements, sightings)
  List.filled_by(sightings.size, index => match residuals[index] {
    some(residual) => residual.offset.length() / sightings[index].accuracy
    none => F64.infinity()
  })
}

fn find_outliers(misses: [F64], fewest: Int) -> List<Bool> {
  require 1 <= fewest <= misses.size
  claim result.size == misses.size
  claim keeps_enough(result, fewest)

  limit = outlier_limit * scatter(misses, fewest)

  // Every miss that's within the typical one is within the limit.
  spec usual = typical(misses, fewest)
  prove misses.count(miss => not (miss > usual)) <= misses.count(miss => not (miss > limit))
  misses.map(miss => miss > limit)
}

// Returns how many times worse than their stated accuracy most of the sightings are, and at
// least 1.
fn scatter(misses: [F64], fewest: Int) -> F64 {
  // The typical miss is within the limit, even if it's infinite.
  claim not (typical(misses, fewest) > outlier_limit * result)
  claim result.is_nan() == typical(misses, fewest).is_nan()

  max(typical(misses, fewest) / expected_median_miss, 1.0)
}

// Any `fewest` sightings can be fitted exactly, so this is the median of the misses after those.
fn typical(misses: [F64], fewest: Int) -> F64 {
  require 1 <= fewest <= misses.size
  claim 2 * misses.count(miss => not (miss > result)) >= misses.size + fewest

  misses.sorted_by(miss => miss)[(misses.size + fewest - 1) / 2]
}
