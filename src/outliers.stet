// Judges which sightings don't belong with the others.
import ./elements { Elements }
import ./fit { Fit, Problem }
import ./misses { misses, outlier_limit, scatter, typical }
import ./residuals { Model }
import ./sightings { Sighting }

const max_judging_rounds = 10

pub data Judgment {
  is_outlier: List<Bool>,  // for each sighting
  fit: Fit,                // of the others
  has_converged: Bool,
}

// What every stage of the search promises: it has fitted this model to enough of these sightings,
// and has marked just the rest.
pub spec fn Judgment.is_sound(self, model: Model, sightings: [Sighting]) -> Bool {
  identical(@fit.problem.model, model)
    and keeps_enough(@is_outlier, model.fitted.min_sightings())
    and has_the_unmarked(@fit.problem, sightings, @is_outlier)
}

// More than half of the sightings are kept, and at least `fewest`. At most half of the others
// aren't.
spec fn keeps_enough(is_outlier: [Bool], fewest: Int) -> Bool {
  kept = is_outlier.count(it => not it)
  kept >= fewest
    and 2 * kept > is_outlier.size
    and 2 * (is_outlier.size - kept) <= is_outlier.size - fewest
}

// Returns the sightings that aren't marked, in their order.
pub spec fn unmarked(sightings: [Sighting], is_outlier: [Bool]) -> [Sighting] {
  claim if is_outlier.size == sightings.size { result.size == is_outlier.count(it => not it) }

  last = sightings.size - 1
  if last < 0 or is_outlier.size != sightings.size { return [] }
  earlier = unmarked(sightings[..last], is_outlier[..last])
  if is_outlier[last] { earlier } else { earlier + [sightings[last]] }
}

// The problem has exactly the sightings that aren't marked, each weighted by its own accuracy.
pub spec fn has_the_unmarked(kept: Problem, sightings: [Sighting], is_outlier: [Bool]) -> Bool {
  is_outlier.size == sightings.size
    and identical(kept.sightings[..], unmarked(sightings, is_outlier))
    and kept.weights.size == kept.sightings.size
    and every index, sighting in kept.sightings {
      identical(kept.weights[index], 1.0 / sighting.accuracy.powi(2))
    }
}

// Fits and judges in turn, from elements that are already near most of the sightings.
pub fn settle(model: Model, start: Elements, sightings: [Sighting]) -> Judgment {
  claim result.is_sound(model, sightings)

  fewest = model.fitted.min_sightings()
  is_first_outlier = find_outliers(misses(model, start, sightings), fewest)
  var judgment = fit_without(is_first_outlier, model, start, sightings)

  // Every sighting is judged again by each new fit, so one that was wrongly set aside can return.
  for _ in 0..max_judging_rounds {
    is_outlier = find_outliers(misses(model, judgment.fit.elements, sightings), fewest)
    if is_outlier == judgment.is_outlier { break }
    judgment = fit_without(is_outlier, model, judgment.fit.elements, sightings)
  }

  judgment
}

// Marks the sightings that these elements miss, and leaves the elements as they are.
pub fn judge_as_given(model: Model, elements: Elements, sightings: [Sighting]) -> Judgment {
  require sightings.size >= model.fitted.min_sightings()
  claim result.is_sound(model, sightings) and identical(result.fit.elements, elements)

  is_outlier = find_outliers(misses(model, elements, sightings), model.fitted.min_sightings())
  fit = Fit(problem_without(is_outlier, model, sightings), elements)
  Judgment { is_outlier, fit, has_converged: true }
}

fn fit_without(
  take is_outlier: List<Bool>,
  model: Model,
  start: Elements,
  sightings: [Sighting],
) -> Judgment {
  proved require is_outlier.size == sightings.size

  claim result.is_outlier == old is_outlier and identical(result.fit.problem.model, model)
  claim has_the_unmarked(result.fit.problem, sightings, result.is_outlier)

  var fit = Fit(problem_without(is_outlier, model, sightings), start)
  has_converged = fit.refine()
  Judgment { is_outlier, fit, has_converged }
}

fn problem_without(is_outlier: [Bool], model: Model, sightings: [Sighting]) -> Problem {
  proved require is_outlier.size == sightings.size

  claim identical(result.model, model) and has_the_unmarked(result, sightings, is_outlier)

  var terms = List<(Sighting, F64)>()
  for index, sighting in sightings {
    invariant identical(
      terms.map(term => term.0)[..],
      unmarked(sightings[..index], is_outlier[..index]),
    )
    invariant every term in terms { identical(term.1, 1.0) }

    if not is_outlier[index] { terms.push((sighting, 1.0)) }
  }

  Problem.weighted(model, terms)
}

fn find_outliers(misses: [F64], fewest: Int) -> List<Bool> {
  require 1 <= fewest <= misses.size
  claim result.size == misses.size
  claim keeps_enough(result, fewest)

  limit = outlier_limit * scatter(misses, fewest)

  // Every miss that's within the typical one is within the limit.
  spec usual = typical(misses, fewest)
  prove misses.count(miss => not (miss > usual)) <= misses.count(miss => not (miss > limit))
  misses.map(miss => miss > limit)
}
