// Fits the sightings from one start, which may be far from them.
import ./elements { Elements }
import ./fit { Fit, Problem }
import ./leads
import ./misses { misses, scatter, typical }
import ./outliers { Judgment, settle }
import ./ranking { better, find_contenders }
import ./residuals { Model }
import ./sightings { Sighting }

// A sighting that misses by this many times the scatter has half of its weight while screening.
const half_weight_miss = 2.5

const screening_rounds = 12

// Honest sightings miss by about 1.4 on average, so a fit that misses by this much may be stuck.
const poor_miss = 2.0

// SGP4 counts an orbit as round up to this eccentricity.
const round_eccentricity = 1e-4

// Fits the sightings that agree, and marks the rest.
pub fn fit_from(model: Model, start: Elements, sightings: [Sighting]) -> Judgment {
  require sightings.size >= model.fitted.min_sightings()
  claim result.is_sound(model, sightings)

  aligned = align(model, start, sightings)
  opened = open_both_ways(model, aligned, sightings)
  freed = retry_with_shape_held(model, aligned, opened, sightings) else opened
  unaligned = retry_unaligned(model, start, aligned, sightings) else return freed
  better(model, unaligned, freed, sightings)
}

// Old elements are mostly wrong in how far along its orbit the satellite is. If that puts it below
// the horizon, the slopes there lead nowhere useful. So this tries places all around the orbit.
fn align(model: Model, start: Elements, sightings: [Sighting]) -> Elements {
  fewest = model.fitted.min_sightings()
  var best = start, best_miss = typical(misses(model, start, sightings), fewest)
  for shifted in leads.places_around(model, start, sightings) {
    miss = typical(misses(model, shifted, sightings), fewest)
    if miss < best_miss {
      best = shifted
      best_miss = miss
    }
  }

  best
}

// Neither opening always works. Screening can be trapped by a sighting with the wrong date, and
// judging at once can shut out a good pass that the drifted elements miss widely.
fn open_both_ways(model: Model, start: Elements, sightings: [Sighting]) -> Judgment {
  screened = settle(model, screen(model, start, sightings), sightings)
  better(model, screened, settle(model, start, sightings), sightings)
}

// Heavy drag makes the perigee matter even in a circle, which can then catch a fit that's on its
// way to mend something else. If that may have happened, this fits again with the start's shape
// held at first. It returns that fit only if it's clearly better.
fn retry_with_shape_held(
  model: Model,
  start: Elements,
  first: Judgment,
  sightings: [Sighting],
) -> Judgment? {
  Fit { elements, total, .. } = first.fit
  is_round = model.fitted.has(:eccentricity) and elements.values.eccentricity <= round_eccentricity
  is_poor = total > poor_miss.powi(2) * F64(first.fit.problem.sightings.size)
  if not (is_round and is_poor) { return none }

  rest = try (try model.fitted.without(:eccentricity)).without(:perigee)
  again = settle(model, screen(Model { ..model, fitted: rest }, start, sightings), sightings)
  is_first_as_good = find_contenders(model, [elements, again.fit.elements], sightings)[0]
  if is_first_as_good { none } else { again }
}

// If the anomaly is held, aligning changes the orbit itself, and may suit half the sightings by
// chance. So then this returns a fit from the start as it was given.
fn retry_unaligned(
  model: Model,
  start: Elements,
  aligned: Elements,
  sightings: [Sighting],
) -> Judgment? {
  if model.fitted.has(:anomaly) or aligned == start { return none }

  settle(model, screen(model, start, sightings), sightings)
}

// One wild sighting can pull a plain fit so far that the good ones look as bad as it does. So these
// first fits give each sighting less weight the more that it missed by in the last (Cauchy's
// weights). None is dropped yet, as a good one may be far from elements that have drifted.
fn screen(model: Model, start: Elements, sightings: [Sighting]) -> Elements {
  var elements = start
  for _ in 0..screening_rounds {
    last_misses = misses(model, elements, sightings)
    half_weight_at = half_weight_miss * scatter(last_misses, model.fitted.min_sightings())
    var terms = List<(Sighting, F64)>()
    for index, miss in last_misses {
      if miss.is_finite() {
        terms.push((sightings[index], 1.0 / (1.0 + (miss / half_weight_at).powi(2))))
      }
    }

    var fit = Fit(Problem.weighted(model, terms), elements)
    before = fit.total
    is_crawling = not fit.refine() and fit.total > 0.9 * before
    elements = fit.elements

    // If more was chosen than the sightings settle, every round would crawl like this one.
    if is_crawling { break }
  }

  elements
}
