// Fits the sightings even if a burn has changed the mean motion, by trying more than one start.
import math { pi }
import ./choice { Choice }
import ./elements { Elements }
import ./fit { Fit }
import ./outliers { Judgment, has_the_unmarked, keeps_enough }
import ./proposals
import ./residuals { Model }
import ./sampling
import ./sgp4
import ./sightings { Sighting }

// Three passes of three sightings each settle the mean motion of a low orbit. If the drag term is
// fitted with it, they can make up any count of turns between three, so it takes four.
pub fn is_sure_to_show(start: Elements, fitted: Choice, sightings: [Sighting]) -> Bool {
  passes = if fitted.has(:motion) and fitted.has(:drag) { 4 } else { 3 }
  not sgp4.is_in_deep_space(start.values)
    and sampling.by_pass(start, sightings).count(pass => pass.size >= 3) >= passes
}

// Returns the fit from the starting elements, unless one from another mean motion is to be
// preferred.
pub fn search(
  model: Model,
  start: Elements,
  sightings: [Sighting],
  hint: Elements? = none,
) -> Judgment {
  require sightings.size >= model.fitted.min_sightings()
  claim keeps_enough(result.is_outlier, model.fitted.min_sightings())
  claim identical(result.fit.problem.model, model)
  claim has_the_unmarked(result.fit.problem, sightings, result.is_outlier)

  given: List<Elements> = if hint is some(other) { [start, other] } else { [start] }
  sample = sampling.sample(start, sightings) else {
    starts = given + proposals.propose(model, start, sightings)
    fits = starts.map(elements => outliers.judge(model, elements, sightings))
    return fits[choose(model, start, fits, sightings)]
  }

  starts = given + proposals.propose(model, start, sample)

  // A fit from a wrong start is slow, and so is screening when more was chosen than the sightings
  // settle. So only the sample's choice is carried on to all the sightings.
  sample_fits = starts.map(elements => outliers.judge(model, elements, sample))
  chosen = choose(model, start, sample_fits, sample)
  outliers.settle(model, sample_fits[chosen].fit.elements, sightings)
}

// Searches again, with the drag term stopped at zero. The starting set may need its own drag term
// to be anywhere near the sightings, so the fit in which that was free gives a start too.
pub fn search_without_drag(start: Elements, free: Fit, sightings: [Sighting]) -> Judgment {
  require sightings.size >= free.problem.model.fitted.min_sightings()
  claim keeps_enough(result.is_outlier, free.problem.model.fitted.min_sightings())
  claim identical(result.fit.problem.model, Model { ..free.problem.model, is_drag_stopped: true })
  claim has_the_unmarked(result.fit.problem, sightings, result.is_outlier)

  model = Model { ..free.problem.model, is_drag_stopped: true }
  search(model, start.with_drag(0.0), sightings, hint: free.problem.without_drag(free.elements))
}

// Of the fits that the sightings can't tell from the best, returns the index of the one whose mean
// motion is nearest the starting one. Two that have the satellite go around the same number of
// times between the sightings have found the same mean motion, and then the earlier one stands.
fn choose(model: Model, start: Elements, fits: [Judgment], sightings: [Sighting]) -> Int {
  found = fits.map(judgment => judgment.fit.elements)
  is_contender = outliers.find_contenders(model, found, sightings)
  minutes = sampling.middle_stretch(sightings).minutes
  var chosen = is_contender.find(true) else panic("the best is a contender")
  for index, elements in found {
    is_nearer = elements.motion_gap(start) < found[chosen].motion_gap(start)
    is_another = elements.motion_gap(found[chosen]) * minutes > pi
    if is_contender[index] and is_nearer and is_another { chosen = index }
  }

  chosen
}
