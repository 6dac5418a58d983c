// Fits the sightings even if a burn has changed the mean motion, by trying more than one start.
import math { pi }
import ./choice { Choice }
import ./elements { Elements }
import ./fit { Fit }
import ./omissions
import ./outliers { Judgment }
import ./planes
import ./proposals
import ./residuals { Model }
import ./sampling
import ./sgp4
import ./sightings { Sighting }

// Three passes of three sightings each settle the mean motion of a low orbit. If the drag term is
// fitted with it, they can make up any count of turns between three, so it takes four.
pub fn is_sure_to_show(start: Elements, fitted: Choice, sightings: [Sighting]) -> Bool {
  passes = if fitted.has(:motion) and fitted.has(:drag) { 4 } else { 3 }
  not sgp4.is_in_deep_space(start.values)
    and sampling.by_pass(start, sightings).count(pass => pass.size >= 3) >= passes
}

// Returns the fit of all the sightings, unless one that's found without some pass is clearly
// better. The six elements can bend to suit a pass that was mistimed as a whole, and then it
// doesn't stand out, or a good one does.
pub fn search(
  model: Model,
  start: Elements,
  sightings: [Sighting],
  hint: Elements? = none,
) -> Judgment {
  require sightings.size >= model.fitted.min_sightings()
  claim result.is_sound(model, sightings)

  // A fit from a wrong start is slow, and so is screening when more was chosen than the sightings
  // settle. So only a sample's choice is carried on to all the sightings.
  whole = match sampling.sample(start, sightings) {
    some(sample) =>
      outliers.settle(model, search_motions(model, start, sample, hint).fit.elements, sightings)
    none => search_motions(model, start, sightings, hint)
  }

  if model.fitted != choice.six_elements { return whole }

  rivals = omissions.each_pass(model, start, sightings)
    .filter_map(rest => fit_of_rest(model, start, rest))
    .map(elements => outliers.judge_as_given(model, elements, sightings))
  if rivals.is_empty() { return whole }

  var best = whole
  for rival in rivals { best = outliers.better(model, best, rival, sightings) }

  // Fitting again takes in the good sightings that were left out. A pass that's only slightly
  // mistimed can creep back that way too, so the rivals also stand as they are.
  fits = [whole, outliers.settle(model, best.fit.elements, sightings), best] + rivals
  is_contender = outliers.find_contenders(model, fits.map(it => it.fit.elements), sightings)
  fits[is_contender.find(true) else panic("the best is a contender")]
}

// Returns the fit of what's left without a pass, if that's enough to settle the orbit. One that
// crawls still has the mistimed pass, and would be slow to carry on from its sample.
fn fit_of_rest(model: Model, start: Elements, rest: [Sighting]) -> Elements? {
  if not is_sure_to_show(start, model.fitted, rest) { return none }

  found = search_motions(model, start, sampling.sample(start, rest) else rest)
  if not found.has_converged { return none }

  outliers.settle(model, found.fit.elements, rest).fit.elements
}

// Returns the fit from the starting elements, unless one from another mean motion is to be
// preferred.
fn search_motions(
  model: Model,
  start: Elements,
  sightings: [Sighting],
  hint: Elements? = none,
) -> Judgment {
  require sightings.size >= model.fitted.min_sightings()
  claim result.is_sound(model, sightings)

  given: List<Elements> = if hint is some(other) { [start, other] } else { [start] }
  starts = given + proposals.propose(model, start, sightings)
  fits = starts.map(elements => outliers.judge(model, elements, sightings))
  planes.search(model, start, fits[choose(model, start, fits, sightings)], sightings)
}

// Searches again, with the drag term stopped at zero. The starting set may need its own drag term
// to be anywhere near the sightings, so the fit in which that was free gives a start too.
pub fn search_without_drag(start: Elements, free: Fit, sightings: [Sighting]) -> Judgment {
  require sightings.size >= free.problem.model.fitted.min_sightings()
  claim result.is_sound(Model { ..free.problem.model, is_drag_stopped: true }, sightings)

  model = Model { ..free.problem.model, is_drag_stopped: true }
  search(model, start.with_drag(0.0), sightings, hint: free.problem.without_drag(free.elements))
}

// Of the fits that the sightings can't tell from the best, returns the index of the one whose mean
// motion is nearest the starting one. Two that have the satellite go around the same number of
// times between the sightings have found the same mean motion, and then the earlier one stands.
fn choose(model: Model, start: Elements, fits: [Judgment], sightings: [Sighting]) -> Int {
  found = fits.map(judgment => judgment.fit.elements)
  is_contender = outliers.find_contenders(model, found, sightings)
  minutes = sampling.middle_stretch(sightings).minutes
  var chosen = is_contender.find(true) else panic("the best is a contender")
  for index, elements in found {
    is_nearer = elements.motion_gap(start) < found[chosen].motion_gap(start)
    is_another = elements.motion_gap(found[chosen]) * minutes > pi
    if is_contender[index] and is_nearer and is_another { chosen = index }
  }

  chosen
}
