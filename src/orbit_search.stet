// Searches for the orbit that fits the sightings. One fit only finds what's near its start, so the
// search makes many, in these stages:
//
// 1. If there are many sightings, take a sample (sampling.stet).
// 2. Propose more starts, with other mean motions and drag terms (proposals.stet).
// 3. Fit from each start, and mark the outliers (openings.stet).
// 4. Of the good fits, keep the one whose mean motion is nearest the starting one (burn.stet).
// 5. If that orbit is high and flat, try other planes (planes.stet).
// 6. Carry a sample's fit on to all the sightings (outliers.stet).
// 7. Search again without each pass, in case one was mistimed (omissions.stet).
//
// If the drag term then has to stop at zero, `run_without_drag` goes through them all again.
import ./burn
import ./choice
import ./elements { Elements }
import ./fit { Fit }
import ./omissions
import ./openings
import ./outliers { Judgment }
import ./planes
import ./proposals
import ./ranking
import ./residuals { Model }
import ./sampling
import ./sightings { Sighting }

// An extra start is one more to fit from in stage 3. It plays no part in the other stages.
pub fn run(
  model: Model,
  start: Elements,
  sightings: [Sighting],
  extra_start: Elements? = none,
) -> Judgment {
  require sightings.size >= model.fitted.min_sightings()
  claim result.is_sound(model, sightings)

  draft = make_draft(model, start, sightings, extra_start)
  whole = if draft.is_of_sample {
    outliers.settle(model, draft.judgment.fit.elements, sightings)
  } else {
    draft.judgment
  }

  try_without_each_pass(model, start, whole, sightings)
}

// Searches again, with the drag term stopped at zero. The starting set may need its own drag term
// to be anywhere near the sightings, so the fit in which that was free gives a start too.
pub fn run_without_drag(start: Elements, free: Fit, sightings: [Sighting]) -> Judgment {
  require sightings.size >= free.problem.model.fitted.min_sightings()
  claim result.is_sound(Model { ..free.problem.model, is_drag_stopped: true }, sightings)

  model = Model { ..free.problem.model, is_drag_stopped: true }
  run(model, start.with_drag(0.0), sightings, extra_start: free.problem.without_drag(free.elements))
}

// What stages 1 to 5 found.
data Draft { judgment: Judgment, is_of_sample: Bool }

// A fit from a wrong start is slow, and so is screening when more was chosen than the sightings
// settle. That's why these stages look at only a sample of many sightings.
fn make_draft(
  model: Model,
  start: Elements,
  sightings: [Sighting],
  extra_start: Elements? = none,
) -> Draft {
  require sightings.size >= model.fitted.min_sightings()
  claim result.judgment.is_sound(model, sampling.sample(start, sightings) else sightings)
  claim result.is_of_sample == (sampling.sample(start, sightings) is not none)

  sample = sampling.sample(start, sightings)
  searched = sample else sightings
  given: List<Elements> = if extra_start is some(extra) { [start, extra] } else { [start] }
  starts = given + proposals.propose(model, start, searched)
  fits = starts.map(elements => openings.fit_from(model, elements, searched))
  nearest = burn.find_nearest_motion(model, start, fits.map(it => it.fit.elements), searched)
  judgment = planes.search(model, start, fits[nearest], searched)
  Draft { judgment, is_of_sample: sample is not none }
}

// Returns the fit of all the sightings, unless one that's found without some pass is clearly
// better. The six elements can bend to suit a pass that was mistimed as a whole, and then it
// doesn't stand out, or a good one does.
fn try_without_each_pass(
  model: Model,
  start: Elements,
  whole: Judgment,
  sightings: [Sighting],
) -> Judgment {
  proved require whole.is_sound(model, sightings)
  claim result.is_sound(model, sightings)

  if model.fitted != choice.six_elements { return whole }

  rivals = omissions.each_pass(model, start, sightings)
    .filter_map(rest => fit_of_rest(model, start, rest))
    .map(elements => outliers.judge_as_given(model, elements, sightings))
  if rivals.is_empty() { return whole }

  var best = whole
  for rival in rivals { best = ranking.better(model, best, rival, sightings) }

  // Fitting again takes in the good sightings that were left out. A pass that's only slightly
  // mistimed can creep back that way too, so the rivals also stand as they are.
  fits = [whole, outliers.settle(model, best.fit.elements, sightings), best] + rivals
  is_contender = ranking.find_contenders(model, fits.map(it => it.fit.elements), sightings)
  fits[is_contender.find(true) else panic("the best is a contender")]
}

// Returns the fit of what's left without a pass. `run` has to give an answer, but this can give up
// on a draft that crawls, which still has the mistimed pass and would be slow to carry on.
fn fit_of_rest(model: Model, start: Elements, rest: [Sighting]) -> Elements? {
  found = make_draft(model, start, rest).judgment
  if not found.has_converged { return none }

  // Unlike `run`, this settles a draft that isn't of a sample too. That's not always idle: one that
  // ended on its damping, or with its verdicts still changing, may move on.
  outliers.settle(model, found.fit.elements, rest).fit.elements
}
