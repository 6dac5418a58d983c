// Proposes mean motions that a burn may have left the satellite with, and drag terms.
//
// A wrong mean motion puts the satellite further off along its orbit at each pass, and no small
// step mends that. With the right one, it's ahead of the elements by the same angle at every pass.
import ./elements { Elements, radians_per_minute }
import ./leads { lead, shorter_way }
import ./residuals { Model }
import ./sampling
import ./sightings { Sighting }
import ./turns

// The starting mean motion may be this far off either way.
const max_change = radians_per_minute(revolutions_per_day: 0.1)

// From one mean motion to the next, the last sighting moves at most this far against the first.
const step_angle = 4.0.to_radians()
const first_tolerance = 10.0.to_radians()

// Each proposal costs a fit, which isn't worth it for one that has much less support than the best.
const min_support_share = 0.8
const max_proposals = 12

// Tries mean motions on both sides of a given one.
data Scan {
  step: F64,       // radians a minute
  steps: Int,      // each way
  tolerance: F64,  // Two sightings agree if their leads differ by fewer radians than this.
}

// The support is about how many sightings agree with where the elements put the satellite.
data Trial { elements: Elements, support: F64 }

// Returns a start for each mean motion and drag term that the sightings suggest, of those that are
// fitted. One pass suggests none.
pub fn propose(model: Model, start: Elements, sightings: [Sighting]) -> List<Elements> {
  stretch = sampling.middle_stretch(sightings)
  if sampling.by_pass(start, stretch.sightings).size < 2 { return [] }

  steps = (max_change * stretch.minutes / step_angle).ceil().to_int() else panic("out of reach")
  scan = Scan { step: max_change / F64(steps), steps, tolerance: first_tolerance }
  by_motion = if model.fitted.has(:motion) { scan.run(model, start, stretch.sightings) } else { [] }
  by_drag = if model.varies(:drag) { drag_trials(model, start, stretch.sightings) } else { [] }
  most = (by_motion + by_drag).map(trial => trial.support).max() else 0.0
  var found = peaks(by_motion)
    .filter(trial => trial.support >= min_support_share * most)
    .sorted_by(trial => (-trial.support.round(), trial.elements.motion_gap(start)))
    .first_items(max_proposals)
    .map(trial => scan.sharpen(model, trial.elements, stretch.sightings))
  found += best_of_each_count(
    model,
    by_drag.filter(trial => trial.support >= min_support_share * most),
    stretch.sightings,
  )
  if model.fitted.has(:anomaly) { found } else { found.map(it => it.with_anomaly_of(start)) }
}

// A mean motion that's found from three passes is rough, so its range is wider than a scan's.
fn drag_trials(model: Model, start: Elements, sightings: [Sighting]) -> List<Trial> {
  turns.each_count(model, start, sightings)
    .filter(elements => elements.motion_gap(start) <= 2.0 * max_change)
    .map(elements => line_up(model, elements, sightings, first_tolerance))
}

// Different passes lead to the same count of turns, which is only worth one fit.
fn best_of_each_count(model: Model, trials: [Trial], sightings: [Sighting]) -> List<Elements> {
  var found = List<Elements>()
  for trial in trials.sorted_by(trial => -trial.support) {
    if found.any(other => turns.are_same(model, other, trial.elements, sightings)) { continue }
    found.push(trial.elements)
    if found.size == max_proposals { break }
  }

  found
}

// A blunder only stands out from a start that's nearer to the good sightings than it is. So this
// closes in on what a scan found, by finer and stricter ones.
fn Scan.sharpen(self, model: Model, found: Elements, sightings: [Sighting]) -> Elements {
  var elements = found, scan = self
  for _ in 0..3 {
    scan = Scan { step: scan.step / 4.0, steps: 4, tolerance: scan.tolerance / 4.0 }
    trials = scan.run(model, elements, sightings)
    if trials.max_by(trial => trial.support) is some(best) { elements = best.elements }
  }

  elements
}

fn Scan.run(self, model: Model, center: Elements, sightings: [Sighting]) -> List<Trial> {
  var trials = List<Trial>()
  for index in -@steps..=@steps {
    elements = center.plus(:motion, @step * F64(index)) else continue
    trials.push(line_up(model, elements, sightings, @tolerance))
  }

  trials
}

// Moves the satellite along its orbit to the place that most sightings agree on.
fn line_up(model: Model, elements: Elements, sightings: [Sighting], tolerance: F64) -> Trial {
  all_leads = sightings.filter_map(sighting => lead(model, elements, sighting))
  var best = Trial { elements, support: 0.0 }
  for one in all_leads {
    support = all_leads.sum(other => agreement(one, other, tolerance))
    if support > best.support { best = Trial { elements: elements.advanced(one), support } }
  }

  best
}

// This falls from 1 for equal leads to 0 at the tolerance and beyond, so a blunder has no pull.
fn agreement(one: F64, other: F64, tolerance: F64) -> F64 {
  max(1.0 - (shorter_way(other - one) / tolerance).powi(2), 0.0)
}

// Returns the trials that have more support than their neighbors.
fn peaks(trials: [Trial]) -> List<Trial> {
  var found = List<Trial>()
  for index, trial in trials {
    before = trials.get(index - 1)?.support else 0.0
    after = trials.get(index + 1)?.support else 0.0
    if trial.support > before and trial.support >= after { found.push(trial) }
  }

  found
}
