// The timing that the report states: how early or late the satellite may be, for all that the
// sightings can tell.
import vectors { vec3 }
import ./elements { Elements }
import ./fit { Problem, variables }
import ./sgp4

// If passes may be further off than this after a day, a watcher could well miss them.
const max_useful_seconds_per_day = 30.0

// Returns how early or late the satellite may run for each day of prediction, as one standard
// deviation. Returns none if that's so much that the elements shouldn't be relied on.
pub fn seconds_per_day(problem: Problem, elements: Elements) -> F64? {
  drift = (try mean_motion_uncertainty(problem, elements)) * 86_400.0

  // Passes on one part of an orbit can settle its period and still leave its shape loose, and then
  // a pass on another part is much further off than the drift alone would make it.
  seconds = max(drift, try pass_time_uncertainty(problem, elements))
  if seconds <= max_useful_seconds_per_day { seconds } else { none }
}

// Returns the standard deviation of the mean motion that the sightings leave, as a fraction of it.
// A fitted drag term makes that change with time, so then it's of the average over the day after
// the last sighting. Returns none if they don't settle it at all.
fn mean_motion_uncertainty(problem: Problem, elements: Elements) -> F64? {
  linearized = problem.linearize(elements)
  (values, drag) = linearized.anchor.classical(variables(linearized.around))
  var mean_motion = values.mean_motion
  if problem.model.fitted.has(:drag) {
    last = problem.model.minutes_to(try last_moment(problem))
    before = sgp4.steady_drift(values, drag, last).mean_anomaly
    mean_motion = (sgp4.steady_drift(values, drag, last + 1440.0).mean_anomaly - before) / 1440.0
  }

  variance = try linearized.equations.variance(mean_motion.d)
  (variance * excess_variance(problem, elements)).sqrt() / elements.values.mean_motion
}

// Returns the standard deviation of how early or late the satellite is, in seconds. It's the worst
// at any minute in the day after the last sighting when the satellite is above the horizon. Returns
// none if the sightings don't settle that at all, or if the satellite comes down in that day.
fn pass_time_uncertainty(problem: Problem, elements: Elements) -> F64? {
  last = try last_moment(problem)
  linearized = problem.linearize(elements)
  var orbit = problem.orbit(linearized.anchor, variables(linearized.around))
  var worst = 0.0
  for minute in 0..=24 * 60 {
    moment = last + 1m * minute
    position_km = try orbit.position_km(moment)
    if problem.model.site.direction_to(position_km, moment).elevation.v < 0.0 { continue }

    // Only the position varies with the elements here. Its velocity just says which way is ahead.
    moved_km = (try orbit.position_km(moment + 1s)) - position_km
    velocity = vec3(moved_km.x.v, moved_km.y.v, moved_km.z.v)
    lead = position_km.x * velocity.x + position_km.y * velocity.y + position_km.z * velocity.z
    seconds_ahead = lead / velocity.length_squared()
    worst = max(worst, (try linearized.equations.variance(seconds_ahead.d)).sqrt())
  }

  worst * excess_variance(problem, elements).sqrt()
}

fn last_moment(problem: Problem) -> Moment? {
  problem.sightings.map(sighting => sighting.moment).max()
}

// Sightings that scatter more than they claim to leave this many times more variance. The
// fewest may have no number to spare, but what's left of their total is still a miss.
fn excess_variance(problem: Problem, elements: Elements) -> F64 {
  spare_numbers = max(2 * problem.sightings.size - problem.model.fitted.count(), 1)
  max(problem.total(elements) / F64(spare_numbers), 1.0)
}
