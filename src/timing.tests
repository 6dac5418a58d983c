import server/scenarios
import ./cases
import ./fit { exact_problem, problem_for }
import ./main { rows_of }
import ./refit { Refit, run }
import ./residuals { Model }
import ./samples
import ./sgp4 { Orbit }
import ./tle { Tle }
import ./watcher

fn stated_timing(refit: Refit) -> F64? { seconds_per_day(refit.kept, refit.refitted.elements) }

test "the timing uncertainty is the size of the real errors, even if the watcher overstates" {
  truth = tle.parse(samples.delta_debris)
  stated_accuracy = each(watcher.accuracy, watcher.accuracy / 10.0)
  exact = watcher.with_stated_accuracy(watcher.daily_passes(truth, 0, 3), stated_accuracy)
  var motion_squares = 0.0, timing_squares = 0.0
  for seed in 0..30 {
    refit = run(truth, watcher.site, watcher.with_noisy_angles(exact, u64(seed)))
    elements = refit.refitted.elements
    ratio = elements.values.mean_motion / truth.elements.values.mean_motion
    fraction = mean_motion_uncertainty(refit.kept, elements) else panic("not pinned down")
    motion_squares += ((ratio - 1.0) / fraction).powi(2)

    stated = stated_timing(refit) else panic("not pinned down")
    timing_squares += (watcher.worst_timing_error(truth, elements, exact) / stated).powi(2)
  }

  expect 0.6 < (motion_squares / 30.0).sqrt() < 1.4
  expect 0.6 < (timing_squares / 30.0).sqrt() < 1.4
}

// Returns how many seconds the elements put the satellite ahead of the truth.
fn seconds_ahead(truth: Tle, elements: Elements, moment: Moment) -> F64 {
  var true_orbit = Orbit(truth.epoch, truth.elements.drag, truth.elements.values)
  var orbit = Orbit(truth.epoch, elements.drag, elements.values)
  (some(now), some(next), some(found)) = (
    true_orbit.position_km(moment),
    true_orbit.position_km(moment + 1s),
    orbit.position_km(moment),
  ) else panic("it fell")
  (found - now).dot(next - now) / (next - now).length_squared()
}

test "with the drag term fitted, the timing and the next day's drift match the real errors" {
  truth = tle.parse(samples.delta_debris)

  // The mean motion is far less sure at this distant epoch than in the day after the sightings.
  exact = watcher.sightings_after(truth, [(20.0, 4), (21.0, 4), (22.0, 4), (23.0, 4)])
  last = exact[15].moment
  var drift_squares = 0.0, timing_squares = 0.0
  for seed in 0..30 {
    refit = run(
      truth,
      watcher.site,
      watcher.with_noisy_angles(exact, u64(seed)),
      watcher.choose("elements,drag"),
    )
    elements = refit.refitted.elements
    fraction = mean_motion_uncertainty(refit.kept, elements) else panic("not pinned down")

    // This is a whole number of orbits later, and within 4% of a day.
    later = last + 1ms * (15 * 5_551_000)
    drift = seconds_ahead(truth, elements, later) - seconds_ahead(truth, elements, last)
    drift_squares += (drift / (fraction * 86_400.0)).powi(2)

    stated = stated_timing(refit) else panic("not pinned down")
    timing_squares += (watcher.worst_timing_error(truth, elements, exact) / stated).powi(2)
  }

  expect 0.6 < (drift_squares / 30.0).sqrt() < 1.4
  expect 0.6 < (timing_squares / 30.0).sqrt() < 1.4
}

test "no pass of the next day is much further off than the stated timing" {
  truth = tle.parse(each(samples.delta_debris, samples.vanguard, samples.molniya))
  passes = watcher.daily_passes(truth, each(0, 9, 20), each(2, 3, 5))
  stated_accuracy = each(watcher.accuracy, watcher.accuracy / 10.0)
  for seed in 0..3 {
    noisy =
      watcher.with_noisy_angles(watcher.with_stated_accuracy(passes, stated_accuracy), u64(seed))
    sightings = if seed == 0 { noisy.reversed() } else { noisy }
    refit = run(watcher.drifted(truth, 1.0), watcher.site, sightings)
    stated = stated_timing(refit) else continue
    expect watcher.worst_timing_error(truth, refit.refitted.elements, sightings) < 5.0 * stated
  }
}

test "the timing is given up to 30 s a day, and no further" {
  truth = tle.parse(samples.delta_debris)
  exact = watcher.daily_passes(truth, 0, 2)
  usual = stated_timing(run(truth, watcher.site, exact)) else panic("not pinned down")

  // For exact sightings, the uncertainty is in proportion to their stated accuracy.
  just_under =
    run(truth, watcher.site, watcher.with_stated_accuracy(exact, watcher.accuracy * 29.99 / usual))
  just_over =
    run(truth, watcher.site, watcher.with_stated_accuracy(exact, watcher.accuracy * 30.01 / usual))
  expect stated_timing(just_under) is some(seconds) and seconds.is_near(29.99, 1e-3)
  expect stated_timing(just_over) is none
}

test "the uncertainty grows with the scatter, once that's more than the sightings state" {
  truth = tle.parse(samples.delta_debris)
  exact = watcher.exact_sightings(truth, 11)
  as_stated = mean_motion_uncertainty(problem_for(truth, exact), truth.elements) else panic("loose")

  // Eleven sightings have 16 numbers to spare, so a total of 16 is just what they state.
  (miss, growth) = each((2.0, 1.0), (4.0, 1.0), (6.0, 1.5), (40.0, 10.0))
  var scattered = exact
  scattered[5].seen.elevation += miss * watcher.accuracy
  found = mean_motion_uncertainty(problem_for(truth, scattered), truth.elements) else panic("loose")
  expect (found / as_stated).is_near(growth, 0.01 * growth)
}

test "each thing that's fitted leaves one number fewer to spare" {
  truth = tle.parse(samples.delta_debris)
  (list, spare) = each(("motion", 21.0), ("anomaly,node", 20.0), ("elements,drag", 15.0))
  var sightings = watcher.exact_sightings(truth, 11)
  sightings[5].seen.elevation += 10.0 * watcher.accuracy
  problem = problem_for(truth, sightings, watcher.choose(list))
  expect excess_variance(problem, truth.elements).is_near(100.0 / spare, 1e-6)
}

test "however few the sightings, the uncertainty grows at least as their average miss does" {
  truth = tle.parse(samples.delta_debris)
  count = each(3..=8)
  exact = problem_for(truth, watcher.exact_sightings(truth, count))
  miss = each(10.0, 300.0)
  var scattered = copy exact
  scattered.sightings[each(0, count - 1)].seen.elevation -= miss * watcher.accuracy

  // Each sighting gives two numbers.
  average_miss = miss / F64(2 * count).sqrt()
  as_stated = pass_time_uncertainty(exact, truth.elements) else panic("loose")
  found = pass_time_uncertainty(scattered, truth.elements) else panic("loose")
  expect found >= average_miss * as_stated
}

test "three sightings, which have no number to spare, still have an uncertainty" {
  truth = tle.parse(samples.delta_debris)
  problem = problem_for(truth, watcher.exact_sightings(truth, 3))
  expect mean_motion_uncertainty(problem, truth.elements) is some(fraction)
    and 0.0 < fraction < 1e-4
}

test "a drag term that has stopped leaves the same doubt as one that's free" {
  truth = watcher.with_drag(tle.parse(samples.delta_debris), 0.0)
  free = exact_problem(truth, watcher.choose("elements,drag"))
  stopped = Problem { ..free, model: Model { ..free.model, is_drag_stopped: true } }
  seconds = pass_time_uncertainty(stopped, truth.elements) else panic("loose")
  expect pass_time_uncertainty(free, truth.elements) == seconds
  expect pass_time_uncertainty(exact_problem(truth), truth.elements) is some(held)
    and seconds > 2.0 * held
  expect mean_motion_uncertainty(stopped, truth.elements)
    == mean_motion_uncertainty(free, truth.elements)
}

test "two morning passes don't vouch for the time of an evening one" with scenarios {
  rows = rows_of(cases.load("two_mornings").run().stdout)

  // The worked example, which has sightings of this pass too, puts it at 18:26:09. So this is 13 s
  // late, a day and a half after the last sighting.
  expect rows.any(row => row.starts_with("1 appears 2027-01-06T18:26:22Z"))
  timing = rows.first_where(row => row.starts_with("Timing is good")) else panic("no timing")
  expect timing.words().get(5)?.to_float() is some(seconds) and 3.0 * 1.5 * seconds > 13.0
}
