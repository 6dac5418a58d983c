import random
import server/scenarios
import ./cases
import ./main { new_total }
import ./orbit_search
import ./refit { run }
import ./samples
import ./watcher

test "the elements make up for the digits that a heavy drag term loses" {
  truth = watcher.with_drag(tle.parse(samples.delta_debris), 1.2345e-3)
  exact = watcher.sightings_after(truth, [(40.0, 3), (42.0, 3), (45.0, 3), (49.0, 3)])
  sightings = watcher.with_noisy_angles(exact, each(1, 2, 3))
  model = watcher.model_for(truth, watcher.choose(each("elements,drag", "anomaly,motion,drag")))
  refit = run(truth, watcher.site, sightings, model.fitted)
  unrounded = orbit_search.run(model, truth.elements, sightings).fit

  // Rounding the drag term alone can cost over 100 here, and rounding the six elements 0.15.
  expect refit.kept.total(refit.refitted.elements) < unrounded.total + 0.2
}

test "an epoch that's a year old doesn't spoil the fit of a camera's sightings" with scenarios {
  case = cases.load("old_epoch")
  output = case.run().stdout
  expect new_total(output) <= 16.11
  expect output.contains("\nTiming is good") and output.contains("\nOutliers: none\n")
  expect output.lines()[1] == case.start.lines()[0]
}

test "however old the epoch, the printed total is within 1 of the best unrounded fit's" {
  set_time_limit(120s)
  var rng = random.new(u64(each(0..20)))
  age = each(1.0, 100.0, 365.0, 994.0)
  truth = watcher.with_drag(watcher.draw_low_orbit(edit rng), [0.0, 1e-5, 1e-4][rng.below(3)])
  days = List.filled_by(3, _ => age + 5.0 * rng.float()).sorted_by(day => day)
  exact = watcher.sightings_after(truth, days.map(day => (day, 3)))
  sightings = watcher.with_noise_as_stated(exact, 0.002, rng.next())
  fitted = watcher.choose(["elements", "elements", "anomaly,node,motion"][rng.below(3)])
  start = watcher.before_burn(truth, 0.001, rng.float())
  refit = run(start, watcher.site, sightings, fitted)

  var best = Fit(refit.kept, truth.elements)
  expect best.refine() and refit.is_outlier.count(it => it) == 0
  expect refit.kept.total(refit.refitted.elements) < best.total + 1.0
}
