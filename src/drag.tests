// Fitting the drag term. Stopping it at zero is in no_negative_drag.tests.
import random
import server/scenarios
import ./cases
import ./main { rows_of }
import ./refit { expect_as_good_as_from_truth, run }
import ./samples
import ./tle
import ./watcher

test "six passes in two weeks are fitted as well from no drag, or twice the true one" {
  set_time_limit(120s)
  var rng = random.new(u64(each(0..30)))
  first_day = [0.0, 3.0, 40.0][rng.below(3)]
  decay = [0.002, 0.02, 0.1][rng.below(3)]
  truth = watcher.with_decay(watcher.draw_low_orbit(edit rng), decay, first_day + 14.0)
  days = List.filled_by(6, _ => first_day + 13.0 * rng.float()).sorted_by(day => day)
  exact = watcher.sightings_after(truth, days.map(day => (day, 3)))
  start = watcher.with_drag(truth, each(0.0, 2.0) * truth.elements.drag)
  expect_as_good_as_from_truth(
    truth,
    watcher.drifted(start, 360.0 * rng.float()),
    watcher.with_noisy_angles(exact, rng.next()),
    "elements,drag",
  )
}

test "the drag term is found though twice it would bring the satellite down before most passes" {
  truth = watcher.with_drag(tle.parse(samples.delta_debris), 0.02)
  days = [0.0, 3.0, 8.0, 9.0, 10.0, 11.0]
  sightings = watcher.sightings_after(truth, days.map(day => (day, 3)))
  start = watcher.with_drag(truth, 0.04)
  model = watcher.model_for(truth, watcher.choose(each("elements,drag", "drag")))
  expect model.residuals(start.elements, sightings).count(it => it is none) > 9
  expect run(start, watcher.site, sightings, model.fitted).refitted.lines() == truth.lines()
}

test "a mean motion or a drag term that's whole turns off is found with the rest held" {
  truth = watcher.with_drag(tle.parse(samples.delta_debris), 1e-3)
  sightings = watcher.sightings_after(truth, [(40.0, 3), (42.0, 3), (45.0, 3), (49.0, 3)])
  fitted = watcher.choose(each("motion", "drag", "anomaly,motion", "anomaly,drag", "motion,drag"))
  wrong = watcher.with_drag(watcher.before_burn(truth, -0.08, 2.0), 0.0)
  start = truth.with_elements(wrong.elements, fitted) else panic("can't be written")
  expect run(start, watcher.site, sightings, fitted).refitted.lines() == truth.lines()
}

test "a wild drag term that suits most sightings by chance isn't preferred" with scenarios {
  // The sightings were made with a drag term of 13347-3. One of -18005-1 fits the first five.
  output = cases.load("wild_drag").run().stdout
  expect output.contains("\nOutliers: none\n")
  expect rows_of(output).any(row => row.starts_with("drag term 00000-0 13") and row.ends_with("-3"))
}
