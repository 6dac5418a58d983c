import ./samples
import ./tle
import ./watcher

fn revolutions_off(truth: tle.Tle, judgment: Judgment) -> F64 {
  tle.revolutions_per_day(judgment.fit.elements) - tle.revolutions_per_day(truth.elements)
}

test "the nearest mean motion that fits is kept, but not a nearer one that doesn't" {
  truth = tle.parse(samples.round_orbit)
  exact = watcher.sightings_after(truth, [(0.0, 3), (24.0, 3)])
  turn = 86_400.0 / (exact[4].moment - exact[1].moment).float_seconds()  // in revolutions a day

  // The truth always has the lowest total, but only fine sightings tell it from the others.
  (turns_off, nearest) = each((0.0, 0.0), (0.45, 0.0), (0.55, 1.0), (-1.45, -1.0), (-1.55, -2.0))
  (accuracy, kept) = each((1.0, nearest), (0.001, 0.0))
  start = watcher.before_burn(truth, turns_off * turn, 1.0).elements
  found = run(watcher.model_for(truth), start, watcher.with_stated_accuracy(exact, accuracy))
  expect (revolutions_off(truth, found) / turn).is_near(kept, 0.05)
  expect not found.is_outlier.has(true)
}

test "one pass, or a start that needs no search, is fitted just as it would be without one" {
  truth = tle.parse(samples.delta_debris)
  model = watcher.model_for(truth)
  (plan, error) = each(
    (copy [(0.0, 6)][..], 0.1),
    (copy [(0.0, 80)][..], 0.1),
    (copy [(0.0, 4), (1.0, 4), (3.0, 4)][..], 0.001),
    (copy [(0.0, 30), (1.0, 30), (3.0, 30)][..], 0.001),
  )

  sightings = watcher.with_noisy_angles(watcher.sightings_after(truth, plan), 1)
  start = watcher.before_burn(truth, error, 0.1).elements
  sample = sampling.sample(start, sightings)
  var from_start = openings.fit_from(model, start, sample else sightings)
  if sample is not none {
    from_start = outliers.settle(model, from_start.fit.elements, sightings)
  }

  expect run(model, start, sightings).fit.elements.values == from_start.fit.elements.values
}

test "two glimpses count beside a pass that was filmed" {
  truth = tle.parse(samples.round_orbit)
  exact = watcher.sightings_after(truth, [(0.0, 3), (2.5, 300), (6.0, 3)])
  start = watcher.before_burn(truth, each(-0.1, 0.07), 3.0).elements
  found = run(watcher.model_for(truth), start, watcher.with_noisy_angles(exact, 1))
  expect revolutions_off(truth, found).abs() < 1e-4
  expect not found.is_outlier[..3].has(true) and not found.is_outlier[303..].has(true)
}

test "a burn is found from high orbits, from single sightings and over a month" {
  (set, plan) = each(
    (samples.molniya, copy [(0.0, 3), (2.0, 3), (6.0, 3)][..]),
    (samples.vanguard, copy [(0.0, 1), (1.0, 1), (2.5, 1), (5.0, 1), (6.0, 1)][..]),
    (samples.round_orbit, copy [(0.0, 3), (11.0, 3), (30.0, 3)][..]),
  )

  truth = tle.parse(set)
  start = watcher.before_burn(truth, each(-0.1, 0.08), 3.0).elements
  found = run(watcher.model_for(truth), start, watcher.sightings_after(truth, plan))
  expect watcher.worst_error_km(truth, found.fit.elements) < 0.1
}

test "glimpses count beside a pass that was filmed when the drag term is fitted too" {
  set_time_limit(120s)
  truth = watcher.with_drag(tle.parse(samples.delta_debris), 2e-3)
  plan = [(0.0, 3), (2.5, 300), (4.0, 3), (9.0, 3), (11.0, 1), (13.0, 3)]
  var sightings = watcher.with_noisy_angles(watcher.sightings_after(truth, plan), 1)
  sightings[100].seen.elevation += 3.0
  start = watcher.before_burn(watcher.with_drag(truth, 0.0), each(-0.1, 0.0, 0.07), 3.0).elements
  found = run(watcher.model_for(truth, watcher.choose("elements,drag")), start, sightings)
  expect found.fit.elements.drag.is_near(2e-3, 1e-5)
  expect found.is_outlier == List.filled_by(sightings.size, index => index == 100)
}

test "the orbit with no drag is found, though the starting set needs its drag term to be near" {
  truth = watcher.with_drag(tle.parse(samples.round_orbit), 0.0)
  count = each(3, 35)
  sightings = watcher.sightings_after(truth, [(60.0, count), (61.3, 3), (63.0, 3), (66.0, count)])

  // The mean motion is far beyond a search's range at the epoch, and about right by the sightings.
  start = watcher.with_decay(watcher.before_raising(truth, 0.3), -0.38, 60.0).elements
  free = run(watcher.model_for(truth, watcher.choose("elements,drag")), start, sightings)
  found = run_without_drag(start, free.fit, sightings)
  expect found.fit.elements.drag == 0.0 and not found.is_outlier.has(true)
  expect revolutions_off(truth, found).abs() < 1e-6
}
