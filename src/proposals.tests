import ./samples
import ./tle
import ./watcher

test "three passes suggest the true mean motion and place, whatever a blunder says" {
  truth = tle.parse(samples.round_orbit)
  model = watcher.model_for(truth)
  var sightings = watcher.sightings_after(truth, [(0.0, 3), (2.5, 3), (6.0, 3)])
  sightings[8].moment += each(0s, 1m, 1h, 24h * 365_000)

  start = watcher.before_burn(truth, each(-0.1, 0.0, 0.0437, 0.1), 2.0)
  proposed = propose(model, start.elements, sightings)
  expect watcher.worst_error_km(truth, proposed[0]) < 25.0
}

test "one pass suggests nothing, and two that are weeks apart suggest each count of turns" {
  truth = tle.parse(samples.round_orbit)
  model = watcher.model_for(truth)
  sightings = watcher.sightings_after(truth, [(0.0, 3), (24.0, 3)])
  expect propose(model, truth.elements, sightings[..3]).is_empty()

  // One more turn in 24 days is 0.042 revolutions a day, so there are two on each side.
  expect propose(model, truth.elements, sightings).size == 5
}

test "six passes suggest the true drag term once, whatever two blunders say" {
  truth = watcher.with_drag(tle.parse(samples.delta_debris), 0.01)
  model = watcher.model_for(truth, watcher.choose("elements,drag"))
  var sightings =
    watcher.sightings_after(truth, [0.0, 2.0, 5.0, 7.5, 10.0, 13.0].map(day => (day, 3)))
  sightings[1].moment += 10m
  sightings[16].moment -= each(10m, 24h * 30)

  start = watcher.before_burn(watcher.with_drag(truth, each(0.0, 0.02)), each(-0.1, 0.0), 2.0)
  proposed = propose(model, start.elements, sightings)
  expect proposed.size == 1 and proposed[0].drag.is_near(0.01, 0.001)
}
