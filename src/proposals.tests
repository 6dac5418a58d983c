import ./samples
import ./tle
import ./watcher

test "three passes suggest the true mean motion and place, whatever a blunder says" {
  truth = tle.parse(samples.round_orbit)
  model = watcher.model_for(truth)
  var sightings = watcher.sightings_after(truth, [(0.0, 3), (2.5, 3), (6.0, 3)])
  sightings[8].moment += each(0s, 1m, 1h, 24h * 365_000)

  start = watcher.before_burn(truth, each(-0.1, 0.0, 0.0437, 0.1), 2.0)
  proposed = propose(model, start.elements, sightings)
  expect watcher.worst_error_km(truth, proposed[0]) < 25.0
}

test "one pass suggests nothing, and two that are weeks apart suggest each count of turns" {
  truth = tle.parse(samples.round_orbit)
  model = watcher.model_for(truth)
  sightings = watcher.sightings_after(truth, [(0.0, 3), (24.0, 3)])
  expect propose(model, truth.elements, sightings[..3]).is_empty()

  // One more turn in 24 days is 0.042 revolutions a day, so there are two on each side.
  expect propose(model, truth.elements, sightings).size == 5
}
