import ./openings { fit_from }
import ./samples
import ./tle
import ./watcher

type Blunder = wrong_star | wrong_bearing | wrong_hour | wrong_month

fn spoil(edit sighting: Sighting, blunder: Blunder) {
  match blunder {
    :wrong_star => sighting.seen.elevation += 1.0
    :wrong_bearing => sighting.seen.azimuth = (sighting.seen.azimuth + 100.0).floor_mod(360.0)
    :wrong_hour => sighting.moment += 1h
    :wrong_month => sighting.moment += 24h * 30
  }
}

fn outlier_lines(judgment: Judgment) -> List<Int> {
  var lines = List<Int>()
  for index, is_outlier in judgment.is_outlier {
    if is_outlier { lines.push(index + 1) }
  }

  lines
}

test "blunders are found, and don't pull the orbit, however far it has drifted" {
  truth = tle.parse(each(samples.vanguard, samples.delta_debris))
  var sightings = watcher.with_noisy_angles(watcher.exact_sightings(truth, 18), 1)
  blunder = each(Blunder.all)
  for index in [0, 7, 17] { spoil(edit sightings[index], blunder) }

  start = watcher.drifted(truth, each(0.0, 20.0, 170.0))
  judgment = fit_from(watcher.model_for(truth), start.elements, sightings)
  expect outlier_lines(judgment) == [1, 8, 18]
  expect judgment.fit.problem.sightings == sightings.filter(it => it.line_number is not 1 | 8 | 18)
  expect judgment.has_converged
  expect watcher.worst_error_km(truth, judgment.fit.elements) < 10.0
}

test "honest sightings are all kept, even if they're less accurate than they say" {
  truth = tle.parse(samples.delta_debris)
  var sightings =
    watcher.with_noisy_angles(watcher.exact_sightings(truth, each(3, 4, 20)), each(1, 2))
  accuracy = each(watcher.accuracy, watcher.accuracy / 10.0)
  for edit sighting in sightings { sighting.accuracy = accuracy }

  judgment = fit_from(watcher.model_for(truth), watcher.drifted(truth, 5.0).elements, sightings)
  expect outlier_lines(judgment).is_empty()
}

test "a rough sighting is judged and weighted by its own accuracy" {
  truth = tle.parse(samples.delta_debris)
  var sightings = watcher.exact_sightings(truth, 12)
  spoil(edit sightings[5], :wrong_star)
  sightings[5].accuracy = 2.0

  judgment = fit_from(watcher.model_for(truth), watcher.drifted(truth, 5.0).elements, sightings)
  expect outlier_lines(judgment).is_empty()
  expect watcher.worst_error_km(truth, judgment.fit.elements) < 0.05
}

test "a sighting from after the satellite came down is an outlier" {
  truth = tle.parse(samples.low_perigee)
  var sightings = watcher.exact_sightings(truth, 12)
  sightings[3].moment += 24h * 3650
  expect outlier_lines(fit_from(watcher.model_for(truth), truth.elements, sightings)) == [4]
}

test "blunders that hide behind larger ones are found by judging again" {
  truth = tle.parse(samples.delta_debris)
  var sightings = watcher.with_noisy_angles(watcher.exact_sightings(truth, 18), 1)
  sightings[2].seen.elevation += 25.0
  sightings[9].seen.elevation += 5.0
  sightings[14].seen.elevation += 0.5

  // Each of three more fits uncovers one of them.
  judgment = settle(watcher.model_for(truth), watcher.drifted(truth, 5.0).elements, sightings)
  expect outlier_lines(judgment) == [3, 10, 15]
}

test "a good sighting that was set aside at first returns" {
  truth = tle.parse(samples.delta_debris)
  model = watcher.model_for(truth)
  start = watcher.drifted(truth, 1.0).elements

  // The drifted elements miss this one by far the most times its accuracy.
  var sightings = watcher.exact_sightings(truth, 12)
  sightings[5].accuracy = 0.001
  expect find_outliers(misses(model, start, sightings), 3)[5]
  expect outlier_lines(settle(model, start, sightings)).is_empty()
}

test "the outliers are those that the last fit misses, even when it's a close call" {
  truth = tle.parse(samples.delta_debris)
  model = watcher.model_for(truth)

  // With seeds 1 and 17, the first fit of the kept sightings overturns a verdict.
  (pass_count, index, degrees) = each((2, 0, 0.2), (3, 2, 0.3))
  var sightings =
    watcher.with_noisy_angles(watcher.daily_passes(truth, 0, pass_count), u64(each(0..20)))
  sightings[index].seen.elevation += degrees

  judgment = fit_from(model, watcher.drifted(truth, 5.0).elements, sightings)
  expect judgment.is_outlier == find_outliers(misses(model, judgment.fit.elements, sightings), 3)
}

test "the limit is four times the scatter" {
  expect find_outliers([0.0, 0.1, 0.1, 0.2, 0.2, 3.99, 4.01], 3).count(it => it) == 1
  expect find_outliers([11.774, 11.774, 11.774, 11.774, 11.774, 39.9, 40.1], 3).count(it => it) == 1
}

// A miss of none stands for a sighting that has no position.
test "most sightings, and never fewer than it takes, are kept" (sizes: List<u16?>) {
  fewest = each(1..=4)
  if sizes.size < fewest { return }
  drawn = sizes.map(size => size.map(it => F64(it)) else F64.infinity())
  kept = find_outliers(drawn, fewest).count(is_outlier => not is_outlier)
  expect kept >= fewest and 2 * kept > sizes.size
}

test "infinite misses are outliers, unless there are too many to leave out" {
  (fewest, size, most_left_out) = each(
    (3, 3, 0),
    (3, 4, 0),
    (3, 5, 1),
    (3, 6, 1),
    (3, 7, 2),
    (3, 12, 4),
    (3, 13, 5),
    (1, 1, 0),
    (1, 2, 0),
    (1, 3, 1),
    (2, 3, 0),
    (2, 4, 1),
    (4, 5, 0),
    (4, 6, 1),
  )
  lost = each(0..=size)
  verdicts = find_outliers(
    List.filled_by(size, index => if index < lost { F64.infinity() } else { 1.0 }),
    fewest,
  )
  expect verdicts == List.filled_by(size, index => index < lost and lost <= most_left_out)
}
