// Finding the orbit when a burn has changed the mean motion.
import math { tau }
import random
import server/scenarios { run_command, write_file }
import ./cases
import ./main { file_of, rows_of, site, with_tool }
import ./refit { expect_as_good_as_from_truth }
import ./samples
import ./tle
import ./watcher

test "three passes of three are sure to show a burn only in a low orbit" {
  (set, is_low) = each((samples.vanguard, true), (samples.geostationary, false))
  truth = tle.parse(set)
  sightings = watcher.sightings_after(truth, [(0.0, 3), (2.0, 3), (4.0, 3)])
  expect is_sure_to_show(truth.elements, choice.six_elements, sightings) == is_low
  expect not is_sure_to_show(truth.elements, choice.six_elements, sightings[1..])
}

test "it takes a fourth pass if the drag term is fitted with the mean motion" {
  truth = tle.parse(samples.vanguard)
  sightings = watcher.sightings_after(truth, [(0.0, 3), (2.0, 3), (4.0, 3), (6.0, 3)])
  expect is_sure_to_show(truth.elements, watcher.choose("elements,drag"), sightings)
  expect not is_sure_to_show(truth.elements, watcher.choose("elements,drag"), sightings[1..])
  expect is_sure_to_show(truth.elements, watcher.choose("drag"), sightings[1..])
}

test "the orbit is found after a burn that raised or lowered it" with scenarios {
  cases.expect_report(each("raised", "lowered"))
}

test "a mean motion up to 0.1 off fits three passes in a week as well as the right one" {
  var rng = random.new(u64(each(0..40)))
  truth = watcher.draw_low_orbit(edit rng)
  first_day = [0.0, 3.0, 40.0][rng.below(3)]
  days = List.filled_by(rng.between(3, 5), _ => first_day + 6.0 * rng.float()).sorted_by(day => day)
  exact = watcher.sightings_after(truth, days.map(day => (day, rng.between(3, 5))))
  var sightings = watcher.with_noisy_angles(exact, rng.next())
  rng.shuffle(edit sightings)
  if rng.chance(0.3) { sightings[0].seen.elevation += 3.0 }
  if rng.chance(0.3) { sightings[1].moment += 24h * [1, 30, 365][rng.below(3)] }

  error = [-0.1, 0.1, 0.2 * rng.float() - 0.1][rng.below(3)]
  expect_as_good_as_from_truth(
    truth,
    watcher.before_burn(truth, error, tau * rng.float()),
    sightings,
  )
}

test "with the drag term fitted too, four passes in a week find the orbit after a burn" {
  set_time_limit(120s)
  var rng = random.new(u64(each(0..30)))
  first_day = [0.0, 3.0, 40.0][rng.below(3)]
  decay = [0.001, 0.01, 0.05][rng.below(3)]
  truth = watcher.with_decay(watcher.draw_low_orbit(edit rng), decay, first_day + 7.0)
  days = List.filled_by(4, _ => first_day + 6.0 * rng.float()).sorted_by(day => day)
  exact = watcher.sightings_after(truth, days.map(day => (day, 3)))
  var sightings = watcher.with_noisy_angles(exact, rng.next())
  if rng.chance(0.3) { sightings[rng.below(12)].seen.elevation += 3.0 }

  start = watcher.with_drag(truth, [0.0, 1.0, 2.0][rng.below(3)] * truth.elements.drag)
  error = [-0.1, 0.1, 0.2 * rng.float() - 0.1][rng.below(3)]
  burned = watcher.before_burn(start, error, tau * rng.float())
  expect_as_good_as_from_truth(truth, burned, sightings, "elements,drag")
}

test "of the mean motions that fit two passes, the starting one is kept" with scenarios {
  cases.expect_report("weeks_apart")
}

test "a satellite that was raised is fitted past the end of its old elements" with scenarios {
  truth = tle.parse(watcher.sinking)

  // The old elements come down between the second pass and the third.
  seen = watcher.daily_passes(truth, 0, 2) + watcher.daily_passes(truth, 5, 1)
  with_tool(() => {
    write_file("old.tle", watcher.before_raising(truth, 0.06).lines().join("\n"))
    write_file("seen", file_of(seen))
    result = run_command("old.tle seen {site} --days 0")
    expect result.stderr == ""
    expect result.stdout.starts_with("New elements\n{watcher.sinking}\n")
    expect result.stdout.contains("\nOutliers: none\n")
    expect rows_of(result.stdout).has("total weighted residual - 0.00")
  })
}

test "a raised satellite is fitted though its old elements last for just one pass" with scenarios {
  truth = tle.parse(watcher.sinking)
  seen = watcher.sightings_after(truth, [(0.0, 3), (4.0, 3), (5.0, 3)])
  with_tool(() => {
    write_file("old.tle", watcher.before_raising(truth, 0.1).lines().join("\n"))
    write_file("seen", file_of(seen))
    result = run_command("old.tle seen {site} --days 0")
    expect result.stderr == ""
    expect result.stdout.starts_with("New elements\n{watcher.sinking}\n")
  })
}

test "three passes of three are fitted however soon the old elements come down" {
  // With the last four seeds, as with 4, the first fits are caught by a circle.
  var rng = random.new(u64(each(List.filled_by(12, seed => seed) + [47, 62, 130, 177])))
  truth = tle.parse(watcher.sinking)
  days = List.filled_by(3, _ => 2.0 + 3.0 * rng.float()).sorted_by(day => day)
  exact = watcher.sightings_after(truth, days.map(day => (day, 3)))
  start = watcher.before_burn(truth, 0.06 + 0.04 * rng.float(), tau * rng.float())
  expect_as_good_as_from_truth(truth, start, watcher.with_noisy_angles(exact, rng.next()))
}
