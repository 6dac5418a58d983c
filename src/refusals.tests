// When sightings can't be fitted: too few, no starting position, or a fit that can't be written.
import server/scenarios { run_command, write_file }
import ./cases
import ./closeness
import ./main { file_of, refusal, site, with_tool }
import ./orbit_search
import ./refit { run }
import ./samples
import ./tle
import ./watcher

test "sightings that can't be fitted are refused, with the reason" with scenarios {
  var seen = watcher.exact_sightings(tle.parse(samples.low_perigee), 3)
  seen[1].moment += 24h * 3650
  with_tool(() => {
    write_file("low.tle", samples.low_perigee)
    write_file("two", file_of(seen[..2]))
    expect run_command("low.tle two {site}")
      == refusal(1, "two: six elements need at least 3 sightings, but there are 2")

    write_file("three", "# A comment counts as a line.\n{file_of(seen)}")
    expect run_command("low.tle three {site}") == refusal(
      1,
      "three: line 3: the starting elements give no position then, as if it had come down",
    )
  })
}

test "too few sightings are refused" {
  truth = tle.parse(samples.vanguard)
  sightings = watcher.exact_sightings(truth, each(0, 2))
  expect run(truth, watcher.site, sightings) fails :too_few_sightings(_, _)
}

test "it takes half as many sightings as things are fitted, rounded up" {
  truth = tle.parse(samples.vanguard)
  (list, fewest) = each(
    ("drag", 1),
    ("anomaly,node", 1),
    ("anomaly,node,motion", 2),
    ("anomaly,node,motion,drag", 2),
    ("anomaly,node,motion,perigee,eccentricity", 3),
    ("elements,drag", 4),
  )

  fitted = watcher.choose(list)
  expect run(truth, watcher.site, watcher.exact_sightings(truth, fewest), fitted).refitted == truth
  expect run(
    truth,
    watcher.site,
    watcher.exact_sightings(truth, fewest - 1),
    fitted,
  ) fails :too_few_sightings(_, _)
}

test "too few sightings for what's named are refused" with scenarios {
  case = cases.load("with_drag").without_option("--fit elements,drag")
  expect case.with_only_lines([1, 10, 18]).run("--fit drag,elements,node")
    == refusal(1, "seen: --fit elements,drag needs at least 4 sightings, but there are 3")
  expect case.with_only_lines([]).run("--fit anomaly,node")
    == refusal(1, "seen: --fit node,anomaly needs at least 1 sighting, but there are 0")
}

test "elements that have come down before the sightings are refused" {
  truth = tle.parse(samples.low_perigee)
  var sightings = watcher.exact_sightings(truth, 5)
  for edit sighting in sightings { sighting.moment += 24h * 3650 }
  expect run(truth, watcher.site, sightings) fails :no_position(1)
}

test "elements that lose too many sightings are refused, short of three good passes of three" {
  truth = tle.parse(watcher.sinking)
  start = watcher.before_raising(truth, 0.1)
  (plan, stated_accuracy) = each(
    (copy [(0.0, 3), (4.0, 1)][..], watcher.accuracy),
    (copy [(0.0, 3), (4.0, 6)][..], watcher.accuracy),
    (copy [(0.0, 3), (4.0, 4), (5.0, 2)][..], watcher.accuracy),
    (copy [(0.0, 3), (4.0, 3), (5.0, 3)][..], watcher.accuracy / 20.0),
  )

  noisy = watcher.with_noisy_angles(watcher.sightings_after(truth, plan), 1)
  sightings = watcher.with_stated_accuracy(noisy, stated_accuracy)
  expect run(start, watcher.site, sightings) fails :no_position(4)
}

test "elements that came down before a kept sighting need a miss within four" with scenarios {
  // The fit misses by 4.9 at the first accuracy, 4.004 at the second and 3.994 at the third.
  (accuracy, is_refused) = each((0.031, true), (0.0383, true), (0.0384, false))
  result = cases.load("sinking").run("--accuracy {accuracy}")
  if is_refused {
    expect result == refusal(
      1,
      "seen: line 9: the starting elements give no position then, as if it had come down",
    )
  } else {
    expect result.exit_code == 0 and result.stdout.contains("\nOutliers: none\n")
  }
}

test "when old elements come down too soon, a good fit is given and a bad one never is" {
  truth = tle.parse(watcher.sinking)
  model = watcher.model_for(truth)
  exact = watcher.daily_passes(truth, 0, each(2, 3)) + watcher.daily_passes(truth, 5, 1)
  sightings = watcher.with_noisy_angles(exact, 1)
  close = 2.0 * F64(2 * sightings.size)  // twice what the noise explains
  start = watcher.before_raising(truth, 0.05 + 0.005 * F64(each(0..10)))
  refit = run(start, watcher.site, sightings)
  expect refit.kept.total(refit.refitted.elements) < close

  // No orbit fits these within four times what they state.
  overstated = watcher.with_stated_accuracy(sightings, watcher.accuracy / 10.0)
  if refit.kept.total(start.elements) == F64.infinity() {
    expect run(start, watcher.site, overstated) fails :no_position(_)
  }
}

test "when old elements come down too soon, it's the rounded fit that has to be close" {
  truth = tle.parse(watcher.sinking)
  exact = watcher.sightings_after(truth, [(0.0, 6), (1.0, 6), (5.0, 6)])
  start = watcher.before_raising(truth, 0.06)

  // An orbit that's a millisecond late fits these exactly, but a TLE has too few digits for it.
  var sightings = watcher.with_stated_accuracy(exact, 1e-5)
  for edit sighting in sightings { sighting.moment += 1ms }
  unrounded = orbit_search.run(watcher.model_for(truth), start.elements, sightings).fit
  expect closeness.is_close(unrounded.total, unrounded.problem.sightings.size)
  expect run(start, watcher.site, sightings) fails :no_position(13)
}

test "a fit that has no position once it's rounded is refused" with scenarios {
  // This orbit is partly underground, and any fit is close to sightings as rough as these.
  expect cases.load("underground").run()
    == refusal(1, "seen: the best fit is an orbit that a two-line element set can't hold")
}

test "a drag term that's too large for its columns is refused" with scenarios {
  // There's almost no air this high, and the satellite has had only minutes to get ahead.
  truth = tle.parse(samples.geostationary)
  start = watcher.before_burn(truth, 0.0, -0.001)
  with_tool(() => {
    write_file("high.tle", start.lines().join("\n"))
    write_file("seen", file_of(watcher.sightings_after(truth, [(0.005, 1)])))
    expect run_command("high.tle seen {site} --days 0 --fit drag")
      == refusal(1, "seen: the best fit is an orbit that a two-line element set can't hold")
  })
}
