// The report's warnings, in the order that they win. The tilt's is in tilt.tests.
import server/scenarios { run_command, write_file }
import ./cases { Case }
import ./main { file_of, rows_of, site, with_tool }
import ./samples
import ./tle
import ./watcher

test "a miss of over four times the accuracy gets a warning, and no timing" with scenarios {
  cases.expect_report(
    each("missed_on_four_passes", "missed_on_two_passes", "miss_just_under", "miss_just_over")
  )
}

test "three sightings that no orbit fits get a warning" with scenarios {
  // The second azimuth is half a turn off.
  output = cases.load("backward_azimuth").run().stdout
  expect output.contains("Warning: the kept sightings miss by 1643.7 times their accuracy")
}

test "one pass, or one moment, gets a warning, and two passes don't" with scenarios {
  two_passes = watcher.daily_passes(tle.parse(samples.delta_debris), 0, 2)
  seen = each(two_passes, copy two_passes[..6], List.filled(3, two_passes[0]))
  with_tool(() => {
    write_file("seen", file_of(seen))
    output = run_command("start.tle seen {site} --days 0").stdout
    expect output.contains("\nOutliers: none\n")
    expect output.contains("Timing is good to about") == (seen.size == 12)
    expect output.contains("Warning: these sightings don't pin down the orbit") == (seen.size < 12)
  })
}

test "whether one pass pins the orbit down depends on what's fitted" with scenarios {
  (list, is_pinned) = each(("anomaly,node", true), ("anomaly,motion,eccentricity,perigee", false))
  with_tool(() => {
    write_file("seen", file_of(watcher.daily_passes(tle.parse(samples.delta_debris), 0, 1)))
    output = run_command("start.tle seen {site} --days 0 --fit {list}").stdout
    expect output.contains("\nNo timing is given, as it depends on what was held: ") == is_pinned
    expect output.contains("\nWarning: these sightings don't pin down the orbit") != is_pinned
  })
}

test "an orbit that passes through the Earth gets a warning, however well it fits" with scenarios {
  // The last time is an hour late. Three sightings can still be fitted exactly.
  output = cases.load("through_the_earth").run().stdout
  expect rows_of(output).any(row => row.starts_with("eccentricity 0.0018400 0.41"))
  expect output.contains("Warning: these sightings don't pin down the orbit")
}

test "the warning that the orbit isn't pinned down comes before that of a burn" with scenarios {
  var seen = watcher.sightings_after(tle.parse(samples.delta_debris), [(0.0, 10)])
  for index in [8, 9] { seen[index].seen.elevation += 3.0 }
  with_tool(() => {
    write_file("seen", file_of(seen))
    output = run_command("start.tle seen {site} --days 0").stdout
    expect output.contains(": lines 9, 10\n") and output.count("Warning") == 1
    expect output.contains("\nWarning: these sightings don't pin down the orbit")
  })
}

test "outliers in the two latest sightings get a warning, unless the miss does" with scenarios {
  cases.expect_report(
    each("burn_before_last_pass", "only_latest_outlier", "burn_with_held", "burn_with_wide_miss")
  )
}

test "of sightings at the same time, the later line is the later" with scenarios {
  truth = tle.parse(samples.delta_debris)
  var seen = watcher.exact_sightings(truth, 12)
  seen += [seen[11], seen[11]]
  (blunders, is_warned) = each(([12, 13], true), ([11, 12], false), ([11, 13], false))
  for index in blunders { seen[index].seen.elevation += 3.0 }

  // The last line of all is an earlier sighting.
  seen.push(seen[0])
  with_tool(() => {
    write_file("seen", file_of(seen))
    output = run_command("start.tle seen {site} --days 0").stdout
    expect output.contains(": lines {blunders[0] + 1}, {blunders[1] + 1}\n")
    expect output.contains("\nWarning: the latest sightings are outliers") == is_warned
    expect output.contains("\nTiming is good") != is_warned
  })
}

test "the report warns if the fit ran out of steps" with scenarios {
  // No orbit is overhead at this case's three times, so the fit crawls.
  crawling = cases.load("always_overhead")
  sound = file_of(watcher.exact_sightings(tle.parse(crawling.start), 6))
  case = each(crawling, Case { ..crawling, seen: sound })
  result = case.run()
  expect result.exit_code == 0
  expect result.stdout.contains(
    "\nWarning: the fit was still improving when it ran out of steps.\n"
  ) == (case == crawling)
  expect result.stdout.contains("the site and the accuracy.\nWarning: the fit was still")
    == (case == crawling)
}
