// These tests run the real main on a simulated machine, for its files, its options and the layout
// of its report. Each rule of the fit has its own file of tests, which uses the helpers here.
import server/scenarios { CommandResult, run_command, start_command, write_file }
import ./cases { Case }
import ./samples
import ./sightings { Sighting }
import ./timestamp
import ./watcher

// The simulated watcher's site.
pub const site = "--latitude 35 --longitude -80 --height 90"

pub fn with_tool(scene: fn()) {
  scenarios.run(main, autostart: false, files: [("start.tle", samples.delta_debris)], scene)
}

pub fn refusal(exit_code: u8, message: Str) -> CommandResult {
  CommandResult { exit_code, stderr: "refit: {message}\n" }
}

pub fn file_of(seen: [Sighting]) -> Text {
  seen.map(it => "{timestamp.print(it.moment)} {it.seen.azimuth} {it.seen.elevation}\n").join("")
}

// Returns the lines of a report, with one space between columns.
pub fn rows_of(output: Str) -> List<Text> {
  output.lines().map(line => line.words().list().join(" "))
}

// Returns the total of the printed set.
pub fn new_total(output: Str) -> F64 {
  row = output.lines().first_where(line => line.starts_with("total")) else panic("no total")
  row.words().last()?.to_float() else panic("not a number")
}

test "a name, comments, CR LF, a sighting's accuracy and a southern site are read" with scenarios {
  cases.expect_report("southern_site")
}

test "a mistake in a file is reported with its name" with scenarios {
  with_tool(() => {
    write_file("seen", "\n2006-06-25T20:00:00.050Z 400 20\n")
    expect run_command("start.tle seen {site}")
      == refusal(1, "seen: line 2: the azimuth must be from 0 to 360 degrees")
    expect run_command("seen seen {site}")
      == refusal(1, "seen: expected one two-line element set, with or without a name above it")
    expect run_command("start.tle lost {site}") == refusal(2, "\"lost\": no such file or folder")
  })
}

test "a time with two decimals is refused, and comments and blanks count as lines" with scenarios {
  case = cases.load("across_north")
  seen = "# by stopwatch\n\n" + case.seen.replace("58.588Z", "58.58Z")
  expect Case { ..case, seen }.run()
    == refusal(1, "seen: line 3: the time must exist, and be written like 2027-01-05T17:42:04.500Z")
}

test "a starting set with the wrong checksum is refused" with scenarios {
  case = cases.load("across_north")
  expect Case { ..case, start: case.start.replace("71.0271", "71.0272") }.run()
    == refusal(1, "start.tle: element line 2 has the wrong checksum")
}

test "an option that's left out has the default that README.md gives" with scenarios {
  seen = watcher.with_noisy_angles(watcher.exact_sightings(tle.parse(samples.delta_debris), 6), 1)
  command = "start.tle seen --latitude 35 --longitude -80 --from 2006-06-29T00:00:00Z"
  with_tool(() => {
    write_file("seen", file_of(seen))
    by_default = run_command(command)
    expect by_default.stdout.contains(
      "above 10 degrees, from 2006-06-29T00:00:00Z to 2006-07-02T00:00:00Z\n"
    )
    expect by_default == run_command(
      "{command} --height 0 --accuracy 0.1 --days 3 --min-elevation 10 --fit elements"
    )
  })
}

test "a number that's out of range is refused" with scenarios {
  (options, message) = each(
    ("--latitude 91 --longitude 0", "must be from -90 to 90"),
    ("--latitude 0 --longitude -181", "must be from -180 to 360"),
    ("--latitude 0 --longitude 0 --height 1e300", "must be from -1000 to 100000"),
    ("{site} --accuracy 0", "must be from 0.000001 to 180 degrees"),
    ("{site} --min-elevation 91", "must be from 0 to 90"),
    ("{site} --days -1", "can't be negative"),
    ("{site} --days 9223372036854775807", "--days reaches past the year 9999"),
    ("{site} --from 0000-01-01T00:00:00+05:00", "--from must be in the years 0 to 9999"),
    ("{site} --from 9999-12-31T23:00:00-05:00 --days 0", "--from must be in the years 0 to 9999"),
  )

  with_tool(() => {
    result = run_command("start.tle seen {options}")
    expect result.exit_code == 2 and result.stderr.contains(message)
  })
}

test "a name can't send control characters to the terminal" with scenarios {
  with_tool(() => {
    write_file("named.tle", "DELTA\u{1b}[2J\n{samples.delta_debris}")
    write_file("seen", file_of(watcher.exact_sightings(tle.parse(samples.delta_debris), 6)))
    output = run_command("named.tle seen {site} --days 0").stdout
    expect output.contains("DELTA") and not output.contains("\u{1b}")
  })
}

test "the true elements are found, and each residual is printed beside its time" with scenarios {
  truth = tle.parse(samples.delta_debris)
  var seen = watcher.exact_sightings(truth, 12)
  seen[4].seen.azimuth = (seen[4].seen.azimuth + 190.0).floor_mod(360.0)
  seen[6].seen.elevation -= 2.5

  with_tool(() => {
    write_file("drifted.tle", watcher.drifted(truth, 10.0).lines().join("\n"))
    write_file("seen", "\u{feff}{file_of(seen)}")
    output = run_command("drifted.tle seen {site} --days 0").stdout
    expect output.starts_with("New elements\n{samples.delta_debris}\n")
    expect output.contains("Outliers, left out of the fit: lines 5, 7\n")

    for index, sighting in seen {
      time = timestamp.print(sighting.moment)
      row = output.lines().first_where(line => line.contains(time)) else panic("no row for {time}")
      errors = match index {
        4 => "-170.000 +0.000"
        6 => "+0.000 -2.500"
        else => "+0.000 +0.000"
      }

      expect row.words().list().join(" ").starts_with("{index + 1} {time} {errors} ")
      expect row.ends_with("outlier") == (index is 4 | 6)
    }
  })
}

test "errors across north are wrapped, and a pass that has begun is cut off" with scenarios {
  cases.expect_report("across_north")
}

test "a sighting that has no position is an outlier, with dashes for a residual" with scenarios {
  var seen = watcher.exact_sightings(tle.parse(samples.low_perigee), 12)
  seen[3].moment += 24h * 3650
  with_tool(() => {
    write_file("low.tle", samples.low_perigee)
    write_file("seen", file_of(seen))
    output = run_command("low.tle seen {site} --days 0").stdout
    expect rows_of(output).has("4 {timestamp.print(seen[3].moment)} - - - outlier")
    expect output.contains("\nOutliers, left out of the fit: line 4\n")
  })
}

// Works a total out from the printed lines, by NOTES.md's formula and without the fit's own code.
fn total_by_hand(element_lines: Str, kept: [Sighting]) -> F64 {
  set = tle.parse(element_lines)
  var total = 0.0
  for sighting in kept {
    predicted = watcher.true_direction(set, sighting.moment)
    around = (sighting.seen.azimuth - predicted.azimuth + 180.0).floor_mod(360.0) - 180.0
    across = around * sighting.seen.elevation.to_radians().cos()
    up = sighting.seen.elevation - predicted.elevation
    total += (across * across + up * up) / (sighting.accuracy * sighting.accuracy)
  }

  total
}

test "the printed totals are those of the printed sets, over the unmarked rows" with scenarios {
  truth = tle.parse(each(samples.vanguard, samples.delta_debris))
  start = watcher.drifted(truth, 2.0).lines().join("\n")

  // They're out of order, and of three accuracies. Two are blunders.
  var seen = watcher.with_noisy_angles(watcher.exact_sightings(truth, 14), 1).reversed()
  for index in 0..seen.size { seen[index].accuracy = [0.05, 0.1, 0.3][index % 3] }
  for index in [0, 8] { seen[index].seen.elevation -= 5.0 }
  lines = seen.map(it => "{file_of([it]).trim_end()} {it.accuracy}\n")

  with_tool(() => {
    write_file("drifted.tle", start)
    write_file("seen", lines.join(""))
    output = run_command("drifted.tle seen {site} --days 0").stdout
    rows = rows_of(output)
    kept = seen.filter(
      it => rows.any(
        row => row.contains(timestamp.print(it.moment)) and not row.ends_with("outlier")
      )
    )
    expect kept == seen[1..8] + seen[9..]

    before = total_by_hand(start, kept).to_fixed(2)
    after = total_by_hand(output.lines()[1..3].join("\n"), kept).to_fixed(2)
    expect rows.has("total weighted residual {before} {after}")
  })
}

test "residuals, totals and passes are those of the printed set" with scenarios {
  truth = watcher.with_drag(tle.parse(samples.delta_debris), 1.2345e-3)
  seen =
    watcher.with_noisy_angles(watcher.sightings_after(truth, [(0.0, 3), (5.0, 3), (9.0, 3)]), 1)
  list = each("drag", "anomaly,node,drag")
  options = "seen {site} --from 2006-07-05T00:00:00Z --days 10"
  with_tool(() => {
    write_file("old.tle", watcher.with_drag(truth, 1.2e-3).lines().join("\n"))
    write_file("seen", file_of(seen))
    output = run_command("old.tle {options} --accuracy 0.05 --fit {list}").stdout
    printed = output.lines()[1..3].join("\n")
    total = rows_of(output).first_where(row => row.starts_with("total")) else panic("no total")
    expect total.ends_with(" {total_by_hand(printed, seen).to_fixed(2)}")

    // The printed set is its own best fit, so a run from it prints the same from here on.
    write_file("new.tle", printed)
    again = run_command("new.tle {options} --accuracy 0.05 --fit {list}").stdout
    expect again.starts_with("New elements\n{printed}\n") and again.contains("appears")
    expect again.cut_text("Residuals").1 == output.cut_text("Residuals").1
  })
}

test "passes are looked for from now, unless a time is given" with scenarios {
  with_tool(() => {
    write_file("seen", file_of(watcher.exact_sightings(tle.parse(samples.delta_debris), 6)))
    this_minute = timestamp.print(Clock.now())[..17]
    expect run_command("start.tle seen {site} --days 0").stdout
      .contains("degrees, from {this_minute}")

    given =
      run_command("start.tle seen {site} --days 1 --from 2006-06-29T00:00:00Z --min-elevation 90")
    expect given.stdout.ends_with(
      "above 90 degrees, from 2006-06-29T00:00:00Z to 2006-06-30T00:00:00Z\nnone\n"
    )
  })
}

test "a week's passes above the least elevation are listed" with scenarios {
  cases.expect_report("week_of_passes")
}

test "the report says when the search for passes stopped early" with scenarios {
  with_tool(() => {
    write_file("low.tle", samples.low_perigee)
    write_file("seen", file_of(watcher.exact_sightings(tle.parse(samples.low_perigee), 6)))

    // This is ten years after the epoch.
    result = run_command("low.tle seen {site} --from 1990-10-01T05:00:00Z")
    expect result.exit_code == 0
    expect result.stdout.ends_with(
      "\nnone\nThe search stopped at 1990-10-01T05:00:00Z, when the elements give no position. "
        + "The satellite may have come down.\n"
    )
  })
}

test "a fall stops the search for passes, and leaves a later sighting no residual" with scenarios {
  cases.expect_report("fall_in_search")
}

test "output that nobody is left to read gives exit code 3" with scenarios {
  with_tool(() => {
    write_file("seen", file_of(watcher.exact_sightings(tle.parse(samples.delta_debris), 6)))
    tool = start_command("start.tle seen {site} --days 0", has_piped_output: true)
    tool.close_output()
    expect tool.wait_for_exit(1m) == 3
    expect tool.stderr().starts_with("refit: the output is incomplete: ")
  })
}
