// These tests run the real main on a simulated machine.
import server/scenarios { CommandResult, run_command, start_command, write_file }
import ./samples
import ./sightings { Sighting }
import ./timestamp
import ./watcher

const site = "--latitude 35 --longitude -80 --height 90"

fn with_tool(scene: fn()) {
  scenarios.run(main, autostart: false, files: [("start.tle", samples.delta_debris)], scene)
}

fn refusal(exit_code: u8, message: Str) -> CommandResult {
  CommandResult { exit_code, stderr: "refit: {message}\n" }
}

fn file_of(seen: [Sighting]) -> Text {
  seen.map(it => "{timestamp.print(it.moment)} {it.seen.azimuth} {it.seen.elevation}\n").join("")
}

// Returns the lines of a report, with one space between columns.
fn rows_of(output: Str) -> List<Text> { output.lines().map(line => line.words().list().join(" ")) }

test "the true elements are found, and each residual is printed beside its time" with scenarios {
  truth = tle.parse(samples.delta_debris)
  var seen = watcher.exact_sightings(truth, 12)
  seen[4].seen.azimuth = (seen[4].seen.azimuth + 190.0).floor_mod(360.0)
  seen[6].seen.elevation -= 2.5

  with_tool(() => {
    write_file("drifted.tle", watcher.drifted(truth, 10.0).lines().join("\n"))
    write_file("seen", "\u{feff}{file_of(seen)}")
    output = run_command("drifted.tle seen {site} --days 0").stdout
    expect output.starts_with("New elements\n{samples.delta_debris}\n")
    expect output.contains("Outliers, left out of the fit: lines 5, 7\n")

    for index, sighting in seen {
      time = timestamp.print(sighting.moment)
      row = output.lines().first_where(line => line.contains(time)) else panic("no row for {time}")
      errors = match index {
        4 => "-170.000 +0.000"
        6 => "+0.000 -2.500"
        else => "+0.000 +0.000"
      }

      expect row.words().list().join(" ").starts_with("{index + 1} {time} {errors} ")
      expect row.ends_with("outlier") == (index is 4 | 6)
    }
  })
}

// Works a total out from the printed lines, by NOTES.md's formula and without the fit's own code.
fn total_by_hand(element_lines: Str, kept: [Sighting]) -> F64 {
  set = tle.parse(element_lines)
  var total = 0.0
  for sighting in kept {
    predicted = watcher.true_direction(set, sighting.moment)
    around = (sighting.seen.azimuth - predicted.azimuth + 180.0).floor_mod(360.0) - 180.0
    across = around * sighting.seen.elevation.to_radians().cos()
    up = sighting.seen.elevation - predicted.elevation
    total += (across * across + up * up) / (sighting.accuracy * sighting.accuracy)
  }

  total
}

test "the printed totals are those of the printed sets, over the unmarked rows" with scenarios {
  truth = tle.parse(each(samples.vanguard, samples.delta_debris))
  start = watcher.drifted(truth, 2.0).lines().join("\n")

  // They're out of order, and of three accuracies. Two are blunders.
  var seen = watcher.with_noise(watcher.exact_sightings(truth, 14), 1).reversed()
  for index in 0..seen.size { seen[index].accuracy = [0.05, 0.1, 0.3][index % 3] }
  for index in [0, 8] { seen[index].seen.elevation -= 5.0 }
  lines = seen.map(it => "{file_of([it]).trim_end()} {it.accuracy}\n")

  with_tool(() => {
    write_file("drifted.tle", start)
    write_file("seen", lines.join(""))
    output = run_command("drifted.tle seen {site} --days 0").stdout
    rows = rows_of(output)
    kept = seen.filter(
      it => rows.any(
        row => row.contains(timestamp.print(it.moment)) and not row.ends_with("outlier")
      )
    )
    expect kept == seen[1..8] + seen[9..]

    before = total_by_hand(start, kept).to_fixed(2)
    after = total_by_hand(output.lines()[1..3].join("\n"), kept).to_fixed(2)
    expect rows.has("total weighted residual {before} {after}")
  })
}

test "one pass, or one moment, gets a warning, and two passes don't" with scenarios {
  two_passes = watcher.sightings_of_passes(tle.parse(samples.delta_debris), 0, 2)
  seen = each(two_passes, copy two_passes[..6], List.filled(3, two_passes[0]))
  with_tool(() => {
    write_file("seen", file_of(seen))
    output = run_command("start.tle seen {site} --days 0").stdout
    expect output.contains("\nOutliers: none\n")
    expect output.contains("Timing is good to about") == (seen.size == 12)
    expect output.contains("Warning: these sightings don't pin down the orbit") == (seen.size < 12)
  })
}

test "a name can't send control characters to the terminal" with scenarios {
  with_tool(() => {
    write_file("named.tle", "DELTA\u{1b}[2J\n{samples.delta_debris}")
    write_file("seen", file_of(watcher.exact_sightings(tle.parse(samples.delta_debris), 6)))
    output = run_command("named.tle seen {site} --days 0").stdout
    expect output.contains("DELTA") and not output.contains("\u{1b}")
  })
}

test "a mistake in a file is reported with its name" with scenarios {
  with_tool(() => {
    write_file("seen", "\n2006-06-25T20:00:00.050Z 400 20\n")
    expect run_command("start.tle seen {site}")
      == refusal(1, "seen: line 2: the azimuth must be from 0 to 360 degrees")
    expect run_command("seen seen {site}")
      == refusal(1, "seen: expected one two-line element set, with or without a name above it")
    expect run_command("start.tle lost {site}") == refusal(2, "\"lost\": no such file or folder")
  })
}

test "sightings that can't be fitted are refused, with the reason" with scenarios {
  var seen = watcher.exact_sightings(tle.parse(samples.low_perigee), 3)
  seen[1].moment += 24h * 3650
  with_tool(() => {
    write_file("low.tle", samples.low_perigee)
    write_file("two", file_of(seen[..2]))
    expect run_command("low.tle two {site}")
      == refusal(1, "two: six elements need at least 3 sightings, but there are 2")

    write_file("three", "# A comment counts as a line.\n{file_of(seen)}")
    expect run_command("low.tle three {site}") == refusal(
      1,
      "three: line 3: the starting elements give no position then, as if it had come down",
    )
  })
}

test "a sighting that has no position is an outlier, with dashes for a residual" with scenarios {
  var seen = watcher.exact_sightings(tle.parse(samples.low_perigee), 12)
  seen[3].moment += 24h * 3650
  with_tool(() => {
    write_file("low.tle", samples.low_perigee)
    write_file("seen", file_of(seen))
    output = run_command("low.tle seen {site} --days 0").stdout
    expect rows_of(output).has("4 {timestamp.print(seen[3].moment)} - - - outlier")
    expect output.contains("\nOutliers, left out of the fit: line 4\n")
  })
}

test "the report warns if the fit ran out of steps" with scenarios {
  // No orbit is overhead at these three times, so the fit crawls.
  crawling = """
    2006-06-26T13:07:38.000Z 360 90
    2006-06-26T14:03:33.000Z 153 90
    2006-06-26T13:00:56.000Z 360 90 1e-6
    """
  sound = file_of(watcher.exact_sightings(tle.parse(samples.delta_debris), 6))
  seen = each(copy crawling, sound)
  with_tool(() => {
    write_file("seen", seen)
    result = run_command("start.tle seen {site} --days 0")
    expect result.exit_code == 0
    expect result.stdout.contains(
      "\nWarning: the fit was still improving when it ran out of steps.\n"
    ) == (seen == crawling)
    expect result.stdout.contains("the site and the accuracy.\nWarning: the fit was still")
      == (seen == crawling)
  })
}

test "the report says when the search for passes stopped early" with scenarios {
  with_tool(() => {
    write_file("low.tle", samples.low_perigee)
    write_file("seen", file_of(watcher.exact_sightings(tle.parse(samples.low_perigee), 6)))

    // This is ten years after the epoch.
    result = run_command("low.tle seen {site} --from 1990-10-01T05:00:00Z")
    expect result.exit_code == 0
    expect result.stdout.ends_with(
      "\nnone\nThe search stopped at 1990-10-01T05:00:00Z, when the elements give no position. "
        + "The satellite may have come down.\n"
    )
  })
}

test "passes are looked for from now, unless a time is given" with scenarios {
  with_tool(() => {
    write_file("seen", file_of(watcher.exact_sightings(tle.parse(samples.delta_debris), 6)))
    this_minute = timestamp.print(Clock.now())[..17]
    expect run_command("start.tle seen {site} --days 0").stdout
      .contains("degrees, from {this_minute}")

    given =
      run_command("start.tle seen {site} --days 1 --from 2006-06-29T00:00:00Z --min-elevation 90")
    expect given.stdout.ends_with(
      "above 90 degrees, from 2006-06-29T00:00:00Z to 2006-06-30T00:00:00Z\nnone\n"
    )
  })
}

test "an option that's left out has the default that README.md gives" with scenarios {
  seen = watcher.with_noise(watcher.exact_sightings(tle.parse(samples.delta_debris), 6), 1)
  command = "start.tle seen --latitude 35 --longitude -80 --from 2006-06-29T00:00:00Z"
  with_tool(() => {
    write_file("seen", file_of(seen))
    by_default = run_command(command)
    expect by_default.stdout.contains(
      "above 10 degrees, from 2006-06-29T00:00:00Z to 2006-07-02T00:00:00Z\n"
    )
    expect by_default == run_command(
      "{command} --height 0 --accuracy 0.1 --days 3 --min-elevation 10 --fit elements"
    )
  })
}

test "a number that's out of range is refused" with scenarios {
  (options, message) = each(
    ("--latitude 91 --longitude 0", "must be from -90 to 90"),
    ("--latitude 0 --longitude -181", "must be from -180 to 360"),
    ("--latitude 0 --longitude 0 --height 1e300", "must be from -1000 to 100000"),
    ("{site} --accuracy 0", "must be from 0.000001 to 180 degrees"),
    ("{site} --min-elevation 91", "must be from 0 to 90"),
    ("{site} --days -1", "can't be negative"),
    ("{site} --days 9223372036854775807", "--days reaches past the year 9999"),
    ("{site} --from 0000-01-01T00:00:00+05:00", "--from must be in the years 0 to 9999"),
    ("{site} --from 9999-12-31T23:00:00-05:00 --days 0", "--from must be in the years 0 to 9999"),
  )

  with_tool(() => {
    result = run_command("start.tle seen {options}")
    expect result.exit_code == 2 and result.stderr.contains(message)
  })
}

test "output that nobody is left to read gives exit code 3" with scenarios {
  with_tool(() => {
    write_file("seen", file_of(watcher.exact_sightings(tle.parse(samples.delta_debris), 6)))
    tool = start_command("start.tle seen {site} --days 0", has_piped_output: true)
    tool.close_output()
    expect tool.wait_for_exit(1m) == 3
    expect tool.stderr().starts_with("refit: the output is incomplete: ")
  })
}

// The starting set and the site of the worked example.
const example_set = """
  1 99001U 85999B   26355.50000000  .00000210  00000-0  84000-4 0  9994
  2 99001  70.9948  48.3873 0018400 112.4000 248.4430 14.14735111 12345
  """
const example_site = "--latitude 52.2 --longitude 0.12 --height 20 --accuracy 0.05"

test "two morning passes don't vouch for the time of an evening one" with scenarios {
  mornings = """
    2027-01-04T04:05:54.346Z  117.24  29.89
    2027-01-04T04:06:56.257Z  124.30  21.08
    2027-01-05T05:34:16.740Z  217.95  26.53
    2027-01-05T05:35:17.151Z  205.61  20.74
    """
  with_tool(() => {
    write_file("example.tle", example_set)
    write_file("seen", mornings)
    result = run_command("example.tle seen {example_site} --from 2027-01-06T12:00:00Z --days 1")
    rows = rows_of(result.stdout)

    // The whole example, which has sightings of this pass, puts it at 18:26:09. So this is 13 s
    // late, a day and a half after the last sighting.
    expect rows.any(row => row.starts_with("1 appears 2027-01-06T18:26:22Z"))
    timing = rows.first_where(row => row.starts_with("Timing is good")) else panic("no timing")
    expect timing.words().get(5)?.to_float() is some(seconds) and 3.0 * 1.5 * seconds > 13.0
  })
}

test "an orbit that passes through the Earth gets a warning, however well it fits" with scenarios {
  // The last time is an hour late. Three sightings can still be fitted exactly.
  mistimed = """
    2027-01-03T06:01:39.673Z  257.01  30.55
    2027-01-03T06:04:10.834Z  214.27  22.22
    2027-01-06T19:29:28.783Z  139.08  28.14
    """
  with_tool(() => {
    write_file("example.tle", example_set)
    write_file("seen", mistimed)
    output = run_command("example.tle seen {example_site} --days 0").stdout
    expect rows_of(output).any(row => row.starts_with("eccentricity 0.0018400 0.41"))
    expect output.contains("Warning: these sightings don't pin down the orbit")
  })
}

test "three sightings that no orbit fits get a warning" with scenarios {
  // The second azimuth is half a turn off.
  backwards = """
    2027-01-03T06:01:39.673Z  257.01  30.55
    2027-01-03T06:02:30.060Z   60.43  29.64
    2027-01-05T05:34:16.740Z  217.95  26.53
    """
  with_tool(() => {
    write_file("example.tle", example_set)
    write_file("seen", backwards)
    output = run_command("example.tle seen {example_site} --days 0").stdout
    expect output.contains("Warning: the kept sightings miss by 1643.7 times their accuracy")
  })
}

test "a satellite that was raised is fitted past the end of its old elements" with scenarios {
  truth = tle.parse(watcher.sinking)

  // The old elements come down between the second pass and the third.
  seen = watcher.sightings_of_passes(truth, 0, 2) + watcher.sightings_of_passes(truth, 5, 1)
  with_tool(() => {
    write_file("old.tle", watcher.before_raising(truth, 0.06).lines().join("\n"))
    write_file("seen", file_of(seen))
    result = run_command("old.tle seen {site} --days 0")
    expect result.stderr == ""
    expect result.stdout.starts_with("New elements\n{watcher.sinking}\n")
    expect result.stdout.contains("\nOutliers: none\n")
    expect rows_of(result.stdout).has("total weighted residual - 0.00")
  })
}

test "a year that's mistyped by millennia doesn't hold up a geostationary fit" with scenarios {
  seen = file_of(watcher.exact_sightings(tle.parse(samples.geostationary), 12))
  with_tool(() => {
    write_file("high.tle", samples.geostationary)
    write_file("seen", "9{seen[1..]}")
    output = run_command("high.tle seen {site} --days 0").stdout
    expect output.contains("\nOutliers, left out of the fit: line 1\n")
  })
}

test "a fit that has no position once it's rounded is refused" with scenarios {
  // This orbit is partly underground, and any fit is close to sightings as rough as these.
  underground = """
    1 99001U 85999B   27001.50000000  .00000000  00000-0  00000-0 0  9994
    2 99001   0.0000 119.6156 9000000   2.7063 267.9542 16.40000000 12343
    """
  motionless = """
    2027-01-28T14:42:17.000Z 180 40
    2027-01-13T19:52:31.000Z 180 40
    2027-01-05T22:08:20.000Z 180 40
    2027-01-30T09:00:56.000Z 180 40
    2027-01-03T15:10:47.000Z 180 40
    2027-01-22T19:53:18.000Z 180 40
    """
  with_tool(() => {
    write_file("odd.tle", underground)
    write_file("seen", motionless)
    expect run_command("odd.tle seen --latitude 45 --longitude 0 --accuracy 180")
      == refusal(1, "seen: the best fit is an orbit that a two-line element set can't hold")
  })
}

// The owner's cases. Each has a starting set, sightings and, unless it's refused, a report.
const case_files = embed "cases/"

fn case_file(name: Str) -> Text {
  (_, contents) = case_files.first_where(file => file.0 == name) else panic("no {name}")
  contents.utf8_lossy()
}

fn run_case(
  name: Str,
  accuracy: F64,
  options: Str = "--from 2027-01-12T00:00:00Z",
) -> CommandResult {
  write_file("start.tle", case_file("{name}.tle"))
  write_file("seen", case_file("{name}.seen"))
  run_command(
    "start.tle seen --latitude 52.2 --longitude 0.12 --height 20 --accuracy {accuracy} "
      + "{options} --days 0"
  )
}

test "a miss of over four times the accuracy gets a warning, and no timing" with scenarios {
  (name, accuracy) = each(
    ("missed_on_four_passes", 0.02),
    ("missed_on_two_passes", 0.02),
    ("miss_just_under", 0.006),
    ("miss_just_over", 0.0059),
  )

  with_tool(() => {
    expect run_case(name, accuracy) == CommandResult { stdout: case_file("{name}.report") }
  })
}

test "elements that came down before a kept sighting need a miss within four" with scenarios {
  // The fit misses by 4.9 at the first accuracy, 4.004 at the second and 3.994 at the third.
  (accuracy, is_refused) = each((0.031, true), (0.0383, true), (0.0384, false))
  with_tool(() => {
    result = run_case("sinking", accuracy)
    if is_refused {
      expect result == refusal(
        1,
        "seen: line 9: the starting elements give no position then, as if it had come down",
      )
    } else {
      expect result.exit_code == 0 and result.stdout.contains("\nOutliers: none\n")
    }
  })
}

test "the orbit is found after a burn that raised or lowered it" with scenarios {
  name = each("raised", "lowered")
  with_tool(() => {
    expect run_case(name, 0.02) == CommandResult { stdout: case_file("{name}.report") }
  })
}

test "of the mean motions that fit two passes, the starting one is kept" with scenarios {
  with_tool(() => {
    expect run_case("weeks_apart", 0.1) == CommandResult { stdout: case_file("weeks_apart.report") }
  })
}

test "a raised satellite is fitted though its old elements last for just one pass" with scenarios {
  truth = tle.parse(watcher.sinking)
  seen = watcher.sightings_after(truth, [(0.0, 3), (4.0, 3), (5.0, 3)])
  with_tool(() => {
    write_file("old.tle", watcher.before_raising(truth, 0.1).lines().join("\n"))
    write_file("seen", file_of(seen))
    result = run_command("old.tle seen {site} --days 0")
    expect result.stderr == ""
    expect result.stdout.starts_with("New elements\n{watcher.sinking}\n")
  })
}

test "what's named is fitted, and the rest is copied" with scenarios {
  (name, accuracy, list) = each(
    ("one_pass", 0.05, "anomaly,node"),
    ("one_sighting", 0.05, "motion"),
    ("odd_columns", 0.1, "anomaly"),
    ("with_drag", 0.02, "elements,drag"),
    ("negative_drag", 0.1, "drag"),
    ("wrong_node_held", 0.05, "anomaly"),
  )

  with_tool(() => {
    expect run_case(name, accuracy, "--from 2027-01-16T00:00:00Z --fit {list}")
      == CommandResult { stdout: case_file("{name}.report") }
  })
}

test "too few sightings for what's named are refused" with scenarios {
  lines = case_file("with_drag.seen").lines().map(line => "{line}\n")
  with_tool(() => {
    write_file("start.tle", case_file("with_drag.tle"))
    write_file("three", lines[0] + lines[9] + lines[17])
    expect run_command("start.tle three {example_site} --fit drag,elements,node")
      == refusal(1, "three: --fit elements,drag needs at least 4 sightings, but there are 3")

    write_file("empty", "")
    expect run_command("start.tle empty {example_site} --fit anomaly,node")
      == refusal(1, "empty: --fit node,anomaly needs at least 1 sighting, but there are 0")
  })
}

test "an empty or unknown name is refused, naming the option" with scenarios {
  option = each("--fit anomaly,speed", "--fit anomaly,", "--fit=")
  with_tool(() => {
    result = run_case("one_pass", 0.05, option)
    expect result.exit_code == 2 and result.stdout == "" and result.stderr.contains("--fit")
  })
}

test "whether one pass pins the orbit down depends on what's fitted" with scenarios {
  (list, is_pinned) = each(("anomaly,node", true), ("anomaly,motion,eccentricity,perigee", false))
  with_tool(() => {
    write_file("seen", file_of(watcher.sightings_of_passes(tle.parse(samples.delta_debris), 0, 1)))
    output = run_command("start.tle seen {site} --days 0 --fit {list}").stdout
    expect output.contains("\nNo timing is given, as it depends on what was held: ") == is_pinned
    expect output.contains("\nWarning: these sightings don't pin down the orbit") != is_pinned
  })
}

test "residuals, totals and passes are those of the printed set" with scenarios {
  truth = watcher.with_drag(tle.parse(samples.delta_debris), 1.2345e-3)
  seen = watcher.with_noise(watcher.sightings_after(truth, [(0.0, 3), (5.0, 3), (9.0, 3)]), 1)
  list = each("drag", "anomaly,node,drag")
  options = "seen {site} --from 2006-07-05T00:00:00Z --days 10"
  with_tool(() => {
    write_file("old.tle", watcher.with_drag(truth, 1.2e-3).lines().join("\n"))
    write_file("seen", file_of(seen))
    output = run_command("old.tle {options} --accuracy 0.05 --fit {list}").stdout
    printed = output.lines()[1..3].join("\n")
    total = rows_of(output).first_where(row => row.starts_with("total")) else panic("no total")
    expect total.ends_with(" {total_by_hand(printed, seen).to_fixed(2)}")

    // The printed set is its own best fit, so a run from it prints the same from here on.
    write_file("new.tle", printed)
    again = run_command("new.tle {options} --accuracy 0.05 --fit {list}").stdout
    expect again.starts_with("New elements\n{printed}\n") and again.contains("appears")
    expect again.cut_text("Residuals").1 == output.cut_text("Residuals").1
  })
}

test "a wild drag term that suits most sightings by chance isn't preferred" with scenarios {
  // These were made with a drag term of 13347-3. One of -18005-1 fits the first five.
  start = """
    1 28057U 03049A   06177.78615833  .00000060  00000-0  00000-0 0  1831
    2 28057  59.3570 100.0635 0035473  89.3500 216.7777 15.96007541140555
    """
  seen = """
    2006-06-26T19:14:21.188Z 212.1914 17.1796
    2006-06-26T19:14:51.188Z 210.7642 25.5133
    2006-06-26T19:15:21.188Z 207.4082 41.4148
    2006-06-26T19:15:51.188Z 185.3136 72.6543
    2006-06-29T03:15:49.311Z 318.9089 15.7416
    2006-06-29T03:16:19.311Z 316.8566 23.4580
    2006-06-29T03:16:49.311Z 311.9209 37.1938
    2006-06-29T03:17:19.311Z 290.5873 63.5732
    """
  with_tool(() => {
    write_file("start.tle", start)
    write_file("seen", seen)
    output = run_command("start.tle seen {site} --accuracy 0.05 --days 0 --fit drag").stdout
    expect output.contains("\nOutliers: none\n")
    expect rows_of(output)
      .any(row => row.starts_with("drag term 00000-0 13") and row.ends_with("-3"))
  })
}

test "a drag term that's too large for its columns is refused" with scenarios {
  // There's almost no air this high, and the satellite has had only minutes to get ahead.
  truth = tle.parse(samples.geostationary)
  start = watcher.before_burn(truth, 0.0, -0.001)
  with_tool(() => {
    write_file("high.tle", start.lines().join("\n"))
    write_file("seen", file_of(watcher.sightings_after(truth, [(0.005, 1)])))
    expect run_command("high.tle seen {site} --days 0 --fit drag")
      == refusal(1, "seen: the best fit is an orbit that a two-line element set can't hold")
  })
}

test "--no-negative-drag stops a negative drag term at zero, and leaves any other" with scenarios {
  (name, accuracy, list, would_be_negative) = each(
    ("stopped_alone", 0.1, "drag", true),
    ("stopped_with_blunder", 0.05, "motion,drag", true),
    ("stopped_with_elements", 0.015, "elements,drag", true),
    ("stopped_far_off", 0.1, "drag", true),
    ("positive_drag", 0.1, "drag", false),
    ("drag_held", 0.05, "anomaly,node", false),
  )

  options = "--from 2027-01-16T00:00:00Z --fit {list}"
  with_tool(() => {
    wanted = CommandResult { stdout: case_file("{name}.report") }
    expect run_case(name, accuracy, "{options} --no-negative-drag") == wanted

    without = run_case(name, accuracy, options)
    expect if would_be_negative { without.stdout.lines()[1][53] == '-' } else { without == wanted }
  })
}

test "a drag term that would stop at zero counts toward the fewest sightings" with scenarios {
  lines = case_file("stopped_with_elements.seen").lines().map(line => "{line}\n")
  with_tool(() => {
    write_file("start.tle", case_file("stopped_with_elements.tle"))
    write_file("three", lines[0] + lines[9] + lines[17])
    expect run_command("start.tle three {example_site} --fit elements,drag --no-negative-drag")
      == refusal(1, "three: --fit elements,drag needs at least 4 sightings, but there are 3")
  })
}

test "--no-negative-drag is in the help, and takes no value" with scenarios {
  with_tool(() => {
    expect run_command("--help").stdout.contains("--no-negative-drag ")
    result = run_case("stopped_alone", 0.1, "--fit drag --no-negative-drag=yes")
    expect result.exit_code == 2 and result.stderr.contains("--no-negative-drag")
  })
}

test "a drag term that's too negative for its columns stops at zero too" with scenarios {
  truth = tle.parse(samples.geostationary)
  command = "high.tle seen {site} --days 0 --fit drag"
  with_tool(() => {
    write_file("seen", file_of(watcher.sightings_after(truth, [(0.005, 1)])))
    write_file("high.tle", watcher.before_burn(truth, 0.0, 0.001).lines().join("\n"))
    expect run_command(command).exit_code == 1
    expect run_command("{command} --no-negative-drag").exit_code == 0

    // One that's too positive is still refused.
    write_file("high.tle", watcher.before_burn(truth, 0.0, -0.001).lines().join("\n"))
    expect run_command("{command} --no-negative-drag")
      == refusal(1, "seen: the best fit is an orbit that a two-line element set can't hold")
  })
}

test "outliers in the two latest sightings get a warning, unless the miss does" with scenarios {
  (name, accuracy, list) = each(
    ("burn_before_last_pass", 0.02, "elements"),
    ("only_latest_outlier", 0.02, "elements"),
    ("burn_with_held", 0.05, "anomaly,node"),
    ("burn_with_wide_miss", 0.05, "anomaly,node"),
  )

  with_tool(() => {
    expect run_case(name, accuracy, "--from 2027-01-16T00:00:00Z --fit {list}")
      == CommandResult { stdout: case_file("{name}.report") }
  })
}

test "of sightings at the same time, the later line is the later" with scenarios {
  truth = tle.parse(samples.delta_debris)
  var seen = watcher.exact_sightings(truth, 12)
  seen += [seen[11], seen[11]]
  (blunders, is_warned) = each(([12, 13], true), ([11, 12], false), ([11, 13], false))
  for index in blunders { seen[index].seen.elevation += 3.0 }

  // The last line of all is an earlier sighting.
  seen.push(seen[0])
  with_tool(() => {
    write_file("seen", file_of(seen))
    output = run_command("start.tle seen {site} --days 0").stdout
    expect output.contains(": lines {blunders[0] + 1}, {blunders[1] + 1}\n")
    expect output.contains("\nWarning: the latest sightings are outliers") == is_warned
    expect output.contains("\nTiming is good") != is_warned
  })
}

test "the warning that the orbit isn't pinned down comes before that of a burn" with scenarios {
  var seen = watcher.sightings_after(tle.parse(samples.delta_debris), [(0.0, 10)])
  for index in [8, 9] { seen[index].seen.elevation += 3.0 }
  with_tool(() => {
    write_file("seen", file_of(seen))
    output = run_command("start.tle seen {site} --days 0").stdout
    expect output.contains(": lines 9, 10\n") and output.count("Warning") == 1
    expect output.contains("\nWarning: these sightings don't pin down the orbit")
  })
}

test "a new orbit that's tilted by over five degrees gets a warning" with scenarios {
  (name, accuracy, list) = each(
    ("wrong_hour", 0.02, "elements"),
    ("tilt_just_under", 0.1, "node"),
    ("tilt_just_over", 0.1, "node"),
  )

  with_tool(() => {
    expect run_case(name, accuracy, "--from 2027-01-16T00:00:00Z --fit {list}")
      == CommandResult { stdout: case_file("{name}.report") }
  })
}

// Returns the total of the printed set.
fn new_total(output: Str) -> F64 {
  row = output.lines().first_where(line => line.starts_with("total")) else panic("no total")
  row.words().last()?.to_float() else panic("not a number")
}

test "an epoch that's a year old doesn't spoil the fit of a camera's sightings" with scenarios {
  start = """
    1 99001U 85999B   26001.50000000  .00000000  00000-0  10652-3 0  9990
    2 99001  50.1271 119.9645 0025680 152.8375 191.3199 13.58117492 12348
    """
  seen = """
    2027-01-03T14:34:20.000Z 185.1949 15.0280
    2027-01-03T14:39:00.000Z 132.5667 32.0979
    2027-01-03T14:43:40.000Z 78.3082 15.7496
    2027-01-04T13:33:00.000Z 143.7599 15.2807
    2027-01-04T13:34:50.000Z 125.2270 16.9828
    2027-01-04T13:36:40.000Z 106.6373 15.4376
    2027-01-05T14:15:40.000Z 195.4171 16.5575
    2027-01-05T14:20:40.000Z 132.4785 40.7374
    2027-01-05T14:25:40.000Z 72.0691 15.8487
    """
  with_tool(() => {
    write_file("start.tle", start)
    write_file("seen", seen)
    output =
      run_command("start.tle seen --latitude 41 --longitude -121 --accuracy 0.002 --days 0").stdout
    expect new_total(output) <= 16.11
    expect output.contains("\nTiming is good") and output.contains("\nOutliers: none\n")
    expect output.lines()[1] == start.lines()[0]
  })
}

test "a first pass that was timed late is left out" with scenarios {
  with_tool(() => {
    expect run_case("mistimed_pass", 0.015, "--from 2027-01-16T00:00:00Z")
      == CommandResult { stdout: case_file("mistimed_pass.report") }
  })
}

test "a last pass that was timed a minute late is left out, and warned of" with scenarios {
  start = """
    1 99001U 85999B   27001.50000000  .00000000  00000-0  34590-4 0  9999
    2 99001  63.0421 210.2718 0020983 278.9396 156.8375 14.44472381 12347
    """
  seen = """
    2027-01-04T10:15:01.257Z 334.200 22.447
    2027-01-04T10:18:46.257Z 175.852 75.891
    2027-01-04T10:22:31.257Z 157.978 16.086
    2027-01-04T20:57:21.257Z 169.640 15.741
    2027-01-04T20:58:06.257Z 162.515 19.911
    2027-01-04T20:58:51.257Z 153.091 24.202
    2027-01-08T19:40:01.257Z 154.968 15.117
    2027-01-08T19:42:41.257Z 116.274 22.220
    2027-01-08T19:45:21.257Z 77.194 15.424
    2027-01-09T20:37:11.257Z 220.867 15.784
    2027-01-09T20:41:11.257Z 293.453 51.762
    2027-01-09T20:45:11.257Z 5.399 15.548
    """
  with_tool(() => {
    write_file("start.tle", start)
    write_file("seen", seen)
    output = run_command("start.tle seen --latitude -7 --longitude 127 --days 0").stdout
    expect output.contains("\nOutliers, left out of the fit: lines 10, 11, 12\n")
    expect new_total(output) == 6.76
    expect output.contains("\nWarning: the latest sightings are outliers")
  })
}

test "a pass whose wrong date puts it in the time of another is left out" with scenarios {
  start = """
    1 28057U 03049A   06177.78615833  .00000060  00000-0  35940-4 0  1836
    2 28057  64.6282 185.3935 0732445 353.9901 122.0496 12.47422692140559
    """

  // The first three are two days late.
  seen = """
    2006-08-09T22:44:20.977Z 10.679 17.288
    2006-08-09T22:48:55.977Z 42.298 20.493
    2006-08-09T22:53:30.977Z 69.682 15.005
    2006-08-09T22:45:06.411Z 0.955 17.359
    2006-08-09T22:51:36.411Z 48.115 26.144
    2006-08-09T22:58:06.411Z 87.174 14.912
    2006-08-11T14:37:03.201Z 182.194 17.515
    2006-08-11T14:42:28.201Z 88.916 50.203
    2006-08-11T14:47:53.201Z 40.278 14.918
    2006-08-11T16:37:13.201Z 271.724 17.506
    2006-08-11T16:39:33.201Z 296.338 26.183
    2006-08-11T16:41:53.201Z 327.138 27.686
    2006-08-11T16:44:13.201Z 351.887 22.067
    2006-08-11T16:46:33.201Z 7.387 14.551
    """
  with_tool(() => {
    write_file("start.tle", start)
    write_file("seen", seen)
    expect run_command("start.tle seen {site} --days 0").stdout
      .contains("\nOutliers, left out of the fit: lines 1, 2, 3\n")
  })
}

test "a geostationary orbit keeps an inclination that's right" with scenarios {
  start = """
    1 99001U 85999B   27001.50000000  .00000000  00000-0  00000-0 0  9994
    2 99001   0.0039 251.8475 0003764  81.9371 223.5770  1.00262929 12341
    """
  seen = """
    2027-02-12T00:20:00.000Z 178.8033 75.9353
    2027-02-12T03:20:00.000Z 178.8948 75.8334
    2027-02-12T06:20:00.000Z 179.1159 75.7713
    2027-02-18T00:20:00.000Z 180.7954 75.9240
    2027-02-18T03:20:00.000Z 180.9104 75.8062
    2027-02-18T06:20:00.000Z 181.0727 75.7453
    2027-02-24T06:25:00.000Z 183.2848 75.7180
    2027-02-24T08:55:00.000Z 183.4506 75.7372
    2027-02-24T11:25:00.000Z 183.5573 75.8213
    """
  with_tool(() => {
    write_file("start.tle", start)
    write_file("seen", seen)
    output =
      run_command("start.tle seen --latitude 12 --longitude -85 --accuracy 0.002 --days 0").stdout
    expect new_total(output) < 19.4
    expect rows_of(output).any(row => row.starts_with("inclination (deg) 0.0039 0.00"))
    expect output.contains("\nOutliers: none\n") and not output.contains("Warning")
  })
}
