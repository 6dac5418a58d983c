// What --no-negative-drag changes, and what it leaves alone.
import math { tau }
import random
import server/scenarios { run_command, write_file }
import ./cases
import ./main { file_of, refusal, site, with_tool }
import ./refit { run }
import ./report
import ./samples
import ./tle
import ./watcher

test "--no-negative-drag is in the help, and takes no value" with scenarios {
  with_tool(() => {
    expect run_command("--help").stdout.contains("--no-negative-drag ")
  })

  case = cases.load("stopped_alone").without_option("--no-negative-drag")
  result = case.run("--no-negative-drag=yes")
  expect result.exit_code == 2 and result.stderr.contains("--no-negative-drag")
}

test "--no-negative-drag stops a negative drag term at zero, and leaves any other" with scenarios {
  (name, would_be_negative) = each(
    ("stopped_alone", true),
    ("stopped_with_blunder", true),
    ("stopped_with_elements", true),
    ("stopped_far_off", true),
    ("positive_drag", false),
    ("drag_held", false),
  )

  cases.expect_report(name)
  without = cases.load(name).without_option("--no-negative-drag").run()
  if would_be_negative {
    expect without.stdout.lines()[1][53] == '-'
  } else {
    expect without == cases.expected(name)
  }
}

test "whatever is chosen, the option leaves a held drag term negative, and stops a fitted one" {
  set_time_limit(120s)
  truth = watcher.with_drag(tle.parse(samples.delta_debris), -1e-6)
  fitted = watcher.choice_number(each(1..128))
  start = watcher.wrong_in(watcher.with_drag(truth, -1e-4), fitted)
  if not fitted.has(:drag) {
    sightings = watcher.exact_sightings(watcher.with_drag(truth, -1e-4), 6)
    refit = run(start, watcher.site, sightings, fitted, no_negative_drag: true)
    expect refit.refitted.lines() == watcher.with_drag(truth, -1e-4).lines()
    return
  }

  var sightings = watcher.exact_sightings(truth, 12)
  sightings[4].seen.elevation += 3.0
  refit = run(start, watcher.site, sightings, fitted, no_negative_drag: true)
  expect refit.refitted.written(:drag) == " 00000-0"
  expect refit.is_outlier == List.filled_by(12, index => index == 4)
  expect refit.kept.total(refit.refitted.elements)
    < refit.kept.total(truth.elements.with_drag(0.0)) + 0.01
}

test "stopping at zero changes only a negative term, and does as well as typing in a zero" {
  set_time_limit(120s)
  var rng = random.new(u64(each(0..24)))
  decay = [0.00001, -0.0001][rng.below(2)]
  truth = watcher.with_decay(watcher.draw_low_orbit(edit rng), decay, 5.0)
  days = List.filled_by(4, _ => 5.0 * rng.float()).sorted_by(day => day)
  sightings =
    watcher.with_noisy_angles(watcher.sightings_after(truth, days.map(day => (day, 3))), rng.next())
  burned = watcher.before_burn(truth, [0.001, 0.08][rng.below(2)], tau * rng.float())
  start = watcher.with_drag(burned, truth.elements.drag.abs())
  fitted = watcher.choose("elements,drag")

  free = run(start, watcher.site, sightings, fitted)
  found = run(start, watcher.site, sightings, fitted, no_negative_drag: true)
  if free.refitted.elements.drag >= 0.0 {
    expect report.of_refit(found) == report.of_refit(free)
    return
  }

  by_hand = run(watcher.with_drag(start, 0.0), watcher.site, sightings)
  expect found.refitted.written(:drag) == " 00000-0" and found.is_outlier == by_hand.is_outlier
  expect found.kept.total(found.refitted.elements)
    < by_hand.kept.total(by_hand.refitted.elements) + 0.1
}

test "a drag term that's too negative for its columns stops at zero too" with scenarios {
  truth = tle.parse(samples.geostationary)
  command = "high.tle seen {site} --days 0 --fit drag"
  with_tool(() => {
    write_file("seen", file_of(watcher.sightings_after(truth, [(0.005, 1)])))
    write_file("high.tle", watcher.before_burn(truth, 0.0, 0.001).lines().join("\n"))
    expect run_command(command).exit_code == 1
    expect run_command("{command} --no-negative-drag").exit_code == 0

    // One that's too positive is still refused.
    write_file("high.tle", watcher.before_burn(truth, 0.0, -0.001).lines().join("\n"))
    expect run_command("{command} --no-negative-drag")
      == refusal(1, "seen: the best fit is an orbit that a two-line element set can't hold")
  })
}

test "a drag term that would stop at zero counts toward the fewest sightings" with scenarios {
  expect cases.load("stopped_with_elements").with_only_lines([1, 10, 18]).run()
    == refusal(1, "seen: --fit elements,drag needs at least 4 sightings, but there are 3")
}

test "the outliers are those that zero misses, and the stopped term limits how many there are" {
  truth = watcher.with_drag(tle.parse(samples.delta_debris), -1e-5)
  start = watcher.with_drag(truth, 1e-4)

  // Only the last sighting is late enough for the drag to show. With three things fitted, it can be
  // left out of four sightings but not of three.
  (early, left_out) = each((3, 1), (2, 0))
  exact = watcher.sightings_after(truth, [(0.0, early), (20.0, 1)])
  sightings = watcher.with_stated_accuracy(exact, 0.01)
  fitted = watcher.choose("anomaly,node,drag")
  expect not run(start, watcher.site, sightings, fitted).is_outlier.has(true)

  refit = run(start, watcher.site, sightings, fitted, no_negative_drag: true)
  expect refit.refitted.written(:drag) == " 00000-0"
  expect refit.is_outlier.count(it => it) == left_out and not refit.is_outlier[..early].has(true)
}

test "a starting set that beats any with no drag is given back, with its own outliers" {
  truth = watcher.with_drag(tle.parse(samples.delta_debris), -1e-3)
  var sightings = watcher.sightings_after(truth, [(0.0, 3), (2.0, 3), (4.0, 3), (6.0, 3), (9.0, 3)])

  // With no drag, the others are so far off that this blunder doesn't stand out.
  sightings[4].seen.elevation += 0.5
  fitted = watcher.choose(each("drag", "anomaly,drag", "anomaly,motion,drag"))
  refit = run(truth, watcher.site, sightings, fitted, no_negative_drag: true)
  expect refit.refitted == truth and refit.excessive_miss() is none
  expect refit.is_outlier == List.filled_by(15, index => index == 4)
}

test "a negative drag term in the starting set gives way to zero if that fits better" {
  truth = watcher.with_drag(tle.parse(samples.delta_debris), -1e-6)
  start = watcher.with_drag(truth, -1e-4)
  sightings = watcher.exact_sightings(truth, 12)
  fitted = watcher.choose(each("drag", "elements,drag"))
  refit = run(start, watcher.site, sightings, fitted, no_negative_drag: true)
  expect refit.refitted.written(:drag) == " 00000-0"
}

test "when old elements come down too soon, it's the set with zero drag that has to be close" {
  (drag, is_close) = each((-1e-9, true), (-1e-7, false), (-1e-3, false))
  truth = watcher.with_drag(tle.parse(watcher.sinking), drag)
  start = watcher.with_drag(truth, 4e-3)
  sightings = watcher.sightings_after(truth, [(0.0, 3), (3.0, 3), (4.0, 3), (6.0, 3)])
  fitted = watcher.choose("drag")
  expect run(start, watcher.site, sightings, fitted).refitted == truth
  if is_close {
    expect run(start, watcher.site, sightings, fitted, true).refitted.written(:drag) == " 00000-0"
  } else {
    expect run(start, watcher.site, sightings, fitted, true) fails :no_position(4)
  }
}
