// A pass that was mistimed as a whole doesn't bend the orbit.
import math { tau }
import random
import server/scenarios
import ./cases
import ./elements { Elements }
import ./main { new_total }
import ./refit { run }
import ./residuals { Model }
import ./sightings { Sighting }
import ./tle { Tle }
import ./watcher

test "a first pass that was timed late is left out" with scenarios {
  cases.expect_report("mistimed_pass")
}

test "a last pass that was timed a minute late is left out, and warned of" with scenarios {
  output = cases.load("mistimed_last_pass").run().stdout
  expect output.contains("\nOutliers, left out of the fit: lines 10, 11, 12\n")
  expect new_total(output) == 6.76
  expect output.contains("\nWarning: the latest sightings are outliers")
}

test "a pass whose wrong date puts it in the time of another is left out" with scenarios {
  // The first three sightings are two days late.
  output = cases.load("overlapping_passes").run().stdout
  expect output.contains("\nOutliers, left out of the fit: lines 1, 2, 3\n")
}

// Says whether the first elements are clearly worse than the second, by NOTES.md's rule for
// comparing fits of the six elements, and without the search's own code.
fn is_clearly_worse(model: Model, one: Elements, other: Elements, sightings: [Sighting]) -> Bool {
  both = [one, other].map(elements => {
    residuals = model.residuals(elements, sightings)
    List
      .filled_by(
        sightings.size,
        index => (residuals[index]?.offset.length() else F64.infinity())
          / sightings[index].accuracy,
      )
      .sorted_by(miss => miss)
  })

  middle = sightings.size / 2 + 1
  scatter = max(min(both[0][middle], both[1][middle]) / 1.1774, 1.0)
  totals = both.map(misses => misses.sum(miss => min(miss, 4.0 * scatter).powi(2)))
  totals[0] > totals[1] + 9.0 * scatter * scatter and totals[0] > F64(sightings.size)
}

// Moves the times of these sightings, and expects as good an answer as from the others alone.
fn expect_no_worse_than_without(
  start: Tle,
  take sightings: List<Sighting>,
  from: Int,
  to: Int,
  late: Duration,
) {
  model = watcher.model_for(start)
  without = run(start, watcher.site, sightings[..from] + sightings[to..]).refitted
  for edit sighting in sightings[from..to] { sighting.moment += late }
  found = run(start, watcher.site, sightings).refitted
  expect not is_clearly_worse(model, found.elements, without.elements, sightings)
}

test "with a pass mistimed as a whole, the answer is never clearly worse than the fit without it" {
  set_time_limit(120s)
  var rng = random.new(u64(each(0..50)))
  truth = watcher.draw_low_orbit(edit rng)
  days = List.filled_by([4, 4, 4, 5, 8][rng.below(5)], _ => 6.0 * rng.float()).sorted_by(day => day)
  plan = days.map(day => (day, [3, 3, 3, 4, 5, 40][rng.below(6)]))
  accuracy = [0.002, 0.015, 0.1][rng.below(3)]
  sightings =
    watcher.with_noise_as_stated(watcher.sightings_after(truth, plan), accuracy, rng.next())
  start = watcher.before_burn(truth, [0.001, 0.1, -0.06][rng.below(3)], tau * rng.float())

  pass = rng.below(plan.size)
  from = plan[..pass].sum(it => it.1)
  late = [2s, 10s, 1m, 1m, 10m, 1h, 24h][rng.below(7)] * [1, -1][rng.below(2)]
  expect_no_worse_than_without(start, sightings, from, from + plan[pass].1, late)
}

test "a mistimed pass is left out even if each was seen in two bursts" {
  set_time_limit(120s)
  var rng = random.new(u64(each(0..8)))
  truth = watcher.draw_low_orbit(edit rng)
  filmed = watcher.sightings_after(truth, [0.0, 0.4, 4.0, 5.0].map(day => (day, 60)))
  exact = filmed.filter(it => (it.line_number + 2) % 60 < 6)
  sightings = watcher.with_noise_as_stated(exact, 0.015, rng.next())
  from = 6 * rng.below(4)
  expect_no_worse_than_without(watcher.drifted(truth, 1.0), sightings, from, from + 6, 10s)
}
