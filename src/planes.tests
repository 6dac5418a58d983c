import math { tau }
import random
import server/scenarios
import ./cases
import ./main { new_total, rows_of }
import ./refit { run }
import ./samples
import ./tle { Tle }
import ./watcher

test "a geostationary orbit keeps an inclination that's right" with scenarios {
  output = cases.load("geostationary").run().stdout
  expect new_total(output) < 19.4
  expect rows_of(output).any(row => row.starts_with("inclination (deg) 0.0039 0.00"))
  expect output.contains("\nOutliers: none\n") and not output.contains("Warning")
}

test "among planes, a wide scatter doesn't make an outlier cost more" with scenarios {
  // If it did, line 12 would be kept, by a plane whose node is 100 degrees from the starting one.
  cases.expect_report("geostationary_outlier")
}

// Returns the set with a plane that's drawn within this many degrees of the equator, and with the
// satellite left in its place.
fn with_flat_plane(set: Tle, degrees: F64, edit rng: random.Rng) -> Tle {
  var values = set.elements.values
  turn = tau * rng.float()
  values.inclination = (degrees * rng.float()).to_radians()
  values.node += turn
  values.perigee -= turn
  watcher.with_values(set, values)
}

test "from any flat plane, a geostationary orbit is fitted as well as by the true set" {
  set_time_limit(120s)
  var rng = random.new(u64(each(0..30)))
  degrees = [0.01, 0.03, 0.3][rng.below(3)]
  truth = with_flat_plane(tle.parse(samples.geostationary), degrees, edit rng)
  start = if rng.chance(0.3) { truth } else { with_flat_plane(truth, degrees, edit rng) }

  // There are three nights, with three sightings over six hours of each.
  var day = [0.0, 10.0, 40.0, 100.0][rng.below(4)], plan = List<(F64, Int)>()
  for _ in 0..3 {
    day += 0.5 + 6.0 * rng.float()
    plan.extend([(day, 1), (day + 0.125, 1), (day + 0.25, 1)])
  }

  sightings = watcher.with_noise_as_stated(watcher.sightings_after(truth, plan), 0.002, rng.next())
  refit = run(start, watcher.site, sightings)
  expect not refit.is_outlier.has(true)
  expect refit.kept.total(refit.refitted.elements) < refit.kept.total(truth.elements) + 0.5
}
