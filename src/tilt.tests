// The tilt, and the report's warning of it.
import math { tau }
import random
import server/scenarios
import ./cases
import ./elements { Classical }
import ./refit { run }
import ./report { of_refit }
import ./samples
import ./sgp4
import ./watcher

fn with_plane(set: Tle, inclination: F64, node: F64) -> Tle {
  watcher.with_values(set, Classical {
    ..set.elements.values,
    inclination: inclination.to_radians(),
    node: node.to_radians(),
  })
}

// Returns the angle between the poles of the two orbits, in degrees.
fn tilt_by_hand(one: Tle, other: Tle) -> F64 {
  poles = [one, other].map(set => {
    Classical { node, inclination, .. } = set.elements.values
    sgp4.direction(0.0, node, inclination).cross(sgp4.direction(tau / 4.0, node, inclination))
  })

  poles[0].cross(poles[1]).length().atan2(poles[0].dot(poles[1])).to_degrees()
}

fn wording(degrees: F64) -> Text {
  "Warning: the new orbit is tilted {degrees.to_fixed(1)} degrees from the starting one.\n"
    + "Check that the times are UTC, and check the date and the longitude.\n"
}

test "whatever else is said, the tilt is warned of last, and exactly when it's over five degrees" {
  var rng = random.new(u64(each(0..60)))
  truth = watcher.draw_low_orbit(edit rng)
  Classical { inclination, node, .. } = truth.elements.values
  start = with_plane(
    truth,
    inclination.to_degrees() + 10.0 * (rng.float() - 0.5),
    node.to_degrees() + [12.0, 12.0, 360.0][rng.below(3)] * (rng.float() - 0.5),
  )

  // These draws lead to each of the other warnings too.
  plan = List.filled_by([1, 4][rng.below(2)], day => (F64(day), 4))
  var seen = watcher.sightings_after(truth, plan)
  if rng.chance(0.3) {
    for edit sighting in seen[seen.size - 2..] { sighting.seen.elevation += 3.0 }
  }

  fitted = watcher.choose(["elements", "inclination,node", "node"][rng.below(3)])
  outcome = run(start, watcher.site, seen, fitted)
  tilt = tilt_by_hand(start, outcome.refitted)
  expect of_refit(outcome).contains("tilted") == (tilt > 5.0)
  expect of_refit(outcome).contains("\n{wording(tilt)}\nResiduals") == (tilt > 5.0)
}

test "a tilt of just five degrees gets no warning, and one more in the last digit does" {
  inclination = 45.0 + 1.7003 * F64(each(0..20))
  (gap, is_warned) = each((5.0, false), (-5.0, false), (5.0001, true), (-5.0001, true))
  truth = with_plane(tle.parse(samples.round_orbit), inclination, 100.0)
  outcome = run(
    with_plane(truth, inclination + gap, 100.0),
    watcher.site,
    watcher.sightings_after(truth, [(0.0, 3)]),
    watcher.choose("inclination"),
  )
  expect outcome.refitted == truth
  expect of_refit(outcome).contains(wording(5.0)) == is_warned
}

test "the tilt is exact at five degrees, whichever way the planes differ" {
  set = tle.parse(samples.round_orbit)
  node = 0.0001 + 17.7003 * F64(each(0..21))

  // Each has an inclination, and then another with how far its node is ahead. The last two numbers
  // take that one digit further away.
  (first, second, ahead, steeper, further) = each(
    (51.6, 56.6, 0.0, 0.0, 0.0001),
    (0.0001, 5.0001, 0.0, 0.0, 0.0001),
    (0.0, 5.0, 77.7, 0.0001, 0.0),
    (180.0, 175.0, 77.7, -0.0001, 0.0),
    (1.2345, 3.7655, 180.0, 0.0001, 0.0),
    (178.1, 176.9, 180.0, -0.0001, 0.0),
    (90.0, 90.0, 5.0, 0.0, 0.0001),
    (90.0, 90.0, -5.0, 0.0, -0.0001),
  )

  start = with_plane(set, first, node)
  expect if_excessive(start, with_plane(set, second, node + ahead)) is none
  over = if_excessive(start, with_plane(set, second + steeper, node + ahead + further))
  expect over is some(degrees) and degrees.is_near(5.0, 1e-3)
}

test "an orbit that goes the other way around the same plane is tilted by half a turn" {
  set = tle.parse(samples.round_orbit)
  inclination = 7.5 * F64(each(0..=24))
  backward = with_plane(set, 180.0 - inclination, 190.0)
  expect if_excessive(with_plane(set, inclination, 10.0), backward) is some(degrees)
    and degrees.is_near(180.0, 1e-4)
}

test "an orbit that goes the other way around gets the warning of a tilt" with scenarios {
  cases.expect_report("reversed_orbit")
}

test "a new orbit that's tilted by over five degrees gets a warning" with scenarios {
  cases.expect_report(each("wrong_hour", "tilt_just_under", "tilt_just_over"))
}
