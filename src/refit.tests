import math { tau }
import random
import ./choice { Quantity }
import ./samples
import ./sky { Direction }
import ./watcher

test "exact sightings give back the true set, digit for digit" {
  truth = tle.parse(each(samples.vanguard, samples.delta_debris, samples.low_perigee))
  start = each(truth, watcher.drifted(truth, 30.0))
  refit = run(start, watcher.site, watcher.exact_sightings(truth, 12))
  expect refit.refitted.lines() == truth.lines()
}

test "high orbits are recovered too" {
  truth = tle.parse(each(samples.flat_transfer, samples.molniya, samples.geostationary))
  refit = run(watcher.drifted(truth, 10.0), watcher.site, watcher.exact_sightings(truth, 12))
  expect watcher.worst_error_km(truth, refit.refitted.elements) < 0.1
}

test "two passes are enough, even two months after the epoch" {
  truth = tle.parse(samples.delta_debris)
  sightings = watcher.with_noisy_angles(watcher.daily_passes(truth, 60, 2), each(1, 2, 3))
  refit = run(watcher.drifted(truth, 10.0), watcher.site, sightings)
  expect refit.has_converged and not refit.is_outlier.has(true)
  expect refit.kept.total(refit.refitted.elements) <= refit.kept.total(truth.elements)
}

test "whatever is chosen, the true set comes back digit for digit, in spite of a blunder" {
  truth = tle.parse(samples.delta_debris)
  fitted = watcher.choice_number(each(1..128))
  var sightings = watcher.exact_sightings(truth, 12)
  sightings[4].seen.elevation += 3.0
  refit = run(watcher.wrong_in(truth, fitted), watcher.site, sightings, fitted)
  expect refit.refitted.lines() == truth.lines()
  expect refit.is_outlier == List.filled_by(12, index => index == 4)
}

test "the satellite may start anywhere along its orbit, if what's wrong is fitted" {
  truth = tle.parse(samples.delta_debris)
  sightings = watcher.sightings_after(truth, [(10.0, 4)])
  minutes = (sightings[2].moment - truth.epoch).float_seconds() / 60.0

  // Each of these amounts puts the satellite about a radian ahead.
  (quantity, amount, others) = each(
    (Quantity.anomaly, 1.0, ""),
    (Quantity.anomaly, 1.0, ",node"),
    (Quantity.node, 1.0, ""),
    (Quantity.perigee, 1.0, ",inclination"),
    (Quantity.motion, 1.0 / minutes, ",node"),
    (Quantity.drag, 2e-3, ""),
  )

  fitted = watcher.choose(quantity.name + others)
  wrong = truth.elements.plus(quantity, amount * each(-2.5, 1.0, 2.0)) else panic("not an ellipse")
  start = truth.with_elements(wrong, fitted) else panic("can't be written")
  expect run(start, watcher.site, sightings, fitted).refitted.lines() == truth.lines()
}

test "the elements make up for the digits that a heavy drag term loses" {
  truth = watcher.with_drag(tle.parse(samples.delta_debris), 1.2345e-3)
  exact = watcher.sightings_after(truth, [(40.0, 3), (42.0, 3), (45.0, 3), (49.0, 3)])
  sightings = watcher.with_noisy_angles(exact, each(1, 2, 3))
  model = watcher.model_for(truth, watcher.choose(each("elements,drag", "anomaly,motion,drag")))
  refit = run(truth, watcher.site, sightings, model.fitted)
  unrounded = orbit_search.run(model, truth.elements, sightings).fit

  // Rounding the drag term alone can cost over 100 here, and rounding the six elements 0.15.
  expect refit.kept.total(refit.refitted.elements) < unrounded.total + 0.2
}

data Nonsense { minute: i16, azimuth: u8, elevation: i8 }

fn Nonsense.sighting(self, epoch: Moment) -> Sighting {
  Sighting {
    line_number: 1,
    moment: epoch + 1m * Int(@minute),
    seen: Direction {
      azimuth: F64(@azimuth) * 360.0 / 255.0,
      elevation: F64(@elevation) * 90.0 / 128.0,
    },
    accuracy: 0.1,
  }
}

test "sightings that fit no orbit still give a valid set that's no worse" (
  nonsense: [Nonsense; 4],
) {
  set_time_limit(120s)
  start = tle.parse(samples.delta_debris)
  sightings = nonsense.map(it => it.sighting(start.epoch))
  refit = run(start, watcher.site, sightings)
  printed = tle.parse(refit.refitted.lines().join("\n"))
  expect refit.kept.total(printed.elements) <= refit.kept.total(start.elements)
}

test "whatever is chosen, sightings that fit no orbit give a set that's no worse, or are refused" {
  set_time_limit(120s)
  number = each(1..128)
  var rng = random.new(u64(number))
  start = tle.parse(samples.delta_debris)
  sightings = List.filled_by(
    4,
    _ => Nonsense {
      minute: i16(rng.between(-5000, 5000)),
      azimuth: u8(rng.below(256)),
      elevation: i8(rng.below(128)),
    }.sighting(start.epoch),
  )

  fitted = watcher.choice_number(number)
  no_negative_drag = fitted.has(:drag) and each(false, true)
  refit = run(start, watcher.site, sightings, fitted, no_negative_drag) catch :unwritable { return }
  if no_negative_drag { expect refit.refitted.elements.drag >= 0.0 }

  printed = tle.parse(refit.refitted.lines().join("\n"))
  expect refit.kept.total(printed.elements) <= refit.kept.total(start.elements)
  for quantity in Quantity.all {
    expect fitted.has(quantity) or printed.written(quantity) == start.written(quantity)
  }
}

// Expects the same outliers as from the true set, and a total that differs only by rounding.
pub fn expect_as_good_as_from_truth(
  truth: Tle,
  start: Tle,
  sightings: [Sighting],
  list: Str = "elements",
) {
  wanted = run(truth, watcher.site, sightings, watcher.choose(list))
  found = run(start, watcher.site, sightings, watcher.choose(list))
  expect found.is_outlier == wanted.is_outlier
  expect found.kept.total(found.refitted.elements)
    < wanted.kept.total(wanted.refitted.elements) + 0.1
}

test "however old the epoch, the printed total is within 1 of the best unrounded fit's" {
  set_time_limit(120s)
  var rng = random.new(u64(each(0..20)))
  age = each(1.0, 100.0, 365.0, 994.0)
  truth = watcher.with_drag(watcher.draw_low_orbit(edit rng), [0.0, 1e-5, 1e-4][rng.below(3)])
  days = List.filled_by(3, _ => age + 5.0 * rng.float()).sorted_by(day => day)
  exact = watcher.sightings_after(truth, days.map(day => (day, 3)))
  sightings = watcher.with_noise_as_stated(exact, 0.002, rng.next())
  fitted = watcher.choose(["elements", "elements", "anomaly,node,motion"][rng.below(3)])
  start = watcher.before_burn(truth, 0.001, rng.float())
  refit = run(start, watcher.site, sightings, fitted)

  var best = Fit(refit.kept, truth.elements)
  expect best.refine() and refit.is_outlier.count(it => it) == 0
  expect refit.kept.total(refit.refitted.elements) < best.total + 1.0
}

// Returns the set with a plane that's drawn within this many degrees of the equator, and with the
// satellite left in its place.
fn with_flat_plane(set: Tle, degrees: F64, edit rng: random.Rng) -> Tle {
  var values = set.elements.values
  turn = tau * rng.float()
  values.inclination = (degrees * rng.float()).to_radians()
  values.node += turn
  values.perigee -= turn
  watcher.with_values(set, values)
}

test "from any flat plane, a geostationary orbit is fitted as well as by the true set" {
  set_time_limit(120s)
  var rng = random.new(u64(each(0..30)))
  degrees = [0.01, 0.03, 0.3][rng.below(3)]
  truth = with_flat_plane(tle.parse(samples.geostationary), degrees, edit rng)
  start = if rng.chance(0.3) { truth } else { with_flat_plane(truth, degrees, edit rng) }

  // There are three nights, with three sightings over six hours of each.
  var day = [0.0, 10.0, 40.0, 100.0][rng.below(4)], plan = List<(F64, Int)>()
  for _ in 0..3 {
    day += 0.5 + 6.0 * rng.float()
    plan.extend([(day, 1), (day + 0.125, 1), (day + 0.25, 1)])
  }

  sightings = watcher.with_noise_as_stated(watcher.sightings_after(truth, plan), 0.002, rng.next())
  refit = run(start, watcher.site, sightings)
  expect not refit.is_outlier.has(true)
  expect refit.kept.total(refit.refitted.elements) < refit.kept.total(truth.elements) + 0.5
}
