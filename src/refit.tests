import math { tau }
import random
import ./choice { Quantity }
import ./report
import ./samples
import ./sky { Direction }
import ./watcher

test "exact sightings give back the true set, digit for digit" {
  truth = tle.parse(each(samples.vanguard, samples.delta_debris, samples.low_perigee))
  start = each(truth, watcher.drifted(truth, 30.0))
  refit = run(start, watcher.site, watcher.exact_sightings(truth, 12))
  expect refit.refitted.lines() == truth.lines()
}

test "high orbits are recovered too" {
  truth = tle.parse(each(samples.flat_transfer, samples.molniya, samples.geostationary))
  refit = run(watcher.drifted(truth, 10.0), watcher.site, watcher.exact_sightings(truth, 12))
  expect watcher.worst_error_km(truth, refit.refitted.elements) < 0.1
}

test "two passes are enough, even two months after the epoch" {
  truth = tle.parse(samples.delta_debris)
  sightings = watcher.with_noisy_angles(watcher.daily_passes(truth, 60, 2), each(1, 2, 3))
  refit = run(watcher.drifted(truth, 10.0), watcher.site, sightings)
  expect refit.has_converged and not refit.is_outlier.has(true)
  expect refit.kept.total(refit.refitted.elements) <= refit.kept.total(truth.elements)
}

test "whatever is chosen, the true set comes back digit for digit, in spite of a blunder" {
  truth = tle.parse(samples.delta_debris)
  fitted = watcher.choice_number(each(1..128))
  var sightings = watcher.exact_sightings(truth, 12)
  sightings[4].seen.elevation += 3.0
  refit = run(watcher.wrong_in(truth, fitted), watcher.site, sightings, fitted)
  expect refit.refitted.lines() == truth.lines()
  expect refit.is_outlier == List.filled_by(12, index => index == 4)
}

test "the satellite may start anywhere along its orbit, if what's wrong is fitted" {
  truth = tle.parse(samples.delta_debris)
  sightings = watcher.sightings_after(truth, [(10.0, 4)])
  minutes = (sightings[2].moment - truth.epoch).float_seconds() / 60.0

  // Each of these amounts puts the satellite about a radian ahead.
  (quantity, amount, others) = each(
    (Quantity.anomaly, 1.0, ""),
    (Quantity.anomaly, 1.0, ",node"),
    (Quantity.node, 1.0, ""),
    (Quantity.perigee, 1.0, ",inclination"),
    (Quantity.motion, 1.0 / minutes, ",node"),
    (Quantity.drag, 2e-3, ""),
  )

  fitted = watcher.choose(quantity.name + others)
  wrong = truth.elements.plus(quantity, amount * each(-2.5, 1.0, 2.0)) else panic("not an ellipse")
  start = truth.with_elements(wrong, fitted) else panic("can't be written")
  expect run(start, watcher.site, sightings, fitted).refitted.lines() == truth.lines()
}

test "the elements make up for the digits that a heavy drag term loses" {
  truth = watcher.with_drag(tle.parse(samples.delta_debris), 1.2345e-3)
  exact = watcher.sightings_after(truth, [(40.0, 3), (42.0, 3), (45.0, 3), (49.0, 3)])
  sightings = watcher.with_noisy_angles(exact, each(1, 2, 3))
  model = watcher.model_for(truth, watcher.choose(each("elements,drag", "anomaly,motion,drag")))
  refit = run(truth, watcher.site, sightings, model.fitted)
  unrounded = orbit_search.run(model, truth.elements, sightings).fit

  // Rounding the drag term alone can cost over 100 here, and rounding the six elements 0.15.
  expect refit.kept.total(refit.refitted.elements) < unrounded.total + 0.2
}

data Nonsense { minute: i16, azimuth: u8, elevation: i8 }

fn Nonsense.sighting(self, epoch: Moment) -> Sighting {
  Sighting {
    line_number: 1,
    moment: epoch + 1m * Int(@minute),
    seen: Direction {
      azimuth: F64(@azimuth) * 360.0 / 255.0,
      elevation: F64(@elevation) * 90.0 / 128.0,
    },
    accuracy: 0.1,
  }
}

test "sightings that fit no orbit still give a valid set that's no worse" (
  nonsense: [Nonsense; 4],
) {
  set_time_limit(120s)
  start = tle.parse(samples.delta_debris)
  sightings = nonsense.map(it => it.sighting(start.epoch))
  refit = run(start, watcher.site, sightings)
  printed = tle.parse(refit.refitted.lines().join("\n"))
  expect refit.kept.total(printed.elements) <= refit.kept.total(start.elements)
}

test "whatever is chosen, sightings that fit no orbit give a set that's no worse, or are refused" {
  set_time_limit(120s)
  number = each(1..128)
  var rng = random.new(u64(number))
  start = tle.parse(samples.delta_debris)
  sightings = List.filled_by(
    4,
    _ => Nonsense {
      minute: i16(rng.between(-5000, 5000)),
      azimuth: u8(rng.below(256)),
      elevation: i8(rng.below(128)),
    }.sighting(start.epoch),
  )

  fitted = watcher.choice_number(number)
  no_negative_drag = fitted.has(:drag) and each(false, true)
  refit = run(start, watcher.site, sightings, fitted, no_negative_drag) catch :unwritable { return }
  if no_negative_drag { expect refit.refitted.elements.drag >= 0.0 }

  printed = tle.parse(refit.refitted.lines().join("\n"))
  expect refit.kept.total(printed.elements) <= refit.kept.total(start.elements)
  for quantity in Quantity.all {
    expect fitted.has(quantity) or printed.written(quantity) == start.written(quantity)
  }
}

// Expects the same outliers as from the true set, and a total that differs only by rounding.
pub fn expect_as_good_as_from_truth(
  truth: Tle,
  start: Tle,
  sightings: [Sighting],
  list: Str = "elements",
) {
  wanted = run(truth, watcher.site, sightings, watcher.choose(list))
  found = run(start, watcher.site, sightings, watcher.choose(list))
  expect found.is_outlier == wanted.is_outlier
  expect found.kept.total(found.refitted.elements)
    < wanted.kept.total(wanted.refitted.elements) + 0.1
}

test "six passes in two weeks are fitted as well from no drag, or twice the true one" {
  set_time_limit(120s)
  var rng = random.new(u64(each(0..30)))
  first_day = [0.0, 3.0, 40.0][rng.below(3)]
  decay = [0.002, 0.02, 0.1][rng.below(3)]
  truth = watcher.with_decay(watcher.draw_low_orbit(edit rng), decay, first_day + 14.0)
  days = List.filled_by(6, _ => first_day + 13.0 * rng.float()).sorted_by(day => day)
  exact = watcher.sightings_after(truth, days.map(day => (day, 3)))
  start = watcher.with_drag(truth, each(0.0, 2.0) * truth.elements.drag)
  expect_as_good_as_from_truth(
    truth,
    watcher.drifted(start, 360.0 * rng.float()),
    watcher.with_noisy_angles(exact, rng.next()),
    "elements,drag",
  )
}

test "the drag term is found though twice it would bring the satellite down before most passes" {
  truth = watcher.with_drag(tle.parse(samples.delta_debris), 0.02)
  days = [0.0, 3.0, 8.0, 9.0, 10.0, 11.0]
  sightings = watcher.sightings_after(truth, days.map(day => (day, 3)))
  start = watcher.with_drag(truth, 0.04)
  model = watcher.model_for(truth, watcher.choose(each("elements,drag", "drag")))
  expect model.residuals(start.elements, sightings).count(it => it is none) > 9
  expect run(start, watcher.site, sightings, model.fitted).refitted.lines() == truth.lines()
}

test "a mean motion or a drag term that's whole turns off is found with the rest held" {
  truth = watcher.with_drag(tle.parse(samples.delta_debris), 1e-3)
  sightings = watcher.sightings_after(truth, [(40.0, 3), (42.0, 3), (45.0, 3), (49.0, 3)])
  fitted = watcher.choose(each("motion", "drag", "anomaly,motion", "anomaly,drag", "motion,drag"))
  wrong = watcher.with_drag(watcher.before_burn(truth, -0.08, 2.0), 0.0)
  start = truth.with_elements(wrong.elements, fitted) else panic("can't be written")
  expect run(start, watcher.site, sightings, fitted).refitted.lines() == truth.lines()
}

test "a starting set that beats any with no drag is given back, with its own outliers" {
  truth = watcher.with_drag(tle.parse(samples.delta_debris), -1e-3)
  var sightings = watcher.sightings_after(truth, [(0.0, 3), (2.0, 3), (4.0, 3), (6.0, 3), (9.0, 3)])

  // With no drag, the others are so far off that this blunder doesn't stand out.
  sightings[4].seen.elevation += 0.5
  fitted = watcher.choose(each("drag", "anomaly,drag", "anomaly,motion,drag"))
  refit = run(truth, watcher.site, sightings, fitted, no_negative_drag: true)
  expect refit.refitted == truth and refit.excessive_miss() is none
  expect refit.is_outlier == List.filled_by(15, index => index == 4)
}

test "a negative drag term in the starting set gives way to zero if that fits better" {
  truth = watcher.with_drag(tle.parse(samples.delta_debris), -1e-6)
  start = watcher.with_drag(truth, -1e-4)
  sightings = watcher.exact_sightings(truth, 12)
  fitted = watcher.choose(each("drag", "elements,drag"))
  refit = run(start, watcher.site, sightings, fitted, no_negative_drag: true)
  expect refit.refitted.written(:drag) == " 00000-0"
}

test "stopping at zero changes only a negative term, and does as well as typing in a zero" {
  set_time_limit(120s)
  var rng = random.new(u64(each(0..24)))
  decay = [0.00001, -0.0001][rng.below(2)]
  truth = watcher.with_decay(watcher.draw_low_orbit(edit rng), decay, 5.0)
  days = List.filled_by(4, _ => 5.0 * rng.float()).sorted_by(day => day)
  sightings =
    watcher.with_noisy_angles(watcher.sightings_after(truth, days.map(day => (day, 3))), rng.next())
  burned = watcher.before_burn(truth, [0.001, 0.08][rng.below(2)], tau * rng.float())
  start = watcher.with_drag(burned, truth.elements.drag.abs())
  fitted = watcher.choose("elements,drag")

  free = run(start, watcher.site, sightings, fitted)
  found = run(start, watcher.site, sightings, fitted, no_negative_drag: true)
  if free.refitted.elements.drag >= 0.0 {
    expect report.of_refit(found) == report.of_refit(free)
    return
  }

  by_hand = run(watcher.with_drag(start, 0.0), watcher.site, sightings)
  expect found.refitted.written(:drag) == " 00000-0" and found.is_outlier == by_hand.is_outlier
  expect found.kept.total(found.refitted.elements)
    < by_hand.kept.total(by_hand.refitted.elements) + 0.1
}

test "whatever is chosen, the option leaves a held drag term negative, and stops a fitted one" {
  set_time_limit(120s)
  truth = watcher.with_drag(tle.parse(samples.delta_debris), -1e-6)
  fitted = watcher.choice_number(each(1..128))
  start = watcher.wrong_in(watcher.with_drag(truth, -1e-4), fitted)
  if not fitted.has(:drag) {
    sightings = watcher.exact_sightings(watcher.with_drag(truth, -1e-4), 6)
    refit = run(start, watcher.site, sightings, fitted, no_negative_drag: true)
    expect refit.refitted.lines() == watcher.with_drag(truth, -1e-4).lines()
    return
  }

  var sightings = watcher.exact_sightings(truth, 12)
  sightings[4].seen.elevation += 3.0
  refit = run(start, watcher.site, sightings, fitted, no_negative_drag: true)
  expect refit.refitted.written(:drag) == " 00000-0"
  expect refit.is_outlier == List.filled_by(12, index => index == 4)
  expect refit.kept.total(refit.refitted.elements)
    < refit.kept.total(truth.elements.with_drag(0.0)) + 0.01
}

test "the outliers are those that zero misses, and the stopped term limits how many there are" {
  truth = watcher.with_drag(tle.parse(samples.delta_debris), -1e-5)
  start = watcher.with_drag(truth, 1e-4)

  // Only the last sighting is late enough for the drag to show. With three things fitted, it can be
  // left out of four sightings but not of three.
  (early, left_out) = each((3, 1), (2, 0))
  exact = watcher.sightings_after(truth, [(0.0, early), (20.0, 1)])
  sightings = watcher.with_stated_accuracy(exact, 0.01)
  fitted = watcher.choose("anomaly,node,drag")
  expect not run(start, watcher.site, sightings, fitted).is_outlier.has(true)

  refit = run(start, watcher.site, sightings, fitted, no_negative_drag: true)
  expect refit.refitted.written(:drag) == " 00000-0"
  expect refit.is_outlier.count(it => it) == left_out and not refit.is_outlier[..early].has(true)
}

test "when old elements come down too soon, it's the set with zero drag that has to be close" {
  (drag, is_close) = each((-1e-9, true), (-1e-7, false), (-1e-3, false))
  truth = watcher.with_drag(tle.parse(watcher.sinking), drag)
  start = watcher.with_drag(truth, 4e-3)
  sightings = watcher.sightings_after(truth, [(0.0, 3), (3.0, 3), (4.0, 3), (6.0, 3)])
  fitted = watcher.choose("drag")
  expect run(start, watcher.site, sightings, fitted).refitted == truth
  if is_close {
    expect run(start, watcher.site, sightings, fitted, true).refitted.written(:drag) == " 00000-0"
  } else {
    expect run(start, watcher.site, sightings, fitted, true) fails :no_position(4)
  }
}

test "however old the epoch, the printed total is within 1 of the best unrounded fit's" {
  set_time_limit(120s)
  var rng = random.new(u64(each(0..20)))
  age = each(1.0, 100.0, 365.0, 994.0)
  truth = watcher.with_drag(watcher.draw_low_orbit(edit rng), [0.0, 1e-5, 1e-4][rng.below(3)])
  days = List.filled_by(3, _ => age + 5.0 * rng.float()).sorted_by(day => day)
  exact = watcher.sightings_after(truth, days.map(day => (day, 3)))
  sightings = watcher.with_noise_as_stated(exact, 0.002, rng.next())
  fitted = watcher.choose(["elements", "elements", "anomaly,node,motion"][rng.below(3)])
  start = watcher.before_burn(truth, 0.001, rng.float())
  refit = run(start, watcher.site, sightings, fitted)

  var best = Fit(refit.kept, truth.elements)
  expect best.refine() and refit.is_outlier.count(it => it) == 0
  expect refit.kept.total(refit.refitted.elements) < best.total + 1.0
}

// Returns the set with a plane that's drawn within this many degrees of the equator, and with the
// satellite left in its place.
fn with_flat_plane(set: Tle, degrees: F64, edit rng: random.Rng) -> Tle {
  var values = set.elements.values
  turn = tau * rng.float()
  values.inclination = (degrees * rng.float()).to_radians()
  values.node += turn
  values.perigee -= turn
  watcher.with_values(set, values)
}

test "from any flat plane, a geostationary orbit is fitted as well as by the true set" {
  set_time_limit(120s)
  var rng = random.new(u64(each(0..30)))
  degrees = [0.01, 0.03, 0.3][rng.below(3)]
  truth = with_flat_plane(tle.parse(samples.geostationary), degrees, edit rng)
  start = if rng.chance(0.3) { truth } else { with_flat_plane(truth, degrees, edit rng) }

  // There are three nights, with three sightings over six hours of each.
  var day = [0.0, 10.0, 40.0, 100.0][rng.below(4)], plan = List<(F64, Int)>()
  for _ in 0..3 {
    day += 0.5 + 6.0 * rng.float()
    plan.extend([(day, 1), (day + 0.125, 1), (day + 0.25, 1)])
  }

  sightings = watcher.with_noise_as_stated(watcher.sightings_after(truth, plan), 0.002, rng.next())
  refit = run(start, watcher.site, sightings)
  expect not refit.is_outlier.has(true)
  expect refit.kept.total(refit.refitted.elements) < refit.kept.total(truth.elements) + 0.5
}
