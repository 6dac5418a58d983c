import math { pi }
import vectors { vec2 }
import ./choice
import ./elements { Classical }
import ./samples
import ./tle { Tle }
import ./watcher

pub fn problem_for(
  truth: Tle,
  take sightings: List<Sighting>,
  fitted: Choice = choice.six_elements,
) -> Problem {
  weights = sightings.map(sighting => sighting.accuracy.powi(-2))
  Problem { model: watcher.model_for(truth, fitted), sightings, weights }
}

pub fn exact_problem(truth: Tle, fitted: Choice = choice.six_elements) -> Problem {
  problem_for(truth, watcher.exact_sightings(truth, 20), fitted)
}

test "the total is the weighted sum of the squared angles on the sky" {
  truth = tle.parse(samples.vanguard)
  var sightings = watcher.exact_sightings(truth, 2)
  sightings[0].seen.elevation += 0.3
  sightings[1].seen.azimuth -= 0.2 / sightings[1].seen.elevation.to_radians().cos()
  problem = Problem { model: watcher.model_for(truth), sightings, weights: [100.0, 25.0] }
  expect problem.total(truth.elements).is_near(9.0 + 1.0, 1e-6)
}

test "exact sightings lead back to the true orbit" {
  truth = tle.parse(each(samples.vanguard, samples.delta_debris, samples.low_perigee))
  var fit = Fit(exact_problem(truth), watcher.drifted(truth, each(-3.0, 0.0, 3.0)).elements)
  expect watcher.worst_error_km(truth, fit.elements) > 50.0
  expect fit.refine()
  expect watcher.worst_error_km(truth, fit.elements) < 0.001
}

test "whatever is chosen is led back to the truth, and the rest is untouched" {
  truth = tle.parse(samples.delta_debris)
  fitted = watcher.choice_number(each(1..128))
  start = watcher.wrong_in(truth, fitted).elements
  var fit = Fit(exact_problem(truth, fitted), start)
  expect fit.refine() and fit.total < 1e-6

  (was, now) = (start.values, fit.elements.values)
  expect (now.inclination == was.inclination) != fitted.has(:inclination)
  expect (now.node == was.node) != fitted.has(:node)
  expect (now.eccentricity == was.eccentricity) != fitted.has(:eccentricity)
  expect (now.perigee == was.perigee) != fitted.has(:perigee)
  expect (now.mean_anomaly == was.mean_anomaly) != fitted.has(:anomaly)
  expect (now.mean_motion == was.mean_motion) != fitted.has(:motion)
  expect (fit.elements.drag == start.drag) != fitted.has(:drag)
}

test "noisy sightings are fitted at least as well as the truth fits them" {
  truth = tle.parse(samples.delta_debris)
  problem =
    problem_for(truth, watcher.with_noisy_angles(watcher.exact_sightings(truth, 20), each(1, 2, 3)))
  var fit = Fit(problem, watcher.drifted(truth, 1.0).elements)
  expect fit.refine()
  expect fit.total <= problem.total(truth.elements)
  expect watcher.worst_error_km(truth, fit.elements) < 3.0
}

test "the fit can start or end on a perfect circle" {
  oval = tle.parse(samples.delta_debris)
  circle = watcher.with_values(oval, Classical { ..oval.elements.values, eccentricity: 0.0 })
  (start, truth) = each((circle, oval), (oval, circle))
  var fit = Fit(exact_problem(truth), start.elements)
  expect fit.refine()
  expect watcher.worst_error_km(truth, fit.elements) < 0.05
}

// Expects a fit of the length, the anomaly and the motion to end as well as one of just the last
// two, from a start where the length is zero.
fn expect_stop_at_zero(truth: Tle, length: Str, start: Classical<F64>, zero: Classical<F64>) {
  all_three = exact_problem(truth, watcher.choose("{length},anomaly,motion"))
  last_two = exact_problem(truth, watcher.choose("anomaly,motion"))
  var fit = Fit(all_three, watcher.with_values(truth, start).elements.advanced(0.01))
  var at_zero = Fit(last_two, watcher.with_values(truth, zero).elements)
  expect fit.refine() and at_zero.refine()
  expect fit.elements.values.inclination == at_zero.elements.values.inclination
  expect fit.elements.values.eccentricity == at_zero.elements.values.eccentricity
  expect fit.total < at_zero.total + 0.01
}

test "if the held perigee is half a turn off, the best orbit is round, and the rest is fitted" {
  truth = tle.parse(samples.delta_debris)
  values = truth.elements.values
  start = Classical {
    ..values,
    perigee: values.perigee + pi,
    mean_anomaly: values.mean_anomaly + pi,
  }

  expect_stop_at_zero(truth, "eccentricity", start, Classical { ..start, eccentricity: 0.0 })
}

test "if the held node is half a turn off, the best orbit is flat, and the rest is fitted" {
  low = tle.parse(samples.round_orbit)
  values = Classical { ..low.elements.values, inclination: 0.01, mean_motion: 0.03 }
  start = Classical { ..values, node: values.node + pi, perigee: values.perigee + pi }
  truth = watcher.with_values(low, values)
  expect_stop_at_zero(truth, "inclination", start, Classical { ..start, inclination: 0.0 })
}

test "a perigee or node that means almost nothing doesn't stall the rest" {
  low = tle.parse(samples.round_orbit)
  values = Classical {
    ..low.elements.values,
    inclination: 0.002,
    eccentricity: 0.001,
    mean_motion: 0.03,
  }

  truth = watcher.with_values(low, values)
  length = each(0.0, 2e-6, 1e-5)
  (angle, shortened, turned) = each(
    ("perigee", Classical { ..values, eccentricity: length }, (1.0, 0.0)),
    ("node", Classical { ..values, inclination: length }, (0.0, 1.0)),
  )

  start = Classical {
    ..shortened,
    perigee: values.perigee + turned.0,
    node: values.node + turned.1,
  }

  var fit = Fit(
    exact_problem(truth, watcher.choose("{angle},anomaly,motion")),
    watcher.with_values(truth, start).elements.advanced(-0.98),
  )
  var from_true_angle = Fit(
    exact_problem(truth, watcher.choose("anomaly,motion")),
    watcher.with_values(truth, shortened).elements,
  )
  expect fit.refine()
  expect from_true_angle.refine() and fit.total < from_true_angle.total + 0.01
}

test "the fit leaves a perfect circle, though drag keeps a nearly perfect one round" {
  was = watcher.with_drag(tle.parse(samples.delta_debris), each(-2e-3, 2e-3))
  truth = watcher.with_values(was, Classical { ..was.elements.values, eccentricity: 4e-4 })
  circle = watcher.with_values(was, Classical { ..was.elements.values, eccentricity: 0.0 })
  fitted = watcher.choose(each("eccentricity", "eccentricity,perigee", "elements", "elements,drag"))
  sightings = watcher.sightings_after(truth, [(4.0, 3), (5.5, 3), (7.0, 3), (9.0, 3)])
  var fit = Fit(problem_for(truth, sightings, fitted), circle.elements)
  expect fit.refine() and fit.total < 1e-6
}

test "a worse step, an equal one and one to nowhere are rejected" {
  truth = tle.parse(samples.delta_debris)
  start = watcher.drifted(truth, 1.0).elements
  underground = Elements.of(Classical { ..start.values, eccentricity: 0.9 }, start.drag)
  var fit = Fit(exact_problem(truth), start)
  expect not fit.consider(
    each(some(watcher.drifted(truth, 2.0).elements), some(start), underground, none)
  )
  expect fit.elements.values == start.values and fit.damping > first_damping
  expect fit.consider(truth.elements) and fit.total < 1e-12
}

test "the derivatives match finite differences" {
  truth = tle.parse(each(samples.vanguard, samples.delta_debris, samples.flat_transfer))
  fitted = watcher.choose(
    each("elements", "elements,drag", "inclination,eccentricity,motion,drag", "node,perigee")
  )
  problem = exact_problem(truth, fitted)
  anchor = problem.anchor(truth.elements)
  around = anchor.equinoctial(watcher.drifted(truth, 0.1).elements)
  with_slopes =
    problem.model.residuals_from(problem.orbit(anchor, variables(around)), problem.sightings)

  for element in 0..7 {
    var parts = [0.0; 7]
    parts[element] = if element == 0 { 1e-10 } else { 1e-7 }
    nudge = Equinoctial.from_array(parts)
    above = problem.model.residuals_from(problem.orbit(anchor, around + nudge), problem.sightings)
    below = problem.model.residuals_from(problem.orbit(anchor, around - nudge), problem.sightings)
    for index, residual in with_slopes {
      (some(found), some(high), some(low)) =
        (residual, above[index], below[index]) else panic("it fell")
      slope = (high.offset - low.offset) / (2.0 * parts[element])
      exact = vec2(found.offset.x.d[element], found.offset.y.d[element])
      expect (slope - exact).length() < 1e-4 * (1.0 + exact.length())
    }
  }
}

test "a drag term that has stopped stays, and the rest is fitted as if it were held" {
  truth = watcher.with_drag(tle.parse(samples.delta_debris), -1e-5)
  fitted = watcher.choice_number(each(64..128))  // every choice that has the drag term
  start = watcher.wrong_in(truth, fitted).elements.with_drag(0.0)
  var problem = exact_problem(truth, fitted)
  problem.model.is_drag_stopped = true
  var fit = Fit(problem, start)
  expect fit.refine() and fit.elements.drag == 0.0

  rest = fitted.without(:drag) else {
    expect fit.elements == start
    return
  }

  var held = Fit(exact_problem(truth, rest), start)
  expect held.refine() and fit.total.is_near(held.total, 1e-4)
}
