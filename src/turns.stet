// Finds drag terms, with mean motions to suit, that take the satellite from one pass to another.
//
// A sighting says where along its orbit the satellite was, but not how many times it had gone
// around. Each count of turns between two passes gives a drag term. Between three, it gives a mean
// motion too.
import math { pi, tau }
import extra/dual { Dual, Elementary }
import ./elements { Classical, Elements, constant, radians_per_minute }
import ./leads { lead }
import ./normal_equations { NormalEquations }
import ./residuals { Model }
import ./sampling
import ./sgp4
import ./sightings { Sighting }

// A burn gives up to 0.1 revolutions a day, and a low satellite has come down before drag gives it
// one more.
const max_change = radians_per_minute(revolutions_per_day: 1.1)

// With this many passes to choose from, any two may be blunders.
const marked_passes = 5

const max_newton_steps = 15

// A sighting's time in minutes after the epoch, and how many radians along its orbit it puts the
// satellite, give or take whole turns.
data Mark { minutes: F64, angle: F64 }

// The satellite went this many radians between two times, counting whole turns.
data Leg { from: F64, to: F64, angle: F64 }

// Returns elements for each count of turns. They're the starting ones but for the drag term and, if
// it's fitted, the mean motion, so the satellite has yet to be put in its place along the orbit.
pub fn each_count(model: Model, start: Elements, sightings: [Sighting]) -> List<Elements> {
  // A wrong drag term can leave no orbit to measure along.
  undragged = start.with_drag(0.0)
  marks = sampling.one_from_each_pass(start, sightings, marked_passes).filter_map(sighting => {
    minutes = model.minutes_to(sighting.moment)
    ahead = try lead(model, undragged, sighting)
    Mark { minutes, angle: angle_at(start.values, 0.0, minutes) + ahead }
  })

  var routes = List<List<Leg>>()
  for middle in 0..marks.size {
    for before in marks[..middle].flat_map(mark => legs(mark, marks[middle])) {
      if not model.fitted.has(:motion) {
        routes.push([before])
        continue
      }

      for after in marks[middle + 1..].flat_map(mark => legs(marks[middle], mark)) {
        routes.push([before, after])
      }
    }
  }

  routes.filter_map(route => follow(undragged, route))
}

// Says whether both go around the same number of times between each sighting and the next.
pub fn are_same(model: Model, one: Elements, other: Elements, sightings: [Sighting]) -> Bool {
  gaps = sightings.map(sighting => {
    minutes = model.minutes_to(sighting.moment)
    angle_at(one.values, one.drag, minutes) - angle_at(other.values, other.drag, minutes)
  })

  gaps.all(gap => (gap - gaps[0]).abs() < pi)
}

fn legs(from: Mark, to: Mark) -> List<Leg> {
  most = (max_change * (to.minutes - from.minutes) / tau).ceil().to_int() else panic("out of reach")
  List.filled_by(2 * most + 1, index => Leg {
    from: from.minutes,
    to: to.minutes,
    angle: to.angle - from.angle + tau * F64(index - most),
  })
}

// Solves for the drag term by Newton's method, and for the mean motion too if there's a second leg.
fn follow(start: Elements, route: [Leg]) -> Elements? {
  var elements = start
  for _ in 0..max_newton_steps {
    [drag, mean_motion] = Dual.variables([elements.drag, elements.values.mean_motion])
    var values = constant<Dual<F64, 2>>(elements.values)
    if route.size > 1 { values.mean_motion = mean_motion }

    errors = route.map(
      leg => angle_at(values, drag, leg.to) - angle_at(values, drag, leg.from) - leg.angle
    )
    if errors.all(error => error.v.abs() < 1e-3) { return elements }

    var equations = NormalEquations()
    for error in errors {
      equations.add(error.v, [error.d[0], error.d[1], 0.0, 0.0, 0.0, 0.0, 0.0], 1.0)
    }

    step = try equations.step(0.0)
    elements = try (try elements.plus(:drag, step[0])).plus(:motion, step[1])
  }

  none
}

// Returns how far the satellite has gone along its orbit since the epoch, in radians.
fn angle_at<T: Elementary>(values: Classical<T>, drag: T, minutes: F64) -> T {
  drift = sgp4.steady_drift(values, drag, minutes)
  drift.mean_anomaly + drift.perigee + drift.node * values.inclination.cos()
}
