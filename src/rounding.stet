// Rounds a fit to the digits of an element set: first the drag term, and then the six elements.
//
// Long after the epoch, the last digit of the inclination or the mean motion moves the satellite as
// far as dozens of an angle's. So if the nearest digits lose something, the elements are rounded in
// turn, and each makes up for those before it.
import extra/dual { Dual }
import ./choice { Quantity }
import ./elements { Classical, Elements, radians_per_minute }
import ./fit { Fit, Problem }
import ./normal_equations { NormalEquations }
import ./sgp4 { Orbit }
import ./tle { Tle }

// Rounding the drag term may add this much to the total before the rest is fitted again.
const max_drag_loss = 0.05

// The elements' nearest digits may add this much for each sighting before others are tried. So
// repeating all the sightings doesn't change whether they are.
const max_loss_per_sighting = 0.005

const angle_digit = 1e-4.to_radians()
const motion_digit = radians_per_minute(revolutions_per_day: 1e-8)

// What an element's last digit is worth, and how many of its nearest values are tried.
data Column { quantity: Quantity, digit: F64, tries: Int } where quantity is not :drag

// Many mean motions fit almost equally well, and some of them leave the angles near a whole digit.
const columns = [
  Column { quantity: :inclination, digit: angle_digit, tries: 3 },
  Column { quantity: :eccentricity, digit: 1e-7, tries: 5 },
  Column { quantity: :motion, digit: motion_digit, tries: 80 },
  Column { quantity: :node, digit: angle_digit, tries: 2 },
  Column { quantity: :perigee, digit: angle_digit, tries: 1 },
  Column { quantity: :anomaly, digit: angle_digit, tries: 1 },
]

// An element that the sightings hardly settle stays near its place, where the slopes hold, as each
// squared digit that it moves costs this much.
const cost_of_moving = 1e-9

// Heavy drag bends the slopes within a few digits, so the one that they favor may not be the best.
const max_proposals = 30

// How many digits each element has moved, and the equations for those that are yet to be rounded.
data Trial { shifts: [F64; 7], rest: NormalEquations }

// Returns the set with the fit's elements. Each is rounded to its nearest digit, unless that loses
// something and other digits fit better.
pub fn round_off(start: Tle, best: Fit) -> Tle? {
  claim if result is some(set) {
    set.differs_only_in_elements_or_drag(start, best.problem.model.fitted)
      and set.keeps_what_is_held(start, best.problem.model.fitted)
  }

  claim if result is some(set)
      and best.problem.model.is_drag_stopped
      and best.problem.model.fitted.has(:drag) {
    set.has_zero_drag()
  }

  fitted = best.problem.model.fitted
  elements = try with_printed_drag(start, best)
  nearest = try start.with_elements(elements, fitted)
  loss = best.problem.total(nearest.elements) - best.total
  if loss <= max_loss_per_sighting * F64(best.problem.sightings.size) { return nearest }

  // An orbit so near the ground that rounding brings it down isn't worth saving.
  if not loss.is_finite() { return nearest }

  others = propose(best.problem, elements).filter_map(it => start.with_elements(it, fitted))
  ([nearest] + others).min_by(set => best.problem.total(set.elements))
}

// Returns the fit's elements with the drag term as it's printed. Five digits of a heavy one can
// leave the satellite well off its place, so then the rest is fitted again to suit it.
fn with_printed_drag(start: Tle, best: Fit) -> Elements? {
  fitted = best.problem.model.fitted
  if best.problem.model.is_drag_stopped { return best.elements.with_drag(0.0) }
  if not fitted.has(:drag) { return best.elements }

  rounded = best.elements.with_drag((try start.with_elements(best.elements, fitted)).elements.drag)
  rest = fitted.without(:drag) else return rounded
  var again = Fit(best.problem.fitting(rest), rounded)
  if again.total > best.total + max_drag_loss { _ = again.refine() }
  again.elements
}

// Returns elements near the best ones, whose fitted values lose nothing when they're written. Of
// those that are tried, they add least to the total as far as the slopes can tell.
fn propose(problem: Problem, best: Elements) -> List<Elements> {
  claim every proposal in result { identical(proposal.drag, best.drag) }

  fitted = columns.filter(column => problem.model.fitted.has(column.quantity))
  equations = equations_for(problem, best, fitted)
  var trials: List<Trial> = [Trial { shifts: [0.0; 7], rest: equations }]
  for column in fitted {
    trials = trials.flat_map(trial => trial.each_rounding(column, best))
  }

  trials
    .map(trial => (equations.rise(trial.shifts), trial.shifts))
    .sorted_by(((rise, _)) => rise)
    .first_items(max_proposals)
    .filter_map(((_, shifts)) => shifted(best, shifts, fitted))
}

fn shifted(best: Elements, shifts: [F64; 7], fitted: [Column]) -> Elements? {
  claim if result is some(found) { identical(found.drag, best.drag) }

  var elements = best
  for column in fitted {
    elements = try elements.plus(column.quantity, shifts[Int(column.quantity)] * column.digit)
  }

  elements
}

// Returns the trial with this element at each of the whole digits that are nearest to suiting it.
fn Trial.each_rounding(self, column: Column, best: Elements) -> List<Trial> {
  index = Int(column.quantity)
  step = @rest.step(0.0) else return []
  digits = best.value(column.quantity) / column.digit
  lowest = (digits + step[index] - F64(column.tries - 1) / 2.0).round()
  List.filled_by(column.tries, nth => {
    var trial = self
    trial.shifts[index] = lowest + F64(nth) - digits
    trial.rest.pin(index, trial.shifts[index])
    trial
  })
}

// The unknowns are how many digits each Quantity moves from the best elements, where the total is
// taken to be lowest.
fn equations_for(problem: Problem, best: Elements, fitted: [Column]) -> NormalEquations {
  unknowns = Dual.variables([0.0; 7])
  var equations = NormalEquations(), variables = [Dual<F64, 7>(0.0); 7]
  for index, quantity in Quantity.all { variables[index].v = best.value(quantity) }
  for column in fitted {
    index = Int(column.quantity)
    variables[index] += unknowns[index] * column.digit
    equations.add(0.0, unknowns[index].d, cost_of_moving)
  }

  [inclination, node, eccentricity, perigee, mean_anomaly, mean_motion, drag] = variables
  values = Classical { inclination, node, eccentricity, perigee, mean_anomaly, mean_motion }
  orbit = Orbit(problem.model.epoch, drag, values)
  for index, residual in problem.model.residuals_from(orbit, problem.sightings) {
    found = residual else continue
    for error in [found.offset.x, found.offset.y] {
      equations.add(0.0, error.d, problem.weights[index])
    }
  }

  equations
}
