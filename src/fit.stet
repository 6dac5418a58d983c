// A least-squares problem, with its total and its slopes, and the damped steps that solve it
// (Levenberg-Marquardt). The slopes only propose steps. `Fit.consider` decides on each one, and is
// the only code that changes a fit.
import extra/dual { Dual, Elementary }
import ./choice { Choice, Quantity }
import ./elements { Elements }
import ./equinoctial { Anchor, Equinoctial, drag_index }
import ./normal_equations { NormalEquations }
import ./residuals { Model, Residual }
import ./sgp4 { Orbit }
import ./sightings { Sighting }

const first_damping = 1e-3
const min_damping = 1e-14

// With more damping than this, a step is too short to matter.
const max_damping = 1e12

// A fit usually takes about ten steps. This ends one that's crawling.
const max_steps = 500

pub data Problem { model: Model, sightings: List<Sighting>, weights: List<F64> }
  where sightings.size == weights.size

// Each sighting comes with the share of its usual weight that it should have.
pub fn Problem.weighted(model: Model, terms: [(Sighting, F64)]) -> Problem {
  Problem {
    model,
    sightings: terms.map(((sighting, _)) => sighting),
    weights: terms.map(((sighting, share)) => share / sighting.accuracy.powi(2)),
  }
}

// Adds up each residual's weight times its squared angle on the sky, in order.
spec fn sum_of_squares(residuals: [Residual<F64>?], weights: [F64]) -> F64 {
  last = residuals.size - 1
  if last < 0 or weights.size != residuals.size { return 0.0 }
  residual = residuals[last] else return F64.infinity()
  (across, up) = (residual.offset.x, residual.offset.y)
  sum_of_squares(residuals[..last], weights[..last]) + weights[last] * (across * across + up * up)
}

// Returns the total weighted residual, a sum of squares. It's infinite if a sighting has none.
pub fn Problem.total(self, elements: Elements) -> F64 {
  spec found_residuals = @model.residuals(elements, @sightings)
  spec sum = sum_of_squares(found_residuals, @weights)
  claim not result.is_nan()
  claim result
    == if found_residuals.any(it => it is none) or sum.is_nan() { F64.infinity() } else { sum }

  var total = 0.0
  for index, residual in @model.residuals(elements, @sightings) {
    invariant identical(total, sum_of_squares(found_residuals[..index], @weights[..index]))

    found = residual else return F64.infinity()
    total += @weights[index] * found.offset.length_squared()
  }

  if total.is_nan() { F64.infinity() } else { total }
}

// Returns the same problem, with another choice of what to fit.
pub fn Problem.fitting(self, fitted: Choice) -> Problem {
  Problem { ..self, model: Model { ..@model, fitted } }
}

fn Problem.anchor(self, elements: Elements) -> Anchor {
  moments = @sightings.map(sighting => sighting.moment).sorted()
  middle = moments.get(moments.size / 2) else @model.epoch
  Anchor { minutes_after_epoch: @model.minutes_to(middle), fitted: @model.fitted, held: elements }
}

// The problem as it would be if the residuals kept the slopes that they have at some elements.
pub data Linearized { anchor: Anchor, around: Equinoctial<F64>, equations: NormalEquations }

// Returns the same elements as dual numbers, so that what's made from them has a slope by each.
pub fn variables(around: Equinoctial<F64>) -> Equinoctial<Dual<F64, 7>> {
  Equinoctial.from_array(Dual.variables(around.array()))
}

pub fn Problem.orbit<T: Elementary>(self, anchor: Anchor, set: Equinoctial<T>) -> Orbit<T> {
  (values, drag) = anchor.classical(set)
  Orbit(@model.epoch, drag, values)
}

// A sighting that has no residual here gives no hint of which way to step, so it's left out.
pub fn Problem.linearize(self, elements: Elements) -> Linearized {
  anchor = @anchor(elements)
  around = anchor.equinoctial(elements)
  var equations = NormalEquations()
  for index, residual in @model.residuals_from(@orbit(anchor, variables(around)), @sightings) {
    found = residual else continue
    for error in [found.offset.x, found.offset.y] {
      equations.add(error.v, error.d, @weights[index])
    }
  }

  anchor.steady_pairs(edit equations, @weights.sum())
  Linearized { anchor, around, equations }
}

// Slopes are taken a little way from zero, where they exist. That would mislead the steps of the
// others once a length has come to rest at zero, so it's held for as long as it presses on.
fn Problem.linearize_to_step(self, elements: Elements) -> Linearized {
  var fitted = @model.fitted
  loop {
    var linearized = @fitting(fitted).linearize(elements)
    if @model.is_drag_stopped { linearized.equations.pin(drag_index, 0.0) }
    quantity = linearized.resting_at_zero() else return linearized
    fitted = fitted.without(quantity) else return linearized
  }
}

// Returns elements with no drag, in which the rest of what's fitted makes up for that as far as the
// slopes at these can tell.
pub fn Problem.without_drag(self, elements: Elements) -> Elements? {
  var linearized = @linearize(elements)
  linearized.equations.pin(drag_index, -elements.drag)
  linearized.around.drag = 0.0
  linearized.propose(min_damping)
}

fn Linearized.resting_at_zero(self) -> Quantity? {
  (quantity, _) = try @anchor.first_below_zero(@around.array(), try @equations.step(min_damping))
  values = @anchor.held.values
  length = if quantity is :eccentricity { values.eccentricity } else { values.inclination }
  if length == 0.0 { quantity } else { none }
}

// A length that would pass zero stops there, and the rest of the step is found again. So the other
// elements still reach their best when the best orbit is round or flat.
fn Linearized.propose(self, damping: F64) -> Elements? {
  var equations = @equations, around = @around.array()
  loop {
    step = try equations.step(damping)
    (_, index) = @anchor.first_below_zero(around, step) else {
      set = Equinoctial.from_array(around) + Equinoctial.from_array(step)
      (values, drag) = @anchor.classical(set)
      return Elements.of(values, drag)
    }

    equations.pin(index, -around[index])
    around[index] = 0.0
  }
}

// This asks about an almost undamped step, as a damped one can gain little far from the best fit.
fn Linearized.has_little_to_gain(self, total: F64) -> Bool {
  @equations.expected_gain(min_damping) is some(gain) and gain < 1e-8 * (1.0 + total)
}

pub type Fit {
  pub readonly problem: Problem,
  pub readonly elements: Elements,
  pub readonly total: F64,
  pub readonly damping: F64,
}
  claim @total == @problem.total(@elements)
  claim @damping >= min_damping

  // This covers any method that's added later, too.
  claim every method {
    identical(@problem, old @problem)
      and (@total < old @total or identical(@elements, old @elements))
  }

pub fn Fit.new(take problem: Problem, start: Elements) -> Fit {
  claim identical(result.problem, old problem) and identical(result.elements, start)
  claim result.damping <= max_damping

  total = problem.total(start)
  Fit { problem, elements: start, total, damping: first_damping }
}

// Takes the step to the candidate if that lowers the total, and returns whether it did. A step that
// led to something other than an ellipse has no candidate.
pub fn Fit.consider(edit self, candidate: Elements?) -> Bool {
  proved require @damping <= max_damping

  claim identical(@problem, old @problem)
  claim result == (candidate is some(elements) and @problem.total(elements) < old @total)
  claim if result {
    identical(some(@elements), candidate) and @total < old @total
  }

  claim if not result {
    identical(@elements, old @elements) and @damping > old @damping
  }

  if candidate is some(elements) {
    total = @problem.total(elements)
    if total < @total {
      @elements = elements
      @total = total
      @damping = max(@damping / 10.0, min_damping)
      return true
    }
  }

  @damping *= 10.0
  false
}

// Steps until the fit stops improving. Returns false if it ran out of steps first.
pub fn Fit.refine(edit self) -> Bool {
  claim identical(@problem, old @problem)
  claim @total <= old @total

  // It gives up only after 500 steps, and never takes more.
  claim Fit.consider.calls.size <= 500 and (result or Fit.consider.calls.size == 500)

  var linearized = @problem.linearize_to_step(@elements)
  for _ in 0..max_steps {
    if @damping > max_damping or linearized.has_little_to_gain(@total) { return true }
    if @consider(linearized.propose(@damping)) {
      linearized = @problem.linearize_to_step(@elements)
    }
  }

  false
}
