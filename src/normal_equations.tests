import random

const wanted = [3.0, -1.0, 0.5, 0.0, 20.0, -7.0, 0.25]

// Returns random equations that the wanted step satisfies exactly, and their total before it.
fn equations_for(seed: u64) -> (NormalEquations, F64) {
  var rng = random.new(seed), equations = NormalEquations(), total = 0.0
  for _ in 0..20 {
    var slopes = [0.0; 7]
    for edit slope in slopes { slope = rng.normal() }
    weight = 1.0 + rng.float()
    var error = 0.0
    for i in 0..7 { error -= slopes[i] * wanted[i] }
    equations.add(error, slopes, weight)
    total += weight * error * error
  }

  (equations, total)
}

test "an undamped step solves the equations, and gains the whole total" (seed: u64) {
  (equations, total) = equations_for(seed)
  step = equations.step(0.0) else panic("singular")
  for i in 0..7 { expect step[i].is_near(wanted[i], 1e-9) }
  expect equations.expected_gain(0.0) is some(gain) and gain.is_near(total, 1e-6)
}

test "more damping gains less" (seed: u64) {
  (equations, _) = equations_for(seed)
  expect equations.expected_gain(0.1) is some(light)
    and equations.expected_gain(10.0) is some(heavy)
    and 0.0 < heavy < light
}

test "too few equations can only be solved with damping" {
  var equations = NormalEquations()
  equations.add(1.0, [1.0; 7], 1.0)
  expect equations.step(0.0) is none
  expect equations.step(0.01) is not none
}

test "an unknown that no error depends on gets no step, and can't be known" {
  var equations = NormalEquations()
  equations.add(-6.0, [0.0, 2.0, 0.0, 0.0, 0.0, 0.0, 0.0], 1.0)
  expect equations.step(0.0) == [0.0, 3.0, 0.0, 0.0, 0.0, 0.0, 0.0]
  expect equations.variance([0.0, 1.0, 0.0, 0.0, 0.0, 0.0, 0.0]) == 0.25
  expect equations.variance([1.0, 1.0, 0.0, 0.0, 0.0, 0.0, 0.0]) is none
}

test "the step of the others suits an unknown that's pinned" (seed: u64) {
  var equations = equations_for(seed).0
  pinned = each(0..7)
  equations.pin(pinned, wanted[pinned])
  step = equations.step(0.0) else panic("singular")
  for i in 0..7 {
    expect step[i].is_near(if i == pinned { 0.0 } else { wanted[i] }, 1e-9)
  }
}

test "the rise is what a step adds to the sum of squares" {
  var equations = NormalEquations()
  equations.add(1.0, [2.0, 1.0, 0.0, 0.0, 0.0, 0.0, 0.0], 3.0)
  equations.add(-2.0, [0.0, 1.0, 0.0, 0.0, 0.0, 0.0, 4.0], 0.5)

  // The errors become 2 and 5.
  expect equations.rise([1.0, -1.0, 9.0, 0.0, 0.0, 0.0, 2.0])
    == 3.0 * (4.0 - 1.0) + 0.5 * (25.0 - 4.0)
}
