// Linear least squares in seven unknowns. One that nothing has a slope by, as when it's held,
// gets no step and adds no variance.

pub type NormalEquations { matrix: [[F64; 7]; 7], downhill: [F64; 7], extra_damping: [F64; 7] }

pub fn NormalEquations.new() -> NormalEquations {
  NormalEquations { matrix: [[0.0; 7]; 7], downhill: [0.0; 7], extra_damping: [0.0; 7] }
}

// Adds weight * (error + slopes . step)^2 to the total that a step should make small.
pub fn NormalEquations.add(edit self, error: F64, slopes: [F64; 7], weight: F64) {
  for row in 0..7 {
    @downhill[row] -= weight * slopes[row] * error
    for column in 0..7 {
      @matrix[row][column] += weight * slopes[row] * slopes[column]
    }
  }
}

// Makes damping hold an unknown back as if its weighted, squared slopes added up to this much more.
pub fn NormalEquations.stiffen(edit self, unknown: Int, amount: F64) {
  @extra_damping[unknown] += amount
}

// Supposes that this unknown has taken this step. A later step leaves it there, and suits the
// others to it.
pub fn NormalEquations.pin(edit self, unknown: Int, step: F64) {
  for other in 0..7 {
    @downhill[other] -= @matrix[other][unknown] * step
    @matrix[other][unknown] = 0.0
    @matrix[unknown][other] = 0.0
  }

  @downhill[unknown] = 0.0
}

// Returns Marquardt's step, which more damping makes shorter. Returns none if the equations are
// singular, as far as floats can tell.
pub fn NormalEquations.step(self, damping: F64) -> [F64; 7]? { @solve(damping, @downhill) }

// Returns how much the total would fall after that step, if the errors really were linear.
pub fn NormalEquations.expected_gain(self, damping: F64) -> F64? {
  step = try @step(damping)
  var gain = 0.0
  for i in 0..7 {
    gain += step[i] * (@downhill[i] + damping * (@matrix[i][i] + @extra_damping[i]) * step[i])
  }

  gain
}

// Returns how much this step would add to the total, if the errors really were linear.
pub fn NormalEquations.rise(self, step: [F64; 7]) -> F64 {
  var rise = 0.0
  for row in 0..7 {
    rise -= 2.0 * @downhill[row] * step[row]
    for column in 0..7 { rise += step[row] * @matrix[row][column] * step[column] }
  }

  rise
}

// Returns the variance of a quantity that has these slopes by the unknowns, if each weight is one
// over the variance of its error.
pub fn NormalEquations.variance(self, slopes: [F64; 7]) -> F64? {
  solved = try @solve(0.0, slopes)
  var variance = 0.0
  for i in 0..7 { variance += slopes[i] * solved[i] }
  variance
}

// This is Gaussian elimination, which needs no row swaps as the matrix is positive definite.
fn NormalEquations.solve(self, damping: F64, right_side: [F64; 7]) -> [F64; 7]? {
  var matrix = @matrix, answer = right_side
  for i in 0..7 {
    is_unused = matrix[i][i] == 0.0 and answer[i] == 0.0
    damped = matrix[i][i] * (1.0 + damping) + damping * @extra_damping[i]
    matrix[i][i] = if is_unused { 1.0 } else { damped }
  }

  for pivot in 0..7 {
    if not (matrix[pivot][pivot] > 0.0) { return none }
    for row in pivot + 1..7 {
      factor = matrix[row][pivot] / matrix[pivot][pivot]
      for column in pivot..7 { matrix[row][column] -= factor * matrix[pivot][column] }
      answer[row] -= factor * answer[pivot]
    }
  }

  for row in reverse 0..7 {
    for column in row + 1..7 { answer[row] -= matrix[row][column] * answer[column] }
    answer[row] /= matrix[row][row]
  }

  answer
}
