// An orbit of one day or half a day passes over the same lumps in the Earth's gravity again and
// again, so their effect builds up. SGP4 integrates that in steps from the epoch. The coefficients
// are those of the report that src/sgp4.stet follows.
import extra/dual { Elementary }
import ./earth
import ./elements { Classical }

const step_minutes = 720.0

// The work grows with the time from the epoch. This is a century, the span of all the epochs that
// an element set can hold.
pub const max_minutes = 36_525.0 * 1440.0

const earth_spin = 4.37526908801129966e-3  // radians a minute

// The resonant angle is the mean anomaly, plus multiples of the perigee and the node's longitude.
table Kind | perigees: F64 | nodes: F64 {
  one_day  | 1.0           | 1.0
  half_day | 0.0           | 2.0
}

pub type Resonance<T: Elementary> {
  kind: Kind,
  terms: List<Term<T>>,
  sidereal_angle: F64,  // at the epoch
  perigee: T,           // at the epoch
  perigee_rate: T,
  angle_drift: T,  // the resonant angle's rate, less the mean motion
  at_epoch: State<T>,
  latest: State<T>,  // kept so that a run of nearby times needn't each start from the epoch
}

// Speeds up the mean motion by size * sin(perigees * perigee + angles * resonant angle - phase).
data Term<T: Float> { size: T, perigees: F64, angles: F64, phase: F64 }

data State<T: Float> { t: F64, angle: T, mean_motion: T }

// `rates` is how fast each angle drifts in all, and `perigee_rate` is the part of the perigee's
// that comes from the Earth's shape. Returns none for an orbit that isn't resonant.
pub fn find<T: Elementary>(
  epoch: Moment,
  mean: Classical<T>,
  rates: Classical<T>,
  perigee_rate: T,
) -> Resonance<T>? {
  kind = try kind_of(mean.mean_motion.real(), mean.eccentricity.real())
  sidereal_angle = earth.sidereal_angle(epoch)
  at_epoch = State {
    t: 0.0,
    angle: resonant_angle(kind, mean, sidereal_angle),
    mean_motion: mean.mean_motion,
  }

  Resonance {
    kind,
    terms: match kind {
      :one_day => one_day_terms(mean)
      :half_day => half_day_terms(mean)
    },
    sidereal_angle,
    perigee: mean.perigee,
    perigee_rate,
    angle_drift: resonant_angle(kind, rates, earth_spin) - mean.mean_motion,
    at_epoch,
    latest: at_epoch,
  }
}

fn kind_of(mean_motion: F64, eccentricity: F64) -> Kind? {
  if 0.0034906585 < mean_motion < 0.0052359877 { return :one_day }
  if 8.26e-3 <= mean_motion <= 9.24e-3 and eccentricity >= 0.5 { :half_day } else { none }
}

fn resonant_angle<T: Float>(kind: Kind, mean: Classical<T>, sidereal_angle: F64) -> T {
  mean.mean_anomaly + kind.perigees * mean.perigee + kind.nodes * (mean.node - sidereal_angle)
}

// Corrects the mean anomaly and the mean motion of `t` minutes after the epoch.
pub fn Resonance.apply<T: Elementary>(edit self, edit mean: Classical<T>, t: F64) {
  proved require not (t.abs() > max_minutes)

  is_on_the_way = 0.0 <= @latest.t <= t or t <= @latest.t <= 0.0
  if not is_on_the_way { @latest = @at_epoch }
  while (t - @latest.t).abs() >= step_minutes {
    @latest = @advance(@latest, step_minutes.copysign(t))
  }

  state = @advance(@latest, t - @latest.t)
  mean.mean_anomaly += state.angle - resonant_angle(@kind, mean, @sidereal_angle + earth_spin * t)
  mean.mean_motion = state.mean_motion
}

// Takes one step of a second-order Taylor series.
fn Resonance.advance<T: Elementary>(self, from: State<T>, minutes: F64) -> State<T> {
  perigee = @perigee + @perigee_rate * from.t
  var acceleration = T(0.0), slope = T(0.0)
  for term in @terms {
    (sin, cos) = (term.perigees * perigee + term.angles * from.angle - term.phase).sin_cos()
    acceleration += term.size * sin
    slope += term.angles * term.size * cos
  }

  angle_rate = from.mean_motion + @angle_drift
  half_square = 0.5 * minutes * minutes
  State {
    t: from.t + minutes,
    angle: from.angle + angle_rate * minutes + acceleration * half_square,
    mean_motion: from.mean_motion + acceleration * minutes + slope * angle_rate * half_square,
  }
}

// Returns the factor that the harmonics of this degree share.
fn strength<T: Elementary>(mean_motion: T, degree: F64) -> T {
  3.0 * mean_motion.powi(2) * (mean_motion / earth.surface_motion).pow(degree * 2.0 / 3.0)
}

fn term<T: Float>(size: T, perigees: F64, angles: F64, phase: F64) -> Term<T> {
  Term { size, perigees, angles, phase }
}

fn one_day_terms<T: Elementary>(mean: Classical<T>) -> List<Term<T>> {
  (s, c) = mean.inclination.sin_cos()
  e2 = mean.eccentricity.powi(2)
  j31 = strength(mean.mean_motion, 3.0) * 2.1460748e-6 * (1.0 + 2.0 * e2)
  j22 = strength(mean.mean_motion, 2.0) * 1.7891679e-6 * (1.0 + e2 * (-2.5 + 0.8125 * e2))
  j33 = strength(mean.mean_motion, 3.0) * 2.2123015e-7 * (1.0 + e2 * (-6.0 + 6.60937 * e2))
  [
    term(j31 * (0.9375 * s * s * (1.0 + 3.0 * c) - 0.75 * (1.0 + c)), 0.0, 1.0, 0.13130908),
    term(j22 * 2.0 * 0.75 * (1.0 + c).powi(2), 0.0, 2.0, 2.0 * 2.8843198),
    term(j33 * 3.0 * 1.875 * (1.0 + c).powi(3), 0.0, 3.0, 3.0 * 0.37448087),
  ]
}

// Each f is a function of the inclination, and each g is a curve fitted to one of the eccentricity.
fn half_day_terms<T: Elementary>(mean: Classical<T>) -> List<Term<T>> {
  (s, c) = mean.inclination.sin_cos()
  (s2, c2) = (s * s, c * c)
  f220 = 0.75 * (1.0 + c).powi(2)
  f221 = 1.5 * s2
  f321 = 1.875 * s * (1.0 - 2.0 * c - 3.0 * c2)
  f322 = -1.875 * s * (1.0 + 2.0 * c - 3.0 * c2)
  f441 = 35.0 * s2 * f220
  f442 = 39.375 * s2 * s2
  f522 = 9.84375 * s * (s2 * (1.0 - 2.0 * c - 5.0 * c2) + 0.33333333 * (4.0 * c + 6.0 * c2 - 2.0))
  f523 =
    s * (4.92187512 * s2 * (10.0 * c2 - 4.0 * c - 2.0) + 6.56250012 * (1.0 + 2.0 * c - 3.0 * c2))
  f542 = 29.53125 * s * (2.0 - 8.0 * c + c2 * (8.0 * c + 10.0 * c2 - 12.0))
  f543 = 29.53125 * s * (c2 * (12.0 + 8.0 * c - 10.0 * c2) - 2.0 - 8.0 * c)

  e = mean.eccentricity
  g201 = -0.306 - (e - 0.64) * 0.440
  [g211, g310, g322, g410, g422] = cubics(if e.real() <= 0.65 { low_g } else { high_g }, e)
  [g521, g532, g533] = cubics(if e.real() < 0.7 { low_g5 } else { high_g5 }, e)
  g520 = cubic(g520_curve(e.real()), e)

  j22 = strength(mean.mean_motion, 2.0) * 1.7891679e-6
  j32 = strength(mean.mean_motion, 3.0) * 3.7393792e-7
  j44 = strength(mean.mean_motion, 4.0) * 2.0 * 7.3636953e-9
  j52 = strength(mean.mean_motion, 5.0) * 1.1428639e-7
  j54 = strength(mean.mean_motion, 5.0) * 2.0 * 2.1765803e-9
  [
    term(j22 * f220 * g201, 2.0, 1.0, 5.7686396),
    term(j22 * f221 * g211, 0.0, 1.0, 5.7686396),
    term(j32 * f321 * g310, 1.0, 1.0, 0.95240898),
    term(j32 * f322 * g322, -1.0, 1.0, 0.95240898),
    term(j44 * f441 * g410, 2.0, 2.0, 1.8014998),
    term(j44 * f442 * g422, 0.0, 2.0, 1.8014998),
    term(j52 * f522 * g520, 1.0, 1.0, 1.0508330),
    term(j52 * f523 * g532, -1.0, 1.0, 1.0508330),
    term(j54 * f542 * g521, 1.0, 2.0, 4.4108898),
    term(j54 * f543 * g533, -1.0, 2.0, 4.4108898),
  ]
}

fn cubic<T: Float>(coefficients: [F64; 4], x: T) -> T {
  [constant, linear, square, cube] = coefficients
  constant + x * (linear + x * (square + x * cube))
}

fn cubics<T: Float, n>(curves: [[F64; 4]; n], x: T) -> [T; n] {
  var values = [T(0.0); n]
  for index, coefficients in curves { values[index] = cubic(coefficients, x) }
  values
}

const low_g = [
  [3.616, -13.2470, 16.2900, 0.0],
  [-19.302, 117.3900, -228.4190, 156.5910],
  [-18.9068, 109.7927, -214.6334, 146.5816],
  [-41.122, 242.6940, -471.0940, 313.9530],
  [-146.407, 841.8800, -1629.014, 1083.4350],
]

const high_g = [
  [-72.099, 331.819, -508.738, 266.724],
  [-346.844, 1582.851, -2415.925, 1246.113],
  [-342.585, 1554.908, -2366.899, 1215.972],
  [-1052.797, 4758.686, -7193.992, 3651.957],
  [-3581.690, 16178.110, -24462.770, 12422.520],
]

const low_g5 = [
  [-822.71072, 4568.6173, -8491.4146, 5337.524],
  [-853.66600, 4690.2500, -8624.7700, 5341.4],
  [-919.22770, 4988.6100, -9064.7700, 5542.21],
]

const high_g5 = [
  [-51752.104, 218913.95, -309468.16, 146349.42],
  [-40023.880, 170470.89, -242699.48, 115605.82],
  [-37995.780, 161616.52, -229838.20, 109377.94],
]

fn g520_curve(eccentricity: F64) -> [F64; 4] {
  if eccentricity <= 0.65 { return [-532.114, 3017.977, -5740.032, 3708.2760] }
  if eccentricity <= 0.715 { return [1464.74, -4664.75, 3763.64, 0.0] }
  [-5149.66, 29936.92, -54087.36, 31324.56]
}
