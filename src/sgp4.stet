// SGP4, the theory that turns a two-line element set into positions. It follows "Revisiting
// Spacetrack Report #3" (Vallado, Crawford, Hujsak and Kelso, 2006), and short names such as c1 and
// eta are that report's symbols. Lengths are in Earth radii and times in minutes, unless a name
// says otherwise.
//
// It's generic in its number, so that dual numbers give the derivatives by each element.
import math { tau }
import vectors { Vec3, vec3 }
import extra/dual { Elementary }
import ./earth { j2, j3, j4, radius_km, surface_motion }
import ./elements { Classical }
import ./resonance { Resonance }
import ./sun_and_moon { Pull }

const min_deep_space_period = 225.0

// All that can be worked out from the elements before a time is chosen.
pub type Orbit<T: Elementary> {
  epoch: Moment,
  at_epoch: Classical<T>,  // with Brouwer's mean motion
  rates: Angles<T>,        // how fast the Earth's shape turns each
  drag: Drag<T>,
  pull: Pull<T>?,  // only in deep space
  resonance: Resonance<T>?,
}

pub data Angles<T: Float> { mean_anomaly: T, perigee: T, node: T }

data Drag<T: Float> {
  c1: T,
  eccentricity_rate: T,
  node_acceleration: T,
  higher_order: HigherOrderDrag<T>?,
}

data HigherOrderDrag<T: Float> {
  eta: T,
  d2: T,
  d3: T,
  d4: T,
  eccentricity_swing: T,
  perigee_rate: T,
  anomaly_swing: T,
}

pub fn Orbit.new<T: Elementary>(epoch: Moment, b_star: T, elements: Classical<T>) -> Orbit<T> {
  at_epoch = Classical { ..elements, mean_motion: brouwer_mean_motion(elements) }
  rates = secular_rates(at_epoch)
  orbit = Orbit {
    epoch,
    at_epoch,
    rates,
    drag: drag_terms(at_epoch, b_star),
    pull: none,
    resonance: none,
  }

  if not is_in_deep_space(at_epoch) { return orbit }

  pull = Pull(epoch, at_epoch)
  all_rates = Classical {
    ..pull.rates,
    node: pull.rates.node + rates.node,
    perigee: pull.rates.perigee + rates.perigee,
    mean_anomaly: pull.rates.mean_anomaly + rates.mean_anomaly,
  }

  Orbit { ..orbit, pull, resonance: resonance.find(epoch, at_epoch, all_rates, rates.perigee) }
}

pub fn is_in_deep_space<T: Elementary>(mean: Classical<T>) -> Bool {
  tau / mean.mean_motion.real() >= min_deep_space_period
}

pub fn semi_major_axis<T: Elementary>(mean_motion: T) -> T {
  (surface_motion / mean_motion).pow(2.0 / 3.0)
}

// An element set holds Kozai's mean motion, but the theory is written in Brouwer's.
fn brouwer_mean_motion<T: Elementary>(elements: Classical<T>) -> T {
  beta2 = 1.0 - elements.eccentricity.powi(2)
  oblateness = 0.75 * j2 * (3.0 * elements.inclination.cos().powi(2) - 1.0) / beta2.pow(1.5)
  a1 = semi_major_axis(elements.mean_motion)
  delta1 = oblateness / (a1 * a1)
  a0 = a1 * (1.0 - delta1 / 3.0 - delta1 * delta1 - 134.0 / 81.0 * delta1.powi(3))
  elements.mean_motion / (1.0 + oblateness / (a0 * a0))
}

fn secular_rates<T: Elementary>(mean: Classical<T>) -> Angles<T> {
  n = mean.mean_motion
  theta = mean.inclination.cos()
  theta2 = theta * theta
  theta4 = theta2 * theta2
  beta2 = 1.0 - mean.eccentricity.powi(2)
  p2 = (semi_major_axis(n) * beta2).powi(2)
  by_j2 = 1.5 * j2 * n / p2
  by_j2_squared = 0.5 * j2 * by_j2 / p2
  by_j4 = -0.46875 * j4 * n / (p2 * p2)

  Angles {
    mean_anomaly: n + beta2.sqrt() * (
      0.5 * by_j2 * (3.0 * theta2 - 1.0)
        + 0.0625 * by_j2_squared * (13.0 - 78.0 * theta2 + 137.0 * theta4)
    ),
    perigee: -0.5 * by_j2 * (1.0 - 5.0 * theta2)
      + 0.0625 * by_j2_squared * (7.0 - 114.0 * theta2 + 395.0 * theta4)
      + by_j4 * (3.0 - 36.0 * theta2 + 49.0 * theta4),
    node: theta
      * (0.5 * by_j2_squared * (4.0 - 19.0 * theta2) + 2.0 * by_j4 * (3.0 - 7.0 * theta2) - by_j2),
  }
}

fn drag_terms<T: Elementary>(mean: Classical<T>, b_star: T) -> Drag<T> {
  e = mean.eccentricity
  n = mean.mean_motion
  a = semi_major_axis(n)
  beta2 = 1.0 - e * e
  (sin_i, theta) = mean.inclination.sin_cos()
  j2_factor = 3.0 * theta * theta - 1.0

  // The air's density falls with the fourth power of the height above s.
  perigee_km = (a * (1.0 - e) - 1.0) * radius_km
  s_km = (perigee_km - 78.0).max(T(20.0)).min(T(78.0))
  s = 1.0 + s_km / radius_km
  xi = 1.0 / (a - s)
  eta = a * e * xi
  eta2 = eta * eta
  e_eta = e * eta
  psi2 = (1.0 - eta2).abs()
  density = ((120.0 - s_km) / radius_km * xi).powi(4)
  scale = b_star * density / psi2.pow(3.5)

  c1 = scale * n * (
    a * (1.0 + 1.5 * eta2 + e_eta * (4.0 + eta2))
      + 0.375 * j2 * xi / psi2 * j2_factor * (8.0 + 3.0 * eta2 * (8.0 + eta2))
  )
  c4_oblateness = -3.0 * j2_factor * (1.0 - 2.0 * e_eta + eta2 * (1.5 - 0.5 * e_eta))
    + 0.75 * sin_i * sin_i * (2.0 * eta2 - e_eta * (1.0 + eta2)) * (2.0 * mean.perigee).cos()
  eccentricity_rate = 2.0 * n * scale * a * beta2
    * (eta * (2.0 + 0.5 * eta2) + e * (0.5 + 2.0 * eta2) - j2 * xi / (a * psi2) * c4_oblateness)
  node_acceleration = -5.25 * j2 * n * theta * c1 / (a * a * beta2)
  simple = Drag { c1, eccentricity_rate, node_acceleration, higher_order: none }
  if perigee_km.real() < 220.0 or is_in_deep_space(mean) { return simple }

  is_round = e.real() <= 1e-4
  c3 = if is_round { T(0.0) } else { -2.0 * density * xi * (j3 / j2) * n * sin_i / e }
  d2 = 4.0 * a * xi * c1 * c1
  higher_order = HigherOrderDrag {
    eta,
    d2,
    d3: (17.0 * a + s) * d2 * xi * c1 / 3.0,
    d4: (221.0 * a + 31.0 * s) * d2 * a * (xi * c1).powi(2) / 6.0,
    eccentricity_swing: 2.0 * scale * a * beta2 * (1.0 + 2.75 * (eta2 + e_eta) + e_eta * eta2),
    perigee_rate: b_star * c3 * mean.perigee.cos(),
    anomaly_swing: if is_round { T(0.0) } else { -2.0 / 3.0 * b_star * density / e_eta },
  }

  Drag { ..simple, higher_order }
}

// Returns how many minutes ahead drag has put the satellite, by lowering its orbit.
fn Drag.lead<T: Float>(self, t: F64) -> T {
  c1 = @c1
  quadratic = 1.5 * c1 * (t * t)
  HigherOrderDrag { d2, d3, d4, .. } = @higher_order else return quadratic
  cubic = d2 + 2.0 * c1 * c1
  quartic = 0.25 * (3.0 * d3 + c1 * (12.0 * d2 + 10.0 * c1 * c1))
  quintic =
    0.2 * (3.0 * d4 + 12.0 * c1 * d3 + 6.0 * d2 * d2 + 15.0 * c1 * c1 * (2.0 * d2 + c1 * c1))
  quadratic + (cubic + (quartic + quintic * t) * t) * (t * t * t)
}

// Returns how far the Earth's shape and drag turn each angle in `t` minutes. That depends on the
// orbit's size, shape and inclination, and not on the three angles themselves.
pub fn steady_drift<T: Elementary>(elements: Classical<T>, b_star: T, t: F64) -> Angles<T> {
  mean = Classical { ..elements, mean_motion: brouwer_mean_motion(elements) }
  rates = secular_rates(mean)
  drag = drag_terms(mean, b_star)
  Angles {
    mean_anomaly: rates.mean_anomaly * t + mean.mean_motion * drag.lead(t),
    perigee: rates.perigee * t,
    node: rates.node * t + drag.node_acceleration * (t * t),
  }
}

// Returns the position in kilometers, in the frame of the true equator and the mean equinox.
// Returns none if the theory has no answer, which usually means that the satellite has come down.
//
// It edits only a cache, so the answer doesn't depend on earlier calls.
pub fn Orbit.position_km<T: Elementary>(edit self, moment: Moment) -> Vec3<T>? {
  t = (moment - @epoch).float_seconds() / 60.0
  var mean = @drifted(t)
  if edit @resonance is some(resonant) {
    if t.abs() > resonance.max_minutes { return none }
    resonant.apply(edit mean, t)
  }

  mean = try @with_drag(mean, t)
  if @pull is some(pull) { mean = try pull.with_swings(mean, t) }
  (try osculating_position(mean)).scale(T(radius_km))
}

fn Orbit.drifted<T: Elementary>(self, t: F64) -> Classical<T> {
  var mean = @at_epoch
  mean.node += @rates.node * t + @drag.node_acceleration * (t * t)
  mean.perigee += @rates.perigee * t
  mean.mean_anomaly += @rates.mean_anomaly * t
  if @pull is some(pull) { mean = pull.with_drift(mean, t) }
  mean
}

fn Orbit.with_drag<T: Elementary>(self, take drifted: Classical<T>, t: F64) -> Classical<T>? {
  var mean = drifted, shrinkage = 1.0 - @drag.c1 * t
  mean.eccentricity -= @drag.eccentricity_rate * t

  if @drag.higher_order is some(terms) {
    HigherOrderDrag { eta, d2, d3, d4, .. } = terms
    start = @at_epoch.mean_anomaly
    swing = (1.0 + eta * mean.mean_anomaly.cos()).powi(3) - (1.0 + eta * start.cos()).powi(3)
    shift = terms.perigee_rate * t + terms.anomaly_swing * swing
    mean.mean_anomaly += shift
    mean.perigee -= shift
    mean.eccentricity -= terms.eccentricity_swing * (mean.mean_anomaly.sin() - start.sin())
    shrinkage -= (d2 + (d3 + d4 * t) * t) * (t * t)
  }

  // The report squares the shrinkage, which would raise a fallen satellite again once it's
  // negative.
  if not (shrinkage.real() > 0.0 and -0.001 <= mean.eccentricity.real() < 1.0) { return none }

  mean.eccentricity = mean.eccentricity.max(T(1e-6))
  mean.mean_anomaly += @at_epoch.mean_motion * @drag.lead(t)
  mean.mean_motion /= shrinkage.powi(3)
  mean
}

// Adds the periodic effects of the Earth's shape to the mean elements of one moment.
fn osculating_position<T: Elementary>(mean: Classical<T>) -> Vec3<T>? {
  e = mean.eccentricity
  a = semi_major_axis(mean.mean_motion)
  (sin_i, theta) = mean.inclination.sin_cos()

  // Long-period terms. The limit on the divisor matters only at an inclination of 180 degrees.
  by_j3 = -0.5 * (j3 / j2) * sin_i / (a * (1.0 - e * e))
  e_x = e * mean.perigee.cos()
  e_y = e * mean.perigee.sin() + by_j3
  mean_latitude = mean.mean_anomaly
    + mean.perigee
    + 0.5 * by_j3 * e_x * (3.0 + 5.0 * theta) / (1.0 + theta).max(T(1.5e-12))
  beta2 = 1.0 - e_x * e_x - e_y * e_y
  if not (beta2.real() > 0.0) { return none }

  (sin_e, cos_e) = solve_kepler(mean_latitude, e_x, e_y).sin_cos()
  beta = beta2.sqrt()
  lag = (e_x * sin_e - e_y * cos_e) / (1.0 + beta)
  latitude = (sin_e - e_y - e_x * lag).atan2(cos_e - e_x + e_y * lag)

  // Short-period terms.
  (sin_2u, cos_2u) = (2.0 * latitude).sin_cos()
  p = a * beta2
  by_j2 = 0.5 * j2 / (p * p)
  radius = a * (1.0 - e_x * cos_e - e_y * sin_e) * (
    1.0 - 1.5 * by_j2 * beta * (3.0 * theta * theta - 1.0)
  ) + 0.5 * by_j2 * p * sin_i * sin_i * cos_2u
  if not (radius.real() >= 1.0) { return none }

  direction(
    latitude - 0.25 * by_j2 * (7.0 * theta * theta - 1.0) * sin_2u,
    mean.node + 1.5 * by_j2 * theta * sin_2u,
    mean.inclination + 1.5 * by_j2 * theta * sin_i * cos_2u,
  ).scale(radius)
}

// Returns the eccentric anomaly plus the argument of perigee, by Newton's method.
fn solve_kepler<T: Elementary>(mean_latitude: T, e_x: T, e_y: T) -> T {
  target = mean_latitude - (mean_latitude.real() / tau).round() * tau
  var angle = target
  for _ in 0..10 {
    (sin, cos) = angle.sin_cos()
    step = (target - e_y * cos + e_x * sin - angle) / (1.0 - e_x * cos - e_y * sin)
    angle += step.max(T(-0.95)).min(T(0.95))
    if step.real().abs() < 1e-12 { break }
  }

  angle
}

// Returns the unit vector at this argument of latitude, in the plane of an orbit.
pub fn direction<T: Elementary>(latitude: T, node: T, inclination: T) -> Vec3<T> {
  (sin_u, cos_u) = latitude.sin_cos()
  (sin_node, cos_node) = node.sin_cos()
  (sin_i, cos_i) = inclination.sin_cos()
  vec3(
    cos_node * cos_u - sin_node * cos_i * sin_u,
    sin_node * cos_u + cos_node * cos_i * sin_u,
    sin_i * sin_u,
  )
}
