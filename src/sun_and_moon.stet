// The pull of the Sun and the Moon, which SGP4 adds for a period of 225 minutes or more. Short
// names such as s1 and z31 are the symbols of the report that src/sgp4.stet follows.
import math { pi, tau }
import extra/dual { Elementary }
import ./earth
import ./elements { Classical }

pub type Pull<T: Elementary> { bodies: [BodyTerms<T>; 2], pub readonly rates: Classical<T> }

// A body's orbit around the Earth at the epoch. Its angles are measured from the equator.
data Body { strength: F64, orbit: Classical<F64> }

// A change to an orbit. The report writes it in a form that stays finite for a flat orbit.
data Change<T: Float> {
  eccentricity: T,
  inclination: T,
  mean_anomaly: T,
  perigee: T,  // plus the change in the node times the cosine of the inclination
  node: T,     // times the sine of the inclination
}

Change is vector

// What one body does each minute, and the sizes of three swings that repeat as it goes around.
data BodyTerms<T: Float> {
  body: Body,
  rate: Change<T>,
  by_f2: Change<T>,
  by_f3: Change<T>,
  by_sine: Change<T>,
}

pub fn Pull.new<T: Elementary>(epoch: Moment, mean: Classical<T>) -> Pull<T> {
  days_since_1900 = earth.days_since_j2000(epoch) + 36_525.0
  bodies = [body_terms(sun(days_since_1900), mean), body_terms(moon(days_since_1900), mean)]
  rate = bodies[0].rate + bodies[1].rate

  // Within three degrees of the equator, the node's drift is left out.
  is_flat = not (5.2359877e-2 <= mean.inclination.real() <= pi - 5.2359877e-2)
  node = if is_flat { T(0.0) } else { rate.node / mean.inclination.sin() }
  rates = Classical {
    inclination: rate.inclination,
    node,
    eccentricity: rate.eccentricity,
    perigee: rate.perigee - node * mean.inclination.cos(),
    mean_anomaly: rate.mean_anomaly,
    mean_motion: T(0.0),
  }

  Pull { bodies, rates }
}

fn sun(day: F64) -> Body {
  orbit = Classical {
    inclination: 0.39785416.atan2(0.91744867),
    node: 0.0,
    eccentricity: 0.01675,
    perigee: (-0.98088458).atan2(0.1945905),
    mean_anomaly: 6.2565837 + 0.017201977 * day,
    mean_motion: 1.19459e-5,
  }

  Body { strength: 2.9864797e-6, orbit }
}

fn moon(day: F64) -> Body {
  ecliptic_node = 4.5236020 - 9.2422029e-4 * day
  perigee_longitude = 5.8351514 + 0.0019443680 * day
  (sin_node, cos_node) = ecliptic_node.sin_cos()
  inclination = (0.91375164 - 0.03568096 * cos_node).acos()
  node = (0.089683511 * sin_node / inclination.sin()).asin()
  between_nodes = (0.39785416 * sin_node / inclination.sin()).atan2(
    node.cos() * cos_node + 0.91744867 * node.sin() * sin_node
  )
  orbit = Classical {
    inclination,
    node,
    eccentricity: 0.05490,
    perigee: perigee_longitude + between_nodes - ecliptic_node,
    mean_anomaly: 4.7199672 + 0.22997150 * day - perigee_longitude,
    mean_motion: 1.5835218e-4,
  }

  Body { strength: 4.7968065e-7, orbit }
}

fn body_terms<T: Elementary>(body: Body, mean: Classical<T>) -> BodyTerms<T> {
  (sin_g, cos_g) = body.orbit.perigee.sin_cos()
  (sin_body_i, cos_body_i) = body.orbit.inclination.sin_cos()
  (sin_h, cos_h) = (mean.node - body.orbit.node).sin_cos()
  (sin_i, cos_i) = mean.inclination.sin_cos()
  (sin_w, cos_w) = mean.perigee.sin_cos()
  e2 = mean.eccentricity.powi(2)
  beta2 = 1.0 - e2

  // The direction cosines between the body's orbit and the satellite's.
  a1 = cos_g * cos_h + sin_g * cos_body_i * sin_h
  a3 = cos_g * cos_body_i * sin_h - sin_g * cos_h
  a7 = sin_g * cos_body_i * cos_h - cos_g * sin_h
  a9 = sin_g * sin_h + cos_g * cos_body_i * cos_h
  a2 = cos_i * a7 + sin_i * (sin_g * sin_body_i)
  a4 = cos_i * a9 + sin_i * (cos_g * sin_body_i)
  a5 = cos_i * (sin_g * sin_body_i) - sin_i * a7
  a6 = cos_i * (cos_g * sin_body_i) - sin_i * a9
  (x1, x2) = (a1 * cos_w + a2 * sin_w, a3 * cos_w + a4 * sin_w)
  (x3, x4) = (a2 * cos_w - a1 * sin_w, a4 * cos_w - a3 * sin_w)
  (x5, x6, x7, x8) = (a5 * sin_w, a6 * sin_w, a5 * cos_w, a6 * cos_w)

  z31 = 12.0 * x1 * x1 - 3.0 * x3 * x3
  z32 = 24.0 * x1 * x2 - 6.0 * x3 * x4
  z33 = 12.0 * x2 * x2 - 3.0 * x4 * x4
  z1 = 6.0 * (a1 * a1 + a2 * a2) + (1.0 + e2) * z31
  z2 = 12.0 * (a1 * a3 + a2 * a4) + (1.0 + e2) * z32
  z3 = 6.0 * (a3 * a3 + a4 * a4) + (1.0 + e2) * z33
  z11 = -6.0 * a1 * a5 - e2 * (24.0 * x1 * x7 + 6.0 * x3 * x5)
  z12 = -6.0 * (a1 * a6 + a3 * a5) - e2 * (24.0 * (x2 * x7 + x1 * x8) + 6.0 * (x3 * x6 + x4 * x5))
  z13 = -6.0 * a3 * a6 - e2 * (24.0 * x2 * x8 + 6.0 * x4 * x6)
  z21 = 6.0 * a2 * a5 + e2 * (24.0 * x1 * x5 - 6.0 * x3 * x7)
  z22 = 6.0 * (a4 * a5 + a2 * a6) + e2 * (24.0 * (x2 * x5 + x1 * x6) - 6.0 * (x4 * x7 + x3 * x8))
  z23 = 6.0 * a4 * a6 + e2 * (24.0 * x2 * x6 - 6.0 * x4 * x8)

  s3 = body.strength / mean.mean_motion
  s2 = -0.5 * s3 / beta2.sqrt()
  s4 = s3 * beta2.sqrt()
  s1 = -15.0 * mean.eccentricity * s4

  zero = T(0.0)
  steady = Change {
    eccentricity: s1 * (x1 * x3 + x2 * x4),
    inclination: s2 * (z11 + z13),
    mean_anomaly: -s3 * (z1 + z3 - 14.0 - 6.0 * e2),
    perigee: s4 * (z31 + z33 - 6.0),
    node: -s2 * (z21 + z23),
  }

  by_f2 = Change {
    eccentricity: s1 * (x2 * x3 + x1 * x4),
    inclination: s2 * z12,
    mean_anomaly: -s3 * z2,
    perigee: s4 * z32,
    node: -s2 * z22,
  }

  by_f3 = Change {
    eccentricity: s1 * (x2 * x4 - x1 * x3),
    inclination: s2 * (z13 - z11),
    mean_anomaly: -s3 * (z3 - z1),
    perigee: s4 * (z33 - z31),
    node: -s2 * (z23 - z21),
  }

  by_sine = Change {
    eccentricity: zero,
    inclination: zero,
    mean_anomaly: s3 * (21.0 + 9.0 * e2),
    perigee: -9.0 * s4,
    node: zero,
  }

  BodyTerms {
    body,
    rate: steady * body.orbit.mean_motion,
    by_f2: by_f2 * 2.0,
    by_f3: by_f3 * 2.0,
    by_sine: by_sine * (2.0 * body.orbit.eccentricity),
  }
}

fn BodyTerms.swing<T: Float>(self, t: F64) -> Change<T> {
  orbit = @body.orbit
  mean_anomaly = orbit.mean_anomaly + orbit.mean_motion * t
  (sin, cos) = (mean_anomaly + 2.0 * orbit.eccentricity * mean_anomaly.sin()).sin_cos()
  @by_f2 * (0.5 * sin * sin - 0.25) + @by_f3 * (-0.5 * sin * cos) + @by_sine * sin
}

// Adds the steady effects to the mean elements of `t` minutes after the epoch.
pub fn Pull.with_drift<T: Elementary>(self, mean: Classical<T>, t: F64) -> Classical<T> {
  Classical {
    inclination: mean.inclination + @rates.inclination * t,
    node: mean.node + @rates.node * t,
    eccentricity: mean.eccentricity + @rates.eccentricity * t,
    perigee: mean.perigee + @rates.perigee * t,
    mean_anomaly: mean.mean_anomaly + @rates.mean_anomaly * t,
    mean_motion: mean.mean_motion,
  }
}

// Adds the periodic effects to the mean elements of `t` minutes after the epoch.
pub fn Pull.with_swings<T: Elementary>(self, take elements: Classical<T>, t: F64) -> Classical<T>? {
  swing = @bodies[0].swing(t) + @bodies[1].swing(t)
  var mean = elements
  mean.eccentricity += swing.eccentricity
  mean.inclination += swing.inclination
  mean.mean_anomaly += swing.mean_anomaly
  (sin_i, cos_i) = mean.inclination.sin_cos()

  if mean.inclination.real() >= 0.2 {
    node_shift = swing.node / sin_i
    mean.node += node_shift
    mean.perigee += swing.perigee - cos_i * node_shift
  } else {
    // Lyddane's form doesn't divide by the sine. Its result depends on which turn the node is
    // counted in, and an element set counts it from zero up to one turn at the epoch.
    node = mean.node - (mean.node.real() / tau).trunc() * tau
    node_shift = swing.node.atan2(sin_i + swing.inclination * cos_i)
    mean.node += node_shift
    mean.perigee += swing.perigee - cos_i * node_shift - swing.inclination * node * sin_i
  }

  if 0.0 <= mean.eccentricity.real() < 1.0 { mean } else { none }
}
