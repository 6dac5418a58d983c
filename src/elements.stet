// The six mean elements of an orbit, and its drag term.
import math { tau }
import ./choice { Quantity }

// Angles are in radians. T is a float, or a dual number when derivatives are wanted too.
pub data Classical<T: Float> {
  inclination: T,
  node: T,  // the right ascension of the ascending node
  eccentricity: T,
  perigee: T,  // the argument of perigee
  mean_anomaly: T,
  mean_motion: T,  // radians a minute
}

pub const minutes_per_day = 1440.0

// Converts a mean motion from the unit that it's published in.
pub fn radians_per_minute(revolutions_per_day: F64) -> F64 {
  revolutions_per_day * tau / minutes_per_day
}

// Returns the same numbers as another type, such as dual numbers with no slope.
pub fn constant<T: Float>(values: Classical<F64>) -> Classical<T> {
  Classical {
    inclination: T(values.inclination),
    node: T(values.node),
    eccentricity: T(values.eccentricity),
    perigee: T(values.perigee),
    mean_anomaly: T(values.mean_anomaly),
    mean_motion: T(values.mean_motion),
  }
}

// Elements that describe an ellipse. These are the only kind that is read, fitted or printed.
pub type Elements {
  pub readonly values: Classical<F64>,
  pub readonly drag: F64,  // B*, for each Earth radius
}
  claim 0.0 <= @values.eccentricity < 1.0
  claim @values.mean_motion > 0.0

pub fn Elements.of(values: Classical<F64>, drag: F64) -> Elements? {
  claim (result is not none) == (0.0 <= values.eccentricity < 1.0 and values.mean_motion > 0.0)
  claim if result is some(elements) {
    identical(elements.values, values) and identical(elements.drag, drag)
  }

  if 0.0 <= values.eccentricity < 1.0 and values.mean_motion > 0.0 {
    Elements { values, drag }
  } else {
    none
  }
}

pub fn Elements.with_drag(self, drag: F64) -> Elements { Elements { ..self, drag } }

// Returns the same orbit, with the satellite this many radians of mean anomaly further along it.
pub fn Elements.advanced(self, radians: F64) -> Elements {
  Elements { ..self, values: Classical { ..@values, mean_anomaly: @values.mean_anomaly + radians } }
}

pub fn Elements.with_anomaly_of(self, other: Elements) -> Elements {
  Elements { ..self, values: Classical { ..@values, mean_anomaly: other.values.mean_anomaly } }
}

pub fn Elements.value(self, quantity: Quantity) -> F64 {
  match quantity {
    :inclination => @values.inclination
    :node => @values.node
    :eccentricity => @values.eccentricity
    :perigee => @values.perigee
    :anomaly => @values.mean_anomaly
    :motion => @values.mean_motion
    :drag => @drag
  }
}

// Returns the same elements with this much added to one quantity, if they're still an ellipse.
pub fn Elements.plus(self, quantity: Quantity, amount: F64) -> Elements? {
  var values = @values, drag = @drag
  match quantity {
    :inclination => values.inclination += amount
    :node => values.node += amount
    :eccentricity => values.eccentricity += amount
    :perigee => values.perigee += amount
    :anomaly => values.mean_anomaly += amount
    :motion => values.mean_motion += amount
    :drag => drag += amount
  }

  Elements.of(values, drag)
}

// Returns how far apart the two mean motions are, in radians a minute.
pub fn Elements.motion_gap(self, other: Elements) -> F64 {
  (@values.mean_motion - other.values.mean_motion).abs()
}
