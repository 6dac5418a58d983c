// The angle between the planes of two element sets, from 0 to 180 degrees.
import ./tle { Tle }

// Angles here are whole numbers of a set's last digit, so their sums and differences are exact.
const degree = 10_000.0

const limit = 5.0 * degree

// Returns the tilt in degrees, if it's over the limit.
pub fn if_excessive(one: Tle, other: Tle) -> F64? {
  (first, second) = (one.elements.values, other.elements.values)
  (inclination, other_inclination) = (as_written(first.inclination), as_written(second.inclination))

  // The tilt's haversine is a blend of those that it would have with the nodes together and half a
  // turn apart. In this form, a tilt of just the limit leaves no excess from rounding.
  together = haversine(inclination - other_inclination) - haversine(limit)
  opposite = haversine(inclination + other_inclination) - haversine(limit)
  share = haversine(as_written(first.node) - as_written(second.node))
  excess = together * (1.0 - share) + opposite * share
  if not (excess > 0.0) { return none }

  // Rounding may take the haversine of half a turn just past one.
  2.0 * min(haversine(limit) + excess, 1.0).sqrt().asin().to_degrees()
}

fn as_written(radians: F64) -> F64 { (radians.to_degrees() * degree).round() }

fn haversine(angle: F64) -> F64 {
  shorter = min(angle.abs(), 360.0 * degree - angle.abs())
  (shorter / degree / 2.0).to_radians().sin().powi(2)
}
