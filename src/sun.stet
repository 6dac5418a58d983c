// Where the Sun is, and what it lights.
import vectors { Vec3, vec3 }
import extra/dual { Elementary }  // for sin_cos
import ./earth

const distance_km = 149_597_870.7

// Returns the Sun's position in SGP4's frame, by the Astronomical Almanac's short formula. Its
// direction is good to about 0.01 degrees. The distance is the average one.
pub fn position_km(moment: Moment) -> Vec3<F64> {
  days = earth.days_since_j2000(moment)
  anomaly = (357.528 + 0.9856003 * days).to_radians()
  longitude = 280.460 + 0.9856474 * days + 1.915 * anomaly.sin() + 0.020 * (2.0 * anomaly).sin()
  (sin_longitude, cos_longitude) = longitude.to_radians().sin_cos()
  (sin_obliquity, cos_obliquity) = (23.439 - 0.0000004 * days).to_radians().sin_cos()
  vec3(cos_longitude, cos_obliquity * sin_longitude, sin_obliquity * sin_longitude) * distance_km
}

// The Earth's shadow is taken to be a cylinder, whose edge is where half of the Sun is hidden.
pub fn lights(sun_km: Vec3<F64>, satellite_km: Vec3<F64>) -> Bool {
  toward_sun = sun_km / sun_km.length()
  satellite_km.dot(toward_sun) > 0.0 or satellite_km.cross(toward_sun).length() > earth.radius_km
}

// This is example 25.a of Meeus's "Astronomical Algorithms".
test "the Sun is where a published example has it" {
  october_13_1992 = Moment.from_seconds(718_934_400)
  sun = position_km(october_13_1992)
  expect sun.y.atan2(sun.x).to_degrees().is_near(198.38083 - 360.0, 0.01)
  expect (sun.z / sun.length()).asin().to_degrees().is_near(-7.78507, 0.01)
}

test "only what's right behind the Earth is in shadow" {
  sun = vec3(distance_km, 0.0, 0.0)
  expect lights(sun, each(vec3(7000.0, 0.0, 0.0), vec3(-7000.0, 0.0, 6400.0)))
  expect not lights(sun, each(vec3(-7000.0, 0.0, 0.0), vec3(-7000.0, 6300.0, 0.0)))
}
