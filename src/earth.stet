// The Earth's gravity and rotation, as SGP4 has them. Its constants are those of WGS 72, since
// published elements are fitted with those.
import math { tau }

pub const radius_km = 6378.135
pub const j2 = 0.001082616
pub const j3 = -0.00000253881
pub const j4 = -0.00000165597

// The mean motion of an orbit of one Earth radius, in radians a minute.
pub const surface_motion = 60.0 / (radius_km * radius_km * radius_km / 398600.8).sqrt()

// Returns the days since noon on January 1, 2000.
pub fn days_since_j2000(moment: Moment) -> F64 {
  (moment - Moment.from_seconds(946_728_000)).float_seconds() / 86_400.0
}

// Returns Greenwich mean sidereal time in radians (IAU 1982). UTC stands in for UT1.
pub fn sidereal_angle(moment: Moment) -> F64 {
  days = days_since_j2000(moment)
  centuries = days / 36_525.0
  seconds =
    67_310.54841 + centuries * (8_640_184.812866 + centuries * (0.093104 - 6.2e-6 * centuries))
  (days.floor_mod(1.0) + seconds / 86_400.0).floor_mod(1.0) * tau
}

// This is example 3-5 of Vallado's "Fundamentals of Astrodynamics and Applications".
test "sidereal time matches a published value" {
  august_20_1992_at_12_14 = Moment.from_seconds(714_312_840)
  expect sidereal_angle(august_20_1992_at_12_14).to_degrees().is_near(152.5787878, 1e-6)
}
