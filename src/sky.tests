import ./timestamp

// This is the worked example in T. S. Kelso's "Orbital Coordinate Systems, Part II".
test "Mir appears where a published example has it" {
  moment = timestamp.parse("1995-11-18T12:46:00.000Z") else panic("bad time")
  mir = Site(45.0, -93.0, 0.0).direction_to(vec3(-4400.594, 1932.870, 4760.712), moment)
  expect mir.azimuth.is_near(100.36, 0.01)
  expect mir.elevation.is_near(81.52, 0.01)
}

test "the pole star is due north, as high as the latitude" {
  latitude = each(-33.9, 0.0, 52.2)
  star = Site(latitude, each(-120.0, 18.4), 0.0).direction_to(vec3(0.0, 0.0, 1e15), Moment.epoch())
  expect star.azimuth.to_radians().cos().is_near(1.0, 1e-12)
  expect star.elevation.is_near(latitude, 1e-6)
}

test "a site stands on the ellipsoid, raised by its height" {
  expect (Site(0.0, 90.0, 2000.0).position_km - vec3(0.0, 6380.137, 0.0)).length() < 1e-6
  expect (Site(-90.0, 0.0, 0.0).position_km - vec3(0.0, 0.0, -6356.752314)).length() < 1e-6
}

test "a satellite in the west has an azimuth of 270 degrees" {
  angle = earth.sidereal_angle(Moment.epoch()) - 0.1
  position_km = vec3(angle.cos(), angle.sin(), 0.0) * 7000.0
  expect Site(0.0, 0.0, 0.0).direction_to(position_km, Moment.epoch()).azimuth.is_near(270.0, 1e-9)
}

test "a position is found again from its direction and its distance from the Earth's center" {
  site = Site(each(-33.9, 52.2), each(-120.0, 18.4), 100.0)
  moment = Moment.epoch() + each(0h, 7h)
  position_km = each(vec3(-4400.0, 1900.0, 4800.0), vec3(30_000.0, -29_000.0, 10.0))
  seen = site.direction_to(position_km, moment)
  found = site.position_seen(seen, moment, position_km.length()) else panic("too low")
  expect (found - position_km).length() < 1e-6
  expect site.position_seen(seen, moment, 6300.0) is none
}
