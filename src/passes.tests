import vectors
import extra/dual { Elementary }
import extra/space
import ./earth
import ./choice
import ./samples
import ./tle

// A second opinion on a round Earth, from the triangle of its center, the site and the satellite.
// Returns by how many degrees the tightest condition for being seen is met, or is missed if
// negative.
fn margin(set: Tle, latitude: F64, moment: Moment) -> F64 {
  satellite = Orbit(set.epoch, set.elements.drag, set.elements.values).position_km(moment)
    else panic("it fell")
  turn = earth.sidereal_angle(moment)
  (sin, cos) = latitude.to_radians().sin_cos()
  zenith = vectors.vec3(cos * turn.cos(), cos * turn.sin(), sin)
  the_sun = sun.position_km(moment)

  apart = space.angle_between(zenith, satellite)
  ratio = earth.radius_km / satellite.length()
  height = (apart.cos() - ratio).atan2(apart.sin()).to_degrees() - 10.0
  darkness = space.angle_between(zenith, the_sun).to_degrees() - 96.0
  light = (space.angle_between(satellite, -the_sun) - ratio.asin()).to_degrees()
  min(height, min(darkness, light))
}

test "the passes cover the times when it's plainly visible, and none when it plainly isn't" {
  set = tle.parse(samples.vanguard)
  latitude = each(-30.0, -10.0, 20.0)
  search = Search { from: set.epoch, until: set.epoch + 24h, min_elevation: 10.0 }
  forecast = predict(set, Site(latitude, 0.0, 0.0), search)
  expect forecast.stopped_at is none

  // On this date, the northern half of the orbit is on the day side.
  expect forecast.passes.is_empty() == (latitude > 0.0)

  for step in 0..24 * 360 {
    moment = set.epoch + 10s * step
    is_listed = forecast.passes.any(pass => pass.first.moment <= moment <= pass.last.moment)
    degrees = margin(set, latitude, moment)
    if degrees.abs() > 1.0 { expect is_listed == (degrees > 0.0) }
  }
}

// The Earth is as round as `margin` has it along the equator, so there the two agree closely.
fn expect_sharp_ends(set: Tle, pass: Pass) {
  expect margin(set, 0.0, pass.first.moment) > -0.005
    and margin(set, 0.0, pass.last.moment) > -0.005
  expect margin(set, 0.0, pass.first.moment - 1s) < 0.005
  expect margin(set, 0.0, pass.last.moment + 1s) < 0.005
}

fn passes_at_the_equator(set: Tle, from: Moment) -> List<Pass> {
  predict(set, Site(0.0, 0.0, 0.0), Search { from, until: from + 24h, min_elevation: 10.0 }).passes
}

test "a satellite that's always up is visible just while the Sun is 6 degrees below the horizon" {
  over_america = tle.parse(samples.geostationary)
  set = over_america.with_elements(over_america.elements.advanced(1.5), choice.six_elements)
    else panic("unwritable")
  [night] = passes_at_the_equator(set, set.epoch) else panic("expected one pass")
  expect 11h < night.last.moment - night.first.moment < 12h
  expect_sharp_ends(set, night)
}

test "a pass begins and ends at the very second that it clears the height or the shadow" {
  set = tle.parse(samples.vanguard)
  passes = passes_at_the_equator(set, set.epoch - 6h)
  expect not passes.is_empty()
  for pass in passes { expect_sharp_ends(set, pass) }
}

test "a pass is cut off at the ends of the search" {
  set = tle.parse(samples.vanguard)
  from = passes_at_the_equator(set, set.epoch - 6h)[0].first.moment + 5s
  search = Search { from, until: from + 10s, min_elevation: 10.0 }
  [pass] = predict(set, Site(0.0, 0.0, 0.0), search).passes else panic("expected one pass")
  expect pass.first.moment == from and pass.last.moment == from + 9s
}

fn point(second: Int, elevation: F64) -> Point {
  Point { moment: Moment.from_seconds(second), direction: Direction { azimuth: 0.0, elevation } }
}

test "a gap splits passes, and each has its own highest point" {
  var passes = List<Pass>()
  points = [point(1, 10.0), point(2, 30.0), point(3, 20.0), point(5, 15.0)]
  for next in points { add_point(edit passes, next) }
  expect passes == [
    Pass { first: points[0], highest: points[1], last: points[2] },
    Pass { first: points[3], highest: points[3], last: points[3] },
  ]
}

test "the search stops once the satellite has come down" {
  set = tle.parse(samples.low_perigee)
  from = set.epoch + 24h * 3650
  forecast =
    predict(set, Site(0.0, 0.0, 0.0), Search { from, until: from + 24h, min_elevation: 10.0 })
  expect forecast.passes.is_empty() and forecast.stopped_at is not none
}

// The Moon and the Sun lower this made-up orbit until it meets the ground, five days on.
const falling_transfer = """
  1 99001U 85999B   27001.50000000  .00000000  00000-0  00000-0 0  9994
  2 99001  27.0000   0.0000 7400000 135.0000 180.0000  2.25000000 12348
  """

test "no pass is listed for the night after a fall by day" {
  set = tle.parse(falling_transfer)
  from = set.epoch + 5 * 24h + 1h
  forecast =
    predict(set, Site(35.0, -80.0, 0.0), Search { from, until: from + 24h, min_elevation: 10.0 })
  expect forecast.passes.is_empty()
}

test "wherever the watcher is, the search ends at the very second of the fall" {
  set = tle.parse(falling_transfer)
  from = set.epoch + 5 * 24h - 6h
  var orbit = Orbit(set.epoch, set.elements.drag, set.elements.values), fall = from
  while orbit.position_km(fall) is not none { fall += 1s }

  site = Site(each(-80.0, 0.0, 35.0), each(-90.0, 0.0, 90.0, 180.0), 0.0)
  forecast = predict(set, site, Search { from, until: from + 24h, min_elevation: 10.0 })
  expect forecast.stopped_at == fall
  expect forecast.passes.all(pass => pass.last.moment < fall)
}
