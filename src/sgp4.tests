import ./samples
import ./tle

fn position(text: Str, minutes: Int) -> Vec3<F64>? {
  set = tle.parse(text)
  Orbit(set.epoch, set.elements.drag, set.elements.values).position_km(set.epoch + 1m * minutes)
}

// The expected positions are the report's own, in kilometers, and have to match to a centimeter.
fn expect_position(text: Str, minutes: Int, x: F64, y: F64, z: F64) {
  found = position(text, minutes) else panic("there's no position")
  expect (found - vec3(x, y, z)).length() < 1e-5
}

test "an eccentric orbit matches the report" {
  expect_position(samples.vanguard, 0, 7022.46529266, -1400.08296755, 0.03995155)
  expect_position(samples.vanguard, 360, -7154.03120202, -3783.17682504, -3536.19412294)
  expect_position(samples.vanguard, 720, -7134.59340119, 6531.68641334, 3260.27186483)
  expect_position(samples.vanguard, 1440, -938.55923943, -6268.18748831, -4294.02924751)
}

test "a low orbit matches the report" {
  expect_position(samples.delta_debris, 0, 3988.31022699, 5498.96657235, 0.90055879)
  expect_position(samples.delta_debris, 120, -3935.69800083, 409.10980837, 5471.33577327)
}

test "orbits on either side of the limit for a round one have the right drag" {
  expect_position(samples.round_orbit, 120, -1816.87920942, -1835.78762132, 6661.07926465)
  expect_position(samples.round_orbit, 240, 1483.17364291, 5395.21248786, 4448.65907172)

  // This set is made up, and its position is from a second implementation of the theory.
  nearly_round = """
    1 99001U 85999B   27001.50000000  .00000000  00000-0  10000-2 0  9997
    2 99001  51.6000 163.0000 0002000  10.0000 200.0000 15.90000000 12343
    """
  expect_position(nearly_round, 1440, 6158.51953579, -2587.83672926, 77.22506007)
}

test "an orbit with a very low perigee matches the report" {
  expect_position(samples.low_perigee, 0, 2328.96975262, -5995.22051338, 1719.97297192)
  expect_position(samples.low_perigee, 360, 2456.10706533, -6071.93855503, 1222.89768554)
  expect_position(samples.low_perigee, 1440, 2742.55398832, -6079.67009123, -326.39012649)
}

test "orbits that feel the Sun and the Moon match the report" {
  expect_position(samples.transfer, 0, 7473.37102491, 428.94748312, 5828.74846783)
  expect_position(samples.transfer, 360, -3305.22148694, 32410.84323331, -24697.16974954)
  expect_position(samples.transfer, 1440, 9787.87836256, 33753.32249667, -15030.79874625)
  expect_position(samples.flat_transfer, 0, -8801.60046706, -0.03357557, -0.44522743)
  expect_position(samples.flat_transfer, 120, -1684.34352858, -31555.95196340, 3888.99944319)
}

test "resonant orbits match the report" {
  expect_position(samples.molniya, 0, 2349.89483350, -14785.93811562, 0.02119378)
  expect_position(samples.molniya, 240, 19752.78050009, -8600.07130962, 37522.72921090)
  expect_position(samples.molniya, 720, 2622.13222207, -15125.15464924, 474.51048398)
  expect_position(samples.molniya, 1440, 2890.80638268, -15446.43952300, 948.77010176)
  expect_position(samples.longer_molniya, 0, 13020.06750784, -2449.07193500, 1.15896030)
  expect_position(samples.longer_molniya, 120, 19190.32482476, 9249.01266902, 26596.71345328)
  expect_position(samples.longer_molniya, 1440, 14369.90303735, -1903.85601062, 1722.15319852)
  expect_position(samples.rounder_molniya, 120, 7309.62197950, 6076.00713664, 6800.08705263)
  expect_position(samples.rounder_molniya, 480, -23524.16689356, -13629.45124622, -30246.27899200)
  expect_position(samples.geostationary, 0, 42080.71852213, -2646.86387436, 0.81851294)
  expect_position(samples.geostationary, 120, 37740.00085593, 18802.76872802, 3.45512584)
  expect_position(samples.geostationary, 1440, 42119.96263499, -1925.77567263, -0.19827433)
}

test "a position doesn't depend on which were asked for before" (times: List<i16>) {
  set = tle.parse(samples.molniya)
  var orbit = Orbit(set.epoch, set.elements.drag, set.elements.values)
  for minutes in times {
    expect orbit.position_km(set.epoch + 1m * Int(minutes)) == position(samples.molniya, minutes)
  }
}

test "a satellite that has come down stays down" {
  years = each(3, 10, 30, 100, 1000)
  expect position(samples.low_perigee, years * 365 * 1440) is none
}

test "a resonant orbit is followed for a century each way, and no further" {
  century = each(-1, 1) * 36_525 * 1440
  expect position(samples.geostationary, century) is not none
  expect position(samples.geostationary, century + century.sign()) is none
}
