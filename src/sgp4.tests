import ./samples
import ./tle

fn position(text: Str, minutes: Int) -> Vec3<F64>? {
  set = tle.parse(text)
  Orbit(set.epoch, set.drag, set.elements.values).position_km(set.epoch + 1m * minutes)
}

// The expected positions are the report's own, in kilometers, and have to match to a centimeter.
fn expect_position(text: Str, minutes: Int, x: F64, y: F64, z: F64) {
  found = position(text, minutes) else panic("there's no position")
  expect (found - vec3(x, y, z)).length() < 1e-5
}

test "an eccentric orbit matches the report" {
  expect_position(samples.vanguard, 0, 7022.46529266, -1400.08296755, 0.03995155)
  expect_position(samples.vanguard, 360, -7154.03120202, -3783.17682504, -3536.19412294)
  expect_position(samples.vanguard, 720, -7134.59340119, 6531.68641334, 3260.27186483)
  expect_position(samples.vanguard, 1440, -938.55923943, -6268.18748831, -4294.02924751)
}

test "a low orbit matches the report" {
  expect_position(samples.delta_debris, 0, 3988.31022699, 5498.96657235, 0.90055879)
  expect_position(samples.delta_debris, 120, -3935.69800083, 409.10980837, 5471.33577327)
}

test "an orbit with a very low perigee matches the report" {
  expect_position(samples.low_perigee, 0, 2328.96975262, -5995.22051338, 1719.97297192)
  expect_position(samples.low_perigee, 360, 2456.10706533, -6071.93855503, 1222.89768554)
  expect_position(samples.low_perigee, 1440, 2742.55398832, -6079.67009123, -326.39012649)
}

test "orbits that feel the Sun and the Moon match the report" {
  expect_position(samples.transfer, 0, 7473.37102491, 428.94748312, 5828.74846783)
  expect_position(samples.transfer, 360, -3305.22148694, 32410.84323331, -24697.16974954)
  expect_position(samples.transfer, 1440, 9787.87836256, 33753.32249667, -15030.79874625)
  expect_position(samples.flat_transfer, 0, -8801.60046706, -0.03357557, -0.44522743)
  expect_position(samples.flat_transfer, 120, -1684.34352858, -31555.95196340, 3888.99944319)
}

test "a satellite that has come down stays down" {
  years = each(3, 10, 30, 100, 1000)
  expect position(samples.low_perigee, years * 365 * 1440) is none
}
