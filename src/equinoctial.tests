import ./samples
import ./sgp4 { Orbit }
import ./tle

test "the way there and back leaves the satellite where it was" {
  set = tle.parse(each(samples.vanguard, samples.delta_debris, samples.flat_transfer))
  back = Equinoctial.from_array(near(set.elements).array()).classical()
  later = set.epoch + 30h
  before = Orbit(set.epoch, set.drag, set.elements.values).position_km(later) else panic("it fell")
  after = Orbit(set.epoch, set.drag, back).position_km(later) else panic("it fell")
  expect (after - before).length() < 1e-6
}
