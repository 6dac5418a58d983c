import ./samples
import ./sgp4 { Orbit }
import ./tle
import ./watcher

test "the way there and back leaves the satellite where it was" {
  set = tle.parse(each(samples.vanguard, samples.delta_debris, samples.flat_transfer))
  anchor = Anchor {
    minutes_after_epoch: each(0.0, -500.0, 90_000.0),
    fitted: watcher.choice_number(each(1..128)),
    held: set.elements,
  }

  (back, drag) = anchor.classical(Equinoctial.from_array(anchor.equinoctial(set.elements).array()))
  later = set.epoch + 30h
  before = Orbit(set.epoch, set.elements.drag, set.elements.values).position_km(later)
    else panic("it fell")
  after = Orbit(set.epoch, drag, back).position_km(later) else panic("it fell")
  expect (after - before).length() < 1e-6
}
