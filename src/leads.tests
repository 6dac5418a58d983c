import ./samples
import ./tle
import ./watcher

test "a sighting tells how far the elements are behind, wherever they put the satellite" {
  truth =
    tle.parse(each(samples.delta_debris, samples.vanguard, samples.molniya, samples.geostationary))
  degrees = each(0.0, 5.0, -100.0, 179.0)
  behind = truth.elements.advanced(-degrees.to_radians())
  for sighting in watcher.exact_sightings(truth, 20) {
    found = lead(watcher.model_for(truth), behind, sighting) else panic("underground")
    expect found.to_degrees().is_near(degrees, 1.0)
  }
}
