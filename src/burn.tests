import ./choice
import ./samples
import ./tle
import ./watcher

test "three passes of three are sure to show a burn only in a low orbit" {
  (set, is_low) = each((samples.vanguard, true), (samples.geostationary, false))
  truth = tle.parse(set)
  sightings = watcher.sightings_after(truth, [(0.0, 3), (2.0, 3), (4.0, 3)])
  expect is_sure_to_show(truth.elements, choice.six_elements, sightings) == is_low
  expect not is_sure_to_show(truth.elements, choice.six_elements, sightings[1..])
}

test "it takes a fourth pass if the drag term is fitted with the mean motion" {
  truth = tle.parse(samples.vanguard)
  sightings = watcher.sightings_after(truth, [(0.0, 3), (2.0, 3), (4.0, 3), (6.0, 3)])
  expect is_sure_to_show(truth.elements, watcher.choose("elements,drag"), sightings)
  expect not is_sure_to_show(truth.elements, watcher.choose("elements,drag"), sightings[1..])
  expect is_sure_to_show(truth.elements, watcher.choose("drag"), sightings[1..])
}
