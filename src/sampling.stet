// Picks out the sightings that say most about the mean motion.
import math { pi }
import ./elements { Elements }
import ./sightings { Sighting }

// A sample has this many sightings from all over, and three from each of the fullest passes.
const spread_size = 40
const fullest_passes = 10

// Returns few enough sightings to fit many times, or none if they're that few already. A pass that
// was glimpsed says as much about the mean motion as one that was filmed, so it gets a share too.
pub fn sample(elements: Elements, sightings: [Sighting]) -> List<Sighting>? {
  if sightings.size <= spread_size + 3 * fullest_passes { return none }

  var chosen = spread(in_time_order(sightings), spread_size)
  fullest_first = by_pass(elements, sightings).sorted_by(pass => -pass.size)
  for pass in fullest_first.first_items(fullest_passes) {
    for sighting in spread(pass, 3) { chosen.push_unique(sighting) }
  }

  chosen
}

// Returns the middle sighting of each of up to this many passes, from the first pass to the last. A
// sighting that's alone may have the wrong date, so it's only used if there are few other passes.
pub fn one_from_each_pass(elements: Elements, sightings: [Sighting], most: Int) -> List<Sighting> {
  var passes = by_pass(elements, sightings)
  if passes.count(pass => pass.size > 1) >= most - 1 { passes.retain(pass => pass.size > 1) }

  middles = passes.map(pass => pass[pass.size / 2])
  if middles.size <= most { middles } else { spread(middles, most) }
}

// Returns this many, evenly spaced from the first to the last.
fn spread(sightings: [Sighting], count: Int) -> List<Sighting> {
  List.filled_by(count, index => sightings[index * (sightings.size - 1) / (count - 1)])
}

// Groups the sightings into passes, each of which lasts less than half an orbit.
pub fn by_pass(elements: Elements, sightings: [Sighting]) -> List<List<Sighting>> {
  half_orbit = pi / elements.values.mean_motion
  var passes = List<List<Sighting>>()
  for sighting in in_time_order(sightings) {
    if passes.last() is some(pass) and minutes_between(pass[0], sighting) < half_orbit {
      passes[passes.size - 1].push(sighting)
    } else {
      passes.push([sighting])
    }
  }

  passes
}

// Returns the passes that have three or more sightings.
pub fn full_passes(elements: Elements, sightings: [Sighting]) -> List<List<Sighting>> {
  by_pass(elements, sightings).filter(pass => pass.size >= 3)
}

// Sightings that are further than this from the middle one may well have the wrong date, and the
// search takes longer the more time they span.
const max_reach = 24h * 60

// The sightings that are within reach of the middle one, and the time from the first to the last.
pub data Stretch { sightings: List<Sighting>, minutes: F64 }

pub fn middle_stretch(sightings: [Sighting]) -> Stretch {
  in_order = in_time_order(sightings)
  middle = in_order[in_order.size / 2].moment
  near = in_order.filter(sighting => middle - max_reach <= sighting.moment <= middle + max_reach)
  Stretch { minutes: minutes_between(near[0], near[near.size - 1]), sightings: near }
}

fn in_time_order(sightings: [Sighting]) -> List<Sighting> {
  sightings.sorted_by(sighting => sighting.moment)
}

fn minutes_between(earlier: Sighting, later: Sighting) -> F64 {
  (later.moment - earlier.moment).float_seconds() / 60.0
}
