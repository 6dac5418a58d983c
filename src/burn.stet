// What sightings can tell of the mean motion, when a burn may have changed it.
import math { pi }
import ./choice { Choice }
import ./elements { Elements }
import ./ranking
import ./residuals { Model }
import ./sampling
import ./sgp4
import ./sightings { Sighting }

// Three passes of three sightings each settle the mean motion of a low orbit. If the drag term is
// fitted with it, they can make up any count of turns between three, so it takes four.
pub fn is_sure_to_show(start: Elements, fitted: Choice, sightings: [Sighting]) -> Bool {
  passes = if fitted.has(:motion) and fitted.has(:drag) { 4 } else { 3 }
  not sgp4.is_in_deep_space(start.values) and sampling.full_passes(start, sightings).size >= passes
}

// Of the fits that the sightings can't tell from the best, returns the index of the one whose mean
// motion is nearest the starting one. Two that have the satellite go around the same number of
// times between the sightings have found the same mean motion, and then the earlier one stands.
pub fn find_nearest_motion(
  model: Model,
  start: Elements,
  found: [Elements],
  sightings: [Sighting],
) -> Int {
  is_contender = ranking.find_contenders(model, found, sightings)
  minutes = sampling.middle_stretch(sightings).minutes
  var chosen = is_contender.find(true) else panic("the best is a contender")
  for index, elements in found {
    is_nearer = elements.motion_gap(start) < found[chosen].motion_gap(start)
    is_another = elements.motion_gap(found[chosen]) * minutes > pi
    if is_contender[index] and is_nearer and is_another { chosen = index }
  }

  chosen
}
