// The form of the six elements in which the fit takes its steps.
//
// A round orbit has no perigee, and a flat one has no node. Most orbits are close to one or the
// other, where a small change of shape swings those angles widely. These elements stay smooth
// there.
import math { tau }
import extra/dual { Elementary }
import ./elements { Classical, Elements }
import ./sgp4

pub data Equinoctial<T: Float> {
  mean_motion: T,
  mean_longitude: T,
  // This pair points to the perigee, and its length is the eccentricity.
  perigee_x: T,
  perigee_y: T,
  // This pair points to the node, and its length is the tangent of half the inclination.
  node_x: T,
  node_y: T,
}

pub Equinoctial is vector

// The way back to classical elements has no derivative where either pair is zero, and SGP4 ignores
// an eccentricity below 1e-6. So an orbit that's rounder or flatter than this is moved a few
// meters.
const shortest_pair = 2e-6

// Says when the angles are measured, which is best in the middle of the sightings. If that were a
// distant epoch, a step in one element would need a large, curved change in others to make up for
// it.
pub data Anchor { minutes_after_epoch: F64, drag: F64 }

pub fn Anchor.equinoctial(self, elements: Elements) -> Equinoctial<F64> {
  var values = elements.values
  values.eccentricity = max(values.eccentricity, shortest_pair)
  values.inclination = max(values.inclination, 2.0 * shortest_pair)

  drift = sgp4.steady_drift(values, @drag, @minutes_after_epoch)
  node = values.node + drift.node
  perigee_longitude = node + values.perigee + drift.perigee
  tilt = (values.inclination / 2.0).tan()
  Equinoctial {
    mean_motion: values.mean_motion,
    mean_longitude: perigee_longitude + values.mean_anomaly + drift.mean_anomaly,
    perigee_x: values.eccentricity * perigee_longitude.cos(),
    perigee_y: values.eccentricity * perigee_longitude.sin(),
    node_x: tilt * node.cos(),
    node_y: tilt * node.sin(),
  }
}

pub fn Anchor.classical<T: Elementary>(self, set: Equinoctial<T>) -> Classical<T> {
  perigee_longitude = set.perigee_y.atan2(set.perigee_x)
  node = set.node_y.atan2(set.node_x)
  anchored = Classical {
    inclination: 2.0 * set.node_x.hypot(set.node_y).atan(),
    node,
    eccentricity: set.perigee_x.hypot(set.perigee_y),
    perigee: perigee_longitude - node,
    mean_anomaly: set.mean_longitude - perigee_longitude,
    mean_motion: set.mean_motion,
  }

  drift = sgp4.steady_drift(anchored, T(@drag), @minutes_after_epoch)
  Classical {
    ..anchored,
    node: in_first_turn(anchored.node - drift.node),
    perigee: in_first_turn(anchored.perigee - drift.perigee),
    mean_anomaly: in_first_turn(anchored.mean_anomaly - drift.mean_anomaly),
  }
}

// An element set holds angles from zero up to one turn. That matters during the fit too, since for
// a high, flat orbit SGP4's answer depends on which turn the node is counted in.
fn in_first_turn<T: Float>(angle: T) -> T { angle - (angle.real() / tau).floor() * tau }

pub fn Equinoctial.from_array<T: Float>(parts: [T; 6]) -> Equinoctial<T> {
  [mean_motion, mean_longitude, perigee_x, perigee_y, node_x, node_y] = parts
  Equinoctial { mean_motion, mean_longitude, perigee_x, perigee_y, node_x, node_y }
}

pub fn Equinoctial.array<T: Float>(self) -> [T; 6] {
  [@mean_motion, @mean_longitude, @perigee_x, @perigee_y, @node_x, @node_y]
}
