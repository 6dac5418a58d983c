// The form of the six elements in which the fit takes its steps.
//
// A round orbit has no perigee, and a flat one has no node. Most orbits are close to one or the
// other, where a small change of shape swings those angles widely. These elements stay smooth
// there.
import math { tau }
import extra/dual { Elementary }
import ./elements { Classical, Elements }

pub data Equinoctial<T: Float> {
  mean_motion: T,
  mean_longitude: T,
  // This pair points to the perigee, and its length is the eccentricity.
  perigee_x: T,
  perigee_y: T,
  // This pair points to the node, and its length is the tangent of half the inclination.
  node_x: T,
  node_y: T,
}

pub Equinoctial is vector

// The way back to classical elements has no derivative where either pair is zero, and SGP4 ignores
// an eccentricity below 1e-6. So an orbit that's rounder or flatter than this is moved a few
// meters.
const shortest_pair = 2e-6

pub fn near(elements: Elements) -> Equinoctial<F64> {
  values = elements.values
  perigee_longitude = values.node + values.perigee
  eccentricity = max(values.eccentricity, shortest_pair)
  tilt = max((values.inclination / 2.0).tan(), shortest_pair)
  Equinoctial {
    mean_motion: values.mean_motion,
    mean_longitude: perigee_longitude + values.mean_anomaly,
    perigee_x: eccentricity * perigee_longitude.cos(),
    perigee_y: eccentricity * perigee_longitude.sin(),
    node_x: tilt * values.node.cos(),
    node_y: tilt * values.node.sin(),
  }
}

pub fn Equinoctial.classical<T: Elementary>(self) -> Classical<T> {
  perigee_longitude = @perigee_y.atan2(@perigee_x)

  // For a high, flat orbit, SGP4's answer depends on the node being from zero up to one turn.
  signed_node = @node_y.atan2(@node_x)
  node = if signed_node.real() < 0.0 { signed_node + tau } else { signed_node }
  Classical {
    inclination: 2.0 * @node_x.hypot(@node_y).atan(),
    node,
    eccentricity: @perigee_x.hypot(@perigee_y),
    perigee: perigee_longitude - node,
    mean_anomaly: @mean_longitude - perigee_longitude,
    mean_motion: @mean_motion,
  }
}

pub fn Equinoctial.from_array<T: Float>(parts: [T; 6]) -> Equinoctial<T> {
  [mean_motion, mean_longitude, perigee_x, perigee_y, node_x, node_y] = parts
  Equinoctial { mean_motion, mean_longitude, perigee_x, perigee_y, node_x, node_y }
}

pub fn Equinoctial.array<T: Float>(self) -> [T; 6] {
  [@mean_motion, @mean_longitude, @perigee_x, @perigee_y, @node_x, @node_y]
}
