// The form of the six elements and the drag term in which the fit takes its steps.
//
// A round orbit has no perigee, and a flat one has no node. Most orbits are close to one or the
// other, where a small change of shape swings those angles widely. These elements stay smooth
// there.
import math { tau }
import extra/dual { Elementary }
import ./choice { Choice, Quantity }
import ./elements { Classical, Elements }
import ./normal_equations { NormalEquations }
import ./sgp4

pub data Equinoctial<T: Float> {
  mean_motion: T,
  mean_longitude: T,
  // This pair points to the perigee, and its length is the eccentricity.
  perigee_x: T,
  perigee_y: T,
  // This pair points to the node, and its length is the tangent of half the inclination.
  node_x: T,
  node_y: T,
  drag: T,
}

pub Equinoctial is vector

// Where each pair begins in a set's array.
const perigee_x_index = 2
const node_x_index = 4

pub const drag_index = 6

// The way back to classical elements has no derivative where either pair is zero, and SGP4 ignores
// an eccentricity below 1e-6. So an orbit that's rounder or flatter than this is moved a few
// meters.
const shortest_pair = 2e-6

// Drag can soon use up an eccentricity that small, which leaves no slope to lead away from a
// circle. This one lasts, and is short of SGP4's jump at 0.0001.
const lasting_eccentricity = 9e-5

// Says when the angles are measured, which is best in the middle of the sightings. If that were a
// distant epoch, a step in one element would need a large, curved change in others to make up for
// it. What isn't fitted is held at the epoch, though, with the value that it has in `held`.
pub data Anchor { minutes_after_epoch: F64, fitted: Choice, held: Elements }

// A pair can only pass through zero if both its length and its angle are fitted, and a later angle
// can take up the half turn. Any other pair is kept as a length in x and an angle in y.
fn Anchor.has_free_perigee(self) -> Bool {
  @fitted.has(:eccentricity) and @fitted.has(:perigee) and @fitted.has(:anomaly)
}

fn Anchor.has_free_node(self) -> Bool {
  @fitted.has(:inclination)
    and @fitted.has(:node)
    and (@fitted.has(:perigee) or @fitted.has(:anomaly))
}

// Returns the quantity whose length this step would make negative, and where that is in the array.
pub fn Anchor.first_below_zero(self, from: [F64; 7], step: [F64; 7]) -> (Quantity, Int)? {
  reached = Equinoctial.from_array(from) + Equinoctial.from_array(step)
  if not @has_free_perigee() and reached.perigee_x < 0.0 { return (:eccentricity, perigee_x_index) }
  if not @has_free_node() and reached.node_x < 0.0 { return (:inclination, node_x_index) }
  none
}

// The angle of a short pair hardly moves the satellite, and nor does an eccentricity that drag has
// used up. Their steps would be far too long, and enough damping for them would stall the rest. So
// they're damped at least as if each radian moved every sighting by a radian.
pub fn Anchor.steady_pairs(self, edit equations: NormalEquations, total_weight: F64) {
  stiffness = total_weight * 1.0.to_degrees().powi(2)
  for (x_index, is_free) in [
    (perigee_x_index, @has_free_perigee()),
    (node_x_index, @has_free_node()),
  ] {
    if is_free { continue }
    equations.stiffen(x_index, stiffness)
    equations.stiffen(x_index + 1, stiffness)
  }
}

fn to_pair(length: F64, angle: F64, is_free: Bool) -> (F64, F64) {
  if is_free { (length * angle.cos(), length * angle.sin()) } else { (length, angle) }
}

fn length_and_angle<T: Elementary>(x: T, y: T, is_free: Bool) -> (T, T) {
  if is_free { (x.hypot(y), y.atan2(x)) } else { (x, y) }
}

pub fn Anchor.equinoctial(self, elements: Elements) -> Equinoctial<F64> {
  var values = elements.values
  if @fitted.has(:eccentricity) and values.eccentricity < shortest_pair {
    values.eccentricity = lasting_eccentricity
  }

  if @fitted.has(:inclination) {
    values.inclination = max(values.inclination, 2.0 * shortest_pair)
  }

  drift = sgp4.steady_drift(values, elements.drag, @minutes_after_epoch)
  node = values.node + drift.node
  perigee_longitude = node + values.perigee + drift.perigee
  (perigee_x, perigee_y) = to_pair(values.eccentricity, perigee_longitude, @has_free_perigee())
  (node_x, node_y) = to_pair((values.inclination / 2.0).tan(), node, @has_free_node())
  Equinoctial {
    mean_motion: values.mean_motion,
    mean_longitude: perigee_longitude + values.mean_anomaly + drift.mean_anomaly,
    perigee_x,
    perigee_y,
    node_x,
    node_y,
    drag: elements.drag,
  }
}

// Returns the six elements and the drag term. Those that are held don't depend on the set.
pub fn Anchor.classical<T: Elementary>(self, set: Equinoctial<T>) -> (Classical<T>, T) {
  held = @held.values
  (eccentricity, fitted_perigee) =
    length_and_angle(set.perigee_x, set.perigee_y, @has_free_perigee())
  (node_length, fitted_node) = length_and_angle(set.node_x, set.node_y, @has_free_node())
  drag = @pick(:drag, set.drag, T(@held.drag))
  var values = Classical {
    inclination: @pick(:inclination, 2.0 * node_length.atan(), T(held.inclination)),
    node: T(held.node),
    eccentricity: @pick(:eccentricity, eccentricity, T(held.eccentricity)),
    perigee: T(held.perigee),
    mean_anomaly: T(held.mean_anomaly),
    mean_motion: @pick(:motion, set.mean_motion, T(held.mean_motion)),
  }

  drift = sgp4.steady_drift(values, drag, @minutes_after_epoch)
  node = @pick(:node, fitted_node, values.node + drift.node)
  perigee_longitude = @pick(:perigee, fitted_perigee, node + values.perigee + drift.perigee)
  if @fitted.has(:node) { values.node = in_first_turn(node - drift.node) }
  if @fitted.has(:perigee) {
    values.perigee = in_first_turn(perigee_longitude - node - drift.perigee)
  }

  if @fitted.has(:anomaly) {
    values.mean_anomaly = in_first_turn(set.mean_longitude - perigee_longitude - drift.mean_anomaly)
  }

  (values, drag)
}

fn Anchor.pick<T: Float>(self, quantity: Quantity, if_fitted: T, if_held: T) -> T {
  if @fitted.has(quantity) { if_fitted } else { if_held }
}

// An element set holds angles from zero up to one turn. That matters during the fit too, since for
// a high, flat orbit SGP4's answer depends on which turn the node is counted in.
fn in_first_turn<T: Float>(angle: T) -> T { angle - (angle.real() / tau).floor() * tau }

pub fn Equinoctial.from_array<T: Float>(parts: [T; 7]) -> Equinoctial<T> {
  [mean_motion, mean_longitude, perigee_x, perigee_y, node_x, node_y, drag] = parts
  Equinoctial { mean_motion, mean_longitude, perigee_x, perigee_y, node_x, node_y, drag }
}

pub fn Equinoctial.array<T: Float>(self) -> [T; 7] {
  [@mean_motion, @mean_longitude, @perigee_x, @perigee_y, @node_x, @node_y, @drag]
}
