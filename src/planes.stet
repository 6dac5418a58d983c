// Looks for the plane of a high, flat orbit from several starts.
//
// In SGP4, the Sun and the Moon change the inclination at a rate that depends on the node, and may
// take it through zero. So planes that differ at the epoch can be much alike by the sightings, and
// no small step leads from one to another.
import ./elements { Classical, Elements }
import ./leads { shorter_way }
import ./misses { outlier_limit }
import ./outliers { Judgment }
import ./ranking
import ./residuals { Model }
import ./sgp4
import ./sightings { Sighting }

// A few years of the Sun and the Moon can undo an inclination of less than this.
const flat_inclination = 3.0.to_radians()

// Starts are tried on both sides of the inclination that they bring to zero, which is about this
// after three months.
const far_inclination = 0.2.to_radians()

// A fit that ends within these of the starting set has kept its plane.
const same_inclination = 0.01.to_radians()
const same_node = 15.0.to_radians()

// Fits that end in the same place differ by far less than this in their totals.
const same_total = 0.1

// Returns the fit with the lowest total, unless one that the sightings can't tell from it has kept
// the starting plane. Of equal ones, the first stands.
pub fn search(model: Model, start: Elements, first: Judgment, sightings: [Sighting]) -> Judgment {
  proved require first.is_sound(model, sightings)
  claim result.is_sound(model, sightings)

  others = starts(model, first.fit.elements)
  if others.is_empty() { return first }

  fits = [first] + others.map(elements => outliers.settle(model, elements, sightings))
  is_contender = ranking.find_contenders(model, fits.map(it => it.fit.elements), sightings)
  ranks = List.filled_by(fits.size, index => {
    Judgment { fit, has_converged, .. } = fits[index]

    // A fit that crawls may be on the edge of a jump, and lose what it has gained once it's
    // rounded.
    doubts = (not is_contender[index], not has_converged, not has_same_plane(fit.elements, start))
    (doubts, (total_with_outliers(fits[index]) / same_total).round())
  })

  fits[ranks.find_min_by(rank => rank) else panic("there's the first")]
}

// This only orders the contenders, which were found with the scatter allowed for. So an outlier
// costs the same here whatever the scatter, unlike in ranking.stet's `capped_total`. For sightings
// that are worse than they say, that one would favor a plane that bends to keep a blunder.
fn total_with_outliers(judgment: Judgment) -> F64 {
  judgment.fit.total + outlier_limit.powi(2) * F64(judgment.is_outlier.count(it => it))
}

fn has_same_plane(one: Elements, other: Elements) -> Bool {
  (one.values.inclination - other.values.inclination).abs() < same_inclination
    and shorter_way(one.values.node - other.values.node).abs() < same_node
}

// Returns the elements with their node turned all around, and the satellite left in its place.
// There are no such starts unless the orbit is high and flat, and its plane is fitted.
fn starts(model: Model, found: Elements) -> List<Elements> {
  values = found.values
  if not (sgp4.is_in_deep_space(values) and values.inclination < flat_inclination) { return [] }
  if model.fitted.held_elements().any(it => it is :inclination | :node | :perigee) { return [] }

  var all = List<Classical<F64>>()
  for degrees in 0..360 by 30 {
    turn = F64(degrees).to_radians()
    for inclination in [0.0, max(values.inclination, far_inclination)] {
      all.push(Classical {
        ..values,
        inclination,
        node: values.node + turn,
        perigee: values.perigee - turn,
      })
    }
  }

  all.filter_map(turned => Elements.of(turned, found.drag))
}
