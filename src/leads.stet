// How far along its orbit a sighting puts the satellite, compared with a set of elements.
import math { pi, tau }
import extra/dual { Dual }
import ./choice { Quantity }
import ./earth
import ./elements { Elements, constant }
import ./residuals { Model }
import ./sgp4
import ./sightings { Sighting }

// Returns the same angle, within half a turn of zero.
pub fn shorter_way(radians: F64) -> F64 { radians - (radians / tau).round() * tau }

// Returns how many radians of mean anomaly the satellite was ahead of the elements, to a degree or
// so, as only the steady drift of the orbit is followed. Unlike a residual, that means as much when
// they put it on the far side of the Earth. Returns none if the orbit is lower than the site there.
pub fn lead(model: Model, elements: Elements, sighting: Sighting) -> F64? {
  mean = elements.values
  e = mean.eccentricity
  drift = sgp4.steady_drift(mean, elements.drag, model.minutes_to(sighting.moment))
  (perigee, node) = (mean.perigee + drift.perigee, mean.node + drift.node)
  to_perigee = sgp4.direction(perigee, node, mean.inclination)
  sideways = sgp4.direction(perigee + pi / 2.0, node, mean.inclination)

  // A sighting gives no distance. That depends on the place along the orbit, so each is found from
  // the other in turn.
  axis_km = sgp4.semi_major_axis(mean.mean_motion) * earth.radius_km
  var anomaly = pi / 2.0  // the eccentric anomaly
  for _ in 0..3 {
    radius_km = axis_km * (1.0 - e * anomaly.cos())
    position_km = try model.site.position_seen(sighting.seen, sighting.moment, radius_km)
    anomaly = ((1.0 - e * e).sqrt() * position_km.dot(sideways)).atan2(
      position_km.dot(to_perigee) + e * radius_km
    )
  }

  shorter_way(anomaly - e * anomaly.sin() - mean.mean_anomaly - drift.mean_anomaly)
}

// Returns elements that put the satellite at every second degree around its orbit when it was seen.
// If the anomaly is held, each other fitted quantity that can do that is tried in its place.
pub fn places_around(model: Model, start: Elements, sightings: [Sighting]) -> List<Elements> {
  var turns = List<F64>()
  for degrees in 2..360 by 2 { turns.push(F64(degrees).to_radians()) }

  if model.fitted.has(:anomaly) { return turns.map(radians => start.advanced(radians)) }

  times = sightings.map(sighting => model.minutes_to(sighting.moment)).sorted_by(it => it.abs())
  minutes = times[times.size / 2]
  leads_per_unit: [(Quantity, F64); 4] = [
    (:node, 1.0),
    (:perigee, 1.0),
    (:motion, minutes),
    (:drag, lead_per_drag(start, minutes)),
  ]
  leads_per_unit
    .filter(((quantity, _)) => model.varies(quantity))
    .flat_map(
      ((quantity, slope)) => turns.filter_map(it => start.plus(quantity, shorter_way(it) / slope))
    )
}

// Returns the slope by the drag term of how many radians the satellite is ahead at this time.
fn lead_per_drag(elements: Elements, minutes: F64) -> F64 {
  [drag] = Dual.variables([elements.drag])
  sgp4.steady_drift(constant<Dual<F64, 1>>(elements.values), drag, minutes).mean_anomaly.d[0]
}
