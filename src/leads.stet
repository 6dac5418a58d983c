// How far along its orbit a sighting puts the satellite, compared with a set of elements.
import math { pi, tau }
import ./earth
import ./elements { Elements }
import ./residuals { Model }
import ./sgp4
import ./sightings { Sighting }

// Returns the same angle, within half a turn of zero.
pub fn shorter_way(radians: F64) -> F64 { radians - (radians / tau).round() * tau }

// Returns how many radians of mean anomaly the satellite was ahead of the elements, to a degree or
// so, as only the steady drift of the orbit is followed. Unlike a residual, that means as much when
// they put it on the far side of the Earth. Returns none if the orbit is lower than the site there.
pub fn lead(model: Model, elements: Elements, sighting: Sighting) -> F64? {
  mean = elements.values
  e = mean.eccentricity
  drift = sgp4.steady_drift(mean, elements.drag, model.minutes_to(sighting.moment))
  (perigee, node) = (mean.perigee + drift.perigee, mean.node + drift.node)
  to_perigee = sgp4.direction(perigee, node, mean.inclination)
  sideways = sgp4.direction(perigee + pi / 2.0, node, mean.inclination)

  // A sighting gives no distance. That depends on the place along the orbit, so each is found from
  // the other in turn.
  axis_km = sgp4.semi_major_axis(mean.mean_motion) * earth.radius_km
  var anomaly = pi / 2.0  // the eccentric anomaly
  for _ in 0..3 {
    radius_km = axis_km * (1.0 - e * anomaly.cos())
    position_km = try model.site.position_seen(sighting.seen, sighting.moment, radius_km)
    anomaly = ((1.0 - e * e).sqrt() * position_km.dot(sideways)).atan2(
      position_km.dot(to_perigee) + e * radius_km
    )
  }

  shorter_way(anomaly - e * anomaly.sin() - mean.mean_anomaly - drift.mean_anomaly)
}
