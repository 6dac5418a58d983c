// How far sightings are from where a set of elements puts the satellite.
import vectors { Vec2, vec2 }
import extra/dual { Elementary }
import ./azimuth
import ./choice { Choice, Quantity }
import ./elements { Elements }
import ./sgp4 { Orbit }
import ./sightings { Sighting }
import ./sky { Direction, Site }

// All that a prediction needs, apart from the elements, and which of those a fit may change.
pub data Model {
  site: Site,
  epoch: Moment,
  fitted: Choice,
  // A drag term that has stopped at zero counts as fitted, but no step or search moves it.
  is_drag_stopped: Bool = false,
}

pub fn Model.varies(self, quantity: Quantity) -> Bool {
  @fitted.has(quantity) and not (quantity is :drag and @is_drag_stopped)
}

// Returns how many minutes after the epoch this is.
pub fn Model.minutes_to(self, moment: Moment) -> F64 { (moment - @epoch).float_seconds() / 60.0 }

// What was seen minus what was predicted.
pub type Residual<T: Float> {
  pub readonly azimuth_millidegrees: Int,
  pub readonly elevation_millidegrees: Int,

  // The same error as an angle on the sky, in degrees, across and up. It keeps the part of a
  // milli-degree that the other fields round away, so that the fit has a smooth slope to follow.
  pub readonly offset: Vec2<T>,
}
  claim -180_000 <= @azimuth_millidegrees < 180_000

// Returns a residual for each sighting, or none for one at whose time SGP4 has no position.
pub fn Model.residuals(self, elements: Elements, sightings: [Sighting]) -> List<Residual<F64>?> {
  claim result.size == sightings.size

  @residuals_from(Orbit(@epoch, elements.drag, elements.values), sightings)
}

pub fn Model.residuals_from<T: Elementary>(
  self,
  take orbit: Orbit<T>,
  sightings: [Sighting],
) -> List<Residual<T>?> {
  claim result.size == sightings.size

  sightings.map(sighting => {
    position_km = try orbit.position_km(sighting.moment)
    Residual.between(sighting.seen, @site.direction_to(position_km, sighting.moment))
  })
}

// Returns none if the prediction isn't a number.
fn Residual.between<T: Elementary>(seen: Direction<F64>, predicted: Direction<T>) -> Residual<T>? {
  claim if result is some(residual) {
    millidegrees((seen.azimuth - predicted.azimuth).real()) is some(raw)
      and (residual.azimuth_millidegrees - raw) % 360_000 == 0
  }

  azimuth_error = seen.azimuth - predicted.azimuth
  elevation_error = seen.elevation - predicted.elevation
  raw = try millidegrees(azimuth_error.real())
  wrapped = azimuth.wrap_error(raw)

  // A degree of azimuth covers less of the sky toward the zenith.
  across = (azimuth_error + F64(wrapped - raw) / 1000.0) * seen.elevation.to_radians().cos()
  Residual {
    azimuth_millidegrees: wrapped,
    elevation_millidegrees: try millidegrees(elevation_error.real()),
    offset: vec2(across, elevation_error),
  }
}

fn millidegrees(degrees: F64) -> Int? {
  // Any difference of two directions is rounded to the nearest milli-degree.
  claim if -720.0 <= degrees <= 720.0 {
    result is some(whole) and (F64(whole) - degrees * 1000.0).abs() <= 0.500001
  }

  (degrees * 1000.0).round().to_int()
}
