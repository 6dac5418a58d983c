// Where a position in space appears in a watcher's sky.
import vectors { Vec3, vec2, vec3 }
import extra/dual { Elementary }
import extra/space { Mat3, Quat }
import ./earth

// The WGS 84 ellipsoid, which maps and satellite receivers use.
const equatorial_radius_km = 6378.137
const flattening = 1.0 / 298.257223563

// A place and its horizon, in the frame that turns with the Earth.
pub type Site { position_km: Vec3<F64>, east: Vec3<F64>, north: Vec3<F64>, up: Vec3<F64> }

// Both are in degrees, with no refraction. The azimuth runs from north through east, 0 to 360.
pub data Direction<T: Float> { azimuth: T, elevation: T }

// The angles are in degrees north and east.
pub fn Site.new(latitude: F64, longitude: F64, height_meters: F64) -> Site {
  (sin_latitude, cos_latitude) = latitude.to_radians().sin_cos()
  (sin_longitude, cos_longitude) = longitude.to_radians().sin_cos()
  up = vec3(cos_latitude * cos_longitude, cos_latitude * sin_longitude, sin_latitude)
  east = vec3(-sin_longitude, cos_longitude, 0.0)

  squash = (1.0 - flattening).powi(2)
  normal_km = equatorial_radius_km / (cos_latitude.powi(2) + squash * sin_latitude.powi(2)).sqrt()
  surface_km = vec3(up.x, up.y, squash * up.z) * normal_km
  Site { position_km: surface_km + up * (height_meters / 1000.0), east, north: up.cross(east), up }
}

// The position is in SGP4's frame, which doesn't turn with the Earth.
pub fn Site.direction_to<T: Elementary>(
  self,
  position_km: Vec3<T>,
  moment: Moment,
) -> Direction<T> {
  to_earth_frame =
    Quat.from_rotation_vector(constant<T>(vec3(0.0, 0.0, -earth.sidereal_angle(moment))))
  to_horizon =
    Mat3 { x: constant<T>(@north), y: constant<T>(@east), z: constant<T>(@up) }.transpose()
  local = to_horizon.apply(to_earth_frame.rotate(position_km) - constant<T>(@position_km))

  degrees_per_radian = 1.0.to_degrees()
  azimuth = space.angle_of(local.xy()) * degrees_per_radian
  Direction {
    azimuth: if azimuth.real() < 0.0 { azimuth + 360.0 } else { azimuth },
    elevation: space.angle_of(vec2(local.xy().length(), local.z)) * degrees_per_radian,
  }
}

// Returns the position that appears in this direction, and is this far from the Earth's center.
// Returns none if that's no higher than the site.
pub fn Site.position_seen(
  self,
  seen: Direction<F64>,
  moment: Moment,
  radius_km: F64,
) -> Vec3<F64>? {
  if not (radius_km > @position_km.length()) { return none }

  (sin_azimuth, cos_azimuth) = seen.azimuth.to_radians().sin_cos()
  (sin_elevation, cos_elevation) = seen.elevation.to_radians().sin_cos()
  sight = (@north * cos_azimuth + @east * sin_azimuth) * cos_elevation + @up * sin_elevation
  along = @position_km.dot(sight)
  range_km = (along * along + radius_km * radius_km - @position_km.length_squared()).sqrt() - along
  from_earth_frame = Quat.from_rotation_vector(vec3(0.0, 0.0, earth.sidereal_angle(moment)))
  from_earth_frame.rotate(@position_km + sight * range_km)
}

fn constant<T: Float>(v: Vec3<F64>) -> Vec3<T> { vec3(T(v.x), T(v.y), T(v.z)) }
