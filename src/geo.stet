// Positions on the WGS 84 ellipsoid, and short distances between them.
import vectors { Vec2, vec2 }

const equator_radius = 6_378_137.0
const eccentricity_squared = 0.006_694_379_990_14

// Both are in degrees.
pub data Point { latitude: F64, longitude: F64 }

// Returns the meters in a degree of longitude (x) and in a degree of latitude (y).
fn scale_at(latitude: F64) -> Vec2<F64> {
  angle = latitude.to_radians()
  flatness = 1.0 - eccentricity_squared * angle.sin().powi(2)
  east_radius = equator_radius / flatness.sqrt()
  north_radius = east_radius * (1.0 - eccentricity_squared) / flatness
  vec2((east_radius * angle.cos()).to_radians(), north_radius.to_radians())
}

// Returns how many meters east (x) and north (y) of `origin` the point is.
fn Point.offset_from(self, origin: Point, scale: Vec2<F64>) -> Vec2<F64> {
  vec2((@longitude - origin.longitude) * scale.x, (@latitude - origin.latitude) * scale.y)
}

pub fn meters_between(from: Point, to: Point) -> F64 {
  to.offset_from(from, scale_at((from.latitude + to.latitude) / 2.0)).length()
}
