// Where the tests take place. Away from the equator, `model.moved` turns meters into degrees.
import ./geo { Point }

pub const origin: Point = Point { latitude: 0.0, longitude: 11.0 }

// It's in the far south of Gabon, where a flat frame is least exact.
pub const camp: Point = Point { latitude: -3.9, longitude: 11.1 }

// Returns the point that's so many meters east and north of one by the equator. The lengths of a
// degree are rounded up, so a step that should tie with a limit is just within it.
pub fn stepped(from: Point, east: F64, north: F64) -> Point {
  Point {
    latitude: from.latitude + north / 110_574.276,
    longitude: from.longitude + east / 111_319.491 / from.latitude.to_radians().cos(),
  }
}

pub fn near_origin(east: F64, north: F64) -> Point { stepped(origin, east, north) }

// Shares of the way to a pole, or to longitude 180.
const extreme_shares = [-1.0, -0.999_999_99, 0.0, 1e-300, 1e-9, 1.0]

pub type ShareIndex = Int where 0 <= it < 6

// A place at the ends of the Earth, or all but on top of another.
pub data Extreme { north: ShareIndex, east: ShareIndex }

pub fn extreme_share(index: ShareIndex) -> F64 { extreme_shares[index] }

pub fn Extreme.point(self) -> Point {
  Point { latitude: 90.0 * extreme_share(@north), longitude: 180.0 * extreme_share(@east) }
}
