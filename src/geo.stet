// Positions on the WGS 84 ellipsoid, and how they lie beside a straight leg of road.
//
// Each leg has a flat frame of its own, in meters at its middle latitude. So there's no projection
// zone to leave, and a line that's straight in degrees is straight in every frame.
import vectors { Vec2, vec2 }
import ./spans { Span }

const equator_radius = 6_378_137.0
const eccentricity_squared = 0.006_694_379_990_14

// Both are in degrees.
pub data Point { latitude: F64, longitude: F64 }

// Returns the meters in a degree of longitude (x) and in a degree of latitude (y).
fn scale_at(latitude: F64) -> Vec2<F64> {
  angle = latitude.to_radians()
  flatness = 1.0 - eccentricity_squared * angle.sin().powi(2)
  east_radius = equator_radius / flatness.sqrt()
  north_radius = east_radius * (1.0 - eccentricity_squared) / flatness
  vec2((east_radius * angle.cos()).to_radians(), north_radius.to_radians())
}

// Returns how many meters east (x) and north (y) of `origin` the point is.
fn Point.offset_from(self, origin: Point, scale: Vec2<F64>) -> Vec2<F64> {
  vec2((@longitude - origin.longitude) * scale.x, (@latitude - origin.latitude) * scale.y)
}

// Returns how many meters east (x) and north (y) it is from one point to the other.
pub fn offset_between(from: Point, to: Point) -> Vec2<F64> {
  to.offset_from(from, scale_at((from.latitude + to.latitude) / 2.0))
}

pub fn meters_between(from: Point, to: Point) -> F64 { offset_between(from, to).length() }

// In a leg's frame, x is meters along it and y is meters to its left.
pub type Leg {
  from: Point,
  to: Point,
  scale: Vec2<F64>,
  direction: Vec2<F64>,
  pub readonly meters: F64,
}

// Returns none if the points are the same.
pub fn leg_between(from: Point, to: Point) -> Leg? {
  scale = scale_at((from.latitude + to.latitude) / 2.0)
  offset = to.offset_from(from, scale)
  Leg { from, to, scale, direction: try offset.normalize(), meters: offset.length() }
}

pub fn to_millimeters(meters: F64) -> Int {
  (meters * 1000.0).round().to_int() else panic("a distance on Earth fits in an Int")
}

pub fn to_nanometers(meters: F64) -> Size {
  (meters * 1e9).round().to_int(0, 1 << 56) else panic("no leg is as long as 72,000 km")
}

pub fn span_between(from: F64, to: F64) -> Span {
  Span { from: to_millimeters(from), to: to_millimeters(to) }
}

pub fn Leg.point_at(self, millimeters: Int) -> Point { @point_after(F64(millimeters) / 1000.0) }

pub fn Leg.point_after(self, meters: F64) -> Point { @from.toward(@to, meters / @meters) }

fn Point.toward(self, other: Point, share: F64) -> Point {
  Point {
    latitude: @latitude + (other.latitude - @latitude) * share,
    longitude: @longitude + (other.longitude - @longitude) * share,
  }
}

// Returns the leg moved so many meters to its left, in the same frame.
pub fn Leg.shifted(self, meters: F64) -> Leg {
  degrees = @direction.perpendicular().scale(meters).over(@scale)
  Leg { ..self, from: @from.moved(degrees), to: @to.moved(degrees) }
}

fn Point.moved(self, degrees: Vec2<F64>) -> Point {
  Point { latitude: @latitude + degrees.y, longitude: @longitude + degrees.x }
}

pub fn Leg.locate(self, point: Point) -> Vec2<F64> {
  offset = point.offset_from(@from, @scale)
  vec2(@direction.dot(offset), @direction.cross(offset))
}

// Returns how far along the leg's line the point is, which is negative if it's behind the start.
pub fn Leg.meters_along(self, point: Point) -> F64 { @locate(point).x }

// Returns how far the point is from the leg's line, on either side.
pub fn Leg.meters_aside(self, point: Point) -> F64 { @locate(point).y.abs() }

// An end that's exactly on the axis counts as below it, so a ring crosses an even number of times.
fn axis_crossing(a: Vec2<F64>, b: Vec2<F64>) -> F64? {
  if (a.y > 0.0) == (b.y > 0.0) { return none }
  a.x + (b.x - a.x) * (a.y / (a.y - b.y))
}

// Returns the meters along the leg's line, extended both ways, at which an edge crosses it.
pub fn Leg.crossing(self, start: Point, end: Point) -> F64? {
  axis_crossing(@locate(start), @locate(end))
}

// Returns the part of the leg's line that is within `radius` meters of an edge.
pub fn Leg.span_near(self, start: Point, end: Point, radius: F64) -> Span? {
  (from, to) = try @meters_near(start, end, radius)
  span_between(from, to)
}

// The same, unrounded.
pub fn Leg.meters_near(self, start: Point, end: Point, radius: F64) -> (F64, F64)? {
  axis_near(@locate(start), @locate(end), radius)
}

// The same for the x axis of any frame. The area around the edge is convex, and is bounded by a
// circle around each end and by the edge moved to either side.
pub fn axis_near(a: Vec2<F64>, b: Vec2<F64>, radius: F64) -> (F64, F64)? {
  var low = F64.infinity(), high = -F64.infinity()
  for center in [a, b] {
    if center.y.abs() > radius { continue }
    half_chord = (radius * radius - center.y * center.y).sqrt()
    low = min(low, center.x - half_chord)
    high = max(high, center.x + half_chord)
  }

  side = (b - a).normalize_or_zero().perpendicular().scale(radius)
  for shift in [side, side.scale(-1.0)] {
    x = axis_crossing(a + shift, b + shift) else continue
    low = min(low, x)
    high = max(high, x)
  }

  if low < high { (low, high) } else { none }
}

// The straight line between two spots in one frame.
pub type Segment = (Vec2<F64>, Vec2<F64>)

// Returns how much of the way along the segment is nearest to the spot.
pub fn nearest_share(spot: Vec2<F64>, segment: Segment) -> F64 {
  (start, end) = segment
  square = (end - start).length_squared()
  if square > 0.0 { ((spot - start).dot(end - start) / square).clamp(0.0, 1.0) } else { 0.0 }
}

pub fn distance_to_segment(spot: Vec2<F64>, segment: Segment) -> F64 {
  (start, end) = segment
  (spot - start - (end - start).scale(nearest_share(spot, segment))).length()
}

// Returns the ends of the part of an edge that's in the rectangle `margin` meters around the leg.
pub fn Leg.clip(self, start: Point, end: Point, margin: F64) -> (Point, Point)? {
  (a, b) = (@locate(start), @locate(end))
  var first = 0.0, last = 1.0

  // These are how far the two ends are from the leg, in each of four directions.
  for (from, to) in [(-a.x, -b.x), (a.x - @meters, b.x - @meters), (-a.y, -b.y), (a.y, b.y)] {
    if from > margin and to > margin { return none }
    if from > margin { first = max(first, (from - margin) / (from - to)) }
    if to > margin { last = min(last, (from - margin) / (from - to)) }
  }

  if first <= last { (start.toward(end, first), start.toward(end, last)) } else { none }
}

// The points between two latitudes and two longitudes.
pub data Bounds { southwest: Point, northeast: Point }

pub fn Point.bounds(self) -> Bounds { Bounds { southwest: self, northeast: self } }

pub fn Bounds.union(self, other: Bounds) -> Bounds {
  Bounds {
    southwest: Point {
      latitude: min(@southwest.latitude, other.southwest.latitude),
      longitude: min(@southwest.longitude, other.southwest.longitude),
    },
    northeast: Point {
      latitude: max(@northeast.latitude, other.northeast.latitude),
      longitude: max(@northeast.longitude, other.northeast.longitude),
    },
  }
}

pub fn Bounds.center(self) -> Point {
  Point {
    latitude: (@southwest.latitude + @northeast.latitude) / 2.0,
    longitude: (@southwest.longitude + @northeast.longitude) / 2.0,
  }
}

// Returns true if the bounds meet the line that runs due east from `from` to the longitude `east`.
pub fn Bounds.meets_parallel(self, from: Point, east: F64) -> Bool {
  @southwest.latitude <= from.latitude <= @northeast.latitude
    and from.longitude <= @northeast.longitude
    and @southwest.longitude <= east
}

// Returns the center and the half size of a rectangle in the leg's frame that holds the bounds,
// with a millimeter to spare for rounding.
fn Leg.enclose(self, bounds: Bounds) -> (Vec2<F64>, Vec2<F64>) {
  half = bounds.northeast.offset_from(bounds.southwest, @scale).scale(0.5)
  along = half.dot(@direction.abs())
  across = half.dot(@direction.perpendicular().abs())
  (@locate(bounds.center()), vec2(along + 0.001, across + 0.001))
}

// Returns false only if nothing in the bounds is within `radius` meters of the leg.
pub fn Leg.may_reach(self, bounds: Bounds, radius: F64) -> Bool {
  (center, half) = @enclose(bounds)
  middle = @meters / 2.0
  center.y.abs() <= half.y + radius and (center.x - middle).abs() <= half.x + middle + radius
}

// The same for any segment in the leg's frame, in place of the leg itself.
pub fn Leg.segment_may_reach(self, segment: Segment, bounds: Bounds, radius: F64) -> Bool {
  (center, half) = @enclose(bounds)
  (start, end) = segment
  apart = (center - start.mix(end, 0.5)).abs() - half - (end - start).abs().scale(0.5)
  apart.max(vec2(0.0, 0.0)).length_squared() <= radius * radius
}

// Returns false only if the leg's line, extended both ways, misses the bounds.
pub fn Leg.may_cross(self, bounds: Bounds) -> Bool {
  (center, half) = @enclose(bounds)
  center.y.abs() <= half.y
}
