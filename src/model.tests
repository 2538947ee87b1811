// A plain model of the land, which judges one spot at a time by its distance from each boundary.
// It's written from the spec, and shares no geometry with the code: its distances are straight
// lines between points on the ellipsoid, in three dimensions.
import math { pi }
import vectors { Vec2, Vec3, vec2, vec3 }
import ./atlas { Atlas, Kind, Zone }
import ./geo { Point }
import ./label { Label, Place }
import ./seams
import ./shape

const semi_major_axis = 6_378_137.0
const semi_minor_axis = 6_356_752.314_245

fn in_space(point: Point) -> Vec3<F64> {
  (north, east) = (point.latitude.to_radians(), point.longitude.to_radians())
  (a, b) = (semi_major_axis * north.cos(), semi_minor_axis * north.sin())
  (from_axis, height) = (semi_major_axis * a / a.hypot(b), semi_minor_axis * b / a.hypot(b))
  vec3(from_axis * east.cos(), from_axis * east.sin(), height)
}

// It's within a millimeter of the distance over the ground, up to 10 km.
pub fn distance(a: Point, b: Point) -> F64 { (in_space(a) - in_space(b)).length() }

// Returns the point that's so many meters east and north, by the length of a degree at this one.
pub fn moved(point: Point, east: F64, north: F64) -> Point {
  Point { latitude, longitude } = point
  Point {
    latitude: latitude
      + north * 0.001 / distance(point, Point { latitude: latitude + 0.001, longitude }),
    longitude: longitude
      + east * 0.001 / distance(point, Point { latitude, longitude: longitude + 0.001 }),
  }
}

pub fn toward(a: Point, b: Point, share: F64) -> Point {
  Point {
    latitude: a.latitude + (b.latitude - a.latitude) * share,
    longitude: a.longitude + (b.longitude - a.longitude) * share,
  }
}

// An edge is straight in degrees, and so bends in space. Each round moves along it to where its
// tangent comes closest to the spot.
pub fn distance_to_edge(spot: Point, a: Point, b: Point) -> F64 {
  if a == b { return distance(spot, a) }
  var share = 0.5
  for _ in 0..3 {
    tangent = in_space(toward(a, b, share + 0.005)) - in_space(toward(a, b, share - 0.005))
    ahead = tangent.dot(in_space(spot) - in_space(toward(a, b, share)))
    share = (share + 0.01 * ahead / tangent.length_squared()).clamp(0.0, 1.0)
  }

  distance(spot, toward(a, b, share))
}

// A stream's lines are open, and the others' lines are rings.
pub data Drawing { name: Text, kind: Kind, lines: List<List<Point>> }

fn Drawing.edges(self) -> List<(Point, Point)> {
  @lines.flat_map(line => {
    count = if @kind is :stream(_) { line.size - 1 } else { line.size }
    List.filled_by(count, i => (line[i], line[(i + 1) % line.size]))
  })
}

fn encloses(edges: [(Point, Point)], spot: Point) -> Bool {
  edges.count(((a, b)) => {
    (a.latitude > spot.latitude) != (b.latitude > spot.latitude)
      and spot.longitude
        < toward(a, b, (spot.latitude - a.latitude) / (b.latitude - a.latitude)).longitude
  }) % 2 == 1
}

// Returns the parts of the edges that have some outline's land on one side, and none on the other.
fn boundary_of(outlines: [List<(Point, Point)>]) -> List<(Point, Point)> {
  edges = outlines.flat_map(outline => copy outline)
  var parts = List<(Point, Point)>()
  for (a, b) in edges {
    along = vec2(b.longitude - a.longitude, b.latitude - a.latitude)
    aside = (along.normalize() else continue).perpendicular()

    // The land beside an edge may change at any corner that's on it, and wherever it's crossed.
    var shares: List<F64> = [0.0, 1.0]
    for (corner, next) in edges {
      offset = vec2(corner.longitude - a.longitude, corner.latitude - a.latitude)
      onward = vec2(next.longitude - a.longitude, next.latitude - a.latitude)
      (near, far) = (offset.dot(aside), onward.dot(aside))
      meeting = if near.abs() < 1e-12 {
        offset
      } else if near * far < 0.0 {
        offset + (onward - offset).scale(near / (near - far))
      } else {
        continue
      }

      share = meeting.dot(along) / along.dot(along)
      if 0.0 < share < 1.0 and not shares.any(other => other.is_near(share, 1e-9)) {
        shares.push(share)
      }
    }

    shares.sort_by(share => share)
    for i in 1..shares.size {
      // On a grid, another edge may cross at the middle, but hardly here.
      Point { latitude, longitude } = toward(a, b, shares[i - 1] + (shares[i] - shares[i - 1]) / pi)
      sides = [1e-12, -1e-12].map(step => {
        spot = Point { latitude: latitude + step * aside.y, longitude: longitude + step * aside.x }
        outlines.any(outline => encloses(outline, spot))
      })

      if sides[0] != sides[1] {
        parts.push((toward(a, b, shares[i - 1]), toward(a, b, shares[i])))
      }
    }
  }

  parts
}

fn distance_to_nearest(spot: Point, edges: [(Point, Point)]) -> F64 {
  edges.map(((a, b)) => distance_to_edge(spot, a, b)).min() else F64.infinity()
}

// Where a line, given by a point and a direction, meets a circle.
fn meetings(line: (Vec2<F64>, Vec2<F64>), center: Vec2<F64>, radius: F64) -> List<Vec2<F64>> {
  foot = line.0 + line.1.scale((center - line.0).dot(line.1))
  spare = radius * radius - (foot - center).length_squared()
  if spare < 0.0 { return [] }
  [foot + line.1.scale(spare.sqrt()), foot - line.1.scale(spare.sqrt())]
}

// A buffer's boundary is made of lines and circles. Returns the point of each that's nearest to the
// origin, and every point where two of them meet.
fn ways_out(edges: [(Vec2<F64>, Vec2<F64>)], width: F64) -> List<Vec2<F64>> {
  var lines = List<(Vec2<F64>, Vec2<F64>)>(), centers = List<Vec2<F64>>()
  for (a, b) in edges {
    centers.push_unique(a)
    centers.push_unique(b)
    along = (b - a).normalize() else continue
    for side in [width, -width] { lines.push((a + along.perpendicular().scale(side), along)) }
  }

  var points = List<Vec2<F64>>()
  for i, (on, along) in lines {
    points.push(on - along.scale(on.dot(along)))
    for center in centers { points += meetings((on, along), center, width) }
    for (other, way) in lines[..i] {
      points.push(on + along.scale((other - on).cross(way) / along.cross(way)))
    }
  }

  for i, center in centers {
    points.push(center - (center.normalize() else vec2(1.0, 0.0)).scale(width))
    for other in centers[..i] {
      between = (center.mix(other, 0.5), (other - center).normalize_or_zero().perpendicular())
      points += meetings(between, center, width)
    }
  }

  points.filter(point => point.is_finite())
}

fn flat_distance(spot: Vec2<F64>, edges: [(Vec2<F64>, Vec2<F64>)]) -> F64 {
  distances = edges.map(((a, b)) => {
    share = if a == b { 0.0 } else { (spot - a).dot(b - a) / (b - a).length_squared() }
    (a.mix(b, share.clamp(0.0, 1.0)) - spot).length()
  })

  distances.min() else F64.infinity()
}

// Returns how much farther the spot is from the land outside a stream's buffer than its distance
// from the stream shows. It's worked out on a flat sheet around the spot.
pub fn Drawing.extra_depth(self, spot: Point, width: F64) -> F64 {
  meter = moved(spot, 1.0, 1.0)
  edges = @edges().map(((a, b)) => {
    [start, end] = [a, b].map(
      point => vec2(
        (point.longitude - spot.longitude) / (meter.longitude - spot.longitude),
        (point.latitude - spot.latitude) / (meter.latitude - spot.latitude),
      )
    ) else panic("two")
    (start, end)
  })

  least = width - flat_distance(vec2(0.0, 0.0), edges)
  if least <= 0.0 { return 0.0 }

  nearest_first = ways_out(edges, width).sorted_by(point => point.length_squared())
  exit = nearest_first.first_where(point => flat_distance(point, edges) >= width - 1e-7)
    else panic("a buffer ends somewhere")
  exit.length() - least
}

// Returns how far inside the zone the spot is, which is negative if it's outside.
pub fn Drawing.depth(self, spot: Point) -> F64 {
  if @kind is :stream(width) {
    return width - distance_to_nearest(spot, @edges()) + @extra_depth(spot, width)
  }

  // A hair's breadth settles which side a spot is on, if it's on two edges at once.
  beside = Point { latitude: spot.latitude + 1e-12, longitude: spot.longitude + pi * 1e-12 }
  nearest = distance_to_nearest(spot, boundary_of([@edges()]))
  if encloses(@edges(), beside) { nearest } else { -nearest }
}

// Returns how far the spot is from where the land of all the patches together ends.
pub fn distance_to_border(drawings: [Drawing], spot: Point) -> F64 {
  patches = drawings.filter(d => d.kind is :protected)
  distance_to_nearest(spot, boundary_of(patches.map(patch => patch.edges())))
}

pub fn Drawing.place(self) -> Place {
  match @kind {
    :permit => Place { land: :permit, name: @name }
    :protected => Place { land: :protected, name: @name }
    :stream(_) => Place { land: :buffer, name: @name }
  }
}

// A spot within a millimeter of an outline is inside it.
fn Drawing.holds(self, spot: Point) -> Bool {
  @depth(spot) >= if @kind is :stream(_) { 0.0 } else { -0.001 }
}

// The drawings are in order of precedence.
pub fn label_at(drawings: [Drawing], spot: Point, accuracy: F64) -> Label {
  outside = Place { land: :outside, name: "" }
  place = drawings.first_where(d => d.holds(spot)).map(d => d.place()) else outside
  if place.land == :permit { return Label { place, verdict: :allowed } }
  var breach = drawings
    .first_where(d => d.kind is not :permit and d.depth(spot) > accuracy + 0.001)
    .map(d => d.place())
  if place.land == :protected and breach?.land != :protected {
    if distance_to_border(drawings, spot) > accuracy + 0.001 { breach = place }
  }

  if breach is some(zone) { return Label { place, verdict: :violation(zone) } }

  is_far = drawings.all(d => d.kind is not :permit or d.depth(spot) < -accuracy - 0.001)
  Label { place, verdict: if is_far { :violation(outside) } else { :uncertain } }
}

// Loads the same map into the real code, with damaged outlines too, if they have any land.
pub fn atlas_of(drawings: [Drawing]) -> Atlas {
  atlas.new(drawings.filter_map(drawing => {
    Drawing { name, kind, lines } = drawing
    drawn = if kind is :stream(_) {
      shape.of_lines(lines)
    } else {
      try seams.removed_from(shape.of_rings(lines))
    }

    Frozen.of(Zone { name, kind, shape: Frozen.of(drawn) })
  }))
}
