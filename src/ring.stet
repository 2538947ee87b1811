// The rings of an outline: how they wind around a spot, and how other edges meet one of theirs.
import ./geo { Leg, Point }
import ./shape { Edge, Shape }

// A corner that was rounded to six decimal places can poke about this many meters through an edge
// that it's meant to touch. The last digit keeps a tie on the accepted side.
pub const touching = 0.2002

// Edges that come within this many meters are in contact. It's a little more than `touching`, so
// that no farther edge can get in the way of the spots that outline.stet samples.
pub const contact_radius = 1.1 * touching

// Edges go on in one straight line if their corners are within this many meters of it.
const straightness = 0.001

// A spot that's this many meters from an edge is surely on one side of it, despite rounding, and is
// still inside all but the thinnest tip.
const tip_inset = 1e-6

// Its edges are those from `first` to `last` of the outline's, and `east` is its greatest
// longitude.
pub data Ring { number: Size, first: Size, last: Size, east: F64 }

// The outline's edge `at`, which is in this ring. Other edges are measured from its `leg`.
pub type RingEdge { outline: read Shape, pub readonly ring: Ring, at: Int, pub readonly leg: Leg }

// A point of an edge that another comes close to. Even if they cross there, that may be just
// rounding, however far along the two edges it is. It's a plain crossing only if each gets well
// clear of the other on both sides.
pub data Contact { point: Point, is_plain_crossing: Bool = false }

pub fn rings_of(outline: Shape) -> List<Ring> {
  var rings = List<Ring>()
  for at, edge in outline.edges {
    if edit rings.last() is some(ring) and ring.number == edge.line {
      ring.last = at
      ring.east = max(ring.east, edge.start.longitude)
    } else {
      rings.push(Ring { number: edge.line, first: at, last: at, east: edge.start.longitude })
    }
  }

  rings
}

// Returns how many times the ring goes around the spot counterclockwise, from the edges due east.
pub fn Ring.winding(self, outline: Shape, spot: Point) -> Int {
  in_line = outline.index.find(bounds => bounds.meets_parallel(spot, @east))
  in_line.sum(i => if @first <= i <= @last { passing(outline.edges[i], spot) } else { 0 })
}

// Returns true if the spot is inside an odd number of the outline's rings.
pub fn is_land(outline: Shape, spot: Point) -> Bool {
  in_line = outline.index.find(bounds => bounds.meets_parallel(spot, F64.infinity()))
  in_line.count(i => passing(outline.edges[i], spot) != 0) % 2 == 1
}

// Returns 1 if the edge goes north past the spot's east side, -1 if it goes south, and otherwise 0.
fn passing(edge: Edge, spot: Point) -> Int {
  Edge { start, end, .. } = edge
  ends_north = end.latitude > spot.latitude
  if (start.latitude > spot.latitude) == ends_north { return 0 }
  share = (spot.latitude - start.latitude) / (end.latitude - start.latitude)
  if start.longitude + (end.longitude - start.longitude) * share <= spot.longitude { return 0 }
  if ends_north { 1 } else { -1 }
}

// Returns none if that edge has no length.
pub fn Ring.edge(self, outline: Shape, at: Int) -> RingEdge? {
  leg = try geo.leg_between(outline.edges[at].start, outline.edges[at].end)
  RingEdge { outline, ring: self, at, leg }
}

// Whether the outline's edge `other` is this one, or just before or after it in the ring.
pub fn RingEdge.adjoins(self, other: Int) -> Bool {
  Ring { first, last, .. } = @ring
  apart = (other - @at).abs()
  first <= other <= last and (apart <= 1 or apart == last - first)
}

// Returns the contact with these edges that looks most like damage. That's a plain crossing, or
// else where one of them passes through this edge, or else where one comes close.
pub fn RingEdge.worst_contact(self, others: [Edge]) -> Contact? {
  var passed: Point? = none
  for edge in others {
    (meters, crossed) = @line_crossing(edge) else continue
    if not (touching < meters < @leg.meters - touching) { continue }

    point = @leg.point_at(geo.to_millimeters(meters))
    if @goes_through(crossed) { return Contact { point, is_plain_crossing: true } }
    passed = passed else point
  }

  Contact { point: try (passed else @first_approach(others)) }
}

// A tip that pokes through by a corner may be too sharp to hold a spot that's clear of its sides.
// If the edge could be one of those, returns spots right by it, as deep as a tip may go.
pub fn RingEdge.spots_in_tip(self, edge: Edge) -> List<Point> {
  (meters, crossed) = @line_crossing(edge) else return []
  if not (-straightness <= meters <= @leg.meters + straightness) { return [] }
  if not @goes_through(crossed) { return [] }

  (from, to) = (@leg.locate(edge.start).y, @leg.locate(edge.end).y)
  [touching, -touching].flat_map(depth => {
    along = crossed.meters * (from - depth) / (from - to)
    [tip_inset, -tip_inset].map(inset => crossed.shifted(inset).point_after(along))
  })
}

// If the edge's ends are well to each side of this one's line, returns the meters along that line
// at which it crosses, and the edge as a leg.
fn RingEdge.line_crossing(self, edge: Edge) -> (F64, Leg)? {
  if min(@leg.meters_aside(edge.start), @leg.meters_aside(edge.end)) <= touching { return none }
  meters = try @leg.crossing(edge.start, edge.end)
  (meters, geo.leg_between(edge.start, edge.end) else panic("its ends are on two sides"))
}

fn RingEdge.goes_through(self, crossed: Leg) -> Bool {
  [-1, 1].all(step => @gets_clear(crossed, step))
}

// Follows the ring from here, backward or forward by `step`, for as long as it goes straight on.
// Returns true if that takes it well away from the line of the edge that it crossed.
fn RingEdge.gets_clear(self, crossed: Leg, step: Int) -> Bool {
  Ring { first, last, .. } = @ring
  size = last - first + 1
  var progress = -F64.infinity()
  for count in 0..size {
    edge = @outline.edges[first + (@at - first + step * count).floor_mod(size)]
    corner = if step > 0 { edge.end } else { edge.start }
    onward = F64(step) * @leg.meters_along(corner)
    if @leg.meters_aside(corner) > straightness or onward < progress { break }
    if crossed.meters_aside(corner) > touching { return true }
    progress = onward
  }

  false
}

// Returns the point of this edge around which the first of the others comes close to it.
fn RingEdge.first_approach(self, others: [Edge]) -> Point? {
  length = geo.to_millimeters(@leg.meters)
  for edge in others {
    span = @leg.span_near(edge.start, edge.end, contact_radius) else continue
    if span.to < 0 or span.from > length { continue }
    return @leg.point_at(((span.from + span.to) / 2).clamp(0, length))
  }

  none
}
