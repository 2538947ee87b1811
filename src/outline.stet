// Finds damage in the outline of a permit or a patch, which would put land on the wrong side of its
// boundary.
//
// Edges that meet at a corner or run together may only be touching, and nothing at that spot says
// which. So the land around each such contact is probed, by how often a ring winds around it.
import ./geo { Leg, Point }
import ./shape { Edge, Shape }
import ./spans { Span }

// A corner that was rounded to six decimal places can poke about this many meters through an edge
// that it's meant to touch.
const touching = 0.2

// Land is probed this far to each side of an edge, and only where no edge is within `clearance`.
// So a sliver that's narrower than `touching` is passed over.
const clearance = touching / 2.0
const probe_offset = clearance + 0.01
const contact_radius = 2.0 * probe_offset

// Its edges are those from `first` to `last` of the outline's, and `east` is its greatest
// longitude.
data Ring { number: Size, first: Size, last: Size, east: F64 }

// Another edge comes close to a leg, at this point of the leg.
data Contact { ring: Size, point: Point }

// Returns a point where the outline crosses itself. Edges that only touch don't count.
pub fn crossing(outline: Shape) -> Point? {
  for ring in rings_of(outline) {
    if ring_crossing(outline, ring) is some(point) { return point }
  }

  none
}

fn rings_of(outline: Shape) -> List<Ring> {
  var rings = List<Ring>()
  for at, edge in outline.edges {
    if edit rings.last() is some(ring) and ring.number == edge.line {
      ring.last = at
      ring.east = max(ring.east, edge.start.longitude)
    } else {
      rings.push(Ring { number: edge.line, first: at, last: at, east: edge.start.longitude })
    }
  }

  rings
}

fn Ring.are_neighbors(self, a: Int, b: Int) -> Bool {
  (low, high) = (min(a, b), max(a, b))
  @first <= low and high <= @last and (high - low <= 1 or high - low == @last - @first)
}

fn ring_crossing(outline: Shape, ring: Ring) -> Point? {
  // A ring that doesn't cross itself winds once around its land, and the same way around all of it.
  var direction = 0
  for at in ring.first..=ring.last {
    leg = geo.leg_between(outline.edges[at].start, outline.edges[at].end) else continue
    nearby = outline.index.find(bounds => leg.may_reach(bounds, contact_radius))
    var contacts = List<Contact>()
    for other in nearby {
      if ring.are_neighbors(at, other) { continue }
      edge = outline.edges[other]
      point = contact_point(leg, edge) else continue
      if clean_crossing(leg, edge) is some(crossed) { return crossed }
      contacts.push(Contact { ring: edge.line, point })
    }

    contact = contacts.first_where(each => each.ring == ring.number) else continue
    own_edges = nearby.map(i => outline.edges[i]).filter(edge => edge.line == ring.number)
    for offset in [probe_offset, -probe_offset] {
      for spot in clear_spots(leg.shifted(offset), own_edges, clearance) {
        turns = winding(outline, ring, spot)
        if direction == 0 { direction = turns.sign() }
        if turns != 0 and turns != direction { return contact.point }
      }
    }
  }

  none
}

// Returns the point of the leg around which the edge comes close to it, if it does.
fn contact_point(leg: Leg, edge: Edge) -> Point? {
  span = try leg.span_near(edge.start, edge.end, contact_radius)
  length = geo.to_millimeters(leg.meters)
  if span.to < 0 or span.from > length { return none }
  leg.point_at(((span.from + span.to) / 2).clamp(0, length))
}

// Returns where the edge passes through the leg, if that's well away from the ends of both.
fn clean_crossing(leg: Leg, edge: Edge) -> Point? {
  if min(leg.meters_aside(edge.start), leg.meters_aside(edge.end)) <= touching { return none }
  at = try leg.crossing(edge.start, edge.end)
  if touching < at < leg.meters - touching { leg.point_at(geo.to_millimeters(at)) } else { none }
}

// Returns the middle of each part of the leg that's more than `margin` meters from all the edges.
fn clear_spots(leg: Leg, edges: [Edge], margin: F64) -> List<Point> {
  whole = Span { from: 0, to: geo.to_millimeters(leg.meters) }
  blocked = edges.filter_map(edge => leg.span_near(edge.start, edge.end, margin))
  spans.without([whole], blocked).map(span => leg.point_at((span.from + span.to) / 2))
}

// Returns how many times the ring goes around the spot counterclockwise, from the edges due east.
fn winding(outline: Shape, ring: Ring, spot: Point) -> Int {
  in_line = outline.index.find(bounds => bounds.meets_parallel(spot, ring.east))
  in_line.sum(i => if ring.first <= i <= ring.last { passing(outline.edges[i], spot) } else { 0 })
}

// Returns 1 if the edge goes north past the spot's east side, -1 if it goes south, and otherwise 0.
fn passing(edge: Edge, spot: Point) -> Int {
  Edge { start, end, .. } = edge
  ends_north = end.latitude > spot.latitude
  if (start.latitude > spot.latitude) == ends_north { return 0 }
  share = (spot.latitude - start.latitude) / (end.latitude - start.latitude)
  if start.longitude + (end.longitude - start.longitude) * share <= spot.longitude { return 0 }
  if ends_north { 1 } else { -1 }
}
