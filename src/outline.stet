// Finds damage in the outline of a permit or a patch, which would put land on the wrong side of its
// boundary.
//
// Edges that meet at a corner or run together may only be touching, and nothing at that spot says
// which. So the land around each such contact is probed, by how often a ring winds around it.
import ./geo { Leg, Point }
import ./seams
import ./shape { Edge, Shape }
import ./spans { Span }

// A corner that was rounded to six decimal places can poke about this many meters through an edge
// that it's meant to touch. The last digit keeps a tie on the accepted side.
const touching = 0.2002

// Land is probed only where no edge is within this many meters, so a sliver that's narrower than
// `touching` is passed over.
const clearance = touching / 2.0

// An edge that's farther than this from a leg can't get in the way of its probes.
const contact_radius = 1.1 * touching

// Edges go on in one straight line if their corners are within this many meters of it.
const straightness = 0.001

pub type Damage = crossing(Point) | repeated_ring(Point) | no_land

// Its edges are those from `first` to `last` of the outline's, and `east` is its greatest
// longitude.
data Ring { number: Size, first: Size, last: Size, east: F64 }

// Where a ring's edges lie, when they're clear of another ring that they meet at `contact`.
data Sides { contact: Point, is_inside: Bool = false, is_outside: Bool = false }

// Returns the boundary of the land in the rings, or fails with their Damage.
pub fn boundary_of(rings: [List<Point>]) -> Shape {
  drawn = shape.of_rings(rings)
  inspect(drawn)
  seams.removed_from(drawn) else fail Damage.no_land
}

// Fails with the first Damage that it finds. Edges that only touch are none.
fn inspect(outline: Shape) {
  rings = rings_of(outline)
  var followers = Set<(Int, Int)>()  // Each is a ring, and another that it never leaves.
  for ring in rings {
    for other, sides in walk_around(outline, rings, ring) {
      if sides.is_inside or sides.is_outside { continue }
      if followers.has((other, ring.number)) { fail Damage.repeated_ring(sides.contact) }
      followers.add((ring.number, other))
    }
  }

  if not outline.edges.any(edge => has_land_beside(outline, edge)) { fail Damage.no_land }
}

fn rings_of(outline: Shape) -> List<Ring> {
  var rings = List<Ring>()
  for at, edge in outline.edges {
    if edit rings.last() is some(ring) and ring.number == edge.line {
      ring.last = at
      ring.east = max(ring.east, edge.start.longitude)
    } else {
      rings.push(Ring { number: edge.line, first: at, last: at, east: edge.start.longitude })
    }
  }

  rings
}

fn Ring.are_neighbors(self, a: Int, b: Int) -> Bool {
  (low, high) = (min(a, b), max(a, b))
  @first <= low and high <= @last and (high - low <= 1 or high - low == @last - @first)
}

// Fails if the ring crosses itself or another. Returns how it lies beside each ring that it meets.
fn walk_around(outline: Shape, rings: [Ring], ring: Ring) -> Map<Int, Sides> {
  var met = Map<Int, Sides>(), direction = 0
  for at in ring.first..=ring.last {
    leg = geo.leg_between(outline.edges[at].start, outline.edges[at].end) else continue
    nearby = outline.index.find(bounds => leg.may_reach(bounds, contact_radius))
    if nearby.all(other => ring.are_neighbors(at, other)) { continue }

    for number, group in nearby.group_by(other => outline.edges[other].line) {
      strangers = group.filter(other => not ring.are_neighbors(at, other))
      contact = first_contact(outline, ring, at, leg, strangers) else continue
      edges = group.map(other => outline.edges[other])
      if number == ring.number {
        // A sound ring winds once around its land, and the same way around all of it.
        tips =
          strangers.flat_map(other => spots_in_tip(outline, ring, at, leg, outline.edges[other]))
        for spot in spots_beside(leg, edges, clearance, 1.02 * clearance) + tips {
          turns = winding(outline, ring, spot)
          if direction == 0 { direction = turns.sign() }
          if turns != 0 and turns != direction { fail Damage.crossing(contact) }
        }
      } else {
        edit sides = met.get_or_insert(number, Sides { contact })
        for spot in clear_spots(leg, edges, touching) {
          is_outside = winding(outline, rings[number], spot) == 0
          if is_outside { sides.is_outside = true } else { sides.is_inside = true }
        }

        if sides.is_inside and sides.is_outside { fail Damage.crossing(contact) }
      }
    }
  }

  met
}

// Even a sliver counts here, since a patch may be very thin.
fn has_land_beside(outline: Shape, edge: Edge) -> Bool {
  leg = geo.leg_between(edge.start, edge.end) else return false
  nearby = outline.index.find(bounds => leg.may_reach(bounds, contact_radius))
  spots_beside(leg, nearby.map(other => outline.edges[other]), 0.001, 0.0011).any(spot => {
    in_line = outline.index.find(bounds => bounds.meets_parallel(spot, F64.infinity()))
    in_line.count(other => passing(outline.edges[other], spot) != 0) % 2 == 1
  })
}

// Returns a point of the leg, which is the ring's edge `at`, that one of the other edges comes
// close to. Fails if they cross, and all four ends are well clear. Any other crossing may be just
// rounding, however far along the two edges it is, so it's left to the probes.
fn first_contact(outline: Shape, ring: Ring, at: Int, leg: Leg, others: [Int]) -> Point? {
  var contact: Point? = none
  for other in others {
    edge = outline.edges[other]
    point = clean_crossing(leg, edge) else continue
    crossed = geo.leg_between(edge.start, edge.end) else panic("its ends are on two sides")
    if goes_through(outline, ring, at, leg, crossed) { fail Damage.crossing(point) }
    contact = contact else point
  }

  contact else others.filter_map(other => contact_point(leg, outline.edges[other])).first()
}

// A tip that pokes through by a corner may be too sharp for the probes beside the leg. If the edge
// could be a side of one, returns spots right by it, as far from the leg as a tip may go.
fn spots_in_tip(outline: Shape, ring: Ring, at: Int, leg: Leg, edge: Edge) -> List<Point> {
  (from, to) = (leg.locate(edge.start).y, leg.locate(edge.end).y)
  if min(from.abs(), to.abs()) <= touching { return [] }
  meters = leg.crossing(edge.start, edge.end) else return []
  if not (-straightness <= meters <= leg.meters + straightness) { return [] }

  crossed = geo.leg_between(edge.start, edge.end) else panic("its ends are on two sides")
  if not goes_through(outline, ring, at, leg, crossed) { return [] }
  [touching, -touching].flat_map(aside => {
    [1e-6, -1e-6].map(
      hair => crossed.shifted(hair).point_after(crossed.meters * (from - aside) / (from - to))
    )
  })
}

fn goes_through(outline: Shape, ring: Ring, at: Int, leg: Leg, crossed: Leg) -> Bool {
  [-1, 1].all(step => gets_clear(outline, ring, at, step, leg, crossed))
}

// Follows the ring from the leg, backward or forward by `step`, for as long as it goes straight on.
// Returns true if that takes it well away from the line of the edge that it crossed.
fn gets_clear(outline: Shape, ring: Ring, at: Int, step: Int, leg: Leg, crossed: Leg) -> Bool {
  size = ring.last - ring.first + 1
  var progress = -F64.infinity()
  for count in 0..size {
    edge = outline.edges[ring.first + (at - ring.first + step * count).floor_mod(size)]
    corner = if step > 0 { edge.end } else { edge.start }
    onward = F64(step) * leg.meters_along(corner)
    if leg.meters_aside(corner) > straightness or onward < progress { break }
    if crossed.meters_aside(corner) > touching { return true }
    progress = onward
  }

  false
}

// Returns the point of the leg around which the edge comes close to it, if it does.
fn contact_point(leg: Leg, edge: Edge) -> Point? {
  span = try leg.span_near(edge.start, edge.end, contact_radius)
  length = geo.to_millimeters(leg.meters)
  if span.to < 0 or span.from > length { return none }
  leg.point_at(((span.from + span.to) / 2).clamp(0, length))
}

// Returns where the edge passes through the leg, if its ends are well to each side, and that's well
// away from the leg's ends.
fn clean_crossing(leg: Leg, edge: Edge) -> Point? {
  if min(leg.meters_aside(edge.start), leg.meters_aside(edge.end)) <= touching { return none }
  at = try leg.crossing(edge.start, edge.end)
  if touching < at < leg.meters - touching { leg.point_at(geo.to_millimeters(at)) } else { none }
}

// Returns the middle of each part of the leg that's more than `margin` meters from all the edges.
fn clear_spots(leg: Leg, edges: [Edge], margin: F64) -> List<Point> {
  whole = Span { from: 0, to: geo.to_millimeters(leg.meters) }
  blocked = edges.filter_map(edge => leg.span_near(edge.start, edge.end, margin))
  spans.without([whole], blocked).map(span => leg.point_at((span.from + span.to) / 2))
}

// Returns spots that are `aside` meters to either side of the leg, and over `margin` from the
// edges.
fn spots_beside(leg: Leg, edges: [Edge], margin: F64, aside: F64) -> List<Point> {
  [aside, -aside].flat_map(side => clear_spots(leg.shifted(side), edges, margin))
}

// Returns how many times the ring goes around the spot counterclockwise, from the edges due east.
fn winding(outline: Shape, ring: Ring, spot: Point) -> Int {
  in_line = outline.index.find(bounds => bounds.meets_parallel(spot, ring.east))
  in_line.sum(i => if ring.first <= i <= ring.last { passing(outline.edges[i], spot) } else { 0 })
}

// Returns 1 if the edge goes north past the spot's east side, -1 if it goes south, and otherwise 0.
fn passing(edge: Edge, spot: Point) -> Int {
  Edge { start, end, .. } = edge
  ends_north = end.latitude > spot.latitude
  if (start.latitude > spot.latitude) == ends_north { return 0 }
  share = (spot.latitude - start.latitude) / (end.latitude - start.latitude)
  if start.longitude + (end.longitude - start.longitude) * share <= spot.longitude { return 0 }
  if ends_north { 1 } else { -1 }
}
