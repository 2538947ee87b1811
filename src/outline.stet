// Finds damage in the outline of a permit or a patch, which would put land on the wrong side of its
// boundary.
//
// Edges that meet at a corner or run together may only be touching, and nothing at that spot says
// which. So spots around each such contact are sampled, by how often a ring winds around them.
import ./geo { Leg, Point }
import ./ring { Ring, RingEdge, contact_radius, touching }
import ./seams
import ./shape { Edge, Shape }
import ./spans { Span }

// Spots are sampled `aside` meters from an edge, wherever they're over `clearance` from all edges.
// `aside` is a little more, or the edge itself would be in the way. A strip that's narrower than
// the two together has no such spot.
data Sampling { clearance: F64, aside: F64 }

// This passes over what rounding can explain, and finds a ring that goes 20.2 cm through itself.
const for_crossings: Sampling = Sampling { clearance: touching / 2.0, aside: 1.02 * touching / 2.0 }

// This finds even a sliver of 2.1 mm, since a patch may be very thin.
const for_land: Sampling = Sampling { clearance: 0.001, aside: 0.0011 }

pub type Damage = crossing(Point) | repeated_ring(Point) | no_land

// Where a ring's edges lie, when they're clear of another ring that they first meet at `contact`.
data Sides { contact: Point, is_inside: Bool = false, is_outside: Bool = false }

// What has been seen so far on the way around one ring.
type Walk {
  outline: read Shape,
  rings: [Ring],
  direction: Int = 0,            // the way that it winds around its land, once that's known
  met: Map<Int, Sides> = Map(),  // by the other ring's number
}

// Returns the boundary of the land in the rings, or fails with their first Damage.
pub fn boundary_of(rings: [List<Point>]) -> Shape {
  drawn = shape.of_rings(rings)
  check_rings(drawn)
  land_in(drawn) else fail Damage.no_land
}

// It takes both steps to find that there's none. A sliver that's too thin to sample can be too wide
// to be a seam, and a speck that's just large enough can have its corners merged into one.
fn land_in(drawn: Shape) -> Shape? {
  if drawn.edges.any(edge => has_land_beside(drawn, edge)) {
    seams.removed_from(drawn)
  } else {
    none
  }
}

fn has_land_beside(outline: Shape, edge: Edge) -> Bool {
  leg = geo.leg_between(edge.start, edge.end) else return false
  nearby = outline.edges_near(leg, contact_radius)
  spots_beside(leg, nearby, for_land).any(spot => ring.is_land(outline, spot))
}

// Fails if a ring crosses itself or another, or is given twice. Rings may touch.
fn check_rings(outline: Shape) {
  rings = ring.rings_of(outline)
  var followers = Set<(Int, Int)>()  // Each is a ring, and another that it never leaves.
  for own in rings {
    for other, sides in walk_around(outline, rings, own) {
      if sides.is_inside or sides.is_outside { continue }
      if followers.has((other, own.number)) { fail Damage.repeated_ring(sides.contact) }
      followers.add((own.number, other))
    }
  }
}

// Checks each of the ring's edges, and returns how it lies beside each ring that it meets.
fn walk_around(outline: Shape, rings: [Ring], own: Ring) -> Map<Int, Sides> {
  var walk = Walk { outline, rings }
  for at in own.first..=own.last {
    if own.edge(outline, at) is some(edge) { walk.check_edge(edge) }
  }

  walk.met
}

// Fails if the edge shows that its ring crosses itself or another.
fn Walk.check_edge(edit self, edge: RingEdge) {
  edges = @outline.edges
  nearby = @outline.index.find(bounds => edge.leg.may_reach(bounds, contact_radius))
  if nearby.all(other => edge.adjoins(other)) { return }

  for number, group in nearby.group_by(other => edges[other].line) {
    strangers = group.filter_map(other => if edge.adjoins(other) { none } else { edges[other] })
    contact = edge.worst_contact(strangers) else continue
    is_crossing = contact.is_plain_crossing
      or if number == edge.ring.number {
        @winds_wrongly(edge, group.map(other => edges[other]), strangers)
      } else {
        @straddles(edge, @rings[number], strangers, contact.point)
      }

    if is_crossing { fail Damage.crossing(contact.point) }
  }
}

// A sound ring winds once around its land, and the same way around all of it. `nearby` are its own
// edges around this one, and `strangers` are those that don't adjoin it.
fn Walk.winds_wrongly(edit self, edge: RingEdge, nearby: [Edge], strangers: [Edge]) -> Bool {
  tips = strangers.flat_map(other => edge.spots_in_tip(other))
  for spot in spots_beside(edge.leg, nearby, for_crossings) + tips {
    turns = edge.ring.winding(@outline, spot)
    if @direction == 0 { @direction = turns.sign() }
    if turns != 0 and turns != @direction { return true }
  }

  false
}

// Notes which sides of another ring the edge is on. A sound ring is all inside it, or all outside.
// `nearby` are the other ring's edges here.
fn Walk.straddles(edit self, edge: RingEdge, other: Ring, nearby: [Edge], contact: Point) -> Bool {
  edit sides = @met.get_or_insert(other.number, Sides { contact })
  for spot in clear_spots(edge.leg, nearby, touching) {
    if other.winding(@outline, spot) == 0 {
      sides.is_outside = true
    } else {
      sides.is_inside = true
    }
  }

  sides.is_inside and sides.is_outside
}

// Returns the middle of each part of the leg that's more than `margin` meters from all the edges.
fn clear_spots(leg: Leg, edges: [Edge], margin: F64) -> List<Point> {
  whole = Span { from: 0, to: geo.to_millimeters(leg.meters) }
  blocked = edges.filter_map(edge => leg.span_near(edge.start, edge.end, margin))
  spans.without([whole], blocked).map(span => leg.point_at((span.from + span.to) / 2))
}

// Returns spots on both sides of the leg.
fn spots_beside(leg: Leg, edges: [Edge], sampling: Sampling) -> List<Point> {
  Sampling { clearance, aside } = sampling
  [aside, -aside].flat_map(side => clear_spots(leg.shifted(side), edges, clearance))
}
