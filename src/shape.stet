// An outline or a stream's course, as straight edges, and the parts of a leg in or near it.
import ./bounds_tree { BoundsTree }
import ./geo { Bounds, Leg, Point }
import ./spans { Span }

// A corner that was rounded to six decimal places can poke about this many meters through an edge
// that it's meant to touch.
const touching = 0.2

data Edge { start: Point, end: Point }

pub type Shape { edges: List<Edge>, index: BoundsTree }

// Joins the points of each line in order. There has to be at least one edge.
pub fn of_lines(lines: [List<Point>]) -> Shape {
  var edges = List<Edge>()
  for line in lines {
    for i in 1..line.size { edges.push(Edge { start: line[i - 1], end: line[i] }) }
  }

  index = bounds_tree.new(edges.map(edge => edge.start.bounds().union(edge.end.bounds())))
  Shape { edges, index }
}

// Also joins each ring's last point to its first.
pub fn of_rings(rings: [List<Point>]) -> Shape { of_lines(rings.map(ring => ring + [ring[0]])) }

pub fn Shape.bounds(self) -> Bounds { @index.bounds() }

// Returns the parts of the leg that are within `radius` meters of an edge. Like those of `inside`,
// they may run past the leg's ends, where they mean nothing.
pub fn Shape.near(self, leg: Leg, radius: F64) -> List<Span> {
  nearby = @index.find(bounds => leg.may_reach(bounds, radius))
  spans.merged(nearby.filter_map(i => leg.span_near(@edges[i].start, @edges[i].end, radius)))
}

// Returns the parts of the leg that are inside an odd number of the shape's rings. A part that runs
// exactly along an edge may fall on either side.
pub fn Shape.inside(self, leg: Leg) -> List<Span> {
  in_line = @index.find(bounds => leg.may_cross(bounds))
  crossings = in_line.filter_map(i => leg.crossing(@edges[i].start, @edges[i].end))
  if crossings.size % 2 != 0 { panic("a line leaves a ring as often as it enters") }
  crossings.sorted_by(x => x).chunks(2).map(pair => geo.span_between(pair[0], pair[1]))
}

// Returns a point where one edge passes through another. Edges that only touch don't count.
pub fn Shape.self_crossing(self) -> Point? {
  for edge in @edges {
    leg = geo.leg_between(edge.start, edge.end) else continue
    for i in @index.find(bounds => leg.may_reach(bounds, 0.0)) {
      other = @edges[i]
      if min(leg.meters_aside(other.start), leg.meters_aside(other.end)) <= touching { continue }
      at = leg.crossing(other.start, other.end) else continue
      if touching < at < leg.meters - touching { return leg.point_at(geo.to_millimeters(at)) }
    }
  }

  none
}
