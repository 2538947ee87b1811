// An outline or a stream's course, as straight edges, and the parts of a leg in or near it.
import ./bounds_tree { BoundsTree }
import ./geo { Bounds, Leg, Point }
import ./spans { Span }

// A corner that's within this many meters of an edge is on it.
const tolerance = 0.001

// `line` is the index of the ring or the branch that it's part of.
pub data Edge { start: Point, end: Point, line: Size }

pub type Shape { pub readonly edges: List<Edge>, pub readonly index: BoundsTree }

// Joins the points of each line in order. There has to be at least one edge.
pub fn of_lines(lines: [List<Point>]) -> Shape {
  var edges = List<Edge>()
  for line, points in lines {
    for i in 1..points.size {
      edges.push(Edge { start: points[i - 1], end: points[i], line })
    }
  }

  of_edges(edges)
}

pub fn of_edges(take edges: List<Edge>) -> Shape {
  index = bounds_tree.new(edges.map(edge => edge.start.bounds().union(edge.end.bounds())))
  Shape { edges, index }
}

// Also joins each ring's last point to its first.
pub fn of_rings(rings: [List<Point>]) -> Shape { of_lines(rings.map(ring => ring + [ring[0]])) }

// Returns the boundary of the land in an outline's rings, or none if there's no land. Where two
// edges run together, both sides are the same, so that part of them is left out.
pub fn Shape.without_seams(self) -> Shape? {
  without_twins(@edges.flat_map(edge => @split_at_corners(edge)))
}

// Leaves out pairs of edges with the very same ends, so a line still leaves as often as it enters.
// Returns none if that's all of them.
pub fn without_twins(take parts: List<Edge>) -> Shape? {
  parts.sort_by(part => (order_of(part.start), order_of(part.end)))
  var boundary = List<Edge>()
  for part in parts {
    if boundary.last() is some(twin) and twin.start == part.start and twin.end == part.end {
      _ = boundary.pop()
    } else {
      boundary.push(part)
    }
  }

  if boundary.is_empty() { none } else { of_edges(boundary) }
}

// Each part's ends are in order, whichever way the edge runs.
fn Shape.split_at_corners(self, edge: Edge) -> List<Edge> {
  leg = geo.leg_between(edge.start, edge.end) else return []
  corners = @index
    .find(bounds => leg.may_reach(bounds, tolerance))
    .map(i => @edges[i].start)
    .filter(
      corner => leg.meters_aside(corner) <= tolerance
        and 0.0 < leg.meters_along(corner) < leg.meters
    )
  var stops = [edge.start] + corners.sorted_by(corner => leg.meters_along(corner)) + [edge.end]
  stops.dedup()
  List.filled_by(stops.size - 1, i => {
    (a, b) = (stops[i], stops[i + 1])
    if order_of(a) < order_of(b) {
      Edge { ..edge, start: a, end: b }
    } else {
      Edge { ..edge, start: b, end: a }
    }
  })
}

fn order_of(point: Point) -> (F64, F64) { (point.latitude, point.longitude) }

pub fn Shape.bounds(self) -> Bounds { @index.bounds() }

// Returns the edges that may be within `radius` meters of the leg.
pub fn Shape.edges_near(self, leg: Leg, radius: F64) -> List<Edge> {
  @index.find(bounds => leg.may_reach(bounds, radius)).map(i => @edges[i])
}

// Returns the parts of the leg that are within `radius` meters of an edge. Like those of `inside`,
// they may run past the leg's ends, where they mean nothing.
pub fn Shape.near(self, leg: Leg, radius: F64) -> List<Span> {
  nearby = @index.find(bounds => leg.may_reach(bounds, radius))
  spans.merged(nearby.filter_map(i => leg.span_near(@edges[i].start, @edges[i].end, radius)))
}

// Returns the parts of the leg that are inside an odd number of the shape's rings. A part that runs
// exactly along an edge may fall on either side.
pub fn Shape.inside(self, leg: Leg) -> List<Span> {
  in_line = @index.find(bounds => leg.may_cross(bounds))
  crossings = in_line.filter_map(i => leg.crossing(@edges[i].start, @edges[i].end))
  if crossings.size % 2 != 0 { panic("a line leaves a ring as often as it enters") }
  crossings.sorted_by(x => x).chunks(2).map(pair => geo.span_between(pair[0], pair[1]))
}
