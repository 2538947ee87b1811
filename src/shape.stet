// An outline or a stream's course, as straight edges, and the parts of a leg in or near it.
import ./bounds_tree { BoundsTree }
import ./geo { Bounds, Leg, Point }
import ./spans { Span }

// `line` is the index of the ring or the branch that it's part of.
pub data Edge { start: Point, end: Point, line: Size }

pub type Shape { pub readonly edges: List<Edge>, pub readonly index: BoundsTree }

// Joins the points of each line in order. There has to be at least one edge.
pub fn of_lines(lines: [List<Point>]) -> Shape {
  var edges = List<Edge>()
  for line, points in lines {
    for i in 1..points.size {
      edges.push(Edge { start: points[i - 1], end: points[i], line })
    }
  }

  of_edges(edges)
}

pub fn of_edges(take edges: List<Edge>) -> Shape {
  index = bounds_tree.new(edges.map(edge => edge.start.bounds().union(edge.end.bounds())))
  Shape { edges, index }
}

// Also joins each ring's last point to its first.
pub fn of_rings(rings: [List<Point>]) -> Shape { of_lines(rings.map(ring => ring + [ring[0]])) }

// Leaves out pairs of edges with the very same ends, whichever way they run, so a line still leaves
// as often as it enters. Returns none if that's all of them.
pub fn without_twins(take parts: List<Edge>) -> Shape? {
  for edit part in parts {
    if order_of(part.end) < order_of(part.start) { swap(edit part.start, edit part.end) }
  }

  parts.sort_by(part => (order_of(part.start), order_of(part.end)))
  var boundary = List<Edge>()
  for part in parts {
    if boundary.last() is some(twin) and twin.start == part.start and twin.end == part.end {
      _ = boundary.pop()
    } else {
      boundary.push(part)
    }
  }

  if boundary.is_empty() { none } else { of_edges(boundary) }
}

fn order_of(point: Point) -> (F64, F64) { (point.latitude, point.longitude) }

pub fn Shape.bounds(self) -> Bounds { @index.bounds() }

// Returns the edges that may be within `radius` meters of the leg.
pub fn Shape.edges_near(self, leg: Leg, radius: F64) -> List<Edge> {
  @index.find(bounds => leg.may_reach(bounds, radius)).map(i => @edges[i])
}

// Returns the parts of the leg that are within `radius` meters of an edge. Like those of `inside`,
// they may run past the leg's ends, where they mean nothing.
pub fn Shape.near(self, leg: Leg, radius: F64) -> List<Span> {
  nearby = @index.find(bounds => leg.may_reach(bounds, radius))
  spans.merged(nearby.filter_map(i => leg.span_near(@edges[i].start, @edges[i].end, radius)))
}

// Returns the parts of the leg that are inside an odd number of the shape's rings. A part that runs
// exactly along an edge may fall on either side.
pub fn Shape.inside(self, leg: Leg) -> List<Span> {
  in_line = @index.find(bounds => leg.may_cross(bounds))
  crossings = in_line.filter_map(i => leg.crossing(@edges[i].start, @edges[i].end))
  if crossings.size % 2 != 0 { panic("a line leaves a ring as often as it enters") }
  crossings.sorted_by(x => x).chunks(2).map(pair => geo.span_between(pair[0], pair[1]))
}
