// An outline or a stream's course, as straight edges, and the parts of a leg in or near it.
import ./bounds_tree { BoundsTree }
import ./geo { Bounds, Leg, Point }
import ./spans { Span }

// `line` is the index of the ring or the branch that it's part of.
pub data Edge { start: Point, end: Point, line: Size }

pub type Shape { pub readonly edges: List<Edge>, pub readonly index: BoundsTree }

// Joins the points of each line in order. There has to be at least one edge.
pub fn of_lines(lines: [List<Point>]) -> Shape {
  var edges = List<Edge>()
  for line, points in lines {
    for i in 1..points.size {
      edges.push(Edge { start: points[i - 1], end: points[i], line })
    }
  }

  index = bounds_tree.new(edges.map(edge => edge.start.bounds().union(edge.end.bounds())))
  Shape { edges, index }
}

// Also joins each ring's last point to its first.
pub fn of_rings(rings: [List<Point>]) -> Shape { of_lines(rings.map(ring => ring + [ring[0]])) }

pub fn Shape.bounds(self) -> Bounds { @index.bounds() }

// Returns the parts of the leg that are within `radius` meters of an edge. Like those of `inside`,
// they may run past the leg's ends, where they mean nothing.
pub fn Shape.near(self, leg: Leg, radius: F64) -> List<Span> {
  nearby = @index.find(bounds => leg.may_reach(bounds, radius))
  spans.merged(nearby.filter_map(i => leg.span_near(@edges[i].start, @edges[i].end, radius)))
}

// Returns the parts of the leg that are inside an odd number of the shape's rings. A part that runs
// exactly along an edge may fall on either side.
pub fn Shape.inside(self, leg: Leg) -> List<Span> {
  in_line = @index.find(bounds => leg.may_cross(bounds))
  crossings = in_line.filter_map(i => leg.crossing(@edges[i].start, @edges[i].end))
  if crossings.size % 2 != 0 { panic("a line leaves a ring as often as it enters") }
  crossings.sorted_by(x => x).chunks(2).map(pair => geo.span_between(pair[0], pair[1]))
}
