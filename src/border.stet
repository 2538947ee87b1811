// Finds the parts of the patches' edges that have unprotected land beside them.
import ./bounds_tree { BoundsTree }
import ./geo { Leg, Point }
import ./probe { Probe, Wall }
import ./shape { Edge, Shape }
import ./spans { Span }

// Unprotected land counts where a disk that's this many meters across fits in it, and all the way
// into each corner whose two straight sides such a disk can touch.
const narrowest = 0.001

// The land beside an edge is looked for this many meters from it, which is well clear of rounding.
const hair = 1e-7

// The disk comes within `tip` meters of a corner, unless its sides part at under `sharp_slope`.
const tip = 0.01
const sharp_slope = 1.25 * narrowest / tip

// The probe stays well within this many meters of the part of an edge that it's asked about.
pub const leeway = 1.0

pub type Patches { pub readonly shapes: List<Frozen<Shape>>, index: BoundsTree }

// There has to be at least one.
pub fn Patches.new(take shapes: List<Frozen<Shape>>) -> Patches {
  index = bounds_tree.new(shapes.map(patch => patch.value.bounds()))
  Patches { shapes, index }
}

pub fn Patches.near(self, leg: Leg, radius: F64) -> List<Frozen<Shape>> {
  @index.find(bounds => leg.may_reach(bounds, radius)).map(i => @shapes[i])
}

// Returns the border that's on the edge with these ends, between the two points of `part`.
pub fn Patches.border_along(
  self,
  edit scout: Probe,
  ends: (Point, Point),
  part: (Point, Point),
) -> List<Edge> {
  @open_to_left(edit scout, ends, part)
    + @open_to_left(edit scout, (ends.1, ends.0), (part.1, part.0))
}

// The same, for unprotected land on the edge's left. Millimeters are too coarse for this, so its
// spans are nanometers along the edge.
fn Patches.open_to_left(
  self,
  edit scout: Probe,
  ends: (Point, Point),
  part: (Point, Point),
) -> List<Edge> {
  edge = geo.leg_between(ends.0, ends.1) else return []

  // The edge's line is followed a little farther, to find the disk for a corner at either end.
  (from, to) = (edge.meters_along(part.0) - tip, edge.meters_along(part.1) + tip)
  beside = edge.shifted(hair)
  (start, end) = (beside.point_after(from), beside.point_after(to))
  _ = scout.move_to(start)
  open =
    scout.move_to(end).map(((a, b)) => fine_span(from + a * (to - from), from + b * (to - from)))
  if open.is_empty() { return [] }

  way = geo.leg_between(start, end) else panic("the probe has moved along it")
  walls = scout.walls_near(way, narrowest).map(i => scout.walls[i])
  slack = geo.to_nanometers(tip)
  reached = @roomy_parts(edge, open, walls)
    .map(span => Span { from: span.from - slack, to: span.to + slack })
  spans.without(open, spans.without(open, reached)).map(span => Edge {
    start: edge.point_after(F64(span.from) / 1e9),
    end: edge.point_after(F64(span.to) / 1e9),
    line: 0,
  })
}

fn fine_span(from: F64, to: F64) -> Span { geo.span_between(from * 1e6, to * 1e6) }

// Rolls the disk along the edge's left side. Returns the open spans, less where a wall is in its
// way.
fn Patches.roomy_parts(self, edge: Leg, open: [Span], walls: [Wall]) -> List<Span> {
  centers = edge.shifted((narrowest + hair) / 2.0)
  obstacles = walls.filter_map(wall => {
    (from, to) = try centers.meters_near(wall.start, wall.end, narrowest / 2.0)
    (wall, fine_span(from, to))
  })

  // The longest go first, which leaves few corners to look up.
  var roomy = spans.merged(open)
  for (wall, tight) in obstacles.sorted_by(((_, span)) => span.from - span.to) {
    if spans.meets(roomy, tight) and not @is_sharp_corner(edge, wall) {
      spans.remove(edit roomy, tight)
    }
  }

  roomy
}

// Returns true if the edge and the wall are the sides of a sliver that widens until the disk fits.
// That may be far away, along other edges that go on in the same two lines.
fn Patches.is_sharp_corner(self, edge: Leg, wall: Wall) -> Bool {
  (near, far) = (edge.locate(wall.start), edge.locate(wall.end))
  slope = (far.y - near.y) / (far.x - near.x)
  if not ((far.y - near.y).abs() > hair and slope.abs() < sharp_slope) { return false }

  width = narrowest + hair
  at = near.x + (width - near.y) / slope
  across =
    geo.leg_between(edge.point_after(at), edge.shifted(width).point_after(at)) else return false
  patches = @near(across, 0.0)
  crossings = patches
    .flat_map(patch => patch.value.edges_near(across, 0.0))
    .filter_map(other => across.crossing(other.start, other.end))
  [0.0, width].all(side => crossings.any(meters => meters.is_near(side, narrowest / 100.0)))
    and not patches.any(patch => patch.value.inside(across).any(span => span.has(0)))
}
