// Finds the parts of the patches' edges that have unprotected land beside them.
import ./bounds_tree { BoundsTree }
import ./geo { Leg, Point }
import ./probe { Probe, Wall }
import ./shape { Edge, Shape }
import ./spans { Span }

// Unprotected land counts where a disk that's this many meters across fits in it, and all the way
// into each corner whose two straight sides such a disk can touch.
const narrowest = 0.001

// The land beside an edge is looked for this many meters from it, which is well clear of rounding.
const probe_offset = 1e-7

// Places on a line that are this many meters apart are taken for the same.
const rounding = 1e-5

// The disk comes within `tip` meters of a corner, unless its sides part at under `sharp_slope`.
const tip = 0.01
const sharp_slope = 1.25 * narrowest / tip

// The probe stays well within this many meters of the part of an edge that it's asked about.
const leeway = 1.0

pub type Patches { pub readonly shapes: List<Frozen<Shape>>, index: BoundsTree }

// Part of an edge, in nanometers from its start. Millimeters are too coarse for slivers.
type FineSpan = Span

// The left side of an edge: how much of it was probed, and where that's in no patch.
data Side { edge: Leg, probed: FineSpan, open: List<FineSpan> }

fn fine_span(from: F64, to: F64) -> FineSpan { geo.span_between(from * 1e6, to * 1e6) }

// There has to be at least one.
pub fn Patches.new(take shapes: List<Frozen<Shape>>) -> Patches {
  index = bounds_tree.new(shapes.map(patch => patch.value.bounds()))
  Patches { shapes, index }
}

// Returns a probe for the edges within `radius` meters of the leg, or none if there are none.
pub fn Patches.probe_around(self, leg: Leg, radius: F64) -> Probe? {
  nearby = @index.find(bounds => leg.may_reach(bounds, radius + leeway))
  probe.new(nearby.map(i => @shapes[i]), leg, radius + leeway)
}

// Returns the border that's on the edge with these ends, between the two points of `part`.
pub fn Patches.border_along(
  self,
  edit scout: Probe,
  ends: (Point, Point),
  part: (Point, Point),
) -> List<Edge> {
  @open_to_left(edit scout, ends, part)
    + @open_to_left(edit scout, (ends.1, ends.0), (part.1, part.0))
}

// The same, for just the unprotected land on the edge's left.
fn Patches.open_to_left(
  self,
  edit scout: Probe,
  ends: (Point, Point),
  part: (Point, Point),
) -> List<Edge> {
  edge = geo.leg_between(ends.0, ends.1) else return []

  // The edge's line is followed a little farther, to find the disk for a corner at either end.
  (from, to) = (edge.meters_along(part.0) - tip, edge.meters_along(part.1) + tip)
  beside = edge.shifted(probe_offset)
  (start, end) = (beside.point_after(from), beside.point_after(to))
  _ = scout.move_to(start)
  shares = scout.move_to(end)
  open =
    spans.merged(shares.map(((a, b)) => fine_span(from + a * (to - from), from + b * (to - from))))
  body = fine_span(rounding, edge.meters - rounding)
  if not spans.meets(open, body) { return [] }

  way = geo.leg_between(start, end) else panic("the probe has moved along it")
  walls = scout.walls_near(way, narrowest).map(i => scout.walls[i])
  roomy = @roomy_parts(Side { edge, probed: fine_span(from, to), open }, walls, edit scout.work)
  (slack, length) = (geo.to_nanometers(tip), geo.to_nanometers(edge.meters))
  reached = roomy.map(span => FineSpan {
    from: max(span.from - slack, 0),
    to: min(span.to + slack, length),
  })

  exposed = spans.shared_by(open, reached).filter(span => spans.meets([span], body))
  exposed.map(span => Edge {
    start: edge.point_after(F64(span.from) / 1e9),
    end: edge.point_after(F64(span.to) / 1e9),
    line: 0,
  })
}

// Rolls the disk along the side. Returns its open spans, less where a wall is in the way.
fn Patches.roomy_parts(self, side: Side, walls: [Wall], edit work: Size) -> List<FineSpan> {
  centers = side.edge.shifted((narrowest + probe_offset) / 2.0)
  obstacles = walls.filter_map(wall => {
    (from, to) = try centers.meters_near(wall.start, wall.end, narrowest / 2.0)
    (wall, fine_span(from, to))
  })

  // The longest go first, which leaves few corners to look up.
  var roomy = side.open
  for (wall, tight) in obstacles.sorted_by(((_, span)) => span.from - span.to) {
    if spans.meets(roomy, tight) and not @is_sharp_corner(side, wall, edit work) {
      spans.remove(edit roomy, tight)
    }
  }

  roomy
}

// Returns true if the side and the wall enclose a sliver that widens until the disk fits. That may
// be far away, between other edges that go on in the same two lines.
fn Patches.is_sharp_corner(self, side: Side, wall: Wall, edit work: Size) -> Bool {
  edge = side.edge
  (near, far) = (edge.locate(wall.start), edge.locate(wall.end))
  slope = (far.y - near.y) / (far.x - near.x)
  if not ((far.y - near.y).abs() > probe_offset and slope.abs() < sharp_slope) { return false }

  // Both lines have to be edges where they're that far apart.
  width = narrowest + probe_offset
  at = near.x + (width - near.y) / slope
  across =
    geo.leg_between(edge.point_after(at), edge.shifted(width).point_after(at)) else return false
  patches = probe.search(@index, across, 0.0, edit work).map(i => @shapes[i])
  crossings = patches
    .flat_map(patch => patch.value.edges_near(across, 0.0))
    .filter_map(other => across.crossing(other.start, other.end))
  if not [0.0, width].all(end => crossings.any(meters => meters.is_near(end, rounding))) {
    return false
  }

  // The side has to be in no patch there.
  spot = fine_span(at, at).from
  if side.probed.has(spot) { return side.open.any(span => span.has(spot)) }
  not patches.any(patch => probe.encloses(patch.value, edge.shifted(probe_offset).point_after(at)))
}
