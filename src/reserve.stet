// All the protected patches together, and the parts of a leg that are deep in their land.
//
// The border of that land is traced once, when the track begins. But patches that cross or pile up
// can take far more work than they have corners. Such a map is traced just around each leg instead.
import ./border { Patches }
import ./geo { Leg, Point }
import ./probe { Wall }
import ./shape { Edge, Shape }
import ./spans { Span }

// Tracing the whole border is given up once it has cost about a second more than this much for each
// edge, which is a few times what tiles take, or once it has outgrown the largest map.
const work_per_edge = 5000
const spare_work = 200_000_000
const max_border_size = 600_000

// `odd` is the land that's in an odd number of patches. It's cheap to outline, and patches that
// share whole edges are one piece of it, even if thousands of them meet at a corner.
type Border = traced(Shape) | tangled(odd: Shape?)

pub type Reserve { patches: Patches, border: Border }

// Returns none if there are no patches.
pub fn new(take shapes: List<Frozen<Shape>>) -> Reserve? {
  if shapes.is_empty() { return none }

  patches = Patches(shapes)
  edges = whole_border(patches) else return untraced(patches)
  Reserve { patches, border: :traced(shape.of_edges(edges)) }
}

fn untraced(take patches: Patches) -> Reserve {
  odd = shape.without_twins(patches.shapes.flat_map(patch => copy patch.value.edges))
  Reserve { patches, border: :tangled(odd) }
}

// Returns none if it gives up.
fn whole_border(patches: Patches) -> List<Edge>? {
  // Any leg will do, since everything is within an infinite distance of it.
  origin = Point { latitude: 0.0, longitude: 0.0 }
  anywhere = geo.leg_between(origin, Point { ..origin, longitude: 1.0 }) else panic("a leg")
  var scout = try patches.probe_around(anywhere, F64.infinity()), edges = List<Edge>()
  for done, i in scout.walls_near(anywhere, F64.infinity()) {
    Wall { start, end, .. } = scout.walls[i]
    edges += patches.border_along(edit scout, (start, end), (start, end))
    if scout.work > spare_work + done * work_per_edge or edges.size > max_border_size {
      return none
    }
  }

  if edges.is_empty() { none } else { edges }
}

// `shallow` is road in protected land that's deep in no one patch. Returns the parts of it that are
// more than `doubt` meters from all unprotected land.
pub fn Reserve.deep_parts(self, leg: Leg, shallow: [Span], doubt: F64) -> List<Span> {
  if shallow.is_empty() { return [] }
  match @border {
    :traced(whole) => spans.without(shallow, whole.near(leg, doubt))
    :tangled(odd) => @trace_around(leg, shallow, doubt, odd)
  }
}

// It only looks at the edges that could still change the answer.
fn Reserve.trace_around(self, leg: Leg, shallow: [Span], doubt: F64, odd: Shape?) -> List<Span> {
  var settled = List<Span>(), edges = List<(Point, Point)>()
  if odd is some(land) {
    deep_inside = spans.without(land.inside(leg), land.near(leg, doubt))
    settled = spans.shared_by(shallow, deep_inside)

    // These are the likeliest to be border, so they go first.
    edges = land.edges_near(leg, doubt).map(edge => (edge.start, edge.end))
  }

  var deep = spans.without(shallow, settled)
  if deep.is_empty() { return settled }

  var scout = @patches.probe_around(leg, doubt) else return spans.merged(shallow)
  edges += scout.walls_near(leg, doubt).map(i => (scout.walls[i].start, scout.walls[i].end))
  edges.dedup()
  for (start, end) in edges {
    reach = leg.span_near(start, end, doubt) else continue
    if not spans.meets(deep, reach) { continue }

    part = leg.clip(start, end, doubt) else continue
    for edge in @patches.border_along(edit scout, (start, end), part) {
      if leg.span_near(edge.start, edge.end, doubt) is some(near) { spans.remove(edit deep, near) }
    }
  }

  spans.merged(settled + deep)
}
