// Finds the road that's deep in a stream's buffer only because several parts of the stream cover
// the land around it, as in a bend or between branches.
//
// Each edge of the stream has a verge all around it, at the buffer's width. The buffer's boundary
// is what no other edge covers of those verges. It's traced in the leg's frame, just near the road.
import vectors { vec2 }
import ./geo { Leg, Segment }
import ./shape { Shape }
import ./spans { Span }
import ./verge { Form, Verge, VergeSpan }

// Verges lie this many meters outside the buffer, so that rounding can't have an edge cover its
// own, or leave land between two parts that just touch.
const verge_offset = 1e-6

// So many edges are remembered for having covered a verge.
const max_blockers = 8

type Buffer { course: read Shape, width: F64, leg: Leg }

// `shallow` is road in the buffer of the stream along `course`. Returns the parts of it that are
// more than `doubt` meters from all land outside that buffer.
pub fn deep_parts(course: Shape, width: F64, leg: Leg, shallow: [Span], doubt: F64) -> List<Span> {
  // However the tracing goes, it adds no road from outside the buffer.
  claim every spot: Int {
    if spans.covers(result, spot) { spans.covers(shallow, spot) }
  }

  if shallow.is_empty() { return [] }
  buffer = Buffer { course, width, leg }

  // A leg's length may be rounded up.
  whole = Span { from: 0, to: geo.to_millimeters(leg.meters) + 1 }
  spans.shared_by(shallow, [whole])
    .flat_map(road => buffer.beyond_reach(road, doubt + 2.0 * verge_offset))
}

fn ends_of(road: Span) -> Segment {
  (vec2(F64(road.from) / 1000.0, 0.0), vec2(F64(road.to) / 1000.0, 0.0))
}

fn Buffer.edge(self, at: Int) -> Segment {
  (@leg.locate(@course.edges[at].start), @leg.locate(@course.edges[at].end))
}

// Returns the parts of the road that no part of the boundary is within `reach` meters of.
fn Buffer.beyond_reach(self, road: Span, reach: F64) -> List<Span> {
  claim every spot: Int {
    if spans.covers(result, spot) { road.has(spot) }
  }

  nearby =
    @course.index.find(bounds => @leg.segment_may_reach(ends_of(road), bounds, @width + reach))

  // In the stream's order, each edge would settle just a little more road than the one before, so
  // they're shuffled. Caps tend to go later, since they cost more and are seldom needed.
  var turns = nearby.map(at => (at, Form.side)) + nearby.map(at => (at, Form.cap))
  turns.sort_by_int(
    ((at, form)) => at * 2_654_435_761 % (1 << 32) * (if form is :cap { 8 } else { 1 })
  )

  var deep: List<Span> = [road], blockers = List<Int>()
  for (at, form) in turns {
    for curve in verge.around(@edge(at), @width + verge_offset, form) {
      if deep.is_empty() { return [] }
      var open = @open_near(curve, at, deep, reach)
      @cover_by_all(curve, edit open, edit blockers)
      for near in open.flat_map(part => curve.road_near(part, reach)) {
        spans.remove(edit deep, near)
      }
    }
  }

  deep
}

// Returns the parts of an edge's verge that could be boundary within `reach` meters of the road.
fn Buffer.open_near(self, curve: Verge, at: Int, road: [Span], reach: F64) -> List<VergeSpan> {
  whole = ends_of(Span { from: road[0].from, to: road[road.size - 1].to })
  var open = curve.parts_near(whole, reach + 0.001)

  // An edge's neighbors cover most of its caps.
  for other in [at - 1, at + 1] {
    if 0 <= other < @course.edges.size { @cover(curve, edit open, other) }
  }

  open.retain(part => curve.road_near(part, reach).any(near => spans.meets(road, near)))
  open
}

// Takes the buffer of one edge out of the verge's open parts.
fn Buffer.cover(self, curve: Verge, edit open: List<VergeSpan>, at: Int) {
  if open.is_empty() { return }
  for part in curve.parts_near(@edge(at), @width + verge_offset / 2.0) {
    spans.remove(edit open, part)
  }
}

// The same for every edge. `blockers` are the last few that finished a verge, and they go first,
// since one edge often covers a great many. Then the search narrows as the open parts do.
fn Buffer.cover_by_all(self, curve: Verge, edit open: List<VergeSpan>, edit blockers: List<Int>) {
  for at in reverse blockers { @cover(curve, edit open, at) }
  if open.is_empty() { return }

  var search = @course.index.search()
  loop {
    (chord, bulge) = curve.chord(VergeSpan { from: open[0].from, to: open[open.size - 1].to })
    at = search.next(bounds => @leg.segment_may_reach(chord, bounds, @width + bulge)) else return
    @cover(curve, edit open, at)
    if open.is_empty() {
      if blockers.size == max_blockers { _ = blockers.remove(0) }
      return blockers.push(at)
    }
  }
}
