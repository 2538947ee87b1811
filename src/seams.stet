// Leaves out the parts of an outline's edges that run together, since both sides of them are the
// same. Such edges are given the very same corners, and then dropped in pairs.
import vectors { Vec2 }
import ./geo { Leg, Point }
import ./shape { Edge, Shape }

// Edges run together within this many meters, and a corner that's so close to an edge touches it.
const seam_width = 0.001

// Where an edge is touched this close to its end, all the corners that close become one. Merging
// just some of them could part edges that ran together.
const cluster_radius = 0.004

// Where each corner goes that's too close to another.
type Moves = Map<(u64, u64), Point>

// Adding 0 makes -0 the same as 0.
fn key_of(point: Point) -> (u64, u64) {
  ((point.latitude + 0.0).bits(), (point.longitude + 0.0).bits())
}

// Returns the boundary of the land in an outline's rings, or none if there's no land.
pub fn removed_from(outline: Shape) -> Shape? {
  (parts, has_moves) = aligned_edges(outline)
  boundary = try shape.without_twins(parts)

  // Where a row of close corners has become several clusters, the edges between those may not
  // match.
  if has_moves { shape.without_twins(aligned_edges(boundary).0) } else { boundary }
}

// Cuts each edge at the corners of those that run along it, and merges clusters of corners. Also
// returns whether there were any.
fn aligned_edges(outline: Shape) -> (List<Edge>, Bool) {
  var parts = List<Edge>(), moves: Moves = Map()
  for edge in outline.edges {
    leg = geo.leg_between(edge.start, edge.end) else continue
    nearby = outline.edges_near(leg, cluster_radius)
    gather(edge, leg, nearby, edit moves)
    gather(Edge { ..edge, start: edge.end, end: edge.start }, leg, nearby, edit moves)

    var start = edge.start
    for end in cuts_in(leg, nearby) + [edge.end] {
      parts.push(Edge { ..edge, start: replace(edit start, end), end })
    }
  }

  for edit part in parts {
    part.start = moves.get(key_of(part.start)) else part.start
    part.end = moves.get(key_of(part.end)) else part.end
  }

  parts.retain(part => part.start != part.end)
  (parts, not moves.is_empty())
}

// If the edge touches another corner near its start, moves their cluster onto that start. No corner
// moves twice, so a long row of them doesn't shrink.
fn gather(own: Edge, leg: Leg, nearby: [Edge], edit moves: Moves) {
  if moves.has(key_of(own.start)) { return }

  segment = (leg.locate(own.start), leg.locate(own.end))
  var cluster = List<Point>(), is_touched = false
  for edge in nearby {
    for corner in [edge.start, edge.end] {
      spot = leg.locate(corner)
      if corner == own.start or (spot - segment.0).length() > cluster_radius { continue }
      cluster.push(corner)

      // A ring that's drawn in tiny steps isn't touching itself.
      if corner == own.end or (edge.line == own.line and leg.meters <= seam_width) { continue }
      is_touched = is_touched or geo.distance_to_segment(spot, segment) <= seam_width
    }
  }

  if not is_touched { return }
  for corner in cluster + [own.start] { _ = moves.get_or_insert(key_of(corner), own.start) }
}

// Returns the corners at which an edge begins to run along the leg, or stops, in order. One that
// only touches it is left out, or it could pull the leg away from an edge on its other side.
fn cuts_in(leg: Leg, nearby: [Edge]) -> List<Point> {
  var corners = List<Point>()
  for edge in nearby {
    (a, b) = (leg.locate(edge.start), leg.locate(edge.end))
    if runs_along(a, b, leg.meters) { corners.push(edge.start) }
    if runs_along(b, a, leg.meters) { corners.push(edge.end) }
  }

  corners.sort_by(corner => leg.meters_along(corner))
  corners.dedup()
  corners
}

// Returns true if an edge begins on a leg of this length, and stays on it until one of them ends.
fn runs_along(from: Vec2<F64>, to: Vec2<F64>, meters: F64) -> Bool {
  if from.y.abs() > seam_width or not (0.0 < from.x < meters) { return false }
  last = if 0.0 <= to.x <= meters {
    to
  } else {
    from.mix(to, (to.x.clamp(0.0, meters) - from.x) / (to.x - from.x))
  }

  last.y.abs() <= seam_width
}
