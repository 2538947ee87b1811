// Which outlines are refused as damaged, and what the client is told.
import random
import ./client { answer, fix_at, one_leg }
import ./model
import ./places { Extreme, camp }

test "an outline that crosses itself is refused" {
  expect answer(["{each("permit", "protected")} A -1,10 -1,12 1,10 1,12", "end"])
    == ["error line 1: the outline crosses itself at 0.0000000,11.0000000"]
  expect answer(["permit A -1,10 -1,12 1,12 1,10 / 0,11 0,13 0.5,11"])[0]
    .starts_with("error line 1")
}

test "an outline that crosses itself at a corner is refused" {
  corners = each("-1,10 -1,12 0,11 1,10 1,12", "-1,10 -1,12 0,11 1,10 1,12 0,11")
  expect answer(["{each("permit", "protected")} A {corners}", "end"])
    == ["error line 1: the outline crosses itself at 0.0000000,11.0000000"]
}

test "a ring that's given twice is refused" {
  ring = "-1,10 -1,12 1,12 1,10"
  expect answer(["{each("permit", "protected")} A {ring} / {ring}", fix_at(0, "0,11"), "end"])
    == ["error line 1: the outline has the same ring twice, at -1.0000000,12.0000000"]
}

test "an outline with no land in it is refused" {
  expect answer(["permit A -1,10 -1,12 1,12 -1,10 1,12 -1,12", fix_at(0, "0,11"), "end"])
    == ["error line 1: the outline has no land in it"]
}

test "rings may touch, and a stream may cross itself" {
  expect answer(["permit A -1,10 -1,12 1,12 1,10 / 0,11 0,12.000001 0.5,11"]) == []
  expect answer(["stream S 30 -1,10 1,12 -1,12 1,10"]) == []
}

test "rings may meet on a slanting edge, with corners that are rounded" {
  first = "permit A 0,11 0.01,11.03 0.02,11.03 0.02,11"
  second = each(
    "0.003333,11.01 0.003667,11.011 0,11.011 0,11.01",  // a part
    "0.003333,11.01 0.0038,11.011 0.005,11.01",         // a hole
  )
  expect one_leg(["{first} / {second}"], "0.01,11.002", "0.01,11.008")
    == ["stretch start=0 meters=668 land=permit:A verdict=allowed"]

  // Each of these corners is 35 cm off.
  too_far = "0.003330,11.01 0.003670,11.011 0,11.011 0,11.01"
  expect answer(["{first} / {too_far}", "end"])
    == ["error line 1: the outline crosses itself at 0.0035000,11.0105000"]
}

test "a part with rounded corners may adjoin a large permit" {
  zone = "permit A -0.452365,11.501530 -0.437296,11.534198 -0.412631,11.522971 -0.427700,11.490304"
    + " / -0.426708,11.529379 -0.422941,11.537546 -0.418904,11.535708 -0.422672,11.527541"
  expect answer([zone, "end"]).last() == "total survey meters=0 fixes=0 skipped=0 gaps=0"
}

// Each corner is its meters east and north of the camp.
type Corners = List<(F64, F64)>

fn points_of(corners: Corners) -> List<Point> {
  corners.map(((east, north)) => model.moved(camp, east, north))
}

// Reads rings such as "0,0 9,0 9,9 / 5,1 8,1 8,4".
fn read_rings(text: Str) -> List<Corners> {
  text.split('/').map(ring => ring.words().map(word => {
    (east, north) = word.cut(',')
    (east.to_float() else panic("a number"), north?.to_float() else panic("a number"))
  }))
}

// The same ring, from another corner and perhaps the other way around.
fn restarted(ring: Corners, start: Int, is_reversed: Bool) -> Corners {
  turned = List.filled_by(ring.size, i => ring[(start + i) % ring.size])
  if is_reversed { turned.reversed() } else { turned }
}

// The same ring, with each edge in so many parts.
fn divided(ring: Corners, parts: Int) -> Corners {
  List.filled_by(ring.size * parts, i => {
    (a, b) = (ring[i / parts], ring[(i / parts + 1) % ring.size])
    share = F64(i % parts) / F64(parts)
    (a.0 + (b.0 - a.0) * share, a.1 + (b.1 - a.1) * share)
  })
}

// Tries each of several ways to write the same outline. In the last, its corners are centimeters
// apart.
fn verdict(text: Str) -> Text {
  (start, is_reversed, parts) = each((0, false, 1), (1, true, 1), (2, false, 2), (3, true, 97))
  rings = read_rings(text).map(ring => divided(restarted(ring, start, is_reversed), parts))
  verdict_on(rings)
}

fn verdict_on(rings: [Corners]) -> Text {
  _ = boundary_of(rings.map(points_of)) catch damage {
    return match damage {
      :crossing(_) => "crossing"
      :repeated_ring(_) => "repeated"
      :no_land => "no land"
    }
  }

  "sound"
}

test "a ring that crosses itself is found, however the edges meet" {
  ring = each(
    "0,0 8,0 0,8 8,8",                  // in their middles
    "0,0 8,0 4,4 0,8 8,8",              // at a corner of one
    "0,0 8,0 4,4 0,8 8,8 4,4",          // at a corner of both
    "0,0 8,0 4,4 4,4 0,8 8,8",          // at a repeated corner
    "0,0 8,0 4.1,4 0,8 8,8",            // just beside a corner
    "0,0 8,0 4,3 4,5 0,8 8,8 4,5 4,3",  // along a shared edge
    "0,0 90,1 90,0 0,1",                // at a shallow angle
    "0,0 9,0 9,9 0,9 0,0 6,3 3,6",      // into a loop of its own land
    "0,0 8,0 8,8 0,8 0,0 8,0 8,8 0,8",  // all the way around again
  )
  expect verdict(ring) == "crossing"
}

test "a ring may touch itself" {
  ring = each(
    "0,0 8,0 8,8 0,8 0,0",                      // It ends with its first corner.
    "0,0 8,0 4,4 8,8 0,8 4,4",                  // Two lobes meet at a corner.
    "0,0 8,0 8,8 4,0 0,8",                      // A corner rests on an edge.
    "0,0 8,0 8,8 4,-0.15 0,8",                  // It was rounded, and pokes through.
    "0,0 9,0 9,9 0,9 0,0 3,6 6,3",              // A hole opens at a corner.
    "0,0 9,0 9,9 0,9 0,0 3,3 3,6 6,6 6,3 3,3",  // A slit leads to a hole.
    "0,0 8,0 8,8 12,12 8,8 0,8",                // It has a spike.
  )
  expect verdict(ring) == "sound"
}

expect verdict("0,0 8,0 8,8 4,-0.4 0,8") == "crossing"

const square = "0,0 8,0 8,8 0,8"

// Tries the square before the ring, and after it.
fn verdict_with_square(ring: Str) -> Text {
  verdict(each("{square} / {ring}", "{ring} / {square}"))
}

test "rings that overlap are found, however their edges meet" {
  ring = each(
    "4,4 12,4 12,12 4,12",  // in their middles
    "4,0 12,0 12,8 4,8",    // along shared edges
    "4,4 8,2 12,4 8,6",     // at corners of one
    "4,4 8,0 12,4 8,8",     // at corners of both
    "2,2 8.4,4 2,6",        // by a little more than rounding explains
  )
  expect verdict_with_square(ring) == "crossing"
}

test "a ring that's given twice is found, however it's written" {
  ring = each(square, "8,8 8,0 0,0 0,8", "0,0 3,0 8,0 8,8 0,8 0,0", "0.1,0 8,-0.1 8.1,8.1 0,7.9")
  expect verdict_with_square(ring) == "repeated"
  expect verdict_with_square("20,0 28,0 28,8 / {ring}") == "repeated"
}

test "rings may touch each other, from inside or outside" {
  ring = each(
    "8,8 12,8 12,12",                 // a part at a corner
    "8,0 16,0 16,8 8,8",              // a part along a whole edge
    "7.9,2 16,2 16,6 8.1,6",          // a part along some of an edge, rounded
    "0,0 6,3 3,6",                    // a hole at a corner
    "4,0 8,4 4,8 0,4",                // a hole that touches every edge
    "0,0 4,0 4,8 0,8",                // a hole along three edges
    "2,0 6,0 4,0.1",                  // a sliver along an edge
    "2,2 6,2 6,6 2,6 / 2,2 5,3 3,5",  // an island in a hole
  )
  expect verdict_with_square(ring) == "sound"
}

test "an outline has to have some land" {
  rings = each(
    "3,3 3,3 3,3",
    "0,0 4,2 8,4",
    "{square} 0,0 0,8 8,8 8,0",              // around, and back again
    "{square} / 0,0 8,0 8,8 / 0,0 8,8 0,8",  // whole, and again in halves
  )
  expect verdict(rings) == "no land"
}

expect verdict(each("0,0 9,0 9,0.02 0,0.02", "0,0 4,2 8,4 / 20,0 28,0 28,8")) == "sound"

test "a sliver under 2.1 mm wide is no land, and nor is a speck whose corners are merged" {
  expect verdict_on(read_rings("0,0 9,0 9,0.002 0,0.002")) == "no land"
  expect verdict_on(read_rings("0,0 9,0 9,0.0022 0,0.0022")) == "sound"

  speck = "0,0 0.0025,0 0.0025,0.0025 0,0.0025"
  expect verdict_on(read_rings(speck)) == "sound"
  expect verdict_on(read_rings("{speck} 0,0.0005")) == "no land"
}

type Meeting = part | hole | own_edge

// A row of corners runs along an edge of up to 20 km, and the deepest is `depth` meters through it.
fn meeting_along_edge(meeting: Meeting, depth: F64, edit rng: random.Rng) -> List<Corners> {
  size = 200.0 * 100.0.pow(rng.float())
  count = 1 + rng.below(5)
  stride = 20.0 * (size / 200.0).pow(rng.float())
  (first, deepest) = (stride + (size - 7.0 * stride) * rng.float(), rng.below(count))
  row = List.filled_by(count, i => {
    (
      first + stride * F64(i),
      if i == deepest { -depth } else { 0.5 * rng.float() - min(depth, 0.2) },
    )
  })

  (west, east) = (first - 10.0, row[count - 1].0 + 10.0)
  land: Corners = [(0.0, 0.0), (size, 0.0), (size, 99.0), (0.0, 99.0)]
  match meeting {
    :part => [land, (row + [(east, 50.0), (west, 50.0)]).map(((x, y)) => (x, -y))]
    :hole => [land, row + [(east, 50.0), (west, 50.0)]]
    :own_edge => [land[..3] + [(east, 99.0)] + row.reversed() + [(west, 99.0), land[3]]]
  }
}

test "an outline is refused as crossing just when that's by over 20 cm, at any angle" (seed: u32) {
  var rng = random.new(seed)
  (depth, expected) = each(
    (0.2 * rng.float(), "sound"),
    (0.2, "sound"),
    (0.21 + 0.3 * rng.float().powi(2), "crossing"),
  )
  angle = 7.0 * rng.float()
  rings = meeting_along_edge(each(Meeting.all), depth, edit rng).map(ring => {
    turned =
      ring.map(((x, y)) => (x * angle.cos() - y * angle.sin(), x * angle.sin() + y * angle.cos()))
    divided(restarted(turned, rng.below(9), rng.below(2) == 0), [1, 1, 2, 13][rng.below(4)])
  })

  expect verdict_on(if rng.below(2) == 0 { rings } else { rings.reversed() }) == expected
}

test "a spike that's too thin to probe is found, though it has corners by the edge that it crosses" {
  spike = each("70,1 52,0.1 48,-0.1 30,-1 47,-0.1 51,0.1 69,1", "70,1 52,0.1 30,-1 51,0.1 69,1")
  expect verdict_on(read_rings("0,0 99,0 99,9 {spike} 0,9")) == "crossing"
}

test "so is a sharp tip that goes through its own ring at a corner, or just beside one" {
  corner = each("50,0", "50.07,0")
  expect verdict_on(read_rings("0,0 {corner} 99,0 99,99 60,99 50,-0.21 40,99 0,99")) == "crossing"
}

// Three lobes meet at one spot, and two of the straight lines through it have a corner there.
expect verdict_on(read_rings("0,50 50,50 100,50 100,100 50,50 0,0 50,0 50,100 0,100")) == "sound"

// A plain model, for corners on a grid that's so coarse that most edges meet at corners or overlap.
// Its numbers are whole, so it has no tolerances.
data Node { x: Int, y: Int }

// Along any line, this only rises or only falls.
fn Node.rank(self) -> Int { @x * 1000 + @y }

// Positive if `spot` is to the left of the line from a to b.
fn side(a: Node, b: Node, spot: Node) -> Int {
  ((b.x - a.x) * (spot.y - a.y) - (b.y - a.y) * (spot.x - a.x)).sign()
}

fn edges_of(ring: [Node]) -> List<(Node, Node)> {
  List.filled_by(ring.size, i => (ring[i], ring[(i + 1) % ring.size]))
}

fn turns_around(edges: [(Node, Node)], spot: Node) -> Int {
  edges.count(((a, b)) => a.x < spot.x < b.x and side(a, b, spot) > 0)
    - edges.count(((a, b)) => b.x < spot.x < a.x and side(a, b, spot) < 0)
}

// Judges the land at spots all over the grid, none of which is on a line between two corners.
fn is_damaged(rings: [List<Node>]) -> Bool {
  edges = rings.flat_map(ring => edges_of(ring))
  has_crossing = edges.any(((a, b)) => edges.any(((c, d)) => {
    side(a, b, c) * side(a, b, d) < 0 and side(c, d, a) * side(c, d, b) < 0
  }))

  if has_crossing { return true }

  spots = List.filled_by(15 * 15, i => Node { x: i % 15 * 20 + 1, y: i / 15 * 20 + 8 })
  turns = rings.map(ring => {
    own = edges_of(ring)
    spots.map(spot => turns_around(own, spot))
  })

  for i, own in turns {
    if not own.all(n => 0 <= n <= 1) and not own.all(n => -1 <= n <= 0) { return true }
    for other in turns[..i] {
      seen = Set.of(List.filled_by(spots.size, k => (own[k] != 0, other[k] != 0)))

      // Rings that share land have to be one inside the other, and not the same.
      if seen.has((true, true)) and seen.has((true, false)) == seen.has((false, true)) {
        return true
      }
    }
  }

  spots.all(spot => turns_around(edges, spot) % 2 == 0)
}

// True if two edges of the ring run together, or if it's just a point. Such a part has no land, so
// it's harmless whether it's refused or not.
fn has_spike(ring: [Node]) -> Bool {
  edges = edges_of(ring).filter(((a, b)) => a != b)
  for i, (a, b) in edges {
    for (c, d) in edges[..i] {
      (p, q, r, s) = (a.rank(), b.rank(), c.rank(), d.rank())
      overlaps = max(min(p, q), min(r, s)) < min(max(p, q), max(r, s))
      if overlaps and side(a, b, c) == 0 and side(a, b, d) == 0 { return true }
    }
  }

  edges.is_empty()
}

test "a drawn outline is refused just when a plain model finds it damaged" (seed: u32) {
  var rng = random.new(seed)
  for _ in 0..25 {
    (count, most_corners, width) = ([(1, 8, 3), (2, 4, 3), (2, 4, 4), (3, 3, 3)])[rng.below(4)]
    rings = List.filled_by(count, _ => List.filled_by(3 + rng.below(most_corners - 2), _ => {
      Node { x: 100 * rng.below(width), y: 100 * rng.below(width) }
    }))

    found = verdict_on(rings.map(ring => ring.map(node => (F64(node.x), F64(node.y)))))
    if is_damaged(rings) {
      expect found != "sound"
    } else if not rings.any(ring => has_spike(ring)) {
      expect found == "sound"
    }
  }
}

test "an outline anywhere on Earth is judged without a panic" (corners: List<Extreme>) {
  ring = corners.map(corner => corner.point())
  if ring.size >= 3 {
    _ = boundary_of([ring, ring[1..]]) catch _ {}
  }
}
