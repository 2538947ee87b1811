// A point that moves among the patches around one leg, and knows which of them it's in. A move only
// looks at the edges on its way, however large their patches are.
import ./bounds_tree { BoundsTree }
import ./geo { Bounds, Leg, Point }
import ./shape { Shape }

// Crossings are decided exactly, on a grid that's finer than a nanometer. One that was lost to
// rounding would leave the probe in the wrong patch from then on.
const steps_per_degree = F64(1 << 52)

// An edge of the patch that has this index.
pub data Wall { start: Point, end: Point, patch: Int }

// Looking at a wall takes about as long as testing this many bounds.
const work_per_wall = 20

pub type Probe {
  pub readonly walls: List<Wall>,
  index: BoundsTree,
  at: Point,
  within: Set<Int>,    // the patches that it's in
  pub work: Size = 0,  // what its searches have cost, in tests of bounds
}

// The probe may go anywhere in the rectangle `margin` meters around the leg. Returns none if no
// patch has an edge there.
pub fn new(patches: [Frozen<Shape>], leg: Leg, margin: F64) -> Probe? {
  at = leg.point_at(0)
  var walls = List<Wall>(), bounds = List<Bounds>(), within = Set<Int>()
  for number, patch in patches {
    if encloses(patch.value, at) { within.add(number) }
    for edge in patch.value.edges_near(leg, margin) {
      // The whole of a long, slanted edge would have bounds that get in the way of every move.
      (from, to) = leg.clip(edge.start, edge.end, margin) else continue
      bounds.push(from.bounds().union(to.bounds()))
      walls.push(Wall { start: edge.start, end: edge.end, patch: number })
    }
  }

  if walls.is_empty() { return none }
  Probe { walls, index: bounds_tree.new(bounds), at, within }
}

// It looks at all the edges due east of the spot, so a short move is cheaper.
pub fn encloses(patch: Shape, spot: Point) -> Bool {
  off_the_map = Point { ..spot, longitude: 360.0 }
  way_out = geo.leg_between(spot, off_the_map) else panic("the spot is on the map")
  edges = patch.edges_near(way_out, 0.0)
  edges.count(edge => crossing(spot, off_the_map, edge.start, edge.end) is not none) % 2 == 1
}

// Returns the indexes of the walls that may be within `radius` meters of the line. Walls that are
// close together tend to follow each other.
pub fn Probe.walls_near(edit self, line: Leg, radius: F64) -> List<Int> {
  search(@index, line, radius, edit @work)
}

// Returns the items that may be within `radius` meters of the line, and adds their cost to `work`.
pub fn search(index: BoundsTree, line: Leg, radius: F64, edit work: Size) -> List<Int> {
  found = index.find(bounds => {
    work += 1
    line.may_reach(bounds, radius)
  })

  work += work_per_wall * found.size
  found
}

// Moves in a straight line. Returns the parts of the way that are in no patch, as shares of it.
pub fn Probe.move_to(edit self, target: Point) -> List<(F64, F64)> {
  start = replace(edit @at, target)
  way = geo.leg_between(start, target) else return []
  crossings = @walls_near(way, 0.0).filter_map(i => {
    wall = @walls[i]
    (try crossing(start, target, wall.start, wall.end), wall.patch)
  })

  var open = List<(F64, F64)>(), from = 0.0
  for (share, patch) in crossings.sorted_by(each => each.0) {
    if @within.is_empty() { open.push((from, share)) }
    if not @within.add(patch) { @within.swap_remove(patch) }
    from = share
  }

  if @within.is_empty() { open.push((from, 1.0)) }
  open
}

// Returns the share of the way at which it crosses the edge from `start` to `end`. To settle ties,
// the way is nudged east by less than any distance on the grid, and north by far less again.
fn crossing(from: Point, to: Point, start: Point, end: Point) -> F64? {
  (p, q, a, b) = (on_grid(from), on_grid(to), on_grid(start), on_grid(end))
  (before, after) = (leftness(a, b, p), leftness(a, b, q))
  if is_left(before, a.has_nudge_on_left(b)) == is_left(after, a.has_nudge_on_left(b)) {
    return none
  }

  tie = not p.has_nudge_on_left(q)
  if is_left(leftness(p, q, a), tie) == is_left(leftness(p, q, b), tie) { return none }
  F64(before) / (F64(before) - F64(after))
}

fn is_left(amount: i128, if_tied: Bool) -> Bool {
  if amount == 0 { if_tied } else { amount > 0 }
}

data Node { x: i128, y: i128 }

// Only a step at one of the poles can take a longitude as far as the clamp, which is 512 degrees.
fn on_grid(point: Point) -> Node {
  Node {
    x: (point.longitude * steps_per_degree).to_int_clamped(-(1 << 61), 1 << 61),
    y: (point.latitude * steps_per_degree).to_int_clamped(-(1 << 61), 1 << 61),
  }
}

// It's positive if the spot is to the left of the line from a to b, and grows with its distance.
fn leftness(a: Node, b: Node, spot: Node) -> i128 {
  (b.x - a.x) * (spot.y - a.y) - (b.y - a.y) * (spot.x - a.x)
}

// The nudge is to the left of a line that heads south, or due east.
fn Node.has_nudge_on_left(self, to: Node) -> Bool { to.y < @y or (to.y == @y and to.x > @x) }
