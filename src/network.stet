// Counted road, indexed so that a section only looks at the passages that may match it. Unlike a
// BoundsTree, it grows, knows when each part was walked, and fits closely around slanting road.
import vectors { Vec2, vec2 }
import ./geo { Point }
import ./passage { Order, Passage, Section }
import ./spans { Span }

const leaf_size = 32

// A passage, and its share of the hulls.
pub const bytes_per_passage = 52

// Trees this large aren't joined, since that needs as much memory again.
const max_tree_size = 1 << 17

// No degree of latitude or longitude is longer.
const max_meters_per_degree = 111_700.0

// Holds passages that are within `radius` meters of `axis`, and within its span of the survey.
data Hull { axis: Passage, radius: F64 }

// Node 0 has all the passages. Node n's two halves are nodes 2n + 1 and 2n + 2, unless it's a leaf.
type Tree { passages: List<Passage>, hulls: List<Hull> }

// A tree never changes, so a copy is cheap. Two of the same size are joined to make a new one.
pub type Network { trees: List<Frozen<Tree>> = [], latest: List<Passage> = [] }

spec fn is_among(passages: [Passage], wanted: Passage) -> Bool {
  any each in passages { identical(each, wanted) }
}

pub spec fn Network.has(self, wanted: Passage) -> Bool {
  is_among(@latest, wanted) or any tree in @trees { is_among(tree.passages, wanted) }
}

spec fn any_matches(
  passages: [Passage],
  section: Section,
  order: Order,
  width: F64,
  spot: Int,
) -> Bool {
  any counted in passages {
    section.matching(counted, order, width) is some(span) and span.has(spot)
  }
}

// Whether a spot of the section matches one of the network. It takes the geometry as given.
pub spec fn Network.matches(self, section: Section, order: Order, width: F64, spot: Int) -> Bool {
  any_matches(@latest, section, order, width, spot)
    or any tree in @trees { any_matches(tree.passages, section, order, width, spot) }
}

pub fn new() -> Network { Network {} }

pub fn Network.add(edit self, counted: Passage) {
  claim every other: Passage {
    @has(other) == ((old self).has(other) or identical(other, counted))
  }

  @latest.push(counted)
  if @latest.size < leaf_size { return }

  var joined = replace(edit @latest, [])
  while @trees.last() is some(last) and last.passages.size == joined.size < max_tree_size {
    joined.extend(last.passages)
    _ = @trees.pop()
  }

  @trees.push(Frozen.of(tree_of(joined)))
}

// Removes from `left` the spots of the section that match an earlier spot of the network, or a
// later one. Its spans have to be apart.
pub fn Network.remove_matches(
  self,
  section: Section,
  order: Order,
  width: F64,
  edit left: List<Span>,
) {
  claim every spot: Int {
    if spans.covers(old left, spot) and not spans.covers(left, spot) {
      @matches(section, order, width, spot)
    }
  }

  remove_each(@latest, section, order, width, edit left)
  for tree in @trees { tree.value.remove_matches(section, order, width, edit left) }
}

fn remove_each(
  passages: [Passage],
  section: Section,
  order: Order,
  width: F64,
  edit left: List<Span>,
) {
  claim every spot: Int {
    if spans.covers(old left, spot) and not spans.covers(left, spot) {
      any_matches(passages, section, order, width, spot)
    }
  }

  for counted in passages {
    if left.is_empty() { return }
    matched = section.matching(counted, order, width) else continue
    if spans.meets(left, matched) { spans.remove(edit left, matched) }
  }
}

fn Tree.remove_matches(self, section: Section, order: Order, width: F64, edit left: List<Span>) {
  claim every spot: Int {
    if spans.covers(old left, spot) and not spans.covers(left, spot) {
      any_matches(@passages, section, order, width, spot)
    }
  }

  var pending: List<(Int, Int, Int)> = [(0, 0, @passages.size)]
  while not left.is_empty() and pending.pop() is some((node, first, end)) {
    Hull { axis, radius } = @hulls[node]
    reach = section.may_match(axis, radius, order, width) else continue
    if not spans.meets(left, reach) { continue }
    if end - first <= leaf_size {
      remove_each(@passages[first..end], section, order, width, edit left)
      continue
    }

    // Where passages are far shorter than the width, any one of them settles most of the others.
    middle = (first + end) / 2
    if radius < width {
      remove_each(@passages[middle..middle + 1], section, order, width, edit left)
    }

    pending.push((2 * node + 1, first, middle))
    pending.push((2 * node + 2, middle, end))
  }
}

fn tree_of(take passages: List<Passage>) -> Tree {
  claim every each: Passage {
    is_among(result.passages, each) == is_among(old passages, each)
  }

  var hulls = List<Hull>(), size = passages.size
  while size >= leaf_size {
    invariant is_permutation(passages, old passages)

    for index in 0..passages.size / size {
      (first, end) = (index * size, (index + 1) * size)
      hulls.push(hull_of(passages[first..end]))
      if size > leaf_size { halve(edit passages[first..end]) }
    }

    size /= 2
  }

  Tree { passages, hulls }
}

fn coordinates(counted: Passage) -> [F64; 4] {
  [counted.from.latitude, counted.from.longitude, counted.to.latitude, counted.to.longitude]
}

fn widest_coordinate(passages: [Passage]) -> Int {
  var low = coordinates(passages[0]), high = copy low
  for counted in passages {
    for i, value in coordinates(counted) {
      low[i] = min(low[i], value)
      high[i] = max(high[i], value)
    }
  }

  [0, 1, 2, 3].max_by(i => high[i] - low[i]) else panic("there are four")
}

// Parts the passages by the coordinate that varies most, so each half is alike at both ends.
fn halve(edit passages: [Passage]) {
  claim is_permutation(passages, old passages)

  widest = widest_coordinate(passages)
  passages.sort_by(counted => coordinates(counted)[widest])
}

fn in_degrees(point: Point) -> Vec2<F64> { vec2(point.longitude, point.latitude) }

// The axis joins two ends that are far apart. The radius has a millimeter to spare for rounding.
fn hull_of(passages: [Passage]) -> Hull {
  (from, _) = farthest_end(passages, passages[0].from, passages[0].from)
  (to, _) = farthest_end(passages, from, from)
  (_, degrees) = farthest_end(passages, from, to)
  var span = passages[0].span
  for counted in passages {
    span = Span { from: min(span.from, counted.span.from), to: max(span.to, counted.span.to) }
  }

  Hull { axis: Passage { from, to, span }, radius: degrees * max_meters_per_degree + 0.001 }
}

// Returns the end that's farthest from the line between two points, and by how many degrees.
fn farthest_end(passages: [Passage], from: Point, to: Point) -> (Point, F64) {
  (a, b) = (in_degrees(from), in_degrees(to))
  var farthest = from, most = 0.0
  for counted in passages {
    for end in [counted.from, counted.to] {
      spot = in_degrees(end)
      square = (spot - a.mix(b, geo.nearest_share(spot, (a, b)))).length_squared()
      if square <= most { continue }
      farthest = end
      most = square
    }
  }

  (farthest, most.sqrt())
}
