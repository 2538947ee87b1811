// An index of items by their bounds, so that a leg only looks at what's around it.
import ./geo { Bounds, Point }

const fanout = 8

// The first level has the bounds of the items in `order`. Each entry of a later level covers
// `fanout` entries of the one before, and the last level has just one.
pub type BoundsTree { order: List<Int>, levels: List<List<Bounds>> }

pub fn new(items: [Bounds]) -> BoundsTree {
  require items.size > 0

  var order = List.filled_by(items.size, index => index)
  order.sort_by_int(index => z_order(items[index].center()))
  var levels = List<List<Bounds>>(), level = order.map(index => items[index])
  while level.size > 1 {
    parents = level.chunks(fanout).map(group => union_of(group))
    levels.push(replace(edit level, parents))
  }

  levels.push(level)
  BoundsTree { order, levels }
}

fn union_of(group: [Bounds]) -> Bounds {
  var all = group[0]
  for bounds in group { all = all.union(bounds) }
  all
}

// Interleaves the bits of the two coordinates, so that neighbors tend to sort together.
fn z_order(point: Point) -> Int {
  row = ((point.latitude + 90.0) * 1e6).to_int_clamped(0, 1 << 29)
  column = ((point.longitude + 180.0) * 1e6).to_int_clamped(0, 1 << 29)
  var key = 0
  for bit in reverse 0..30 {
    key = key * 4 + ((row >> bit) & 1) * 2 + ((column >> bit) & 1)
  }

  key
}

pub fn BoundsTree.bounds(self) -> Bounds { @levels[@levels.size - 1][0] }

// Returns the indexes of the items whose bounds pass the test. Any bounds that hold such an item
// have to pass it too.
pub fn BoundsTree.find(self, test: fn(Bounds) -> Bool) -> List<Int> {
  var found = List<Int>(), rest = @search()
  while rest.next(test) is some(item) { found.push(item) }
  found
}

// It finds one item at a time, so the test can get stricter as it goes.
pub type Search { tree: read BoundsTree, pending: List<(Int, Int)> }

pub fn BoundsTree.search(self) -> Search { Search { tree: self, pending: [(@levels.size - 1, 0)] } }

pub fn Search.next(edit self, test: fn(Bounds) -> Bool) -> Int? {
  while @pending.pop() is some((depth, position)) {
    if not test(@tree.levels[depth][position]) { continue }
    if depth == 0 { return @tree.order[position] }

    first = position * fanout
    for child in first..min(first + fanout, @tree.levels[depth - 1].size) {
      @pending.push((depth - 1, child))
    }
  }

  none
}
