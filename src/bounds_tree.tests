import random

fn random_point(edit rng: random.Rng) -> Point {
  Point { latitude: rng.float() * 0.1 - 0.05, longitude: 11.0 + rng.float() * 0.1 }
}

test "the tree finds what a search of every item finds" {
  var rng = random.new(7)
  count = each(1, 2, 8, 9, 64, 65, 700)
  items = List.filled_by(count, _ => random_point(edit rng).bounds())
  tree = new(items)
  expect tree.find(_ => true).size == count
  for _ in 0..20 {
    leg = geo.leg_between(random_point(edit rng), random_point(edit rng)) else panic("a leg")
    expect tree.find(bounds => leg.may_reach(bounds, 500.0)).sorted()
      == List.filled_by(count, i => i).filter(i => leg.may_reach(items[i], 500.0))
  }
}
