import random
import ./model { Drawing }

// The grid is so coarse that most moves end on edges, run along them or pass through corners.
fn random_node(edit rng: random.Rng) -> Point {
  Point { latitude: F64(rng.below(5) - 2) / 4096.0, longitude: 11.0 + F64(rng.below(5)) / 4096.0 }
}

test "a probe knows when it's in no patch, however often it has stopped on edges and corners" {
  var rng = random.new(each(0..100))
  drawings = List.filled_by(3, _ => {
    Drawing { name: "P", kind: :protected, lines: [List.filled_by(4, _ => random_node(edit rng))] }
  })

  leg = geo.leg_between(random_node(edit rng), random_node(edit rng)) else return
  patches = drawings.map(drawing => Frozen.of(shape.of_rings(drawing.lines)))
  var probe = new(patches, leg, 200.0) else panic("every edge is within the margin")
  for _ in 0..5 {
    for _ in 0..5 { _ = probe.move_to(random_node(edit rng)) }

    from = probe.at
    to = model.moved(random_node(edit rng), 1.0 + 9.0 * rng.float(), 1.0 + 9.0 * rng.float())
    open = probe.move_to(to)
    for share in [0.1, 0.3, 0.5, 0.7, 0.9] {
      expect open.any(((first, last)) => first < share < last)
        == drawings.all(drawing => drawing.depth(model.toward(from, to, share)) < 0.0)
    }
  }
}
