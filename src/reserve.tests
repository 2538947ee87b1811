import random
import ./model
import ./places { Extreme, camp }
import ./seams

// A node of a coarse grid. Some are up to 2 mm out, which leaves slivers between patches.
fn random_corner(edit rng: random.Rng) -> Point {
  error = if rng.below(3) == 0 { 0.002 } else { 0.0 }
  [east, north] =
    List.filled_by(2, _ => 40.0 * F64(rng.below(4)) + error * rng.float()) else panic("two")
  model.moved(camp, east, north)
}

test "tracing around each leg finds the same road as tracing the whole border" {
  // The last few have several edges within a millimeter of each other, just where it matters.
  var rng = random.new(each(each(0..500), 2827, 5690, 12_510, 21_974, 40_184))
  shapes = List.filled_by(2 + rng.below(30), _ => {
    drawn = shape.of_rings([List.filled_by(3, _ => random_corner(edit rng))])
    Frozen.of(seams.removed_from(drawn) else drawn)
  })

  traced = new(shapes) else panic("it has patches")
  expect traced.border is :traced(_)
  tangled = untraced(traced.patches)

  leg = geo.leg_between(random_corner(edit rng), random_corner(edit rng)) else return
  length = geo.to_millimeters(leg.meters)
  road = shapes
    .flat_map(patch => patch.value.inside(leg))
    .map(span => Span { from: max(span.from, 0), to: min(span.to, length) })
  doubt = 10.0 * rng.float()
  expect tangled.deep_parts(leg, road, doubt) == traced.deep_parts(leg, road, doubt)
}

test "patches anywhere on Earth are traced without a panic" (corners: List<Extreme>) {
  points = corners.map(corner => corner.point())
  _ = new(points.first_items(12).chunks(3).map(ring => Frozen.of(shape.of_rings([copy ring]))))
}
