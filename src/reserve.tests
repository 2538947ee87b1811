import random
import ./model

const camp: Point = Point { latitude: -3.9, longitude: 11.1 }

// A node of a coarse grid. Some are up to 2 mm out, which leaves slivers between patches.
fn random_corner(edit rng: random.Rng) -> Point {
  error = if rng.below(3) == 0 { 0.002 } else { 0.0 }
  [east, north] =
    List.filled_by(2, _ => 40.0 * F64(rng.below(4)) + error * rng.float()) else panic("two")
  model.moved(camp, east, north)
}

test "tracing around each leg finds the same road as tracing the whole border" {
  var rng = random.new(each(0..500))
  shapes = List.filled_by(2 + rng.below(30), _ => {
    Frozen.of(shape.of_rings([List.filled_by(3, _ => random_corner(edit rng))]))
  })

  traced = new(shapes) else panic("it has patches")
  expect traced.border is :traced(_)
  tangled = Reserve { ..traced, border: :tangled }

  leg = geo.leg_between(random_corner(edit rng), random_corner(edit rng)) else return
  length = geo.to_millimeters(leg.meters)
  road = shapes
    .flat_map(patch => patch.value.inside(leg))
    .map(span => Span { from: max(span.from, 0), to: min(span.to, length) })
  doubt = 10.0 * rng.float()
  expect tangled.deep_parts(leg, road, doubt) == traced.deep_parts(leg, road, doubt)
}
