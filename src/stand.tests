import random
import ./places { near_origin }

fn fix_near(east: F64, north: F64, accuracy: F64) -> Fix {
  Fix { line: 1, time: Moment.epoch(), point: near_origin(east, north), accuracy }
}

// No two of these fixes are the same, and each is as far from the origin as its 5 m allow.
fn long_stand() -> Stand {
  var ring = new(fix_near(5.0, 0.0, 5.0))
  for i in 1..5000 {
    fix = fix_near(5.0 * F64(i).cos(), 5.0 * F64(i).sin(), 5.0)
    expect ring.admits(fix)
    ring.add(fix)
    expect ring.discs.size < max_kept
  }

  ring
}

test "a long stand keeps few fixes, and still notices a step away in any direction" {
  ring = long_stand()
  for degrees in 0..360 {
    angle = F64(degrees).to_radians()
    expect not ring.admits(fix_near(5.1 * angle.cos(), 5.1 * angle.sin(), 5.0))
  }
}

test "an old poor fix neither hides the good ones nor stops speaking for the road" {
  var lunch = new(fix_near(0.0, 0.0, 5.0))
  lunch.add(fix_near(0.0, 60.0, 90.0))
  for _ in 0..1000 { lunch.add(fix_near(0.0, 1.0, 5.0)) }
  expect not lunch.admits(fix_near(0.0, -9.5, 5.0))

  leg = geo.leg_between(lunch.first.point, fix_near(9.0, 0.0, 5.0).point) else panic("they differ")
  expect lunch.worst_accuracy == 90.0 and lunch.stray_from(leg).round() == 60.0
}

// The fixes drift by `drift` meters in all, along an arc, and scatter by up to `scatter` meters.
test "however many fixes a stand has, it knows the farthest to the side of any leg" (seed: u32) {
  var rng = random.new(seed)
  (drift, scatter) = each((0.0, 5.0), (10.0, 0.0), (10.0, 0.01), (2000.0, 1.0))
  (count, heading, bend) = (2 + rng.below(1500), tau * rng.float(), tau * rng.float().powi(4))
  var fixes = List<Fix>(), here = vec2(0.0, 0.0)
  for i in 0..count {
    angle = heading + bend * F64(i) / F64(count)
    here = here + vec2(angle.cos(), angle.sin()).scale(drift / F64(count))
    fixes.push(fix_near(here.x + scatter * rng.float(), here.y + scatter * rng.float(), 1500.0))
  }

  var whole = new(fixes[0])
  for fix in fixes[1..] { whole.add(fix) }
  for end in [whole.last, fixes[rng.below(count)], fix_near(rng.float(), rng.float(), 5.0)] {
    leg = geo.leg_between(whole.first.point, end.point) else continue
    farthest = fixes.map(fix => leg.meters_aside(fix.point)).max() else panic("it has a fix")
    expect farthest <= whole.stray_from(leg) <= farthest + 0.002
  }
}
