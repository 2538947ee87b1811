import ./places { near_origin }

fn at(latitude: F64, longitude: F64) -> Point { Point { latitude, longitude } }

test "a degree has its published length" {
  expect meters_between(at(0.0, 11.0), at(0.0, 12.0)).is_near(111_319.49, 0.01)
  expect meters_between(at(-0.5, 11.0), at(0.5, 11.0)).is_near(110_574.3, 0.1)
  expect meters_between(at(-15.0, 11.0), at(-15.0, 12.0)).is_near(107_550.0, 1.0)
  expect meters_between(at(44.5, 11.0), at(45.5, 11.0)).is_near(111_132.0, 1.0)
}

fn eastward() -> Leg {
  leg_between(near_origin(0.0, 0.0), near_origin(100.0, 0.0)) else panic("a leg")
}

test "a leg is near an edge along its side and around its ends" {
  leg = eastward()
  expect leg.span_near(near_origin(50.0, -90.0), near_origin(50.0, 90.0), 10.0)
    == span_between(40.0, 60.0)
  expect leg.span_near(near_origin(50.0, 3.0), near_origin(50.0, 90.0), 5.0)
    == span_between(46.0, 54.0)
  expect leg.span_near(near_origin(20.0, 3.0), near_origin(70.0, 3.0), 5.0)
    == span_between(16.0, 74.0)
  expect leg.span_near(near_origin(50.0, 3.0), near_origin(50.0, 3.0), 5.0)
    == span_between(46.0, 54.0)
  expect leg.span_near(near_origin(20.0, 6.0), near_origin(70.0, 6.0), 5.0) is none
}

test "an edge crosses a leg's line, even behind the leg" {
  leg = eastward()
  expect leg.crossing(near_origin(-40.0, -10.0), near_origin(0.0, 30.0)).map(to_millimeters)
    == -30_000
  expect leg.crossing(near_origin(0.0, 1.0), near_origin(100.0, 30.0)) is none
  expect meters_between(leg.point_at(25_000), near_origin(25.0, 0.0)) < 0.001
}

expect leg_between(at(1.0, 11.0), at(1.0, 11.0)) is none

test "an edge is clipped to the rectangle around a leg" {
  leg = eastward()
  (from, to) =
    leg.clip(near_origin(75.0, -30.0), near_origin(135.0, 30.0), 10.0) else panic("it's inside")
  expect meters_between(from, near_origin(95.0, -10.0)) < 0.001
  expect meters_between(to, near_origin(110.0, 5.0)) < 0.001
  expect leg.clip(near_origin(0.0, 11.0), near_origin(100.0, 11.0), 10.0) is none
  expect leg.clip(near_origin(-30.0, 0.0), near_origin(0.0, 30.0), 10.0) is none
}
