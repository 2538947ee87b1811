fn at(latitude: F64, longitude: F64) -> Point { Point { latitude, longitude } }

test "a degree has its published length" {
  expect meters_between(at(0.0, 11.0), at(0.0, 12.0)).is_near(111_319.49, 0.01)
  expect meters_between(at(-0.5, 11.0), at(0.5, 11.0)).is_near(110_574.3, 0.1)
  expect meters_between(at(-15.0, 11.0), at(-15.0, 12.0)).is_near(107_550.0, 1.0)
  expect meters_between(at(44.5, 11.0), at(45.5, 11.0)).is_near(111_132.0, 1.0)
}
