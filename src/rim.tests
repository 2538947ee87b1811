test "a rim doesn't grow with the number of points, even if they're all on a circle" {
  // The circle's radius is about a meter.
  var circle = new()
  for batch in 0..100 {
    circle.extend(List.filled_by(200, i => {
      angle = F64(200 * batch + i)
      Point { latitude: -3.9 + 1e-5 * angle.sin(), longitude: 11.0 + 1e-5 * angle.cos() }
    }))

    expect circle.corners.size < 500
  }
}
