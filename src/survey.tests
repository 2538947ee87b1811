import ./atlas { Zone }
import ./shape

// Meters east and north of where the equator meets 11° E.
fn spot(east: Int, north: Int) -> Point {
  Point { latitude: F64(north) / 110_574.276, longitude: 11.0 + F64(east) / 111_319.491 }
}

// Each fix is its time in seconds, its meters east and north, and its accuracy. The permit is the
// square within 100 m of the origin.
fn story(fixes: [(Int, Int, Int, Int)]) -> List<Text> {
  square = shape.of_rings([[spot(-100, -100), spot(100, -100), spot(100, 100), spot(-100, 100)]])
  var walk =
    new(atlas.new([Frozen.of(Zone { name: "A", kind: :permit, shape: square })]), Limits {})
  var events = List<Event>()
  for index, (seconds, east, north, accuracy) in fixes {
    time = Moment.from_seconds(seconds)
    events += walk.add(Fix {
      line: index + 1,
      time,
      point: spot(east, north),
      accuracy: F64(accuracy),
    })
  }

  (events + walk.finish()).map(event => match event {
    :stretch(stretch) => {
      verdict = match stretch.label.verdict {
        :allowed => "allowed"
        :uncertain => "uncertain"
        :violation(_) => "violation"
      }

      "{verdict} {stretch.meters}"
    }
    :skip(line, _) => "skip {line}"
    :gap(_, _) => "gap"
  })
}

test "a leg is judged by the worse of its two fixes" {
  (first, second) = each((3, 20), (20, 3))
  expect story([(0, 0, 0, first), (100, 150, 0, second)])
    == ["allowed 100", "uncertain 20", "violation 30"]
}

test "road that's beyond by exactly its accuracy isn't a violation" {
  expect story([(0, 110, -50, 10), (100, 110, 50, 10)]) == ["uncertain 100"]
  expect story([(0, 111, -50, 10), (100, 111, 50, 10)]) == ["violation 100"]
}

test "road along the permit's line is allowed" {
  expect story([(0, 100, -100, 5), (100, 100, 100, 5), (200, -100, 100, 5)]) == ["allowed 400"]
}

test "a jump out of the permit accuses nobody" {
  expect story([(0, 0, 0, 5), (10, 10, 0, 5), (20, 5000, 0, 5), (30, 30, 0, 5)])
    == ["skip 3", "allowed 30"]
}

test "a gap ends a stretch, and has no length" {
  expect story([(0, 0, 0, 5), (10, 10, 0, 5), (900, 50, 0, 5), (910, 60, 0, 5), (920, 70, 0, 5)])
    == ["allowed 10", "gap", "allowed 20"]
}

expect story([]) == []
expect story([(0, 0, 0, 5), (10, 0, 0, 5)]) == []

test "an hour of standing still outside the permit isn't kilometers of road" {
  wander = [(200, 0), (202, 1), (199, 2), (200, -2), (198, 0), (201, 1), (200, 1)]
  fixes = List.filled_by(3600, i => (i, wander[i % 7].0, wander[i % 7].1, 5))
  expect story(fixes) == ["violation 17"]
}

test "a walk in steps shorter than the accuracy keeps its whole length" {
  expect story(List.filled_by(134, i => (i, i, 0, 10)))
    == ["allowed 100", "uncertain 10", "violation 23"]
}

test "a fix that's passed over still speaks for the road" {
  // The middle fix is too close to move the pen, but it's within its accuracy of the permit.
  middle = each((10, 103, 0, 10), (10, 111, 5, 12))
  expect story([(0, 111, 0, 10), middle, (20, 111, 11, 10)]) == ["uncertain 11"]
}
