import ./model
import ./stories { new_survey, survey_story }

test "a leg is judged by the worse of its two fixes" {
  (first, second) = each((3, 20), (20, 3))
  expect survey_story([(0, 0, 0, first), (100, 150, 0, second)])
    == ["allowed 100", "uncertain 20", "violation 30"]
}

test "road that's beyond by exactly its accuracy isn't a violation" {
  expect survey_story([(0, 110, -50, 10), (100, 110, 50, 10)]) == ["uncertain 100"]
  expect survey_story([(0, 111, -50, 10), (100, 111, 50, 10)]) == ["violation 100"]
}

test "road along the permit's line is allowed" {
  expect survey_story([(0, 100, -100, 5), (100, 100, 100, 5), (200, -100, 100, 5)])
    == ["allowed 400"]
}

test "a jump out of the permit accuses nobody" {
  expect survey_story([(0, 0, 0, 5), (10, 10, 0, 5), (20, 5000, 0, 5), (30, 30, 0, 5)])
    == ["skip 3", "allowed 30"]
}

test "a gap ends a stretch, and has no length" {
  expect survey_story([
    (0, 0, 0, 5),
    (10, 10, 0, 5),
    (900, 50, 0, 5),
    (910, 60, 0, 5),
    (920, 70, 0, 5),
  ]) == ["allowed 10", "gap", "allowed 20"]
}

test "a bridge has its length, and doesn't end a stretch" {
  fixes = [(0, 0, 0, 5), (10, 10, 0, 5), (900, 50, 0, 5), (910, 60, 0, 5), (920, 70, 0, 5)]
  expect survey_story(fixes, bridge: 41.0) == ["allowed 70"]
  expect survey_story(fixes, bridge: 39.0) == survey_story(fixes)
}

test "a bridge is judged by the worse of its two ends" {
  (first, second) = each((3, 20), (20, 3))
  run = List.filled_by(3, i => (900 + i, 150, 0, second))
  expect survey_story([(0, 0, 0, first), (1, 0, 0, first)] + run, bridge: 200.0)
    == ["allowed 100", "uncertain 20", "violation 30"]
}

expect survey_story([]) == []
expect survey_story([(0, 0, 0, 5), (10, 0, 0, 5)]) == []

type Micrometers = Int where 1 <= it <= 3_000_000
type Legs = Int where 1 <= it <= 100

test "the survey is right to a millimeter, however many legs and roads it has" (
  stride: Micrometers,
  roads: List<Legs>,
) {
  // Longitudes are most exact near 0.
  start = Point { latitude: 0.0, longitude: 0.0 }
  var walk = new_survey(), steps = 0
  for size in roads {
    for i in 0..=size {
      point = model.moved(start, F64(stride * (steps + i)) / 1e6, 0.0)
      _ = walk.add(Fix { line: 1, time: Moment.from_seconds(i), point, accuracy: 1e-7 })
    }

    _ = walk.finish()
    steps += size
    expect (walk.ledger.millimeters * 1000 - stride * steps).abs() <= 500
  }
}
