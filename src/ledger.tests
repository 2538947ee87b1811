import ./label { Place }

const outside: Place = Place { land: :outside, name: "" }

const labels: List<Label> = [
  Label { place: Place { land: :permit, name: "A" }, verdict: :allowed },
  Label { place: outside, verdict: :uncertain },
  Label { place: Place { land: :protected, name: "P" }, verdict: :violation(outside) },
]

type Choice = Int where 0 <= it < 3
type Millimeters = Int where 0 <= it <= 5000

// Each piece's entry has the piece's index as its longitude.
fn record(pieces: [(Choice, Millimeters)]) -> (List<Stretch>, Totals) {
  var book = new(), stretches = List<Stretch>()
  for index, (choice, length) in pieces {
    entry = Point { latitude: 0.0, longitude: F64(index) }
    if book.add(labels[choice], entry, length) is some(stretch) { stretches.push(stretch) }
  }

  if book.close() is some(stretch) { stretches.push(stretch) }
  (stretches, book.totals)
}

test "pieces with one label make one stretch, entered where the first was" {
  (stretches, totals) = record([(0, 1400), (0, 1400), (1, 1400), (2, 1400), (2, 5000)])
  expect stretches.map(s => (s.entry.longitude, s.start, s.meters))
    == [(0.0, 0, 3), (2.0, 3, 1), (3.0, 4, 7)]
  expect totals == Totals {
    surveyed: 11,
    land: ByLand { permit: 3, outside: 1, protected: 7 },
    allowed: 3,
    uncertain: 1,
    violation: 7,
    breaches: ByLand { outside: 7 },
  }
}

test "short stretches don't lose their length to rounding" {
  (stretches, _) = record([(0, 400), (1, 400), (0, 400), (1, 400), (0, 400)])
  expect stretches.map(s => s.meters) == [0, 1, 0, 1, 0]
}

test "the stretches add up to the road's rounded length" (pieces: [(Choice, Millimeters)]) {
  (stretches, totals) = record(pieces)
  expect stretches.sum(s => s.meters) == totals.surveyed
  expect (totals.surveyed * 1000 - pieces.sum(piece => Int(piece.1))).abs() <= 500
}

test "a repeat is a stretch of its own, and is in no total of land, verdict or breach" {
  var book = new(), stretches = List<Stretch>()
  for is_repeat in [false, true, true, false] {
    entry = Point { latitude: 0.0, longitude: 0.0 }
    if book.add(labels[2], entry, 1400, is_repeat) is some(stretch) { stretches.push(stretch) }
  }

  if book.close() is some(stretch) { stretches.push(stretch) }
  expect stretches.map(s => (s.is_repeat, s.start, s.meters))
    == [(false, 0, 1), (true, 1, 3), (false, 4, 2)]
  expect book.totals == Totals {
    surveyed: 6,
    repeated: 3,
    land: ByLand { protected: 3 },
    violation: 3,
    breaches: ByLand { outside: 3 },
  }
}
