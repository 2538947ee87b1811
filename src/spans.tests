type Spot = Int where 0 <= it <= 12

fn spans_of(ends: [(Spot, Spot)]) -> List<Span> { ends.map(((from, to)) => Span { from, to }) }

fn holds(spans: [Span], spot: Int) -> Bool { spans.any(span => span.from <= spot < span.to) }

test "merging keeps the same spots, in spans that are apart" (ends: [(Spot, Spot)]) {
  joined = merged(spans_of(ends))
  for spot in 0..12 { expect holds(joined, spot) == holds(spans_of(ends), spot) }
  for i in 1..joined.size {
    expect joined[i - 1].from < joined[i - 1].to < joined[i].from
  }
}

test "removing leaves just the other spots" (kept: [(Spot, Spot)], removed: [(Spot, Spot)]) {
  (a, b) = (spans_of(kept), spans_of(removed))
  for spot in 0..12 {
    expect holds(without(a, b), spot) == (holds(a, spot) and not holds(b, spot))
  }
}

test "one hole can cut several spans" {
  expect without(spans_of([(0, 3), (4, 5), (6, 9)]), spans_of([(2, 7)]))
    == spans_of([(0, 2), (7, 9)])
}

test "a hole is removed in place just as it is from a copy" (
  ends: [(Spot, Spot)],
  a: Spot,
  b: Spot,
) {
  hole = Span { from: a, to: b }
  var left = merged(spans_of(ends))
  if a < b { expect meets(left, hole) == (without(left, [hole]) != left) }
  remove(edit left, hole)
  expect left == without(spans_of(ends), [hole])
}

test "dividing a span gives each of its spots once, in order" (
  ends: [(Spot, Spot)],
  a: Spot,
  b: Spot,
) {
  whole = Span { from: min(a, b), to: max(a, b) }
  spots = divide(whole, merged(spans_of(ends))).flat_map(
    ((part, is_covered)) => List.filled_by(part.to - part.from, i => (part.from + i, is_covered))
  )
  expect spots == List.filled_by(
    whole.to - whole.from,
    i => (whole.from + i, holds(spans_of(ends), whole.from + i)),
  )
}
