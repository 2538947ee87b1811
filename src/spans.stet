// Parts of a leg of road, in whole millimeters from its start.

// It includes `from` and not `to`.
pub data Span { from: Int, to: Int }

pub fn Span.has(self, spot: Int) -> Bool { @from <= spot < @to }

// Returns the same spots, as spans that are in order and don't touch.
pub fn merged(spans: [Span]) -> List<Span> {
  var joined = List<Span>()
  for span in spans.sorted_by(each => each.from) {
    if span.from >= span.to { continue }
    if edit joined.last() is some(last) and span.from <= last.to {
      last.to = max(last.to, span.to)
    } else {
      joined.push(span)
    }
  }

  joined
}

// Returns the spots of `kept` that aren't in `removed`.
pub fn without(kept: [Span], removed: [Span]) -> List<Span> {
  holes = merged(removed)
  var left = List<Span>(), next = 0
  for span in merged(kept) {
    var from = span.from
    while next < holes.size and holes[next].from < span.to {
      hole = holes[next]
      if from < hole.from { left.push(Span { from, to: hole.from }) }
      from = max(from, hole.to)
      if hole.to > span.to { break }  // It may cut the next span too.
      next += 1
    }

    if from < span.to { left.push(Span { from, to: span.to }) }
  }

  left
}
