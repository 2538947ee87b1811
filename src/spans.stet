// Parts of a line, in whole steps along it. Nothing here depends on how long a step is.
//
// Elsewhere, a plain Span is in millimeters from the start of a leg, unless it says otherwise.
// Those in finer steps have their own names: border.stet's FineSpan, and verge.stet's VergeSpan.

// It includes `from` and not `to`.
pub data Span { from: Int, to: Int }

pub fn Span.has(self, spot: Int) -> Bool { @from <= spot < @to }

pub spec fn covers(spans: [Span], spot: Int) -> Bool {
  any span in spans { span.from <= spot < span.to }
}

// They're in order, and none is empty or touches another.
pub spec fn are_apart(spans: [Span]) -> Bool {
  every i, span in spans {
    span.from < span.to and every j in 0..i { spans[j].to < span.from }
  }
}

pub fn merged(spans: [Span]) -> List<Span> {
  claim every spot: Int { covers(result, spot) == covers(spans, spot) }
  claim are_apart(result)

  sorted = spans.sorted_by(each => each.from)
  var joined = List<Span>()
  for at, span in sorted {
    invariant every spot: Int { covers(joined, spot) == covers(sorted[..at], spot) }
    invariant if joined.size > 0 {
      at > 0 and joined[joined.size - 1].from <= sorted[at - 1].from
    }

    if span.from >= span.to { continue }
    if edit joined.last() is some(last) and span.from <= last.to {
      last.to = max(last.to, span.to)
    } else {
      joined.push(span)
    }
  }

  joined
}

pub fn without(kept: [Span], removed: [Span]) -> List<Span> {
  claim every spot: Int {
    covers(result, spot) == (covers(kept, spot) and not covers(removed, spot))
  }

  holes = merged(removed)
  wholes = merged(kept)
  var left = List<Span>(), next = 0
  for at, span in wholes {
    invariant if next > 0 { at > 0 and holes[next - 1].to <= wholes[at - 1].to }

    // The spans so far are done, and no hole that was passed can reach a later one.
    invariant every spot: Int {
      covers(left, spot) == (covers(wholes[..at], spot) and not covers(holes, spot))
    }

    var from = span.from
    while next < holes.size and holes[next].from < span.to {
      invariant 0 <= next <= holes.size and span.from <= from <= span.to
      invariant if next > 0 { holes[next - 1].to <= from }
      invariant every spot: Int {
        covers(left, spot)
          == ((covers(wholes[..at], spot) or span.from <= spot < from) and not covers(holes, spot))
      }

      hole = holes[next]
      if from < hole.from { left.push(Span { from, to: hole.from }) }
      from = max(from, hole.to)
      if hole.to > span.to { break }  // It may cut the next span too.
      next += 1
    }

    if from < span.to { left.push(Span { from, to: span.to }) }
  }

  left
}

pub fn shared_by(a: [Span], b: [Span]) -> List<Span> {
  claim every spot: Int {
    covers(result, spot) == (covers(a, spot) and covers(b, spot))
  }

  without(a, without(a, b))
}

// Returns the range of the spans that overlap `other`. They have to be apart, here and below.
fn overlapping(spans: [Span], other: Span) -> (Int, Int) {
  first = spans.partition_point(span => span.to <= other.from)
  (first, first + spans[first..].partition_point(span => span.from < other.to))
}

pub fn meets(spans: [Span], other: Span) -> Bool {
  (first, end) = overlapping(spans, other)
  first < end
}

// It's `without` for one hole, and only looks at the spans that it cuts.
pub fn remove(edit spans: List<Span>, hole: Span) {
  claim every spot: Int {
    if not hole.has(spot) { covers(spans, spot) == covers(old spans, spot) }
  }

  claim every spot: Int {
    if covers(spans, spot) { covers(old spans, spot) }
  }

  (first, end) = overlapping(spans, hole)
  spans.replace_range(first, end, without(spans[first..end], [hole]))
}

// Cuts `whole` wherever one of the spans begins or ends, and says which parts are in one.
pub fn divide(whole: Span, spans: [Span]) -> List<(Span, Bool)> {
  claim result.sum(part => part.0.to - part.0.from) == whole.to - whole.from

  (first, end) = overlapping(spans, whole)
  var parts = List<(Span, Bool)>(), from = whole.from
  for span in spans[first..end] {
    for (cut, is_covered) in [(span.from, false), (span.to, true)] {
      to = min(cut, whole.to)
      if from >= to { continue }
      parts.push((Span { from, to }, is_covered))
      from = to
    }
  }

  if from != whole.to { parts.push((Span { from, to: whole.to }, false)) }
  parts
}
