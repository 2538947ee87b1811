// Which spots of one straight bit of road match a spot of another. Two spots match if they're
// within the width of each other on the ground, and at least twice that apart along the survey.
import vectors { Vec2, vec2 }
import ./geo { Leg, Point }
import ./spans { Span }

// A span of a leg. The leg begins `start` millimeters into the survey.
pub data Section { leg: Leg, start: Int, span: Span }

// The same road, as it's kept for later. Its span is in millimeters from the survey's start.
pub data Passage { from: Point, to: Point, span: Span }

// When the other road was walked.
pub table Order | sign: F64 {
  earlier       | 1.0
  later         | -1.0
}

pub fn Section.passage(self, part: Span) -> Passage {
  Passage {
    from: @leg.point_at(part.from),
    to: @leg.point_at(part.to),
    span: Span { from: @start + part.from, to: @start + part.to },
  }
}

// Returns the spots of the section that match an earlier spot of the passage, or a later one.
//
// The pairs of spots that match are a convex set, so the answer is one span. At each of its ends,
// either the passage goes out of reach, or a pair is exactly twice the width apart.
pub fn Section.matching(self, other: Passage, order: Order, width: F64) -> Span? {
  (first, last) = try @meters_near(other.from, other.to, width)
  (a, b) = (@leg.locate(other.from), @leg.locate(other.to))
  apart = @meters_when_apart(other.span.from, order, width)
  length = F64(other.span.to - other.span.from) / 1000.0
  var low = F64.infinity(), high = -F64.infinity()
  for end in [first, last] {
    nearest = geo.nearest_share(vec2(end, 0.0), (a, b))
    if order.sign * (end - apart - length * nearest) < 0.0 { continue }
    low = min(low, end)
    high = max(high, end)
  }

  if low > first or high < last {
    (from, to) = (a - vec2(apart, 0.0), b - vec2(apart + length, 0.0))
    if shares_within(from, to, width) is some((least, most)) {
      low = min(low, apart + length * least)
      high = max(high, apart + length * most)
    }
  }

  @between(low, high)
}

// Returns a span that holds the matches of every passage that's within `radius` meters of `axis`,
// and within its span of the survey.
pub fn Section.may_match(self, axis: Passage, radius: F64, order: Order, width: F64) -> Span? {
  (first, last) = try @meters_near(axis.from, axis.to, width + radius)
  match order {
    :earlier => @between(max(first, @meters_when_apart(axis.span.from - 1, order, width)), last)
    :later => @between(first, min(last, @meters_when_apart(axis.span.to + 1, order, width)))
  }
}

// Most of what's tried lies wholly to one side of the leg, which is quick to see.
inline fn Section.meters_near(self, from: Point, to: Point, radius: F64) -> (F64, F64)? {
  (a, b) = (@leg.locate(from).y, @leg.locate(to).y)
  if (a + b).abs() - (a - b).abs() > 2.0 * radius {
    none
  } else {
    @leg.meters_near(from, to, radius)
  }
}

// Returns the meters along the leg's line at which it's twice the width from a spot of the survey.
fn Section.meters_when_apart(self, spot: Int, order: Order, width: F64) -> F64 {
  F64(spot - @start) / 1000.0 + order.sign * 2.0 * width
}

// Returns the part of the section that's between so many meters along the leg's line.
fn Section.between(self, low: F64, high: F64) -> Span? {
  if low >= high { return none }
  (from, to) = (@cut_at(low), @cut_at(high))
  if from < to { Span { from, to } } else { none }
}

// A cut that's a millimeter from an end goes to that end. Otherwise rounding could leave a counted
// millimeter, which would make repeats of all the road that later comes within the width of it.
fn Section.cut_at(self, meters: F64) -> Int {
  spot = geo.to_millimeters(meters)
  if spot < @span.to and spot <= @span.from + 1 { return @span.from }
  if spot >= @span.to - 1 { @span.to } else { spot }
}

// Returns the part of the way from `a` to `b` that's within `radius` of the origin.
fn shares_within(a: Vec2<F64>, b: Vec2<F64>, radius: F64) -> (F64, F64)? {
  length = (b - a).length()
  if length == 0.0 {
    return if a.length() <= radius { (0.0, 1.0) } else { none }
  }

  direction = (b - a).scale(1.0 / length)
  (middle, aside) = (-direction.dot(a), direction.cross(a))
  if aside.abs() > radius { return none }
  half_chord = (radius * radius - aside * aside).sqrt()
  (from, to) = (max(middle - half_chord, 0.0), min(middle + half_chord, length))
  if from <= to { (from / length, to / length) } else { none }
}
