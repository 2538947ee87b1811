// The curve that's a given distance from one edge of a stream: two straight sides, and half a
// circle around each end. All of this is in a leg's frame, so the road is on the x axis.
import vectors { Vec2, vec2 }
import ./geo { Segment }
import ./spans { Span }

// A place on a verge is from -1 at one end to 1 at the other. A VergeSpan is the part between two
// places, each multiplied by `steps`. A plain Span here is road.
pub type VergeSpan = Span

const steps = 1e15

pub type Form = side | cap

// A side runs `size` meters each way from its `center`, along `heading`. A cap is `size` meters
// from its center, and bulges toward `heading`.
pub type Verge { form: Form, center: Vec2<F64>, heading: Vec2<F64>, size: F64 }

// Returns the two verges of this form that are `radius` meters from an edge. A point has no sides.
pub fn around(edge: Segment, radius: F64, form: Form) -> List<Verge> {
  (start, end) = edge
  heading = (end - start).normalize() else vec2(1.0, 0.0)
  if form is :cap {
    return [
      Verge { form, center: start, heading: heading.scale(-1.0), size: radius },
      Verge { form, center: end, heading, size: radius },
    ]
  }

  size = (end - start).length() / 2.0
  if size == 0.0 { return [] }
  [radius, -radius].map(aside => {
    Verge {
      form,
      center: start.mix(end, 0.5) + heading.perpendicular().scale(aside),
      heading,
      size,
    }
  })
}

// Returns how far the point is ahead of the center (x), and to its left (y).
fn Verge.locate(self, point: Vec2<F64>) -> Vec2<F64> {
  vec2(@heading.dot(point - @center), @heading.cross(point - @center))
}

// A place on a cap is the tangent of half its angle. Returns the one that's toward a located point.
fn place_toward(offset: Vec2<F64>) -> F64 { offset.y / (offset.length() + offset.x) }

fn Verge.point_at(self, place: F64) -> Vec2<F64> {
  offset = match @form {
    :side => @heading.scale(place)
    :cap =>
      @heading.rotate(vec2(1.0 - place * place, 2.0 * place)).scale(1.0 / (1.0 + place * place))
  }

  @center + offset.scale(@size)
}

fn places_of(part: VergeSpan) -> (F64, F64) { (F64(part.from) / steps, F64(part.to) / steps) }

// What lies past the verge's ends is left out.
fn part_between(from: F64, to: F64) -> VergeSpan {
  [first, last] = [from, to].map(
    place => (place.clamp(-1.0, 1.0) * steps).to_int() else panic("it's a number")
  ) else panic("two")
  VergeSpan { from: first, to: last }
}

// Returns the part's ends, and how far it strays from the straight line between them.
pub fn Verge.chord(self, part: VergeSpan) -> (Segment, F64) {
  (from, to) = places_of(part)
  (start, end) = (@point_at(from), @point_at(to))
  bulge = if @form is :cap { @size - (start.mix(end, 0.5) - @center).length() } else { 0.0 }
  ((start, end), bulge)
}

// Returns the parts of the verge that are within `radius` meters of the segment.
pub fn Verge.parts_near(self, segment: Segment, radius: F64) -> List<VergeSpan> {
  (a, b) = (@locate(segment.0), @locate(segment.1))
  if @form is :side {
    (from, to) = geo.axis_near(a, b, radius) else return []
    return spans.merged([part_between(from / @size, to / @size)])
  }

  stops = @cap_crossings(a, b, radius)
  var parts = List<VergeSpan>()
  for i in 1..stops.size {
    middle = @point_at((stops[i - 1] + stops[i]) / 2.0)
    if geo.distance_to_segment(middle, segment) <= radius {
      parts.push(part_between(stops[i - 1], stops[i]))
    }
  }

  spans.merged(parts)
}

// Returns the cap's ends and every place where it may come to be `radius` meters from the line
// between two located points, in order.
fn Verge.cap_crossings(self, a: Vec2<F64>, b: Vec2<F64>, radius: F64) -> List<F64> {
  // The line's sides, and the circles around its ends, each meet the cap's circle on a chord. Each
  // of those is so many meters from the center, in some direction.
  across = (b - a).normalize_or_zero().perpendicular()
  chords = [
    (across, across.dot(a) + radius),
    (across, across.dot(a) - radius),
    @chord_with_circle(a, radius),
    @chord_with_circle(b, radius),
  ]

  var stops: List<F64> = [-1.0, 1.0]
  for (direction, meters) in chords {
    if not (meters.abs() < @size) { continue }
    half = ((@size - meters) * (@size + meters)).sqrt()
    for aside in [half, -half] {
      crossing = direction.rotate(vec2(meters, aside))
      if crossing.x > 0.0 { stops.push(place_toward(crossing)) }
    }
  }

  stops.sort_by(place => place)
  stops
}

fn Verge.chord_with_circle(self, center: Vec2<F64>, radius: F64) -> (Vec2<F64>, F64) {
  apart = center.length()
  (center.normalize_or_zero(), (apart + (@size - radius) * (@size + radius) / apart) / 2.0)
}

fn road_within(radius: F64, a: Vec2<F64>, b: Vec2<F64>) -> List<Span> {
  (from, to) = geo.axis_near(a, b, radius) else return []
  [geo.span_between(from, to)]
}

// Returns the road that's within `reach` meters of this part of the verge.
pub fn Verge.road_near(self, part: VergeSpan, reach: F64) -> List<Span> {
  (start, end) = @chord(part).0
  if @form is :side { return road_within(reach, start, end) }

  // Away from the part's ends, each span of road near the circle is all beside it, or not at all.
  by_ends = road_within(reach, start, start) + road_within(reach, end, end)
  inner = if reach < @size { road_within(@size - reach, @center, @center) } else { [] }
  by_circle = spans.without(road_within(@size + reach, @center, @center), inner + by_ends)
  (from, to) = places_of(part)
  by_ends + by_circle.filter(road => {
    from <= place_toward(@locate(vec2(F64(road.from + road.to) / 2000.0, 0.0))) <= to
  })
}
