import random
import ./model
import ./places { origin }

// Its ends are meters east and north of the origin, and it begins `start` meters into the survey.
fn road(from: (F64, F64), to: (F64, F64), start: F64) -> Section {
  leg = geo.leg_between(model.moved(origin, from.0, from.1), model.moved(origin, to.0, to.1))
    else panic("its ends differ")
  Section { leg, start: geo.to_millimeters(start), span: geo.span_between(0.0, leg.meters) }
}

fn matches(section: Section, other: Section, order: Order) -> Span? {
  section.matching(other.passage(other.span), order, 20.0)
}

fn eastward() -> Section { road((0.0, 0.0), (100.0, 0.0), 0.0) }

test "the way out and the way back match, apart from half the width beside the turn" {
  back = road((100.0, 0.0), (0.0, 0.0), 100.0)
  expect matches(back, eastward(), :earlier) == geo.span_between(10.0, 100.0)
  expect matches(eastward(), back, :later) == geo.span_between(0.0, 90.0)
  expect matches(back, eastward(), :later) is none
  expect matches(eastward(), back, :earlier) is none
}

test "a square crossing matches for twice the width" {
  across = road((50.0, -60.0), (50.0, 60.0), 500.0)
  expect matches(across, eastward(), :earlier) == geo.span_between(40.0, 80.0)
}

test "a road doesn't match itself, or what comes straight on or around a square corner" {
  next = each(
    eastward(),
    road((100.0, 0.0), (200.0, 0.0), 100.0),
    road((100.0, 0.0), (100.0, 90.0), 100.0),
  )
  expect matches(next, eastward(), each(Order.all)) is none
}

test "a road that resumes behind where it stopped matches only if that's by the width or more" {
  expect matches(road((81.0, 0.0), (200.0, 0.0), 100.0), eastward(), :earlier) is none
  expect matches(road((79.0, 0.0), (200.0, 0.0), 100.0), eastward(), :earlier)
    == geo.span_between(0.0, 41.0)
}

test "a match neither leaves nor takes just the millimeter at a section's end" {
  longer = road((-20.001, 0.0), (120.001, 0.0), 500.0)
  expect matches(longer, eastward(), :earlier) == longer.span
  expect matches(road((119.999, 0.0), (200.0, 0.0), 500.0), eastward(), :earlier) is none
}

test "a section of one millimeter can match" {
  speck = road((50.0, 0.0), (50.001, 0.0), 500.0)
  expect matches(speck, eastward(), :earlier) == Span { from: 0, to: 1 }
}

test "the spots that match are those that the model finds, one at a time" (seed: u32) {
  var rng = random.new(seed)
  ends = List.filled_by(4, _ => (80.0 * rng.float(), 50.0 * rng.float()))
  section = road(ends[0], ends[1], 150.0 * rng.float())
  other = road(ends[2], ends[3], 150.0 * rng.float())
  order = each(Order.all)
  found = matches(section, other, order)
  for spot in 0..section.span.to by 199 {
    // This is how near the spot comes to the part of the other road that's far enough along.
    gaps = [39_997, 40_003].map(apart => {
      here = section.start + spot - other.start
      (from, to) = match order {
        :earlier => (0, min(other.span.to, here - apart))
        :later => (max(0, here + apart), other.span.to)
      }

      if from > to { return F64.infinity() }
      point = section.leg.point_at(spot)
      model.distance_to_edge(point, other.leg.point_at(from), other.leg.point_at(to))
    })

    expect if found is some(span) and span.has(spot) { gaps[0] < 20.003 } else { gaps[1] > 19.997 }
  }
}
