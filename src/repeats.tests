// Judges random walks one spot at a time, by README.md's rule for a repeat and the model's
// distances.
import math { tau }
import random
import ./geo { Point }
import ./label { Label, Land }
import ./model
import ./places { camp }

// Distances are right to this many meters.
const slack = 0.004

const verdicts: List<Verdict> = [
  :allowed,
  :uncertain,
  :violation(Place { land: :outside, name: "" }),
  :violation(Place { land: :protected, name: "P" }),
  :violation(Place { land: :protected, name: "Q" }),
  :violation(Place { land: :buffer, name: "P" }),
]

data Walked { leg: Leg, start: Int, pieces: List<Piece> }

// Road with one verdict that's all counted or all a repeat. `start` and `end` are in meters.
data Bit { from: Point, to: Point, start: F64, end: F64, breach: Land?, is_repeat: Bool }

// It turns by up to `turn` of a circle after each leg, and one leg in five is a gap.
fn walk(edit rng: random.Rng, width: F64, turn: F64) -> List<Walked> {
  stride = width * (0.2 + 5.0 * rng.float().powi(2))
  choices = 2 + rng.below(verdicts.size - 1)
  var legs = List<Walked>(), here = camp, heading = tau * rng.float(), start = 0
  for _ in 0..40 {
    heading += tau * turn * (2.0 * rng.float() - 1.0)
    meters = stride * (0.1 + rng.float())
    next = model.moved(here, meters * heading.cos(), meters * heading.sin())
    leg = geo.leg_between(replace(edit here, next), next) else panic("its ends differ")
    if rng.below(5) == 0 { continue }

    length = geo.to_millimeters(leg.meters)
    cut = 1 + rng.below(length - 1)
    pieces = [Span { from: 0, to: cut }, Span { from: cut, to: length }].map(span => {
      verdict = verdicts[rng.below(choices)]
      Piece { span, label: Label { place: Place { land: :outside, name: "" }, verdict } }
    })

    legs.push(Walked { leg, start, pieces })
    start += length
  }

  legs
}

fn bits_of(legs: [Walked], width: F64) -> List<Bit> {
  var first = new(width)
  for Walked { leg, start, pieces } in legs { _ = first.add(leg, start, pieces) }

  var second = first.second_pass(), bits = List<Bit>()
  for Walked { leg, start, pieces } in legs {
    repeated = second.add(leg, start, pieces)
    for piece in pieces {
      bits += spans.divide(piece.span, repeated).map(((part, is_repeat)) => Bit {
        from: leg.point_at(part.from),
        to: leg.point_at(part.to),
        start: F64(start + part.from) / 1000.0,
        end: F64(start + part.to) / 1000.0,
        breach: if piece.label.verdict is :violation(place) { place.land } else { none },
        is_repeat,
      })
    }
  }

  bits
}

fn Bit.point_at(self, along: F64) -> Point {
  model.toward(@from, @to, (along - @start) / (@end - @start))
}

// Both ends, where a cut could be misplaced, and some spots between.
fn Bit.samples(self) -> List<F64> {
  List.filled_by(5, i => @start + (@end - @start) * F64(i) / 4.0)
}

// Whether it comes within `reach` of the point, between two distances along the survey.
fn Bit.comes_near(self, point: Point, reach: F64, from: F64, to: F64) -> Bool {
  (first, last) = (max(from, @start), min(to, @end))
  first <= last
    and model.distance(point, @from) <= reach + @end - @start + 1.0
    and model.distance_to_edge(point, @point_at(first), @point_at(last)) <= reach
}

// `give` is how many meters looser the rule is.
fn is_repeat_by_rule(bits: [Bit], bit: Bit, along: F64, width: F64, give: F64) -> Bool {
  (point, reach, apart) = (bit.point_at(along), width + give, 2.0 * width - give)
  bits.any(other => {
    if other.is_repeat { return false }
    if bit.breach is not none {
      return other.breach == bit.breach and other.comes_near(point, reach, 0.0, along - apart)
    }

    other.comes_near(point, reach, 0.0, along - apart)
      or (other.breach is not none and other.comes_near(point, reach, along + apart, other.end))
  })
}

type Width = Int where 1 <= it <= 200

test "each spot is a repeat just when the rule says so" (seed: u32, width: Width) {
  var rng = random.new(seed)
  bits = bits_of(walk(edit rng, F64(width), 0.5), F64(width))
  for bit in bits {
    give = if bit.is_repeat { slack } else { -slack }
    for along in bit.samples() {
      expect is_repeat_by_rule(bits, bit, along, F64(width), give) == bit.is_repeat
    }
  }
}

test "counting once never hides a road or a violation" (seed: u32, width: Width) {
  var rng = random.new(seed)
  bits = bits_of(walk(edit rng, F64(width), 0.5), F64(width))
  for bit in bits.filter(each => each.is_repeat) {
    shown = bits.filter(
      other => not other.is_repeat and (bit.breach is none or other.breach == bit.breach)
    )
    for along in bit.samples() {
      expect shown.any(
        other => other.comes_near(bit.point_at(along), F64(width) + slack, 0.0, other.end)
      )
    }
  }
}

test "a straight walk has no repeats, whatever its gaps and verdicts" (seed: u32, width: Width) {
  var rng = random.new(seed)
  expect not bits_of(walk(edit rng, F64(width), 0.0), F64(width)).any(bit => bit.is_repeat)
}
