// Whole inspections of outlines whose edges run together, exactly or with a hairline between them.
import math { tau }
import random
import vectors { Vec2, vec2 }
import ./atlas { Kind }
import ./client { along_equator, answer, fix_at, one_leg, permit, report_on }
import ./geo { Point }
import ./grid { block, node, track_over_grid }
import ./label { Place }
import ./model { Drawing }
import ./places { camp }

test "the seam between two parts of one patch isn't a boundary" {
  (south, north) = ("-1,10 -1,12 0.00002,12 0.00002,10", "0.00002,10 0.00002,12 1,12 1,10")
  expect along_equator([permit, "protected P {south} / {north}"])
    == ["stretch start=0 meters=1113 land=protected:P verdict=violation breach=protected:P"]
}

test "a seam on the equator is one, even if a part has it at -0" {
  expect along_equator([permit, "protected P -1,10 -1,12 -0,12 -0,10 / 0,10 0,11 0,12 1,12 1,10"])
    == ["stretch start=0 meters=1113 land=protected:P verdict=violation breach=protected:P"]
}

test "an edge that a hole shares with its permit isn't permit land" {
  // What's left of the permit is over 100 km to the east.
  south = each("0", "0.00002")
  expect along_equator([
    "permit A {south},10 {south},13 1,13 1,10 / {south},10 {south},12 1,12 1,10",
  ]) == ["stretch start=0 meters=1113 land=outside verdict=violation breach=outside"]
}

test "a report depends on where the land is, and not on how it's divided into rings" {
  var rng = random.new(each(0..100))
  kind = each("permit", "protected")

  // Each row of the grid has land from its west end, for so many of its five cells.
  widths = List.filled_by(4, _ => 1 + rng.below(4))
  rows = List.filled_by(4, row => row)
  one_ring = [node(0, 4), node(0, 0)]
    + rows.flat_map(row => [node(widths[row], row), node(widths[row], row + 1)])
  divided = each(
    rows.flat_map(row => List.filled_by(widths[row], i => block(i, i + 1, row, row + 1))),
    rows.map(row => block(0, widths[row], row, row + 1)),
    [block(0, 5, 0, 4)] + rows.map(row => block(widths[row], 5, row, row + 1)),
  )

  track = track_over_grid(edit rng) + ["end"]
  around: List<Text> = if kind == "permit" { [] } else { [permit] }
  expect answer(around + ["{kind} Z {divided.join(" / ")}"] + track)
    == answer(around + ["{kind} Z {one_ring.join(" ")}"] + track)
}

// The hole's east edge is at this longitude, and the permit's is at 11.01.
fn holed_permit(east: Str) -> Text {
  "permit A -0.01,11 -0.01,11.01 -0.005,11.01 0.005,11.01 0.01,11.01 0.01,11"
    + " / -0.005,11.005 -0.005,{east} 0.005,{east} 0.005,11.005"
}

fn walk_north(zone: Text, longitude: Str) -> List<Text> {
  one_leg([zone], "-0.003,{longitude}", "0.003,{longitude}")
}

test "a hairline between a hole and its permit's edge is no land, but a strip is" {
  hairline = holed_permit(each("11.009999999", "11.009999999999998"))
  expect walk_north(hairline, each("11.01002", "11.01"))
    == ["stretch start=0 meters=663 land=outside verdict=violation breach=outside"]
  expect walk_north(holed_permit("11.00999"), "11.01002")
    == ["stretch start=0 meters=663 land=outside verdict=uncertain"]
}

test "a third ring's corner doesn't pull one side of a hairline away from the other" {
  // The hole is 0.8 mm to the west, and this tip is 0.8 mm to the east, 110 m from the road.
  zone = holed_permit("11.0099999928") + " / 0.004,11.0100000072 0.0045,11.02 0.004,11.02"
  expect walk_north(zone, "11.01")
    == ["stretch start=0 meters=663 land=outside verdict=violation breach=outside"]
}

// Corners every 0.55 mm, for a meter north from the equator.
fn tiny_steps(longitude: Str, first: F64 = 0.0) -> Text {
  List.filled_by(2000, i => "{first + 5e-9 * F64(i)},{longitude}").join(" ")
}

test "a hairline is no land even where its sides are drawn in tiny steps" {
  outer = each("", tiny_steps("11.01"), tiny_steps("11.01", first: 2e-9))
  zone = "permit A -0.01,11 -0.01,11.01 {outer} 0.01,11.01 0.01,11"
    + " / -0.005,11.005 -0.005,11.009999995 {tiny_steps("11.009999995")} 0.005,11.009999995 0.005,11.005"
  expect walk_north(zone, "11.01")
    == ["stretch start=0 meters=663 land=outside verdict=violation breach=outside"]
}

test "a hole of 3 mm is real, though its corners are under a millimeter apart" {
  hole = List.filled_by(24, i => {
    angle = tau * F64(i) / 24.0
    "{1.4e-8 * angle.sin()},{11.005 + 1.4e-8 * angle.cos()}"
  })

  patch = "protected P -1,10 -1,12 1,12 1,10 / {hole.join(" ")}"
  replies = report_on([patch, fix_at(0, "0,11.002"), fix_at(250, "0,11.008")])
  expect replies.has("total verdict allowed=0 uncertain=10 violation=658")
}

// A line that zigzags east for 400 m or more.
fn random_seam(edit rng: random.Rng) -> List<Vec2<F64>> {
  swing = if rng.below(2) == 0 { 0.0 } else { 200.0 * rng.float() }
  List.filled_by(5 + rng.below(4), i => vec2(100.0 * F64(i), swing * rng.float()))
}

// Draws the seam again, with every corner within half a millimeter of it, and some more corners.
// Those may be far apart, where the other ring has its own, or under a millimeter from another.
fn redrawn(seam: [Vec2<F64>], edit rng: random.Rng) -> List<Vec2<F64>> {
  var corners: List<Vec2<F64>> = [seam[0]]
  for i in 1..seam.size {
    meters = (seam[i] - seam[i - 1]).length()
    shares = List.filled_by(rng.below(4), _ => match rng.below(4) {
      0 => rng.float()
      1 => 0.5
      2 => 0.5 + 0.002 * rng.float() / meters
      else => 1.0 - 0.002 * rng.float() / meters
    })

    corners += shares.sorted_by(share => share).map(share => seam[i - 1].mix(seam[i], share))
    corners.push(seam[i])
  }

  error = [0.0, 1e-9, 0.000_1, 0.000_49][rng.below(4)]
  offset = vec2(0.0, error * F64(2 * rng.below(2) - 1))
  is_even = rng.below(2) == 0
  corners.map(corner => {
    angle = tau * rng.float()
    corner + (if is_even { offset } else { vec2(angle.cos(), angle.sin()).scale(error) })
  })
}

type Seam = between_parts | along_hole | slit

test "edges that run within a millimeter are no boundary, wherever their corners lie" (seed: u32) {
  var rng = random.new(seed)
  seam = random_seam(edit rng)
  (one, other) = (redrawn(seam, edit rng), redrawn(seam, edit rng))
  (west, east) = (seam[0].x - 100.0, seam[seam.size - 1].x + 100.0)
  (kind, rings) = match each(Seam.all) {
    :between_parts => (
      Kind.protected,
      [
        one + [vec2(east, 900.0), vec2(west, 900.0)],
        other + [vec2(east, -900.0), vec2(west, -900.0)],
      ],
    )
    :along_hole => (
      Kind.permit,
      [
        one + [vec2(east, 900.0), vec2(west, 900.0)],
        other + [vec2(east - 100.0, 500.0), vec2(west + 100.0, 500.0)],
      ],
    )
    :slit => (
      Kind.protected,
      [
        [vec2(west, -900.0)] + one + other.reversed() + [vec2(west, 900.0)],
        [vec2(west, 900.0), vec2(east, 900.0), vec2(east, -900.0), vec2(west, -900.0)],
      ],
    )
  }

  // The map may be turned any way, and the road is on the seam or beside it, away from its ends.
  angle = if rng.below(2) == 0 { tau * rng.float() } else { tau * F64(rng.below(8)) / 8.0 }
  lines = (rings.map(ring => copy ring) + [seam]).map(line => line.map(spot => {
    turned = spot.rotate(vec2(angle.cos(), angle.sin()))
    model.moved(camp, turned.x, turned.y)
  }))

  map = model.atlas_of([Drawing { name: "Z", kind, lines: lines[..2].map(ring => copy ring) }])
  breach = if kind is :permit {
    Place { land: :outside, name: "" }
  } else {
    Place { land: :protected, name: "Z" }
  }

  for i in 2..seam.size - 1 {
    leg = geo.leg_between(lines[2][i - 1], lines[2][i]) else panic("a leg")
    for piece in map.cut(leg, geo.to_millimeters(leg.meters), 5.0) {
      expect piece.label.place == breach and piece.label.verdict == :violation(breach)
    }
  }
}
