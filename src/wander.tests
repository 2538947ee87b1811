// Takes wandering tracks across boundaries, and judges the report by the fixes themselves. Nothing
// here knows which legs were drawn through them.
import math { tau }
import random
import ./geo { Point }
import ./ledger { Stretch }
import ./model { Drawing }
import ./pen
import ./places { camp }
import ./survey
import ./track { Fix, Limits }

// How a track moves. Its strides are up to so many times its typical accuracy, and it turns by up
// to so much of a circle at each fix. A crawl puts hundreds of fixes in each stand.
table Gait | fixes: Int | stride: F64 | turn: F64 {
  stroll   | 60         | 0.4         | 0.1
  mill     | 30         | 1.0         | 0.5
  stumble  | 12         | 2.2         | 0.5
  march    | 12         | 8.0         | 0.3
  crawl    | 700        | 0.01        | 0.01
}

// Fixes are all as good as each other, or nearly so, or up to ten times worse.
table Receiver | spread: F64 {
  steady       | 0.0
  flickering   | 0.01
  erratic      | 9.0
}

fn nth_fix(index: Int, point: Point, accuracy: F64) -> Fix {
  // They're far enough apart in time that no step is a jump.
  Fix { line: index + 1, time: Moment.from_seconds(200 * index), point, accuracy }
}

fn wander(edit rng: random.Rng, gait: Gait, receiver: Receiver) -> List<Fix> {
  typical = 1.0 + 9.0 * rng.float()
  var fixes = List<Fix>(), here = camp, heading = tau * rng.float()
  for index in 0..2 + rng.below(gait.fixes) {
    fixes.push(nth_fix(index, here, typical * (1.0 + receiver.spread * rng.float().powi(8))))
    heading += tau * gait.turn * (2.0 * rng.float() - 1.0)
    stride = typical * gait.stride * (0.1 + 0.9 * rng.float())
    here = model.moved(here, stride * heading.cos(), stride * heading.sin())
  }

  fixes
}

fn worst_of(fixes: [Fix]) -> F64 {
  fixes.map(fix => fix.accuracy).max() else panic("it has a fix")
}

fn steps_of(fixes: [Fix]) -> List<List<Fix>> {
  List.filled_by(fixes.size - 1, i => copy fixes[i..i + 2])
}

fn stretches_of(map: [Drawing], fixes: [Fix]) -> List<Stretch> {
  var walk = survey.new(model.atlas_of(map), Limits {})
  events = fixes.flat_map(fix => walk.add(fix)) + walk.finish()
  events.map(event => {
    :stretch(stretch) = event else panic("no fix is skipped, and there's no gap")
    stretch
  })
}

fn accuses(map: [Drawing], fixes: [Fix]) -> Bool {
  stretches_of(map, fixes).any(stretch => stretch.label.verdict is :violation(_))
}

// A rectangle whose sides are so many meters east and north of the camp.
fn block(west: F64, east: F64, south: F64, north: F64) -> List<List<Point>> {
  [
    [(west, south), (east, south), (east, north), (west, north)].map(
      ((x, y)) => model.moved(camp, x, y)
    ),
  ]
}

fn wide_permit() -> Drawing {
  Drawing { name: "A", kind: :permit, lines: block(-9000.0, 9000.0, -9000.0, 9000.0) }
}

type Boundary = permit | patch | buffer

// A map on which road is forbidden from so many meters north of the camp.
fn forbidden_from(north: F64, boundary: Boundary) -> List<Drawing> {
  match boundary {
    :permit => [Drawing { name: "A", kind: :permit, lines: block(-9000.0, 9000.0, -9000.0, north) }]
    :patch => [
      Drawing { name: "P", kind: :protected, lines: block(-9000.0, 9000.0, north, 9000.0) },
      wide_permit(),
    ]
    :buffer => {
      ends = [-9000.0, 9000.0].map(east => model.moved(camp, east, north + 2000.0))
      [Drawing { name: "S", kind: :stream(2000.0), lines: [ends] }, wide_permit()]
    }
  }
}

fn north_of_camp(fix: Fix) -> F64 {
  meters = model.distance(camp, Point { ..camp, latitude: fix.point.latitude })
  if fix.point.latitude < camp.latitude { -meters } else { meters }
}

test "nobody is accused while each fix is within its accuracy of a straight boundary" (seed: u32) {
  var rng = random.new(seed)
  fixes = wander(edit rng, each(Gait.all), each(Receiver.all))
  north = fixes.map(fix => north_of_camp(fix) - fix.accuracy).max() else panic("it has a fix")
  expect not accuses(forbidden_from(north, Boundary.all[rng.below(3)]), fixes)
}

// A leg that cuts a bend can be deeper in a round buffer than any of its fixes.
test "nobody is accused for a leg that cuts a bend, around a buffer" (seed: u32) {
  var rng = random.new(seed)
  fixes = wander(edit rng, each(Gait.all), each(Receiver.all))
  for _ in 0..5 {
    reach = 4.0 * fixes[0].accuracy
    beside = fixes[rng.below(fixes.size)].point
    spring = model.moved(beside, reach * (rng.float() - 0.5), reach * (rng.float() - 0.5))

    // The buffer is as wide as it can be, with no step beyond it by more than its accuracy.
    widths = steps_of(fixes).map(step => {
      model.distance_to_edge(spring, step[0].point, step[1].point) + worst_of(step)
    })

    width = widths.min() else panic("it has a step")
    buffer = Drawing { name: "S", kind: :stream(width), lines: [[spring, spring]] }
    expect width <= 0.0 or not accuses([buffer, wide_permit()], fixes)
  }
}

// The camp is by a permit's inner corner, a patch's sharp one and a bend in a stream.
fn crowded_map() -> List<Drawing> {
  patch = [(4.0, -3.0), (90.0, -20.0), (50.0, -90.0)]
  stream = [(-90.0, 10.0), (-24.0, -14.0), (-40.0, -90.0)]
  permit = [(-70.0, -70.0), (70.0, -70.0), (70.0, 4.0), (-2.0, 4.0), (-2.0, 70.0), (-70.0, 70.0)]
  [
    Drawing {
      name: "P",
      kind: :protected,
      lines: [patch.map(((x, y)) => model.moved(camp, x, y))],
    },
    Drawing {
      name: "S",
      kind: :stream(20.3),
      lines: [stream.map(((x, y)) => model.moved(camp, x, y))],
    },
    Drawing { name: "A", kind: :permit, lines: [permit.map(((x, y)) => model.moved(camp, x, y))] },
  ]
}

test "where a violation begins, the track nearby is beyond that boundary too" (seed: u32) {
  var rng = random.new(seed)
  fixes = wander(edit rng, each(Gait.stroll, :mill, :stumble, :march), each(Receiver.all))
  map = crowded_map()
  for stretch in stretches_of(map, fixes) {
    :violation(breach) = stretch.label.verdict else continue
    zone = map.first_where(drawing => drawing.place() == breach) else map[2]
    side = if zone.kind is :permit { -1.0 } else { 1.0 }
    nearby = steps_of(fixes).filter(step => {
      model.distance_to_edge(stretch.entry, step[0].point, step[1].point) <= 4.0 * worst_of(fixes)
    })

    expect nearby.any(step => passes(zone, side, step[0].point, step[1].point, worst_of(step)))
  }
}

// Returns true if some spot between the points is that deep, give or take a centimeter. Depth
// changes no faster than position, so most of the way needn't be looked at.
fn passes(zone: Drawing, side: F64, from: Point, to: Point, depth: F64) -> Bool {
  middle = model.toward(from, to, 0.5)
  shortfall = depth - side * zone.depth(middle)
  if shortfall <= 0.01 { return true }
  if shortfall > model.distance(from, to) / 2.0 { return false }
  passes(zone, side, from, middle, depth) or passes(zone, side, middle, to, depth)
}

test "in long steps, each stretch has the model's label for that part of the track" (seed: u32) {
  var rng = random.new(seed)
  var fixes: List<Fix> = [nth_fix(0, camp, 5.0)]
  while fixes.size < 6 {
    point = model.moved(camp, 200.0 * rng.float() - 100.0, 200.0 * rng.float() - 100.0)
    if model.distance(point, fixes[fixes.size - 1].point) < 21.0 { continue }
    fixes.push(nth_fix(fixes.size, point, 1.0 + 9.0 * rng.float()))
  }

  map = crowded_map()
  stretches = stretches_of(map, fixes)
  var walked = 0.0
  for step in steps_of(fixes) {
    meters = model.distance(step[0].point, step[1].point)
    for stretch in stretches.filter(each => each.meters >= 2) {
      // Its ends are rounded to whole meters.
      for at in [F64(stretch.start) + 0.6, F64(stretch.start + stretch.meters) - 0.6] {
        if not (walked + 0.01 < at < walked + meters - 0.01) { continue }
        spot = model.toward(step[0].point, step[1].point, (at - walked) / meters)
        expect stretch.label == model.label_at(map, spot, worst_of(step))
      }
    }

    walked += meters
  }

  expect (F64(stretches.sum(stretch => stretch.meters)) - walked).abs() <= 0.51
}

// How far the drawn road may be from a fix, which is twice the worst accuracy if all are the same.
// Otherwise a corner may move on a step, to a better fix. The 1% is for a stand that forgets.
fn shortfall(receiver: Receiver, fixes: [Fix]) -> F64 {
  worst_of(fixes) * (if receiver == :steady { 2.0 } else { 4.0 }) * 1.01
}

test "the drawn road is unbroken, and comes close to every fix" (seed: u32) {
  var rng = random.new(seed)
  receiver = each(Receiver.all)
  fixes = wander(edit rng, each(Gait.all), receiver)
  var nib = pen.new(fixes[0])
  strokes = fixes[1..].flat_map(fix => nib.add(fix)) + nib.lift()

  var corners: List<Point> = [camp]
  for stroke in strokes {
    expect model.distance(stroke.leg.point_at(0), corners[corners.size - 1]) < 0.001
    corners.push(stroke.leg.point_at(geo.to_millimeters(stroke.leg.meters)))
    expect stroke.accuracy <= worst_of(fixes) + shortfall(receiver, fixes)
  }

  expect model.distance(corners[corners.size - 1], fixes[fixes.size - 1].point) < 0.001
  limit = shortfall(receiver, fixes)
  for fix in fixes {
    expect corners.any(corner => model.distance(corner, fix.point) <= limit)
  }
}

// The road may fall short of the fix, and then be in doubt by as much again, besides its accuracy.
test "a fix that's beyond by five accuracies, or nine if they vary, makes a violation" (seed: u32) {
  var rng = random.new(seed)
  receiver = each(Receiver.all)
  fixes = wander(edit rng, each(Gait.all), receiver)
  farthest = fixes.map(fix => north_of_camp(fix)).max() else panic("it has a fix")
  north = farthest - worst_of(fixes) - 2.0 * shortfall(receiver, fixes)
  expect accuses(forbidden_from(north, Boundary.all[rng.below(3)]), fixes)
}

type Accuracy = Int where 1 <= it <= 100
type Percent = Int where 2 <= it <= 250
type Steps = Int where 1 <= it <= 150

test "straight out and back, a turn that's beyond by three accuracies makes a violation" (
  accuracy: Accuracy,
  stride_percent: Percent,
  steps: Steps,
  boundary: Boundary,
) {
  stride = F64(accuracy * stride_percent) / 100.0

  // A walk that's shorter than this is one stand.
  if stride * F64(steps) <= 2.01 * F64(accuracy) { return }
  fixes = List.filled_by(2 * steps + 1, i => {
    nth_fix(i, model.moved(camp, 0.0, -stride * F64((i - steps).abs())), F64(accuracy))
  })

  expect accuses(forbidden_from(-3.01 * F64(accuracy), boundary), fixes)
}

// Each fix is its meters east and north of the camp, and its accuracy.
fn track_of(fixes: [(F64, F64, F64)]) -> List<Fix> {
  List.filled_by(fixes.size, i => nth_fix(i, model.moved(camp, fixes[i].0, fixes[i].1), fixes[i].2))
}

test "those limits can't be any lower" {
  (fixes, limit) = each(
    (track_of([(0.0, -19.9, 10.0), (0.0, 0.0, 10.0), (1.0, -19.9, 10.0)]), 50.0),
    (
      track_of([
        (0.0, -39.8, 10.0),
        (0.0, -19.9, 10.0),
        (0.0, 0.0, 9.99),
        (0.0, -19.9, 10.0),
        (1.0, -39.8, 9.99),
      ]),
      90.0,
    ),
  )
  expect not accuses(forbidden_from(1.0 - limit, :permit), fixes)
  expect accuses(forbidden_from(-limit, :permit), fixes)
}

test "a slow walk around a buffer isn't accused for the leg that cuts its bend" {
  // The walk is 99 m long, and bends 4 m away from the spring. It's never 50 m into the buffer.
  fixes = track_of(List.filled_by(601, i => {
    east = F64(i - 300) * 0.164
    (east, 0.098 * east + 4.0 - F64((i - 300).abs()) / 75.0, 50.0)
  }))

  spring = model.moved(camp, 0.0, -30.0)
  buffer = Drawing { name: "S", kind: :stream(83.0), lines: [[spring, spring]] }
  expect fixes.all(fix => buffer.depth(fix.point) < 50.0)
  expect not accuses([buffer, wide_permit()], fixes)
}
