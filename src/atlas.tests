// How a leg is cut and labeled: a few whole inspections, and then random maps that are compared
// with the plain model in model.tests.
import random
import ./client { along_equator, one_leg, permit }
import ./geo { Point }
import ./label { Place }
import ./model { Drawing, atlas_of }
import ./places { near_origin, origin }

test "protected land comes before a permit, in whichever order they're loaded" {
  map: List<Text> = [permit, "protected P -1,11.005 -1,12 1,12 1,11.005"]
  expect along_equator(each(map, map.reversed())) == [
    "stretch start=0 meters=557 land=permit:A verdict=allowed",
    "stretch start=557 meters=5 land=protected:P verdict=uncertain",
    "stretch start=562 meters=551 land=protected:P verdict=violation breach=protected:P",
  ]
}

test "a buffer reaches its width to each side of the stream" {
  expect along_equator([permit, "stream Offoué 30 -1,11.005 1,11.005"]) == [
    "stretch start=0 meters=527 land=permit:A verdict=allowed",
    "stretch start=527 meters=5 land=buffer:Offoué verdict=uncertain",
    "stretch start=532 meters=50 land=buffer:Offoué verdict=violation breach=buffer:Offoué",
    "stretch start=582 meters=5 land=buffer:Offoué verdict=uncertain",
    "stretch start=587 meters=526 land=permit:A verdict=allowed",
  ]
}

test "a ring inside a permit is a hole in it" {
  expect along_equator(["permit A -2,10 -2,13 2,13 2,10 / -1,11.005 -1,12 1,12 1,11.005 -1,11.005"])
    == [
      "stretch start=0 meters=557 land=permit:A verdict=allowed",
      "stretch start=557 meters=5 land=outside verdict=uncertain",
      "stretch start=562 meters=551 land=outside verdict=violation breach=outside",
    ]
}

test "land that's in two rings is left out, if one goes around the other or they overlap by 11 cm" {
  (first, second) = each(
    (
      "-0.001,11.001 -0.001,11.009 0.001,11.009 0.001,11.001",
      "-0.005,11.0005 -0.005,11.0095 0.005,11.0095 0.005,11.0005",
    ),
    (
      "-0.005,11.001 -0.005,11.009 0.0000005,11.009 0.0000005,11.001",
      "-0.0000005,11.001 -0.0000005,11.009 0.005,11.009 0.005,11.001",
    ),
  )
  expect one_leg([permit, "protected P {first} / {second}"], "0,11.002", "0,11.008")
    == ["stretch start=0 meters=668 land=permit:A verdict=allowed"]
}

test "each boundary is judged by itself, so road can be uncertain far from any allowed land" {
  // The patch reaches the permit's east edge, and the road is 2 m from that.
  patch: Text = "protected P -0.005,11.005 -0.005,11.01 0.005,11.01 0.005,11.005"
  expect one_leg([permit, patch], "-0.003,11.00998", "0.003,11.00998")
    == ["stretch start=0 meters=663 land=protected:P verdict=uncertain"]
}

test "nothing lies between two permits that share a boundary" {
  expect along_equator(["permit B -1,10 -1,11 1,11.01 1,10", "permit A -1,11 -1,12 1,12 1,11.01"])
    == [
      "stretch start=0 meters=557 land=permit:B verdict=allowed",
      "stretch start=557 meters=556 land=permit:A verdict=allowed",
    ]
}

test "grazing a patch far from the permit is written with its own land and breach" {
  expect along_equator([
    "permit A 1,11 1,12 2,12",
    "protected P -0.00001,10 -0.00001,12 0.00001,12 0.00001,10",
  ]) == ["stretch start=0 meters=1113 land=protected:P verdict=violation breach=outside"]
}

// Spots are `step` apart in a square of 200, in units of `zoom` meters. A coarse grid makes legs
// run along edges and through corners, and makes distances tie.
data Grid { center: Point, step: Int, zoom: F64 = 1.0 }

fn Grid.random_spot(self, edit rng: random.Rng) -> Point {
  (east, north) = (rng.below(200 / @step) * @step - 100, rng.below(200 / @step) * @step - 100)
  model.moved(@center, F64(east) * @zoom, F64(north) * @zoom)
}

// The widths aren't whole numbers, since a buffer's own edge has no tolerance to settle a tie.
const kinds: List<Kind> = [:protected, :protected, :stream(7.3), :stream(25.3), :permit, :permit]

fn Grid.random_drawings(self, edit rng: random.Rng) -> List<Drawing> {
  var drawings = List<Drawing>()
  for index, kind in kinds {
    if index < 5 and rng.below(2) == 0 { continue }
    var lines = List<List<Point>>()
    for _ in 0..1 + rng.below(2) {
      size = 3 + rng.below(7)
      lines.push(List.filled_by(size, _ => @random_spot(edit rng)))
    }

    drawings.push(Drawing { name: "zone{index}", kind, lines })
  }

  drawings
}

test "every piece has the label that the model gives along it" {
  var rng = random.new(each(0..150))
  grid = Grid { center: origin, step: each(1, 40) }
  compare_with_model(grid, grid.random_drawings(edit rng), edit rng)
}

test "so does every piece among many patches, which overlap and adjoin" {
  var rng = random.new(each(0..150))
  grid = Grid { center: origin, step: each(1, 40) }
  patches = List.filled_by(3 + rng.below(7), i => {
    ring = List.filled_by(3 + rng.below(2), _ => grid.random_spot(edit rng))
    Drawing { name: "P{i}", kind: :protected, lines: [ring] }
  })

  compare_with_model(grid, patches, edit rng)
}

test "so does every piece by one stream that winds and branches, whatever its width" {
  var rng = random.new(each(0..150))
  grid = Grid { center: origin, step: each(1, 40) }
  lines = List.filled_by(1 + rng.below(5), _ => {
    List.filled_by(2 + rng.below(4), _ => grid.random_spot(edit rng))
  })

  stream = Drawing { name: "S", kind: :stream(F64(2 + rng.below(50)) + 0.3), lines }
  compare_with_model(grid, [stream], edit rng)
}

fn compare_with_model(grid: Grid, drawings: [Drawing], edit rng: random.Rng) {
  (from, to) = (grid.random_spot(edit rng), grid.random_spot(edit rng))
  accuracy = F64(1 + rng.below(4)) * 5.0
  leg = geo.leg_between(from, to) else return

  var covered = 0
  for piece in atlas_of(drawings).cut(leg, geo.to_millimeters(leg.meters), accuracy) {
    expect piece.span.from == covered
    covered = piece.span.to

    // A cut is rounded to the millimeter, so look from 2 mm in from each end.
    (first, last) = (piece.span.from + 2, piece.span.to - 2)
    if first > last { continue }
    for k in 0..=8 {
      share = F64(first + (last - first) * k / 8) / 1000.0 / model.distance(from, to)
      expect piece.label == model.label_at(drawings, model.toward(from, to, share), accuracy)
    }
  }

  expect (F64(covered) / 1000.0).is_near(model.distance(from, to), 0.001)
}

// The far south, north, west and east of Gabon, roughly.
const sites: List<Point> = [
  Point { latitude: -4.0, longitude: 11.1 },
  Point { latitude: 2.3, longitude: 13.2 },
  Point { latitude: -0.7, longitude: 8.7 },
  Point { latitude: -2.4, longitude: 14.4 },
]

// A leg's frame is flat. README.md gives the error that this makes in a distance to a boundary.
fn frame_error(meters_to_boundary: F64, leg_meters: F64) -> F64 {
  0.002 + meters_to_boundary * 1e-8 * (leg_meters + meters_to_boundary)
}

// Where a buffer's boundary has an inner corner, that error is in its distance from each of the two
// parts of the stream, and can move a sharp corner much farther.
fn is_close_call_in_bend(drawing: Drawing, spot: Point, accuracy: F64, leg_meters: F64) -> Bool {
  :stream(width) = drawing.kind else return false
  error = frame_error(width + accuracy, leg_meters)
  if drawing.extra_depth(spot, width + error) < 1e-6 { return false }

  [least, most] = [-error, error].map(change => {
    Drawing { ..drawing, kind: :stream(width + change) }.depth(spot) + change
  }) else panic("two")

  least <= accuracy <= most
}

// Returns true if the spot is so close to a change of label that the frame's error could decide it.
fn is_close_call(drawings: [Drawing], spot: Point, accuracy: F64, leg_meters: F64) -> Bool {
  to_border = model.distance_to_border(drawings, spot)
  if (to_border - accuracy).abs() <= frame_error(accuracy, leg_meters) { return true }

  drawings.any(drawing => {
    if is_close_call_in_bend(drawing, spot, accuracy, leg_meters) { return true }

    (width, depth) =
      (if drawing.kind is :stream(meters) { meters } else { 0.0 }, drawing.depth(spot))
    margin = if drawing.kind is :permit { -accuracy } else { accuracy }
    [0.0, margin].any(line => (depth - line).abs() <= frame_error((width - line).abs(), leg_meters))
  })
}

test "anywhere in Gabon, a leg of up to 200 km has the model's labels and length" (seed: u32) {
  var rng = random.new(seed)
  zoom = each(1.0, 10.0, 700.0)
  grid = Grid { center: sites[rng.below(4)], step: [1, 40][rng.below(2)], zoom }

  // Accuracies and buffers reach their limit of 10 km on the largest maps.
  spread = if rng.below(2) == 0 { 1.0 } else { min(zoom, 390.0) }
  accuracy = F64(1 + rng.below(25)) * spread
  drawings = grid.random_drawings(edit rng).map(drawing => match drawing.kind {
    :stream(width) => Drawing { ..drawing, kind: :stream(width * spread) }
    else => drawing
  })

  (from, to) = (grid.random_spot(edit rng), grid.random_spot(edit rng))
  leg = geo.leg_between(from, to) else return
  stops = List.filled_by(101, k => model.toward(from, to, F64(k) / 100.0))
  meters = List.filled_by(100, k => model.distance(stops[k], stops[k + 1])).sum()
  expect leg.meters.is_near(meters, if meters <= 3000.0 { 0.001 } else { meters / 10_000.0 })

  for piece in atlas_of(drawings).cut(leg, geo.to_millimeters(leg.meters), accuracy) {
    (first, last) = (piece.span.from, piece.span.to - 1)
    entry = model.toward(from, to, F64(first) / 1000.0 / leg.meters)
    expect model.distance(leg.point_at(first), entry) < 0.001

    // Look closely at both ends, to find a cut that's only a little out of place.
    for inset in [5, 50, 1000, (last - first) / 2].filter(each => 2 * each <= last - first) {
      for at in [first + inset, last - inset] {
        spot = model.toward(from, to, F64(at) / 1000.0 / leg.meters)
        expect piece.label == model.label_at(drawings, spot, accuracy)
          or is_close_call(drawings, spot, accuracy, meters)
      }
    }
  }
}

test "a zone counts even if the leg never enters its bounds" {
  // The leg is beside the zones, or stops short of them.
  (from, to) = each(
    (near_origin(-8.0, 10.0), near_origin(-8.0, 20.0)),
    (near_origin(-9.0, 10.0), near_origin(-8.0, 10.0)),
  )
  leg = geo.leg_between(from, to) else panic("a leg")
  line: List<Point> = [near_origin(0.0, 0.0), near_origin(0.0, 50.0), near_origin(50.0, 50.0)]
  stream = atlas_of([Drawing { name: "S", kind: :stream(30.0), lines: [line] }])
  expect stream.cut(leg, geo.to_millimeters(leg.meters), 1.0).map(piece => piece.label.verdict)
    == [:violation(Place { land: :buffer, name: "S" })]
  triangle = atlas_of([Drawing { name: "A", kind: :permit, lines: [line] }])
  expect triangle.cut(leg, geo.to_millimeters(leg.meters), 10.0).map(piece => piece.label.verdict)
    == [:uncertain]
}

test "a wide buffer elsewhere doesn't make a leg look at every patch around it" {
  patches = List.filled_by(400, i => {
    (east, north) = (F64(i % 20 * 200), F64(i / 20 * 200))
    corners =
      [(0.0, 0.0), (30.0, 0.0), (0.0, 30.0)].map(((x, y)) => near_origin(east + x, north + y))
    Drawing { name: "P{i}", kind: :protected, lines: [corners] }
  })

  course: List<Point> = [near_origin(90_000.0, 0.0), near_origin(90_000.0, 100.0)]
  map = atlas_of(patches + [Drawing { name: "S", kind: :stream(5000.0), lines: [course] }])
  leg = geo.leg_between(near_origin(5.0, 5.0), near_origin(15.0, 5.0)) else panic("a leg")
  expect map.zones_near(leg, 5.0).size == 1
}

test "a leg looks at each zone that reaches it, and at none that falls far short" (seed: u32) {
  var rng = random.new(seed)
  (from, to) = (near_origin(0.0, 0.0), near_origin(rng.float() + 0.1, rng.float()))
  leg = geo.leg_between(from, to) else panic("a leg")
  doubt = 1.0 + 20.0 * rng.float()

  // Each zone is tiny. Distances and widths are of every size up to 10 km.
  drawings = List.filled_by(1 + rng.below(60), i => {
    away = 10_000.0.pow(rng.float())
    spot = near_origin(away * (rng.float() - 0.5), away * (rng.float() - 0.5))
    kind: Kind = if i % 3 == 0 { :protected } else { :stream(10_000.0.pow(rng.float())) }
    Drawing {
      name: "zone{i}",
      kind,
      lines: [[spot, model.moved(spot, 0.1, 0.0), model.moved(spot, 0.0, 0.1)]],
    }
  })

  found = atlas_of(drawings).zones_near(leg, doubt)
  for i, drawing in drawings {
    reach = max(doubt, if drawing.kind is :stream(width) { width } else { 0.0 })
    meters = model.distance_to_edge(drawing.lines[0][0], from, to)
    if meters <= reach { expect found.count(each => each == i) == 1 }
    if meters > 3.0 * reach + 1.0 { expect not found.has(i) }
  }
}
