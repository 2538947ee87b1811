// Road in protected patches that adjoin or overlap, and the border that they have together.
import random
import ./client { one_leg, permit, report_on }
import ./grid { block, node, track_over_grid }
import ./model
import ./places { Extreme, camp }
import ./seams

// Patches S and N, which reach toward the equator as far as these latitudes.
fn two_patches(south: Str, north: Str) -> List<Text> {
  [
    "protected S -0.005,11.001 -0.005,11.009 {south},11.009 {south},11.001",
    "protected N {north},11.001 {north},11.009 0.005,11.009 0.005,11.001",
  ]
}

test "road between two patches is a violation, whether they adjoin or overlap" {
  patches = each(two_patches("0", "0"), two_patches("0.00002", "-0.00002"))
  expect one_leg([permit] + patches, "0,11.002", "0,11.008")
    == ["stretch start=0 meters=668 land=protected:N verdict=violation breach=protected:N"]
}

test "nothing is uncertain where road crosses from one patch to the next" {
  expect one_leg([permit] + two_patches("0", "0"), "-0.002,11.005", "0.002,11.005") == [
    "stretch start=0 meters=221 land=protected:S verdict=violation breach=protected:S",
    "stretch start=221 meters=221 land=protected:N verdict=violation breach=protected:N",
  ]
}

test "road between two patches is uncertain near where they end" {
  expect one_leg([permit] + two_patches("0", "0"), "0,11.008", "0,11.0095") == [
    "stretch start=0 meters=106 land=protected:N verdict=violation breach=protected:N",
    "stretch start=106 meters=5 land=protected:N verdict=uncertain",
    "stretch start=111 meters=56 land=permit:A verdict=allowed",
  ]
}

test "a strip between two patches is unprotected land" {
  expect one_leg([permit] + two_patches("0", "0.00001"), "-0.00002,11.002", "-0.00002,11.008")
    == ["stretch start=0 meters=668 land=protected:S verdict=uncertain"]
}

test "a report depends on where protected land is, and not on how it's divided into patches" {
  var rng = random.new(each(0..100))

  // The land is that of some blocks of the grid, which may overlap, adjoin or enclose a hole.
  var blocks = List<Text>(), cells = Set<(Int, Int)>()
  for _ in 0..2 + rng.below(10) {
    (from, low) = (rng.below(5), rng.below(4))
    (to, high) = (min(from + 1 + rng.below(3), 5), min(low + 1 + rng.below(3), 4))
    blocks.push(block(from, to, low, high))
    for column in from..to {
      for row in low..high { cells.add((column, row)) }
    }
  }

  squares = cells.map(((x, y)) => block(x, x + 1, y, y + 1))
  triangles = cells.keys().flat_map(((x, y)) => {
    [node(x + 1, y), node(x, y + 1)].map(corner => "{node(x, y)} {corner} {node(x + 1, y + 1)}")
  })

  divided = each(blocks, squares, triangles, blocks + triangles, squares + squares)
  track = track_over_grid(edit rng)
  expect report_on(divided.map(ring => "protected Z {ring}") + track)
    == report_on(["protected Z {squares.join(" / ")}"] + track)
}

// The same rings, as a patch each or as one patch.
fn as_patches(rings: [Str]) -> List<Text> {
  each(rings.map(ring => "protected P {ring}"), ["protected P {rings.join(" / ")}"])
}

// Walks east, 2 m south of the equator, and leaves the patch's name out of the summary.
fn beside_equator(zones: [Text]) -> List<Text> {
  one_leg([permit] + zones, "-0.00002,11.002", "-0.00002,11.008").map(stretch => {
    stretch.replace("land=protected:P verdict=", "").replace(" breach=protected:P", "")
  })
}

const southern_ring = "-0.005,11.001 -0.005,11.009 0,11.009 0,11.001"

test "a strip counts just when it's over a millimeter wide" {
  (width, verdict) = each(("0.000000009", "violation"), ("0.0000000091", "uncertain"))
  north = "{width},11.001 {width},11.009 0.005,11.009 0.005,11.001"
  expect beside_equator(as_patches([southern_ring, north]))
    == ["stretch start=0 meters=668 {verdict}"]
}

test "so does one that ends at a third patch, and a hole where a fourth covers the rest of it" {
  (east, count) = each(("11.005000008", 1), ("11.00500001", 3))
  rings: List<Text> = [
    southern_ring,
    "0,11.001 0,11.005 0.005,11.005 0.005,11.001",
    "0,{east} 0,11.009 0.005,11.009 0.005,{east}",
    "0.00000001,11.001 0.00000001,11.009 0.005,11.005",
  ]
  patches = rings[..each(3, 4)].map(ring => "protected P {ring}")
  expect beside_equator(patches).size == count
}

test "a sliver counts right to its tips, however the land beside it is divided" {
  // It's 2.2 mm wide in the middle, and under a millimeter for 100 m at each end.
  whole: List<Str> = [
    southern_ring,
    "0,11.001 0,11.003 0.00000002,11.005 0,11.007 0,11.009 0.005,11.009 0.005,11.001",
  ]
  cut_near_tip: List<Text> = [
    "protected P -0.005,11.001 -0.005,11.0035 0,11.0035 0,11.001",
    "protected P -0.005,11.0035 -0.005,11.009 0,11.009 0,11.0035",
    "protected P 0,11.001 0,11.003 0.000000005,11.0035 0.005,11.0035 0.005,11.001",
    "protected P 0.000000005,11.0035 0.00000002,11.005 0,11.007 0,11.009 0.005,11.009 0.005,11.0035",
  ]
  expect beside_equator(each(as_patches(whole), cut_near_tip)) == [
    "stretch start=0 meters=107 violation",
    "stretch start=107 meters=454 uncertain",
    "stretch start=561 meters=107 violation",
  ]
}

test "a breach names the patch that the road is deep in by itself, or else its land" {
  // The road is on the seam, and deep in a buffer and outside the permit too.
  (third, breach) = each(("", "N"), ("protected Z -1,10 -1,12 1,12 1,10", "Z"))
  others: List<Text> = ["permit A 1,11 1,12 2,12", "stream B 30 0,11 0,12"]
  expect one_leg(others + two_patches("0", "0") + ["{third}"], "0,11.002", "0,11.008")
    == ["stretch start=0 meters=668 land=protected:N verdict=violation breach=protected:{breach}"]
}

// A node of a coarse grid. Some are up to 2 mm out, which leaves slivers between patches.
fn random_corner(edit rng: random.Rng) -> Point {
  error = if rng.below(3) == 0 { 0.002 } else { 0.0 }
  [east, north] =
    List.filled_by(2, _ => 40.0 * F64(rng.below(4)) + error * rng.float()) else panic("two")
  model.moved(camp, east, north)
}

test "tracing around each leg finds the same road as tracing the whole border" {
  // The last few have several edges within a millimeter of each other, just where it matters.
  var rng = random.new(each(each(0..500), 2827, 5690, 12_510, 21_974, 40_184))
  shapes = List.filled_by(2 + rng.below(30), _ => {
    drawn = shape.of_rings([List.filled_by(3, _ => random_corner(edit rng))])
    Frozen.of(seams.removed_from(drawn) else drawn)
  })

  traced = new(shapes) else panic("it has patches")
  expect traced.border is :traced(_)
  tangled = untraced(traced.patches)

  leg = geo.leg_between(random_corner(edit rng), random_corner(edit rng)) else return
  length = geo.to_millimeters(leg.meters)
  road = shapes
    .flat_map(patch => patch.value.inside(leg))
    .map(span => Span { from: max(span.from, 0), to: min(span.to, length) })
  doubt = 10.0 * rng.float()
  expect tangled.deep_parts(leg, road, doubt) == traced.deep_parts(leg, road, doubt)
}

test "patches anywhere on Earth are traced without a panic" (corners: List<Extreme>) {
  points = corners.map(corner => corner.point())
  _ = new(points.first_items(12).chunks(3).map(ring => Frozen.of(shape.of_rings([copy ring]))))
}
