// Compares the cuts with a plain model, which judges one spot at a time by its distance from every
// edge. It's written from the spec, and shares no geometry with the code.
import random
import ./geo { Point }
import ./label { Label, Place, Verdict }

// Meters east and north of where the equator meets 11° E.
data Spot { x: F64, y: F64 }

// A stream's lines are open, and the others' lines are rings.
data Drawing { name: Text, kind: Kind, lines: List<List<Spot>> }

fn Spot.point(self) -> Point {
  Point { latitude: @y / 110_574.276, longitude: 11.0 + @x / 111_319.491 }
}

fn Spot.toward(self, other: Spot, share: F64) -> Spot {
  Spot { x: @x + (other.x - @x) * share, y: @y + (other.y - @y) * share }
}

fn Spot.distance(self, other: Spot) -> F64 { (@x - other.x).hypot(@y - other.y) }

fn Drawing.edges(self) -> List<(Spot, Spot)> {
  @lines.flat_map(line => {
    count = if @kind is :stream(_) { line.size - 1 } else { line.size }
    List.filled_by(count, i => (line[i], line[(i + 1) % line.size]))
  })
}

// Returns how far inside the zone the spot is, which is negative if it's outside.
fn Drawing.depth(self, spot: Spot) -> F64 {
  var nearest = F64.infinity(), is_inside = false
  for (a, b) in @edges() {
    projection = (spot.x - a.x) * (b.x - a.x) + (spot.y - a.y) * (b.y - a.y)
    share = if a == b { 0.0 } else { (projection / a.distance(b).powi(2)).clamp(0.0, 1.0) }
    nearest = min(nearest, spot.distance(a.toward(b, share)))
    if (a.y > spot.y) != (b.y > spot.y) and spot.x < a.toward(b, (spot.y - a.y) / (b.y - a.y)).x {
      is_inside = not is_inside
    }
  }

  if @kind is :stream(width) { width - nearest } else if is_inside { nearest } else { -nearest }
}

fn Drawing.place(self) -> Place {
  match @kind {
    :permit => Place { land: :permit, name: @name }
    :protected => Place { land: :protected, name: @name }
    :stream(_) => Place { land: :buffer, name: @name }
  }
}

// A spot within a millimeter of an outline is inside it.
fn Drawing.holds(self, spot: Spot) -> Bool {
  @depth(spot) >= if @kind is :stream(_) { 0.0 } else { -0.001 }
}

// The drawings are in order of precedence.
fn model_label(drawings: [Drawing], spot: Spot, accuracy: F64) -> Label {
  outside = Place { land: :outside, name: "" }
  place = drawings.first_where(d => d.holds(spot)).map(d => d.place()) else outside
  if place.land == :permit { return Label { place, verdict: :allowed } }
  for drawing in drawings {
    if drawing.kind is not :permit and drawing.depth(spot) > accuracy + 0.001 {
      return Label { place, verdict: :violation(drawing.place()) }
    }
  }

  is_far = drawings.all(d => d.kind is not :permit or d.depth(spot) < -accuracy - 0.001)
  Label { place, verdict: if is_far { :violation(outside) } else { :uncertain } }
}

fn atlas_of(drawings: [Drawing]) -> Atlas {
  new(drawings.map(drawing => {
    lines = drawing.lines.map(line => line.map(spot => spot.point()))
    drawn = if drawing.kind is :stream(_) { shape.of_lines(lines) } else { shape.of_rings(lines) }
    Frozen.of(Zone { name: drawing.name, kind: drawing.kind, shape: drawn })
  }))
}

// A coarse grid makes legs run along edges and through corners, and makes distances tie.
fn random_spot(edit rng: random.Rng, step: Int) -> Spot {
  Spot { x: F64(rng.below(200 / step) * step - 100), y: F64(rng.below(200 / step) * step - 100) }
}

// The widths aren't whole numbers, since a buffer's own edge has no tolerance to settle a tie.
const kinds: List<Kind> = [:protected, :protected, :stream(7.3), :stream(25.3), :permit, :permit]

fn random_drawings(edit rng: random.Rng, step: Int) -> List<Drawing> {
  var drawings = List<Drawing>()
  for index, kind in kinds {
    if index < 5 and rng.below(2) == 0 { continue }
    var lines = List<List<Spot>>()
    for _ in 0..1 + rng.below(2) {
      size = 3 + rng.below(7)
      lines.push(List.filled_by(size, _ => random_spot(edit rng, step)))
    }

    drawings.push(Drawing { name: "zone{index}", kind, lines })
  }

  drawings
}

test "every piece has the label that the model gives along it" {
  var rng = random.new(each(0..150))
  step = each(1, 40)
  drawings = random_drawings(edit rng, step)
  (from, to) = (random_spot(edit rng, step), random_spot(edit rng, step))
  accuracy = F64(1 + rng.below(4)) * 5.0
  leg = geo.leg_between(from.point(), to.point()) else return

  var covered = 0
  for piece in atlas_of(drawings).cut(leg, accuracy) {
    expect piece.span.from == covered
    covered = piece.span.to

    // A cut is rounded to the millimeter, so look from 2 mm in from each end.
    (first, last) = (piece.span.from + 2, piece.span.to - 2)
    if first > last { continue }
    for k in 0..=8 {
      spot = from.toward(to, F64(first + (last - first) * k / 8) / 1000.0 / from.distance(to))
      expect piece.label == model_label(drawings, spot, accuracy)
    }
  }

  expect (F64(covered) / 1000.0).is_near(from.distance(to), 0.001)
}

test "a zone counts even if the leg never enters its bounds" {
  // The leg is beside the zones, or stops short of them.
  (from, to) = each(
    (Spot { x: -8.0, y: 10.0 }, Spot { x: -8.0, y: 20.0 }),
    (Spot { x: -9.0, y: 10.0 }, Spot { x: -8.0, y: 10.0 }),
  )
  leg = geo.leg_between(from.point(), to.point()) else panic("a leg")
  line: List<Spot> = [Spot { x: 0.0, y: 0.0 }, Spot { x: 0.0, y: 50.0 }, Spot { x: 50.0, y: 50.0 }]
  stream = atlas_of([Drawing { name: "S", kind: :stream(30.0), lines: [line] }])
  expect stream.cut(leg, 1.0).map(piece => piece.label.verdict)
    == [:violation(Place { land: :buffer, name: "S" })]
  permit = atlas_of([Drawing { name: "A", kind: :permit, lines: [line] }])
  expect permit.cut(leg, 10.0).map(piece => piece.label.verdict) == [:uncertain]
}
