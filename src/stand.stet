// Successive fixes that may all have been taken at one spot, however many there are.
//
// The test is that every two of them are within their accuracies together, which is so whenever
// they're all within their own accuracies of one spot.
import math { tau }
import vectors { Vec2, vec2 }
import ./geo { Leg, Point }
import ./rim { Rim }
import ./track { Fix }

// Lengths that differ by less than a millimeter are the same, so that rounding can't decide a tie.
pub const tie_margin = 0.001

// With this many fixes, a stand forgets all but the outermost in each of `directions`. It then
// admits a little more, and never less.
const max_kept = 200
const directions = 32

// Where a fix says that its owner was. `center` is in meters from some nearby point.
data Disc { point: Point, center: Vec2<F64>, radius: F64 }

fn disc_of(point: Point, radius: F64, origin: Point) -> Disc {
  Disc { point, center: geo.offset_between(origin, point), radius }
}

fn Disc.touches(self, other: Disc) -> Bool {
  (@center - other.center).length_squared() <= (@radius + other.radius + tie_margin).powi(2)
}

pub type Stand {
  pub readonly first: Fix,
  pub readonly last: Fix,
  pub readonly worst_accuracy: F64,
  discs: List<Disc>,  // measured from the first fix
  has_forgotten: Bool = false,
  forgotten: Rim = rim.new(),                // around all the fixes that are no longer in `discs`
  pub readonly fixes: ProofOnly<List<Fix>>,  // all of them, even those that it has forgotten
}
  claim @fixes.size > 0
    and identical(@first, @fixes[0])
    and identical(@last, @fixes[@fixes.size - 1])
  claim every fix in @fixes { fix.accuracy <= @worst_accuracy }
  claim any fix in @fixes { fix.accuracy == @worst_accuracy }

pub fn new(first: Fix) -> Stand {
  claim identical(result.fixes, [first])

  disc = Disc { point: first.point, center: vec2(0.0, 0.0), radius: first.accuracy }
  Stand {
    first,
    last: first,
    worst_accuracy: first.accuracy,
    discs: [disc],
    fixes: proof_only([first]),
  }
}

pub fn Stand.admits(self, fix: Fix) -> Bool {
  next = disc_of(fix.point, fix.accuracy, @first.point)
  @discs.all(disc => disc.touches(next))
}

pub fn Stand.add(edit self, fix: Fix) {
  claim identical(@fixes, old @fixes + [fix])

  @fixes = proof_only(@fixes + [fix])
  @last = fix
  @worst_accuracy = max(@worst_accuracy, fix.accuracy)
  @discs.push(disc_of(fix.point, fix.accuracy, @first.point))
  if @discs.size >= max_kept { @forget_inner_fixes() }
}

// In each direction, keeps the fix that lies farthest, and the one that's farthest for certain.
fn Stand.forget_inner_fixes(edit self) {
  var outermost = List<Int>()
  for turn in 0..directions {
    angle = tau * F64(turn) / F64(directions)
    outward = vec2(angle.cos(), angle.sin())
    for doubt in [0.0, 1.0] {
      farthest = @discs.find_max_by(disc => disc.center.dot(outward) - doubt * disc.radius)
      outermost.push_unique(farthest else panic("a stand has a fix"))
    }
  }

  @forgotten.extend(@discs.map(disc => disc.point))
  @discs = outermost.map(index => @discs[index])
  @has_forgotten = true
}

// Returns the farthest that a fix lies to the side of the leg.
pub fn Stand.stray_from(self, leg: Leg) -> F64 {
  claim not (result < 0.0)

  kept = @discs.map(disc => leg.meters_aside(disc.point)).max() else panic("a stand has a fix")
  max(kept, @forgotten.stray_from(leg))
}

// Two stands meet at a fix, which may be in the middle of a third that overlaps them both. Returns
// the meters that a corner at that fix adds to the road, or 0 if it makes no such stand too long.
pub fn doubtful_detour(before: Stand, after: Stand) -> F64 {
  corner = after.first.point
  from = geo.offset_between(corner, before.first.point)
  to = geo.offset_between(corner, after.last.point)
  by_corner = from.length() + to.length()
  detour = by_corner - (to - from).length()
  if detour <= tie_margin { return 0.0 }
  if before.has_forgotten or after.has_forgotten { return detour }

  // Is it shorter to walk to one fix, stand until another, and walk on from there?
  for earlier in before.discs {
    arrival = disc_of(earlier.point, earlier.radius, corner)
    to_spot = (arrival.center - from).length() + arrival.radius
    for departure in after.discs {
      if not arrival.touches(departure) { break }
      from_spot = departure.radius + (to - departure.center).length()
      if to_spot + from_spot < by_corner - tie_margin { return detour }
    }
  }

  0.0
}
