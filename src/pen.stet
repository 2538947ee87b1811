// Draws straight legs through a road's fixes. A receiver wanders while its owner stands still, so
// the pen only moves to a fix that's farther away than that fix's accuracy.
import ./geo { Leg, Point }
import ./track { Fix }

// After this many fixes the pen moves anyway, so that it doesn't keep them without end.
const max_pending = 600

pub data Stroke { leg: Leg, accuracy: F64 }

// `pending` are the fixes since the one that the pen rests on.
pub type Pen { rest: Fix, pending: List<Fix> = [] }

pub fn new(start: Fix) -> Pen { Pen { rest: start } }

pub fn Pen.position(self) -> Point { @rest.point }

pub fn Pen.add(edit self, fix: Fix) -> Stroke? {
  @pending.push(fix)
  has_moved = geo.meters_between(@rest.point, fix.point) > fix.accuracy
  if has_moved or @pending.size >= max_pending { @catch_up() } else { none }
}

// Moves to the latest fix. The stroke's accuracy is the worst of its fixes', plus the farthest that
// one of them strays from it, so it's never surer of where the road is than they were.
pub fn Pen.catch_up(edit self) -> Stroke? {
  fixes = replace(edit @pending, [])
  last = try fixes.last()
  first = replace(edit @rest, last)
  leg = try geo.leg_between(first.point, last.point)
  var worst = first.accuracy, stray = 0.0
  for fix in fixes {
    worst = max(worst, fix.accuracy)
    stray = max(stray, leg.meters_aside(fix.point))
  }

  Stroke { leg, accuracy: worst + stray }
}
