// Draws straight legs through a road's fixes. A receiver wanders while its owner stands still, so
// the pen crosses each stand in one leg. A walk in small steps is a row of stands, each of which
// goes on for as long as it can, and begins at the fix where the one before it ended.
import ./geo { Leg, Point }
import ./stand { Stand }
import ./track { Fix }

pub data Stroke { leg: Leg, accuracy: F64 }

// A stand that has ended, and the doubtful detour of the corner where it began.
data Ended { stand: Stand, detour: F64 }

// The stand before a gap, for as long as the later fixes stay in it, and the road drawn in it.
data Halt { stand: Stand, meters: F64 }

// `undrawn` are the stands just before the current one.
pub type Pen { current: Stand, undrawn: List<Ended> = [], halt: Halt? = none }
  // Each stand begins at the fix where the one before it ended.
  claim every i in 1..@undrawn.size {
    identical(@undrawn[i - 1].stand.last, @undrawn[i].stand.first)
  }
  claim if @undrawn.last() is some(before) { identical(before.stand.last, @current.first) }

pub fn new(start: Fix) -> Pen { Pen { current: stand.new(start) } }

pub fn Pen.position(self) -> Point { @current.last.point }

// Returns the strokes that this fix settles.
pub fn Pen.add(edit self, fix: Fix) -> List<Stroke> {
  claim identical(@current.last, fix)

  @watch_halt(fix)
  last = @current.last

  // No stand has both ends of so long a step, so it's drawn just as it is.
  if geo.meters_between(last.point, fix.point) > last.accuracy + fix.accuracy {
    var strokes = @catch_up()
    @current.add(fix)
    return strokes + @catch_up()
  }

  if @current.admits(fix) {
    @current.add(fix)
    return []
  }

  // The corner goes at the better of the two fixes, since a poor one may be far from the road.
  if fix.accuracy < last.accuracy {
    @current.add(fix)
    @end_stand()
  } else {
    @end_stand()
    @current.add(fix)
  }

  // A corner isn't settled until the next one's detour is known.
  @draw(leaving: 2)
}

// Draws what's left of the road, before a gap or at its end.
//
// A run of fixes that never left the stand before its gap may be just more wander. It's drawn only
// if the stand's road is then no longer than a straight walk from the stand's first fix.
pub fn Pen.lift(edit self) -> List<Stroke> {
  end = @position()
  meters = geo.meters_between(@current.first.point, end)
  if edit @halt is some(halt) {
    straight = geo.meters_between(halt.stand.first.point, end)
    if halt.meters + meters > straight + stand.tie_margin {
      _ = @catch_up()
      return []
    }

    halt.meters += meters
  } else {
    @halt = Halt { stand: @current, meters }
  }

  @catch_up()
}

// Puts the lifted pen down after a gap.
pub fn Pen.resume(edit self, fix: Fix) {
  @watch_halt(fix)
  self = Pen { current: stand.new(fix), halt: @halt.take() }
}

fn Pen.watch_halt(edit self, fix: Fix) {
  edit halt = @halt else return
  if halt.stand.admits(fix) { halt.stand.add(fix) } else { @halt = none }
}

// Draws the road as far as the latest fix.
fn Pen.catch_up(edit self) -> List<Stroke> {
  claim @undrawn.is_empty() and identical(@current.first, old @current.last)

  @end_stand()
  @draw(leaving: 0)
}

fn Pen.end_stand(edit self) {
  ended = replace(edit @current, stand.new(@current.last))
  detour = if @undrawn.last() is some(before) {
    stand.doubtful_detour(before.stand, ended)
  } else {
    0.0
  }

  @undrawn.push(Ended { stand: ended, detour })
}

// A corner with a doubtful detour is left out, unless leaving out the next would save more. Two in
// a row never are, or a winding road could be cut short without limit.
fn Pen.draw(edit self, leaving: Size) -> List<Stroke> {
  var strokes = List<Stroke>()
  while @undrawn.size > leaving {
    count = match @undrawn {
      [_, corner, next, ..] if next.detour > corner.detour => 1
      [_, corner, ..] if corner.detour > 0.0 => 2
      else => 1
    }

    if stroke_across(@undrawn[..count]) is some(stroke) { strokes.push(stroke) }
    @undrawn.remove_range(0, count)
  }

  strokes
}

// The stroke's accuracy is the worst of its fixes', plus the farthest that one of them strays from
// it, so it's never surer of where the road is than they were.
fn stroke_across(row: [Ended]) -> Stroke? {
  claim if result is some(stroke) {
    every ended in row {
      every fix in ended.stand.fixes { not (stroke.accuracy < fix.accuracy) }
    }
  }

  leg = try geo.leg_between(row[0].stand.first.point, row[row.size - 1].stand.last.point)
  var worst = 0.0, stray = 0.0
  for at, ended in row {
    invariant worst >= 0.0 and not (stray < 0.0)
    invariant every earlier in row[..at] { earlier.stand.worst_accuracy <= worst }

    worst = max(worst, ended.stand.worst_accuracy)
    stray = max(stray, ended.stand.stray_from(leg))
  }

  Stroke { leg, accuracy: worst + stray }
}
