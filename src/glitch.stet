// Remembers the glitches since the road's end. Skipped fixes split a glitch into several runs, and
// its minute is counted across them, so that its later runs can't pass for the road.
import ./geo
import ./track { Fix, Limits }

// Fixes that jump off the road are taken for a glitch until they've agreed for this long.
const min_stay = 60s

// So many fixes show that there's a glitch, even if the next ones are nearer to the road.
const sure_size = 3

// `size` fixes that have agreed with each other, `since` the first of them jumped off the road. If
// the latest have come nearer to the road's end than to the glitch, they `may_be_road`.
pub data Glitch { since: Moment, last: Fix, size: Size = 1, may_be_road: Bool = false }

pub type Glitches {
  pub readonly current: Glitch? = none,  // the one that the held run is part of
  stopped: Deque<Glitch> = Deque(),      // those of the last minute that a jump has stopped
  other_end: Fix? = none,                // where the road ends, if it had come back after all
}

pub spec fn are_none(known: Glitches) -> Bool {
  known.current is none and known.stopped.size == 0 and known.other_end is none
}

pub fn new() -> Glitches { Glitches {} }

pub fn Glitch.is_brief_at(self, time: Moment) -> Bool { time - @since < min_stay }

// A late fix may agree too, but a glitch that's dated far ahead holds nothing back.
fn Glitch.agrees_with(self, limits: Limits, fix: Fix) -> Bool {
  is_jump = if fix.time < @last.time {
    limits.is_jump(fix, @last)
  } else {
    limits.is_jump(@last, fix)
  }

  not is_jump and @since - fix.time < min_stay
}

fn Glitch.is_within(self, meters: F64, fix: Fix) -> Bool {
  geo.meters_between(@last.point, fix.point) <= meters
}

fn Glitch.extended(self, fix: Fix) -> Glitch { Glitch { ..self, last: fix, size: @size + 1 } }

// The fix joins the held run.
pub fn Glitches.extend_run(edit self, fix: Fix) {
  @current = @current.map(glitch => glitch.extended(fix))
}

// The fix can't be joined to the road or to the held run, so it begins another run.
pub fn Glitches.begin_run(edit self, limits: Limits, road_end: Fix, fix: Fix, is_after_skip: Bool) {
  before = @current.take()
  is_jump = limits.is_jump(road_end, fix)
  to_road = geo.meters_between(road_end.point, fix.point)
  if before is some(glitch) {
    if glitch.agrees_with(limits, fix) {
      is_near = glitch.is_within(to_road, fix)
      if is_jump or is_near or glitch.size >= sure_size {
        // A pause doesn't show that the receiver stayed.
        since = if is_jump and not is_after_skip {
          max(glitch.since, fix.time)
        } else {
          glitch.since
        }

        may_be_road = glitch.may_be_road or not (is_jump or is_near)
        @current = Glitch { ..glitch.extended(fix), since, may_be_road }
        return
      }
    }

    @stop(glitch)
  }

  if is_jump or (@other_end is some(end) and limits.is_jump(end, fix)) {
    @current = Glitch { since: fix.time, last: fix }
  } else {
    @current = @resumed_by(limits, fix, to_road)
  }
}

fn Glitches.stop(edit self, glitch: Glitch) {
  if glitch.may_be_road { @other_end = glitch.last }
  while @stopped.first() is some(oldest)
      and (glitch.last.time - oldest.last.time).abs() > min_stay {
    @stopped.pop_front()
  }

  @stopped.push_back(glitch)
}

// Returns the earliest glitch that the fix goes back to, after wild ones.
fn Glitches.resumed_by(self, limits: Limits, fix: Fix, to_road: F64) -> Glitch? {
  for glitch in @stopped {
    if glitch.is_within(to_road, fix) and glitch.agrees_with(limits, fix) {
      return glitch.extended(fix)
    }
  }

  none
}
