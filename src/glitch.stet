// Remembers the glitches since the road's end. Skipped fixes split a glitch into several runs, and
// its minute is counted across them, so that its later runs can't pass for the road.
import ./geo
import ./track { Fix, Limits }

// Fixes that jump off the road are taken for a glitch until they've agreed for this long.
const min_stay = 60s

// So many fixes show that there's a glitch, even if the next ones are nearer to the road.
const sure_size = 3

// `size` fixes that have agreed with each other, `since` the first of them jumped off the road. If
// the latest have come nearer to the road's end than to the glitch, they `may_be_road`.
pub data Glitch { since: Moment, last: Fix, size: Size = 1, may_be_road: Bool = false }

pub type Glitches {
  pub readonly current: Glitch? = none,  // the one that the held run is part of
  stopped: Deque<Glitch> = Deque(),      // those of the last minute that a jump has stopped
  other_end: Fix? = none,                // where the road ends, if it had come back after all
}

// The first fix of a new run, and how it lies from the road's end.
data RunStart { fix: Fix, is_jump: Bool, meters_to_road: F64, is_after_skip: Bool }

pub spec fn are_none(known: Glitches) -> Bool {
  known.current is none and known.stopped.size == 0 and known.other_end is none
}

pub fn new() -> Glitches { Glitches {} }

pub fn Glitch.is_brief_at(self, time: Moment) -> Bool { time - @since < min_stay }

// A late fix may agree too, but a glitch that's dated far ahead holds nothing back.
fn Glitch.agrees_with(self, limits: Limits, fix: Fix) -> Bool {
  is_jump = if fix.time < @last.time {
    limits.is_jump(fix, @last)
  } else {
    limits.is_jump(@last, fix)
  }

  not is_jump and @since - fix.time < min_stay
}

// A tie goes to the glitch.
fn RunStart.is_nearer_glitch_than_road(self, glitch: Glitch) -> Bool {
  geo.meters_between(glitch.last.point, @fix.point) <= @meters_to_road
}

// It's within the road's reach, and nearer to the road than to the glitch.
fn RunStart.may_be_road_after(self, glitch: Glitch) -> Bool {
  not @is_jump and not @is_nearer_glitch_than_road(glitch)
}

// Skipped fixes show that the receiver stayed off the road, but a pause doesn't.
fn RunStart.needs_own_minute(self) -> Bool { @is_jump and not @is_after_skip }

fn Glitch.goes_on_at(self, limits: Limits, start: RunStart) -> Bool {
  @agrees_with(limits, start.fix) and (@size >= sure_size or not start.may_be_road_after(self))
}

fn Glitch.carried_on(self, start: RunStart) -> Glitch {
  Glitch {
    ..@extended(start.fix),
    since: if start.needs_own_minute() { max(@since, start.fix.time) } else { @since },
    may_be_road: @may_be_road or start.may_be_road_after(self),
  }
}

fn Glitch.extended(self, fix: Fix) -> Glitch { Glitch { ..self, last: fix, size: @size + 1 } }

// The fix joins the held run.
pub fn Glitches.extend_run(edit self, fix: Fix) {
  @current = @current.map(glitch => glitch.extended(fix))
}

// The fix can't be joined to the road or to the held run, so it begins another run. That's part of
// the current glitch, or else of a new one, or else of one that had stopped, or of none.
pub fn Glitches.begin_run(edit self, limits: Limits, road_end: Fix, fix: Fix, is_after_skip: Bool) {
  start = RunStart {
    fix,
    is_jump: limits.is_jump(road_end, fix),
    meters_to_road: geo.meters_between(road_end.point, fix.point),
    is_after_skip,
  }

  if @current is some(glitch) and glitch.goes_on_at(limits, start) {
    @current = glitch.carried_on(start)
    return
  }

  @stop_current()
  is_new = start.is_jump or (@other_end is some(end) and limits.is_jump(end, fix))
  @current = if is_new { Glitch { since: fix.time, last: fix } } else { @resumed_at(limits, start) }
}

fn Glitches.stop_current(edit self) {
  glitch = @current.take() else return
  if glitch.may_be_road { @other_end = glitch.last }
  while @stopped.first() is some(oldest)
      and (glitch.last.time - oldest.last.time).abs() > min_stay {
    @stopped.pop_front()
  }

  @stopped.push_back(glitch)
}

// Returns the earliest glitch that the run goes back to, after wild ones.
fn Glitches.resumed_at(self, limits: Limits, start: RunStart) -> Glitch? {
  for glitch in @stopped {
    if start.is_nearer_glitch_than_road(glitch) and glitch.agrees_with(limits, start.fix) {
      return glitch.extended(start.fix)
    }
  }

  none
}
