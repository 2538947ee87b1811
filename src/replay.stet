// The two passes over a track with a repeat width. The first keeps the track for the second, since
// it's far smaller than the report, which is never held whole.
import ./bundles { Bundles }
import ./command { Refusal }
import ./survey { Event, Survey }
import ./track { Fix }

const max_fixes = 250_000

data Kept { fix: Fix, is_after_break: Bool }

// The first pass, which finds the violations and settles nothing.
pub type Recording {
  pub readonly survey: Survey,
  memory: Size,  // the most bytes that counted road may take up
  fixes: Bundles<Kept> = bundles.new(),
  is_at_break: Bool = false,
}

// The second pass, which makes the report.
pub type Replay { pub survey: Survey, memory: Size, fixes: Bundles<Kept>, played: Size = 0 }

pub fn record(take first: Survey, memory: Size) -> Recording { Recording { survey: first, memory } }

pub fn Recording.add(edit self, fix: Fix) {
  if @fixes.count() >= max_fixes {
    fail Refusal { reason: "with a repeat width, a track may have at most {max_fixes} fixes" }
  }

  @fixes.push(Kept { fix, is_after_break: replace(edit @is_at_break, false) })
  _ = @survey.add(fix)
  check_memory(@survey, @memory)
}

pub fn Recording.break_road(edit self) {
  @is_at_break = true
  _ = @survey.finish()
}

pub fn Recording.finish(edit self) -> Replay {
  @break_road()
  Replay { survey: @survey.second_pass(), memory: @memory, fixes: @fixes }
}

// Gives the survey the next fix, and returns what that settles. Returns none after the last.
pub fn Replay.play(edit self) -> List<Event>? {
  check_memory(@survey, @memory)
  Kept { fix, is_after_break } = try @fixes.get(@played)
  @played += 1
  ended = if is_after_break { @survey.finish() } else { List<Event>() }
  ended + @survey.add(fix)
}

// A connection's limit doesn't count what's Frozen, and a few fixes can cut road into many parts.
fn check_memory(pass: Survey, memory: Size) {
  if pass.repeats is some(known) and known.bytes > memory {
    fail Refusal { reason: "the counted road is in too many parts to fit in memory" }
  }
}
