// Keeps a track for its second pass. It's far smaller than the report, which is never held whole.
import ./bundles { Bundles }
import ./command { Refusal }
import ./survey { Event, Survey }
import ./track { Fix }

const max_fixes = 250_000

data Kept { fix: Fix, is_after_break: Bool }

pub type Replay {
  fixes: Bundles<Kept> = bundles.new(),
  is_at_break: Bool = false,
  played: Size = 0,
}

pub fn new() -> Replay { Replay {} }

pub fn Replay.keep(edit self, fix: Fix) {
  if @fixes.count() >= max_fixes {
    fail Refusal { reason: "with a repeat width, a track may have at most {max_fixes} fixes" }
  }

  @fixes.push(Kept { fix, is_after_break: replace(edit @is_at_break, false) })
}

pub fn Replay.keep_break(edit self) { @is_at_break = true }

// Gives the survey the next fix, and returns what that settles. Returns none after the last.
pub fn Replay.play(edit self, edit second: Survey) -> List<Event>? {
  Kept { fix, is_after_break } = try @fixes.get(@played)
  @played += 1
  ended = if is_after_break { second.finish() } else { List<Event>() }
  ended + second.add(fix)
}
