// Notices when a track's time has gone back for good, from the fixes that are skipped for it.
import ./track { Fix, Step }

// So many backdated fixes in a row, over this long, mean that the clock went back.
const min_fixes = 3
const min_time = 60s

// Backdated fixes, each of which was later than the one before.
data Row { first: Fix, last_time: Moment, count: Size }

pub type Backdated { row: Row? = none }

pub fn new() -> Backdated { Backdated {} }

// Takes the steps that one fix settled, or that the end of a road did.
pub fn Backdated.watch(edit self, steps: [Step]) {
  match steps {
    [:skip(fix, :backdated)] => @row = row_ending_with(fix, @row)
    [:skip(_, :inaccurate | :repeated_time)] => {}  // These neither count nor interrupt a row.
    else => @row = none
  }
}

fn row_ending_with(fix: Fix, so_far: Row?) -> Row {
  if so_far is some(row) and row.last_time < fix.time {
    Row { ..row, last_time: fix.time, count: row.count + 1 }
  } else {
    Row { first: fix, last_time: fix.time, count: 1 }
  }
}

// Returns the line where time went back, if the track has run on from there for a minute.
pub fn Backdated.went_back_at(self) -> Size? {
  Row { first, last_time, count } = try @row
  if count >= min_fixes and last_time - first.time >= min_time { first.line } else { none }
}
