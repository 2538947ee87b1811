// One inspection, from a client's lines to the server's replies. Nothing here waits.
import ./command { Command, Refusal, TrackLine }
import ./replay { Recording, Replay }
import ./report
import ./setup { Setup }
import ./survey { Survey }

pub const max_memory = 256 << 20

const batch_reply_size = 1 << 20
const batch_fixes = 256

type Stage =
  | loading(Setup)        // until the track's first line
  | surveying(Survey)     // until `end`, with a reply as soon as road is settled
  | recording(Recording)  // in place of that, if there's a repeat width
  | replaying(Replay)     // from a recording's `end` until its totals
  | over

// A session is copied for each batch of lines, so what's large in it is Frozen.
pub type Session { pub readonly lines_read: Size = 0, stage: Stage, memory: Size }

pub fn new(memory: Size = max_memory) -> Session {
  Session { stage: :loading(setup.new()), memory }
}

pub fn Session.is_over(self) -> Bool { @stage is :over }

// A session that takes no more lines may still have more to say.
pub fn Session.takes_lines(self) -> Bool { @stage is :loading(_) | :surveying(_) | :recording(_) }

// Returns the replies to these lines, or to just the first few if they're long. `lines_read` says
// how many were taken. A refused line ends the session, since a report that left out part of the
// map or the track could accuse someone wrongly.
//
// With a repeat width, the report comes from the calls after the one that takes `end`.
pub fn Session.answer(edit self, lines: [List<u8>]) -> Text {
  var replies = ""
  {
    if @takes_lines() { @read_batch(lines, edit replies) } else { @replay_batch(edit replies) }
  } catch Refusal { reason, line } {
    replies += "error line {line else @lines_read}: {reason}\n"
    @stage = :over
  }

  replies
}

fn Session.read_batch(edit self, lines: [List<u8>], edit replies: Text) {
  for line in lines {
    if not @takes_lines() or replies.size >= batch_reply_size { return }
    @lines_read += 1
    @run(command.parse(line, @lines_read), edit replies)
  }
}

fn Session.run(edit self, sent: Command, edit replies: Text) {
  match sent {
    :blank => {}
    :zone(name, kind, lines) => {
      :loading(loaded) = edit @stage else fail too_late("the map")
      loaded.add_zone(name, kind, lines)
    }
    :limit(setting, value) => {
      :loading(loaded) = edit @stage else fail too_late("limits")
      loaded.set_limit(setting, value)
    }
    :track(line) => @follow(line, edit replies)
  }
}

fn too_late(what: Str) -> Refusal { Refusal { reason: "{what} must come before the track" } }

fn Session.follow(edit self, line: TrackLine, edit replies: Text) {
  if @stage is :loading(loaded) { @stage = track_stage(loaded.begin_survey(), @memory) }

  match edit @stage {
    :surveying(current) => match line {
      :fix(fix) => {
        replies += report.event_lines(current.add(fix))
        check_time(current)
      }
      :break_road => replies += report.event_lines(current.finish())
      :end => {
        replies += last_lines(edit current)
        @stage = :over
      }
    }
    :recording(first) => match line {
      :fix(fix) => {
        first.add(fix)
        check_time(first.survey)
      }
      :break_road => first.break_road()
      :end => @stage = :replaying(first.finish())
    }
    :loading(_) | :replaying(_) | :over => panic("the track has begun, and hasn't ended")
  }
}

fn track_stage(take begun: Survey, memory: Size) -> Stage {
  if begun.repeats is none { :surveying(begun) } else { :recording(replay.record(begun, memory)) }
}

fn check_time(current: Survey) {
  line = current.backdated.went_back_at() else return
  fail Refusal { reason: "time goes back; mend the times, or send `break` before this line", line }
}

// Writes the next part of a report with a repeat width.
fn Session.replay_batch(edit self, edit replies: Text) {
  :replaying(second) = edit @stage else return
  for _ in 0..batch_fixes {
    events = second.play() else {
      replies += last_lines(edit second.survey)
      @stage = :over
      return
    }

    replies += report.event_lines(events)
    if replies.size >= batch_reply_size { return }
  }
}

// Returns the rest of the road, and the totals.
fn last_lines(edit current: Survey) -> Text {
  road = report.event_lines(current.finish())
  shows_repeats = current.repeats is not none
  shows_bridges = current.track.limits.bridge is not none
  road + report.total_lines(current.ledger.totals, current.counts, shows_repeats, shows_bridges)
}
