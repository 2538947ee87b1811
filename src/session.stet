// One inspection, from a client's lines to the server's replies. Nothing here waits.
import ./atlas { Kind, Zone }
import ./bundles { Bundles }
import ./command { Refusal, Setting, max_points }
import ./geo { Point }
import ./outline
import ./replay { Replay }
import ./report
import ./shape
import ./survey { Event, Survey }
import ./track { Fix, Limits }

pub const max_memory = 256 << 20

const max_zones = 50_000
const batch_reply_size = 1 << 20
const batch_fixes = 256
const out_of_memory = "the counted road is in too many parts to fit in memory"

// A session is copied for each batch of lines, so what's large in it is Frozen.
pub type Session {
  pub readonly lines_read: Size = 0,
  pub readonly is_over: Bool = false,
  pub readonly is_replaying: Bool = false,  // It has more to say, and takes no more lines.
  // These move into the survey when the track begins.
  zones: Bundles<Frozen<Zone>> = bundles.new(),
  points: Size = 0,
  limits: Limits = Limits {},
  repeat_width: F64? = none,
  survey: Survey? = none,
  replay: Replay = replay.new(),  // It has no fixes unless there's a repeat width.
  memory: Size,
}

pub fn new(memory: Size = max_memory) -> Session { Session { memory } }

// Returns the replies to these lines, or to just the first few if they're long. `lines_read` says
// how many were taken. A refused line ends the session, since a report that left out part of the
// map or the track could accuse someone wrongly.
//
// With a repeat width, the report comes from the calls after the one that takes `end`.
pub fn Session.answer(edit self, lines: [List<u8>]) -> Text {
  if @is_replaying { return @replay_batch() }

  var replies = ""
  for line in lines {
    if @is_over or @is_replaying or replies.size >= batch_reply_size { break }
    @lines_read += 1
    replies += @run(line) catch Refusal { reason } { @stop(@lines_read, reason) }
  }

  replies
}

// Returns the next part of a report with a repeat width.
fn Session.replay_batch(edit self) -> Text {
  var replies = ""
  for _ in 0..batch_fixes {
    if @is_out_of_memory() { return replies + @stop(@lines_read, out_of_memory) }
    edit second = @survey else panic("`end` began the second pass")
    events = @replay.play(edit second) else {
      @is_replaying = false
      @is_over = true
      return replies + last_lines(edit second, shows_repeats: true)
    }

    replies += report.event_lines(events)
    if replies.size >= batch_reply_size { break }
  }

  replies
}

// A connection's limit doesn't count what's Frozen, and a few fixes can cut road into many parts.
fn Session.is_out_of_memory(self) -> Bool {
  @survey?.repeats is some(known) and known.bytes > @memory
}

// Returns the rest of the road, and the totals.
fn last_lines(edit current: Survey, shows_repeats: Bool) -> Text {
  road = report.event_lines(current.finish())
  shows_bridges = current.track.limits.bridge is not none
  road + report.total_lines(current.ledger.totals, current.counts, shows_repeats, shows_bridges)
}

// Ends the session with no totals, and returns its last reply.
fn Session.stop(edit self, line: Size, reason: Str) -> Text {
  @is_replaying = false
  @is_over = true
  "error line {line}: {reason}\n"
}

fn Session.run(edit self, line: [u8]) -> Text {
  match command.parse(line) {
    :blank => ""
    :zone(name, kind, lines) => {
      @add_zone(name, kind, lines)
      ""
    }
    :limit(setting, value) => {
      @set_limit(setting, value)
      ""
    }
    :fix(time, point, accuracy) => {
      fix = Fix { line: @lines_read, time, point, accuracy }
      if @repeat_width is not none { @replay.keep(fix) }
      replies = @follow(current => current.add(fix))
      if @is_out_of_memory() { fail Refusal { reason: out_of_memory } }
      first = @survey?.track.went_back_at() else return replies
      replies + @stop(first, "time goes back; mend the times, or send `break` before this line")
    }
    :break_road => {
      @replay.keep_break()
      @follow(current => current.finish())
    }
    :end if @repeat_width is none => {
      @is_over = true
      @with_survey(current => last_lines(edit current, shows_repeats: false))
    }
    :end => {
      @survey = @with_survey(first => {
        _ = first.finish()
        first.second_pass()
      })

      @is_replaying = true
      ""
    }
  }
}

// Runs a line of the track. With a repeat width, nothing is settled until `end`.
fn Session.follow(edit self, step: fn(edit Survey) -> List<Event>) -> Text {
  events = @with_survey(step)
  if @repeat_width is none { report.event_lines(events) } else { "" }
}

fn Session.add_zone(edit self, name: Str, kind: Kind, lines: [List<Point>]) {
  if @survey is not none {
    fail Refusal { reason: "the map must come before the track" }
  }

  if @zones.count() >= max_zones {
    fail Refusal { reason: "a map may have at most {max_zones} zones" }
  }

  @points += lines.sum(line => line.size)
  if @points > max_points { fail command.too_many_points() }

  drawn = match kind {
    :permit | :protected => outline.boundary_of(lines) catch damage {
      fail Refusal { reason: report.damage_text(damage) }
    }
    :stream(_) => shape.of_lines(lines)
  }

  @zones.push(Frozen.of(Zone { name, kind, shape: Frozen.of(drawn) }))
}

fn Session.set_limit(edit self, setting: Setting, value: F64) {
  if @survey is not none { fail Refusal { reason: "limits must come before the track" } }
  match setting {
    :speed => @limits.speed_kmh = value
    :pause => @limits.pause = Duration.from_float_seconds(value) else panic("it's at most an hour")
    :accuracy => @limits.accuracy = value
    :repeat => @repeat_width = value
    :bridge => @limits.bridge = value
  }
}

// Begins the survey if this is the track's first line, and then runs `work` on it.
fn Session.with_survey<R: Owned>(edit self, work: fn(edit Survey) -> R) -> R {
  if edit @survey is some(current) { return work(edit current) }

  // With no permit, every meter would be a violation.
  zones = replace(edit @zones, bundles.new()).list()
  if not zones.any(zone => zone.kind is :permit) {
    fail Refusal { reason: "a permit must come before the track" }
  }

  var begun = survey.new(atlas.new(zones), @limits, @repeat_width)
  outcome = work(edit begun)
  @survey = begun
  outcome
}
