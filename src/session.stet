// One inspection, from a client's lines to the server's replies. Nothing here waits.
import ./command { Refusal }
import ./geo
import ./track { Fix, Limits, Step, Track }

pub type Session {
  pub readonly lines_read: Size = 0,
  pub readonly is_over: Bool = false,
  track: Track = track.new(Limits {}),
  meters: F64 = 0.0,
}

pub fn new() -> Session { Session {} }

// Returns the replies to these lines. A refused line ends the session, since a report that left out
// part of the map or the track could accuse someone wrongly.
pub fn Session.answer(edit self, lines: [List<u8>]) -> Text {
  var replies = ""
  for line in lines {
    if @is_over { break }
    @lines_read += 1
    replies += @run(line) catch Refusal { reason } {
      @is_over = true
      "error line {@lines_read}: {reason}\n"
    }
  }

  replies
}

fn Session.run(edit self, line: [u8]) -> Text {
  match command.parse(line) {
    :blank => ""
    :fix(time, point, accuracy) =>
      @follow(@track.add(Fix { line: @lines_read, time, point, accuracy }))
    :end => {
      @is_over = true
      skips = @follow(@track.finish())
      "{skips}total surveyed={@meters.round()}\n"
    }
  }
}

fn Session.follow(edit self, steps: [Step]) -> Text {
  var replies = ""
  for step in steps {
    match step {
      :skip(fix, reason) => replies += "skip line={fix.line} reason={reason.name}\n"
      :start(_) => {}
      :walk(from, to) => @meters += geo.meters_between(from.point, to.point)
    }
  }

  replies
}
