// Follows one track over a map, and reports its stretches, gaps and skipped fixes as they're
// settled.
import ./atlas { Atlas }
import ./backdated { Backdated }
import ./geo { Leg, Point }
import ./label { Piece }
import ./ledger { Column, Ledger, Stretch }
import ./pen { Pen, Stroke }
import ./repeats
import ./spans { Span }
import ./track { Fix, Limits, SkipReason, Step, Track }

pub type Event =
  | stretch(Stretch)
  | skip(line: Size, reason: SkipReason)
  | gap(from: Point, to: Point)

pub data Counts { fixes: Size = 0, skipped: Size = 0, gaps: Size = 0, bridged: Size = 0 }

const nanometers_per_millimeter = 1_000_000

// What's left over when nanometers are rounded to the nearest millimeter.
type Leftover = Int where -500_000 <= it < 500_000

pub type Survey {
  atlas: Frozen<Atlas>,
  pub readonly track: Track,
  pub readonly backdated: Backdated = backdated.new(),
  pub readonly repeats: repeats.Repeats?,  // if there's a repeat width
  pen: Pen? = none,
  stopped_at: Point? = none,  // where the next gap begins
  leftover: Leftover = 0,     // of the road so far, which goes to the next leg
  pub readonly ledger: Ledger = ledger.new(),
  pub readonly counts: Counts = Counts {},
}

spec fn meters_in(events: [Event]) -> Int {
  events.sum(event => if event is :stretch(stretch) { stretch.meters } else { 0 })
}

spec fn meters_under(events: [Event], column: Column) -> Int {
  events.sum(event => {
    if event is :stretch(stretch) and ledger.belongs_in(stretch, column) {
      stretch.meters
    } else {
      0
    }
  })
}

// What a total has beyond the stretches among these events that belong in it.
spec fn unreported(book: Ledger, events: [Event], column: Column) -> Int {
  ledger.total_in(book.totals, column) - meters_under(events, column)
}

// With a repeat width, this is only the first pass, and its events and totals aren't final.
pub fn new(take map: Atlas, limits: Limits, repeat_width: F64? = none) -> Survey {
  claim result.ledger.totals.surveyed == 0
  claim every column: Column { ledger.total_in(result.ledger.totals, column) == 0 }

  Survey { atlas: Frozen.of(map), track: track.new(limits), repeats: repeat_width.map(repeats.new) }
}

// Begins again once the track is finished, knowing its violations. It has to get the same track.
pub fn Survey.second_pass(self) -> Survey {
  claim result.ledger.totals.surveyed == 0
  claim every column: Column { ledger.total_in(result.ledger.totals, column) == 0 }

  Survey {
    atlas: @atlas,
    track: track.new(@track.limits),
    repeats: @repeats.map(first => first.second_pass()),
  }
}

pub fn Survey.add(edit self, fix: Fix) -> List<Event> {
  // The surveyed length grows by just the stretches that are reported, and each total by just those
  // of its own land, verdict or breach.
  claim @ledger.totals.surveyed == old @ledger.totals.surveyed + meters_in(result)
  claim every column: Column {
    unreported(@ledger, result, column) == ledger.total_in(old @ledger.totals, column)
  }

  @counts.fixes += 1
  @follow(@track.add(fix))
}

// Ends the road that's being walked, and reports all that's left of it.
pub fn Survey.finish(edit self) -> List<Event> {
  claim @ledger.totals.surveyed == old @ledger.totals.surveyed + meters_in(result)
  claim every column: Column {
    unreported(@ledger, result, column) == ledger.total_in(old @ledger.totals, column)
  }

  claim @ledger.totals.surveyed == ledger.nearest_meter(@ledger.millimeters)

  var events = @follow(@track.finish())
  @end_road(edit events)
  @pen = none
  events
}

fn Survey.follow(edit self, steps: [Step]) -> List<Event> {
  // No fix is skipped without a word.
  claim every step in steps {
    if step is :skip(fix, reason) {
      any event in result {
        event is :skip(line, why) and line == fix.line and why == reason
      }
    }
  }

  claim @counts.skipped == old @counts.skipped + steps.count(step => step is :skip(_, _))
  claim @counts.bridged == old @counts.bridged + steps.count(step => step is :bridge(_, _))
  claim @ledger.totals.surveyed == old @ledger.totals.surveyed + meters_in(result)
  claim every column: Column {
    unreported(@ledger, result, column) == ledger.total_in(old @ledger.totals, column)
  }

  @backdated.watch(steps)

  var events = List<Event>()
  for step in steps {
    match step {
      :skip(fix, reason) => {
        @counts.skipped += 1
        events.push(:skip(fix.line, reason))
      }
      :start(fix) => @start_road(fix, edit events)
      :bridge(_, to) | :walk(_, to) => {
        if step is :bridge(_, _) { @counts.bridged += 1 }
        edit current = @pen else panic("a road starts before it's walked")
        @measure(current.add(to), edit events)
      }
    }
  }

  events
}

fn Survey.start_road(edit self, fix: Fix, edit events: List<Event>) {
  claim @ledger.totals.surveyed - meters_in(events)
    == old (@ledger.totals.surveyed - meters_in(events))

  @end_road(edit events)
  if @stopped_at is some(from) {
    @counts.gaps += 1
    events.push(:gap(from, fix.point))
  }

  if edit @pen is some(current) { current.resume(fix) } else { @pen = pen.new(fix) }
}

fn Survey.end_road(edit self, edit events: List<Event>) {
  if edit @pen is some(current) {
    @stopped_at = current.position()
    @measure(current.lift(), edit events)
  }

  if @ledger.close() is some(stretch) { events.push(:stretch(stretch)) }
}

fn Survey.measure(edit self, strokes: [Stroke], edit events: List<Event>) {
  // All of each stroke is entered in the books, and nothing else, so roundings don't add up.
  claim @ledger.millimeters * nanometers_per_millimeter + @leftover
    == old (@ledger.millimeters * nanometers_per_millimeter + @leftover)
      + strokes.sum(stroke => geo.to_nanometers(stroke.leg.meters))
  claim @ledger.totals.surveyed - meters_in(events)
    == old (@ledger.totals.surveyed - meters_in(events))
  claim every column: Column {
    unreported(@ledger, events, column) == unreported(old @ledger, old events, column)
  }

  for Stroke { leg, accuracy } in strokes {
    nanometers = @leftover + geo.to_nanometers(leg.meters)
    length = (nanometers + nanometers_per_millimeter / 2) / nanometers_per_millimeter
    @leftover = nanometers - length * nanometers_per_millimeter
    pieces = @atlas.value.cut(leg, length, accuracy)
    var repeated = List<Span>()
    if edit @repeats is some(known) { repeated = known.add(leg, @ledger.millimeters, pieces) }
    for piece in pieces { @enter(leg, piece, repeated, edit events) }
  }
}

fn Survey.enter(edit self, leg: Leg, piece: Piece, repeated: [Span], edit events: List<Event>) {
  // All of the piece is entered, whichever parts of it are repeats.
  claim @ledger.millimeters == old @ledger.millimeters + piece.span.to - piece.span.from
  claim @leftover == old @leftover
  claim @ledger.totals.surveyed - meters_in(events)
    == old (@ledger.totals.surveyed - meters_in(events))
  claim every column: Column {
    unreported(@ledger, events, column) == unreported(old @ledger, old events, column)
  }

  for (part, is_repeat) in spans.divide(piece.span, repeated) {
    closed = @ledger.add(piece.label, leg.point_at(part.from), part.to - part.from, is_repeat)
    if closed is some(stretch) { events.push(:stretch(stretch)) }
  }
}
