// Follows one track over a map, and reports its stretches, gaps and skipped fixes as they're
// settled.
import ./atlas { Atlas }
import ./geo { Point }
import ./label { Piece }
import ./ledger { Ledger, Stretch }
import ./pen { Pen, Stroke }
import ./track { Fix, Limits, SkipReason, Step, Track }

pub type Event =
  | stretch(Stretch)
  | skip(line: Size, reason: SkipReason)
  | gap(from: Point, to: Point)

pub data Counts { fixes: Size = 0, skipped: Size = 0, gaps: Size = 0 }

pub type Survey {
  atlas: Frozen<Atlas>,
  track: Track,
  pen: Pen? = none,
  pub readonly ledger: Ledger = ledger.new(),
  pub readonly counts: Counts = Counts {},
}

spec fn meters_in(events: [Event]) -> Int {
  events.sum(event => if event is :stretch(stretch) { stretch.meters } else { 0 })
}

pub fn new(take map: Atlas, limits: Limits) -> Survey {
  claim result.ledger.totals.surveyed == 0

  Survey { atlas: Frozen.of(map), track: track.new(limits) }
}

pub fn Survey.add(edit self, fix: Fix) -> List<Event> {
  // The surveyed length grows by just the stretches that are reported.
  claim @ledger.totals.surveyed == old @ledger.totals.surveyed + meters_in(result)

  @counts.fixes += 1
  @follow(@track.add(fix))
}

// Ends the road that's being walked, and reports all that's left of it.
pub fn Survey.finish(edit self) -> List<Event> {
  claim @ledger.totals.surveyed == old @ledger.totals.surveyed + meters_in(result)
  claim @ledger.totals.surveyed == ledger.nearest_meter(@ledger.millimeters)

  var events = @follow(@track.finish())
  @end_road(edit events)
  events
}

fn Survey.follow(edit self, steps: [Step]) -> List<Event> {
  claim @ledger.totals.surveyed == old @ledger.totals.surveyed + meters_in(result)

  var events = List<Event>()
  for step in steps {
    match step {
      :skip(fix, reason) => {
        @counts.skipped += 1
        events.push(:skip(fix.line, reason))
      }
      :start(fix) => @start_road(fix, edit events)
      :walk(_, to) => {
        edit current = @pen else panic("a road starts before it's walked")
        @measure(current.add(to), edit events)
      }
    }
  }

  events
}

fn Survey.start_road(edit self, fix: Fix, edit events: List<Event>) {
  @end_road(edit events)
  if @pen is some(before) {
    @counts.gaps += 1
    events.push(:gap(before.position(), fix.point))
  }

  @pen = pen.new(fix)
}

fn Survey.end_road(edit self, edit events: List<Event>) {
  if edit @pen is some(current) { @measure(current.catch_up(), edit events) }
  if @ledger.close() is some(stretch) { events.push(:stretch(stretch)) }
}

fn Survey.measure(edit self, strokes: [Stroke], edit events: List<Event>) {
  claim @ledger.totals.surveyed - meters_in(events)
    == old (@ledger.totals.surveyed - meters_in(events))

  for Stroke { leg, accuracy } in strokes {
    for Piece { span, label } in @atlas.value.cut(leg, accuracy) {
      closed = @ledger.add(label, leg.point_at(span.from), span.to - span.from)
      if closed is some(stretch) { events.push(:stretch(stretch)) }
    }
  }
}
