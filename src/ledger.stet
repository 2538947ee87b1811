// Joins pieces of road into stretches, and keeps their totals in whole meters.
//
// Lengths are never rounded one by one. The distance from the start of the survey is rounded at
// each cut, and a stretch's length is the difference, so the roundings cancel.
import ./geo { Point }
import ./label { Label, Land }

// `start` is the meters of road that were surveyed before it, repeats included.
pub data Stretch { label: Label, is_repeat: Bool, entry: Point, start: Int, meters: Int }

pub data ByLand { permit: Int = 0, outside: Int = 0, buffer: Int = 0, protected: Int = 0 }

// Repeats are in `surveyed` and `repeated`, and in none of the others.
pub data Totals {
  surveyed: Int = 0,
  repeated: Int = 0,
  land: ByLand = ByLand {},
  allowed: Int = 0,
  uncertain: Int = 0,
  violation: Int = 0,
  breaches: ByLand = ByLand {},  // the violations, by the land that they're certainly in
}

// A number in the report's totals, apart from the surveyed length.
pub type Column = land(Land) | allowed | uncertain | violation | breach(Land) | repeated

pub data Opening { label: Label, is_repeat: Bool, entry: Point }

pub type Ledger {
  pub readonly millimeters: Size = 0,
  pub readonly totals: Totals = Totals {},  // of the stretches that have been closed
  pub readonly open: Opening? = none,
}
  claim adds_up(@totals)
  claim 0 <= @totals.surveyed <= nearest_meter(@millimeters)
  claim if @open is none { @totals.surveyed == nearest_meter(@millimeters) }

pub spec fn nearest_meter(millimeters: Int) -> Int { (millimeters + 500) / 1000 }

spec fn sum_of(lands: ByLand) -> Int {
  lands.permit + lands.outside + lands.buffer + lands.protected
}

pub spec fn adds_up(totals: Totals) -> Bool {
  sum_of(totals.land) == totals.surveyed - totals.repeated
    and totals.allowed + totals.uncertain + totals.violation == totals.surveyed - totals.repeated
    and sum_of(totals.breaches) == totals.violation
}

pub spec fn meters_of(stretch: Stretch?) -> Int {
  if stretch is some(closed) { closed.meters } else { 0 }
}

spec fn part_of(lands: ByLand, land: Land) -> Int {
  match land {
    :permit => lands.permit
    :outside => lands.outside
    :buffer => lands.buffer
    :protected => lands.protected
  }
}

pub spec fn total_in(totals: Totals, column: Column) -> Int {
  match column {
    :land(land) => part_of(totals.land, land)
    :allowed => totals.allowed
    :uncertain => totals.uncertain
    :violation => totals.violation
    :breach(land) => part_of(totals.breaches, land)
    :repeated => totals.repeated
  }
}

pub spec fn belongs_in(stretch: Stretch, column: Column) -> Bool {
  if stretch.is_repeat { return column is :repeated }
  label = stretch.label
  match column {
    :land(land) => label.place.land == land
    :allowed => label.verdict is :allowed
    :uncertain => label.verdict is :uncertain
    :violation => label.verdict is :violation(_)
    :breach(land) => label.verdict is :violation(place) and place.land == land
    :repeated => false
  }
}

// Each total grew by the stretch's meters if it's one of the stretch's own, and otherwise not at
// all.
spec fn is_counted(stretch: Stretch?, before: Totals, after: Totals) -> Bool {
  every column: Column {
    added = if stretch is some(closed) and belongs_in(closed, column) { closed.meters } else { 0 }

    total_in(after, column) == total_in(before, column) + added
  }
}

// The stretch has the label and the entry that it was opened with, and all the road since.
spec fn closes(stretch: Stretch, before: Ledger) -> Bool {
  before.open is some(open)
    and stretch.label == open.label
    and stretch.is_repeat == open.is_repeat
    and identical(stretch.entry, open.entry)
    and stretch.start == before.totals.surveyed
    and stretch.start + stretch.meters == nearest_meter(before.millimeters)
}

pub fn new() -> Ledger { Ledger {} }

fn ByLand.add(edit self, land: Land, meters: Int) {
  match land {
    :permit => @permit += meters
    :outside => @outside += meters
    :buffer => @buffer += meters
    :protected => @protected += meters
  }
}

fn Totals.add(edit self, label: Label, is_repeat: Bool, meters: Int) {
  @surveyed += meters
  if is_repeat {
    @repeated += meters
    return
  }

  @land.add(label.place.land, meters)
  match label.verdict {
    :allowed => @allowed += meters
    :uncertain => @uncertain += meters
    :violation(place) => {
      @violation += meters
      @breaches.add(place.land, meters)
    }
  }
}

// Adds a piece of road that begins at `entry`. Returns the stretch that this ends, if any.
pub fn Ledger.add(
  edit self,
  label: Label,
  entry: Point,
  millimeters: Size,
  is_repeat: Bool = false,
) -> Stretch? {
  claim @millimeters == old @millimeters + millimeters
  claim @totals.surveyed == old @totals.surveyed + meters_of(result)
  claim is_counted(result, old @totals, @totals)

  // The piece goes to a stretch with its own label, which begins here unless one was open.
  claim @open is some(open) and open.label == label and open.is_repeat == is_repeat
  claim if old @open is some(open) and open.label == label and open.is_repeat == is_repeat {
    result is none and identical(@open, old @open)
  } else {
    @totals.surveyed == nearest_meter(old @millimeters)
      and @open is some(opened)
      and identical(opened.entry, entry)
  }

  claim if result is some(stretch) { closes(stretch, old self) }

  continues = @open is some(open) and open.label == label and open.is_repeat == is_repeat
  closed = if continues { none } else { @close() }
  if not continues { @open = Opening { label, is_repeat, entry } }
  @millimeters += millimeters
  closed
}

// Ends the stretch that's open, if there is one.
pub fn Ledger.close(edit self) -> Stretch? {
  claim @millimeters == old @millimeters
  claim @totals.surveyed == old @totals.surveyed + meters_of(result)
  claim @totals.surveyed == nearest_meter(@millimeters)
  claim meters_of(result) >= 0
  claim is_counted(result, old @totals, @totals)
  claim @open is none
  claim if result is some(stretch) { closes(stretch, old self) } else { old @open is none }

  Opening { label, is_repeat, entry } = try @open.take()
  start = @totals.surveyed
  meters = (@millimeters + 500) / 1000 - start
  @totals.add(label, is_repeat, meters)
  Stretch { label, is_repeat, entry, start, meters }
}
