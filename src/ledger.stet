// Joins pieces of road into stretches, and keeps their totals in whole meters.
//
// Lengths are never rounded one by one. The distance from the start of the survey is rounded at
// each cut, and a stretch's length is the difference, so the roundings cancel.
import ./geo { Point }
import ./label { Label, Land }

// `start` is the meters of road that were surveyed before it.
pub data Stretch { label: Label, entry: Point, start: Int, meters: Int }

pub data ByLand { permit: Int = 0, outside: Int = 0, buffer: Int = 0, protected: Int = 0 }

pub data Totals {
  surveyed: Int = 0,
  land: ByLand = ByLand {},
  allowed: Int = 0,
  uncertain: Int = 0,
  violation: Int = 0,
  breaches: ByLand = ByLand {},  // the violations, by the land that they're certainly in
}

data Opening { label: Label, entry: Point }

pub type Ledger {
  pub readonly millimeters: Size = 0,
  pub readonly totals: Totals = Totals {},  // of the stretches that have been closed
  open: Opening? = none,
}
  claim adds_up(@totals)
  claim 0 <= @totals.surveyed <= nearest_meter(@millimeters)
  claim if @open is none { @totals.surveyed == nearest_meter(@millimeters) }

pub spec fn nearest_meter(millimeters: Int) -> Int { (millimeters + 500) / 1000 }

spec fn sum_of(lands: ByLand) -> Int {
  lands.permit + lands.outside + lands.buffer + lands.protected
}

pub spec fn adds_up(totals: Totals) -> Bool {
  sum_of(totals.land) == totals.surveyed
    and totals.allowed + totals.uncertain + totals.violation == totals.surveyed
    and sum_of(totals.breaches) == totals.violation
}

pub spec fn meters_of(stretch: Stretch?) -> Int {
  if stretch is some(closed) { closed.meters } else { 0 }
}

pub fn new() -> Ledger { Ledger {} }

fn ByLand.add(edit self, land: Land, meters: Int) {
  match land {
    :permit => @permit += meters
    :outside => @outside += meters
    :buffer => @buffer += meters
    :protected => @protected += meters
  }
}

fn Totals.add(edit self, label: Label, meters: Int) {
  @surveyed += meters
  @land.add(label.place.land, meters)
  match label.verdict {
    :allowed => @allowed += meters
    :uncertain => @uncertain += meters
    :violation(place) => {
      @violation += meters
      @breaches.add(place.land, meters)
    }
  }
}

// Adds a piece of road that begins at `entry`. Returns the stretch that this ends, if any.
pub fn Ledger.add(edit self, label: Label, entry: Point, millimeters: Size) -> Stretch? {
  claim @millimeters == old @millimeters + millimeters
  claim @totals.surveyed == old @totals.surveyed + meters_of(result)

  continues = @open is some(open) and open.label == label
  closed = if continues { none } else { @close() }
  if not continues { @open = Opening { label, entry } }
  @millimeters += millimeters
  closed
}

// Ends the stretch that's open, if there is one.
pub fn Ledger.close(edit self) -> Stretch? {
  claim @millimeters == old @millimeters
  claim @totals.surveyed == old @totals.surveyed + meters_of(result)
  claim @totals.surveyed == nearest_meter(@millimeters)
  claim meters_of(result) >= 0

  Opening { label, entry } = try @open.take()
  start = @totals.surveyed
  meters = (@millimeters + 500) / 1000 - start
  @totals.add(label, meters)
  Stretch { label, entry, start, meters }
}
