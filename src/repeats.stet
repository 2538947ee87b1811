// Decides which road is counted, and which is a repeat.
//
// A violation takes the place of other road, even if that was walked first. So a track is followed
// twice: the first pass finds the violations that are counted, and the second settles every spot.
import ./geo { Leg }
import ./label { Place, Piece, Verdict }
import ./network { Network }
import ./passage { Order, Passage, Section }
import ./spans { Span }

// A violation's kind of breach, whatever the zone's name.
type Kind = protected | buffer | outside | no_breach

fn kind_of(verdict: Verdict) -> Kind {
  match verdict {
    :allowed | :uncertain => :no_breach
    :violation(Place { land: :protected, .. }) => :protected
    :violation(Place { land: :buffer, .. }) => :buffer
    :violation(_) => :outside
  }
}

// Whether a spot is a repeat if it matches counted road of this kind and order.
table yields_to(spot: Kind, counted: Kind, order: Order) -> Bool {
  :no_breach | _          | :earlier => true
  :no_breach | :no_breach | :later   => false
  :no_breach | _          | :later   => true
  :protected | :protected | :earlier => true
  :buffer    | :buffer    | :earlier => true
  :outside   | :outside   | :earlier => true
  _          | _          | _        => false
}

pub type Repeats {
  width: F64,
  counted: [Network; 4],         // for each kind
  pub readonly bytes: Size = 0,  // that they take up
  is_second_pass: Bool = false,
}

// The spot matches counted road. If it's a violation, that's an earlier violation of its kind.
spec fn Repeats.shows(self, section: Section, kind: Kind, spot: Int) -> Bool {
  if kind != :no_breach {
    return @counted[Int(kind)].matches(section, :earlier, @width, spot)
  }

  any other: Kind {
    @counted[Int(other)].matches(section, :earlier, @width, spot)
      or (other != :no_breach and @counted[Int(other)].matches(section, :later, @width, spot))
  }
}

pub fn new(width: F64) -> Repeats {
  Repeats { width, counted: [network.new(), network.new(), network.new(), network.new()] }
}

pub fn Repeats.second_pass(self) -> Repeats { Repeats { ..self, is_second_pass: true } }

// Takes the next leg, which begins `start` millimeters into the survey, and returns its repeats.
pub fn Repeats.add(edit self, leg: Leg, start: Int, pieces: [Piece]) -> List<Span> {
  var repeated = List<Span>()
  for kind in Kind.all {
    if kind == :no_breach and not @is_second_pass { continue }
    parts = pieces.filter_map(piece => if kind_of(piece.label.verdict) == kind {
      piece.span
    } else {
      none
    })

    for span in spans.merged(parts) { repeated += @settle(Section { leg, start, span }, kind) }
  }

  spans.merged(repeated)
}

// Returns the section's repeats, and keeps the rest of it as counted road.
fn Repeats.settle(edit self, section: Section, kind: Kind) -> List<Span> {
  // Counting once never hides a road or a violation.
  claim every spot: Int {
    if spans.covers(result, spot) {
      section.span.has(spot) and (old self).shows(section, kind, spot)
    }
  }

  // No repeat is kept as counted road, so it can't make another. Nor does a kind change.
  claim every other: Kind {
    every kept: Passage {
      if @counted[Int(other)].has(kept) != (old @counted)[Int(other)].has(kept) {
        other == kind and @counted[Int(other)].has(kept) and every spot: Int {
          if kept.span.from <= section.start + spot < kept.span.to {
            not spans.covers(result, spot)
          }
        }
      }
    }
  }

  left = @unmatched(section, kind)
  is_kept_already = @is_second_pass and kind != :no_breach
  if not is_kept_already {
    for part in left { @counted[Int(kind)].add(section.passage(part)) }
    @bytes += left.size * network.bytes_per_passage
  }

  spans.without([section.span], left)
}

fn Repeats.unmatched(self, section: Section, kind: Kind) -> List<Span> {
  claim every spot in section.span.from..section.span.to {
    spans.covers(result, spot) or @shows(section, kind, spot)
  }

  var left: List<Span> = [section.span]
  for other in Kind.all {
    for order in Order.all {
      if not yields_to(kind, other, order) { continue }
      @counted[Int(other)].remove_matches(section, order, @width, edit left)
    }
  }

  left
}
