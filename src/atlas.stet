// The permits, protected patches and streams of one inspection, and what they say about a leg.
import ./bounds_tree { BoundsTree }
import ./geo { Leg }
import ./label { Fact, Mark, Piece }
import ./shape { Shape }
import ./spans { Span }

// Road within a millimeter of an outline is on it, and counts as inside. The same is added to each
// accuracy, so that rounding can't turn a tie into a violation.
const tolerance = 0.001

// A stream's buffer reaches `width` meters to each side of it.
pub type Kind = permit | protected | stream(width: F64)

pub data Zone { name: Text, kind: Kind, shape: Shape }

pub type Atlas { zones: List<Frozen<Zone>>, index: BoundsTree, widest_buffer: F64 }

pub fn new(take zones: List<Frozen<Zone>>) -> Atlas {
  require zones.size > 0

  var widest_buffer = 0.0
  for zone in zones {
    if zone.kind is :stream(width) { widest_buffer = max(widest_buffer, width) }
  }

  index = bounds_tree.new(zones.map(zone => zone.shape.bounds()))
  Atlas { zones, index, widest_buffer }
}

// Cuts a leg whose position may be off by `accuracy` meters.
pub fn Atlas.cut(self, leg: Leg, accuracy: F64) -> List<Piece> {
  doubt = accuracy + tolerance
  nearby = @index.find(bounds => leg.may_reach(bounds, max(doubt, @widest_buffer)))
  marks = nearby.flat_map(i => @zones[i].value.marks(leg, doubt))
  label.cut(geo.to_millimeters(leg.meters), marks)
}

fn Zone.marks(self, leg: Leg, doubt: F64) -> List<Mark> {
  match @kind {
    :permit => {
      inside = @shape.inside(leg)
      @mark(:in_permit, inside + @shape.near(leg, tolerance))
        + @mark(:near_permit, inside + @shape.near(leg, doubt))
    }
    :protected => {
      inside = @shape.inside(leg)
      @mark(:in_protected, inside + @shape.near(leg, tolerance))
        + @mark(:deep_in_protected, spans.without(inside, @shape.near(leg, doubt)))
    }
    :stream(width) => {
      buffer = @mark(:in_buffer, @shape.near(leg, width))
      if width <= doubt { return buffer }
      buffer + @mark(:deep_in_buffer, @shape.near(leg, width - doubt))
    }
  }
}

fn Zone.mark(self, fact: Fact, parts: [Span]) -> List<Mark> {
  spans.merged(parts).map(span => Mark { span, fact, name: @name })
}
