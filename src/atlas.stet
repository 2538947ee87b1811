// The permits, protected patches and streams of one inspection, and what they say about a leg.
import ./bounds_tree { BoundsTree }
import ./geo { Leg }
import ./label { Fact, Label, Mark, Piece }
import ./shape { Shape }
import ./spans { Span }

// Road within a millimeter of an outline is on it, and counts as inside. The same is added to each
// accuracy, so that rounding can't turn a tie into a violation.
const tolerance = 0.001

// A stream's buffer reaches `width` meters to each side of it.
pub type Kind = permit | protected | stream(width: F64)

pub data Zone { name: Text, kind: Kind, shape: Shape }

// Zones whose buffers are within a factor of two in width, or under a meter. A leg searches each
// layer only as far as its own widest buffer. `members` are the zones' indexes in the atlas.
data Layer { members: List<Int>, index: BoundsTree, widest_buffer: F64 }

pub type Atlas { zones: List<Frozen<Zone>>, layers: List<Layer> }

pub fn new(take zones: List<Frozen<Zone>>) -> Atlas {
  widths = zones.map(zone => if zone.kind is :stream(width) { width } else { 0.0 })
  groups =
    List.filled_by(zones.size, i => i).group_by(i => widths[i].log2().ceil().to_int_clamped(0, 64))
  layers = groups.map((_, members) => Layer {
    members,
    index: bounds_tree.new(members.map(i => zones[i].shape.bounds())),
    widest_buffer: members.map(i => widths[i]).max() else panic("a group has a member"),
  })

  Atlas { zones, layers }
}

// Whether a zone has this fact at a spot of the leg. It takes the geometry of `inside` and `near`
// as given.
spec fn has_fact(zone: Zone, fact: Fact, leg: Leg, doubt: F64, spot: Int) -> Bool {
  is_inside = spans.covers(zone.shape.inside(leg), spot)
  is_on_edge = spans.covers(zone.shape.near(leg, tolerance), spot)
  is_near_edge = spans.covers(zone.shape.near(leg, doubt), spot)
  match fact {
    :in_permit => zone.kind is :permit and (is_inside or is_on_edge)
    :near_permit => zone.kind is :permit and (is_inside or is_near_edge)
    :in_protected => zone.kind is :protected and (is_inside or is_on_edge)
    :deep_in_protected => zone.kind is :protected and is_inside and not is_near_edge
    :in_buffer => zone.kind is :stream(width) and spans.covers(zone.shape.near(leg, width), spot)
    :deep_in_buffer => zone.kind is :stream(width)
      and not (width <= doubt)
      and spans.covers(zone.shape.near(leg, width - doubt), spot)
  }
}

spec fn any_has(
  zones: [Frozen<Zone>],
  nearby: [Int],
  fact: Fact,
  leg: Leg,
  doubt: F64,
  spot: Int,
) -> Bool {
  any i in nearby {
    0 <= i < zones.size and has_fact(zones[i].value, fact, leg, doubt, spot)
  }
}

// Off permit land, a spot is a violation just when it's beyond a boundary by more than `doubt`. In
// a patch, it's protected land whatever else is there.
spec fn is_fair(
  given: Label,
  zones: [Frozen<Zone>],
  nearby: [Int],
  leg: Leg,
  doubt: F64,
  spot: Int,
) -> Bool {
  is_beyond = any_has(zones, nearby, :deep_in_protected, leg, doubt, spot)
    or any_has(zones, nearby, :deep_in_buffer, leg, doubt, spot)
    or not any_has(zones, nearby, :near_permit, leg, doubt, spot)
  is_protected = any_has(zones, nearby, :in_protected, leg, doubt, spot)
  is_permitted = any_has(zones, nearby, :in_permit, leg, doubt, spot)
    and not is_protected
    and not any_has(zones, nearby, :in_buffer, leg, doubt, spot)
  (given.verdict is :allowed) == is_permitted
    and (given.verdict is :violation(_)) == (is_beyond and not is_permitted)
    and (given.place.land == :protected) == is_protected
}

// Cuts a leg whose position may be off by `accuracy` meters. `length` is its millimeters, which may
// be rounded either way.
pub fn Atlas.cut(self, leg: Leg, length: Size, accuracy: F64) -> List<Piece> {
  claim result.sum(piece => piece.span.to - piece.span.from) == length
  claim every piece in result {
    every spot in piece.span.from..piece.span.to {
      is_fair(piece.label, @zones, @zones_near(leg, accuracy + 0.001), leg, accuracy + 0.001, spot)
    }
  }

  doubt = accuracy + tolerance
  label.cut(length, @marks(@zones_near(leg, doubt), leg, doubt))
}

// Returns the indexes of the zones that may have something to say about the leg.
fn Atlas.zones_near(self, leg: Leg, doubt: F64) -> List<Int> {
  @layers.flat_map(layer => {
    reach = max(doubt, layer.widest_buffer)
    layer.index.find(bounds => leg.may_reach(bounds, reach)).map(found => layer.members[found])
  })
}

fn Atlas.marks(self, nearby: [Int], leg: Leg, doubt: F64) -> List<Mark> {
  claim every fact: Fact {
    every spot: Int {
      label.holds(result, spot, fact) == any_has(@zones, nearby, fact, leg, doubt, spot)
    }
  }

  nearby.flat_map(i => @zones[i].value.marks(leg, doubt))
}

fn Zone.marks(self, leg: Leg, doubt: F64) -> List<Mark> {
  claim every mark in result { mark.name == @name }
  claim every fact: Fact {
    every spot: Int {
      label.holds(result, spot, fact) == has_fact(self, fact, leg, doubt, spot)
    }
  }

  match @kind {
    :permit => {
      inside = @shape.inside(leg)
      @mark(:in_permit, inside + @shape.near(leg, tolerance))
        + @mark(:near_permit, inside + @shape.near(leg, doubt))
    }
    :protected => {
      inside = @shape.inside(leg)
      @mark(:in_protected, inside + @shape.near(leg, tolerance))
        + @mark(:deep_in_protected, spans.without(inside, @shape.near(leg, doubt)))
    }
    :stream(width) => {
      buffer = @mark(:in_buffer, @shape.near(leg, width))
      if width <= doubt { return buffer }
      buffer + @mark(:deep_in_buffer, @shape.near(leg, width - doubt))
    }
  }
}

fn Zone.mark(self, fact: Fact, parts: [Span]) -> List<Mark> {
  claim every mark in result { mark.name == @name and mark.fact == fact }
  claim every spot: Int { label.holds(result, spot, fact) == spans.covers(parts, spot) }

  spans.merged(parts).map(span => Mark { span, fact, name: @name })
}
