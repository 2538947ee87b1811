// The permits, protected patches and streams of one inspection, and what they say about a leg.
import ./bounds_tree { BoundsTree }
import ./buffer
import ./geo { Leg }
import ./label { Fact, Label, Mark, Piece, Place }
import ./reserve { Reserve }
import ./shape { Shape }
import ./spans { Span }

// Road within this many meters of an outline is on it, and counts as inside.
const outline_margin = 0.001

// This many meters are added to each accuracy, so that rounding can't turn a tie into a violation.
const accuracy_margin = 0.001

// A stream's buffer reaches `width` meters to each side of it.
pub type Kind = permit | protected | stream(width: F64)

pub data Zone { name: Text, kind: Kind, shape: Frozen<Shape> }

// Zones whose buffers are within a factor of two in width, or under a meter. A leg searches each
// layer only as far as its own widest buffer. `members` are the zones' indexes in the atlas.
data Layer { members: List<Int>, index: BoundsTree, widest_buffer: F64 }

pub type Atlas { zones: List<Frozen<Zone>>, layers: List<Layer>, reserve: Reserve? }

pub fn new(take zones: List<Frozen<Zone>>) -> Atlas {
  widths = zones.map(zone => if zone.kind is :stream(width) { width } else { 0.0 })
  groups =
    List.filled_by(zones.size, i => i).group_by(i => widths[i].log2().ceil().to_int_clamped(0, 64))
  layers = groups.map((_, members) => Layer {
    members,
    index: bounds_tree.new(members.map(i => zones[i].shape.bounds())),
    widest_buffer: members.map(i => widths[i]).max() else panic("a group has a member"),
  })

  patches = zones.filter(zone => zone.kind is :protected).map(zone => zone.shape)
  Atlas { zones, layers, reserve: reserve.new(patches) }
}

// Whether a zone has this fact at a spot of the leg. It takes the geometry of `inside`, `near` and
// `buffer.deep_parts` as given.
spec fn has_fact(zone: Zone, fact: Fact, leg: Leg, doubt: F64, spot: Int) -> Bool {
  is_inside = spans.covers(zone.shape.inside(leg), spot)
  is_on_edge = spans.covers(zone.shape.near(leg, outline_margin), spot)
  is_near_edge = spans.covers(zone.shape.near(leg, doubt), spot)
  match fact {
    :in_permit => zone.kind is :permit and (is_inside or is_on_edge)
    :near_permit => zone.kind is :permit and (is_inside or is_near_edge)
    :in_protected => zone.kind is :protected and (is_inside or is_on_edge)
    :deep_in_protected => zone.kind is :protected and is_inside and not is_near_edge
    :deep_in_reserve => false  // No one zone has it.
    :in_buffer => zone.kind is :stream(width) and spans.covers(zone.shape.near(leg, width), spot)
    :deep_in_buffer =>
      zone.kind is :stream(width) and is_deep_in_buffer(zone.shape.value, width, leg, doubt, spot)
  }
}

// The spot is that much nearer to the stream than the width, or else it's in the rest of the buffer
// and `deep_parts` finds it deep. So whatever that finds, no road outside the buffer is deep in it.
spec fn is_deep_in_buffer(course: Shape, width: F64, leg: Leg, doubt: F64, spot: Int) -> Bool {
  core = if width <= doubt { List<Span>() } else { course.near(leg, width - doubt) }
  shallow = spans.without(course.near(leg, width), core)
  in_bends = buffer.deep_parts(course, width, leg, shallow, doubt)
  spans.covers(core, spot) or (spans.covers(shallow, spot) and spans.covers(in_bends, spot))
}

spec fn any_has(
  zones: [Frozen<Zone>],
  nearby: [Int],
  fact: Fact,
  leg: Leg,
  doubt: F64,
  spot: Int,
) -> Bool {
  any i in nearby {
    0 <= i < zones.size and has_fact(zones[i].value, fact, leg, doubt, spot)
  }
}

// Off permit land, a spot is a violation just when it's beyond a boundary by more than `doubt`. In
// a patch, it's protected land whatever else is there. `joint` is the road that's only deep in the
// patches together.
spec fn is_fair(
  given: Label,
  zones: [Frozen<Zone>],
  nearby: [Int],
  joint: [Span],
  leg: Leg,
  doubt: F64,
  spot: Int,
) -> Bool {
  is_protected = any_has(zones, nearby, :in_protected, leg, doubt, spot)
  is_deep = any_has(zones, nearby, :deep_in_protected, leg, doubt, spot)
    or (is_protected and spans.covers(joint, spot))
  is_beyond = is_deep
    or any_has(zones, nearby, :deep_in_buffer, leg, doubt, spot)
    or not any_has(zones, nearby, :near_permit, leg, doubt, spot)
  is_permitted = any_has(zones, nearby, :in_permit, leg, doubt, spot)
    and not is_protected
    and not any_has(zones, nearby, :in_buffer, leg, doubt, spot)
  (given.verdict is :allowed) == is_permitted
    and (given.verdict is :violation(_)) == (is_beyond and not is_permitted)
    and (given.place.land == :protected) == is_protected
    and (given.verdict is :violation(Place { land: :protected, .. })) == is_deep
}

// Cuts a leg whose position may be off by `accuracy` meters. `length` is its millimeters, which may
// be rounded either way.
pub fn Atlas.cut(self, leg: Leg, length: Size, accuracy: F64) -> List<Piece> {
  claim result.sum(piece => piece.span.to - piece.span.from) == length
  claim every piece in result {
    every spot in piece.span.from..piece.span.to {
      reach = accuracy + 0.001
      nearby = @zones_near(leg, reach)
      joint = @deep_together(@marks(nearby, leg, reach), leg, length, reach)
      is_fair(piece.label, @zones, nearby, joint, leg, reach, spot)
    }
  }

  doubt = accuracy + accuracy_margin
  marks = @marks(@zones_near(leg, doubt), leg, doubt)
  joint = @deep_together(marks, leg, length, doubt)
  label.cut(length, with_reserve(marks, joint))
}

fn with_reserve(take marks: List<Mark>, joint: [Span]) -> List<Mark> {
  claim every fact: Fact {
    every spot: Int {
      label.holds(result, spot, fact)
        == (label.holds(old marks, spot, fact)
          or (fact == :deep_in_reserve and spans.covers(joint, spot)))
    }
  }

  marks + joint.map(span => Mark { span, fact: :deep_in_reserve, name: "" })
}

// Returns the road that's deep in the patches together, though the marks have it deep in none.
fn Atlas.deep_together(self, marks: [Mark], leg: Leg, length: Size, doubt: F64) -> List<Span> {
  patches = @reserve else return []
  shallow = spans.without(
    road_with(marks, :in_protected, length),
    road_with(marks, :deep_in_protected, length),
  )
  patches.deep_parts(leg, shallow, doubt)
}

// Marks may run past the ends of the leg, and these spans don't.
fn road_with(marks: [Mark], fact: Fact, length: Size) -> List<Span> {
  marks.filter_map(mark => {
    if mark.fact != fact { return none }
    Span { from: max(mark.span.from, 0), to: min(mark.span.to, length) }
  })
}

// Returns the indexes of the zones that may have something to say about the leg.
fn Atlas.zones_near(self, leg: Leg, doubt: F64) -> List<Int> {
  @layers.flat_map(layer => {
    reach = max(doubt, layer.widest_buffer)
    layer.index.find(bounds => leg.may_reach(bounds, reach)).map(found => layer.members[found])
  })
}

fn Atlas.marks(self, nearby: [Int], leg: Leg, doubt: F64) -> List<Mark> {
  claim every fact: Fact {
    every spot: Int {
      label.holds(result, spot, fact) == any_has(@zones, nearby, fact, leg, doubt, spot)
    }
  }

  nearby.flat_map(i => @zones[i].value.marks(leg, doubt))
}

fn Zone.marks(self, leg: Leg, doubt: F64) -> List<Mark> {
  claim every mark in result { mark.name == @name }
  claim every fact: Fact {
    every spot: Int {
      label.holds(result, spot, fact) == has_fact(self, fact, leg, doubt, spot)
    }
  }

  match @kind {
    :permit => {
      inside = @shape.inside(leg)
      @mark(:in_permit, inside + @shape.near(leg, outline_margin))
        + @mark(:near_permit, inside + @shape.near(leg, doubt))
    }
    :protected => {
      inside = @shape.inside(leg)
      @mark(:in_protected, inside + @shape.near(leg, outline_margin))
        + @mark(:deep_in_protected, spans.without(inside, @shape.near(leg, doubt)))
    }
    :stream(width) => {
      within = @shape.near(leg, width)
      core = if width <= doubt { List<Span>() } else { @shape.near(leg, width - doubt) }
      in_bends = buffer.deep_parts(@shape.value, width, leg, spans.without(within, core), doubt)
      @mark(:in_buffer, within) + @mark(:deep_in_buffer, core + in_bends)
    }
  }
}

fn Zone.mark(self, fact: Fact, parts: [Span]) -> List<Mark> {
  claim every mark in result { mark.name == @name and mark.fact == fact }
  claim every spot: Int { label.holds(result, spot, fact) == spans.covers(parts, spot) }

  spans.merged(parts).map(span => Mark { span, fact, name: @name })
}
