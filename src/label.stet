// Cuts one straight leg of road into labeled pieces, from what's known of the land along it.
import ./spans { Span }

pub type Land = permit | outside | buffer | protected

// `name` is the permit's, stream's or patch's, and is empty for land outside them all.
pub data Place { land: Land, name: Text }

// A violation names the place that the road is certainly in. That can differ from the place that
// it was recorded in, as when it grazes a protected patch far outside the permit.
pub type Verdict = allowed | uncertain | violation(Place)

pub data Label { place: Place, verdict: Verdict }

// "Near" means within the stated accuracy, or inside. "Deep" means inside by more than that.
pub type Fact =
  | in_permit
  | near_permit
  | in_buffer
  | deep_in_buffer
  | in_protected
  | deep_in_protected
  | deep_in_reserve  // in all the patches together

// A fact about one named zone, or about the reserve, which holds along a span of the leg.
pub data Mark { span: Span, fact: Fact, name: Text }

pub data Piece { span: Span, label: Label }

// Whether some zone has this fact at the spot, and whether the named one does.
pub spec fn holds(marks: [Mark], spot: Int, fact: Fact) -> Bool {
  any mark in marks { mark.fact == fact and mark.span.from <= spot < mark.span.to }
}

spec fn holds_for(marks: [Mark], spot: Int, fact: Fact, name: Str) -> Bool {
  any mark in marks {
    mark.fact == fact and mark.name == name and mark.span.from <= spot < mark.span.to
  }
}

// Protected land comes before a buffer, and both come before a permit.
spec fn has_right_land(label: Label, marks: [Mark], spot: Int) -> Bool {
  is_protected = holds(marks, spot, :in_protected)
  is_restricted = is_protected or holds(marks, spot, :in_buffer)
  match label.place.land {
    :protected => holds_for(marks, spot, :in_protected, label.place.name)
    :buffer => not is_protected and holds_for(marks, spot, :in_buffer, label.place.name)
    :permit => not is_restricted and holds_for(marks, spot, :in_permit, label.place.name)
    :outside => not is_restricted and not holds(marks, spot, :in_permit)
  }
}

// A violation is beyond the accuracy, and uncertain road isn't. A breach of protected land comes
// before any other.
spec fn has_right_verdict(label: Label, marks: [Mark], spot: Int) -> Bool {
  is_deep = holds(marks, spot, :deep_in_protected)
    or (holds(marks, spot, :in_protected) and holds(marks, spot, :deep_in_reserve))
  match label.verdict {
    :allowed => label.place.land == :permit
    :uncertain => label.place.land != :permit
      and holds(marks, spot, :near_permit)
      and not is_deep
      and not holds(marks, spot, :deep_in_buffer)
    :violation(breach) => label.place.land != :permit and match breach.land {
      :protected => if holds(marks, spot, :deep_in_protected) {
        holds_for(marks, spot, :deep_in_protected, breach.name)
      } else {
        is_deep and breach == label.place
      }
      :buffer => not is_deep and holds_for(marks, spot, :deep_in_buffer, breach.name)
      :outside => not is_deep and not holds(marks, spot, :near_permit)
      :permit => false
    }
  }
}

spec fn is_right(piece: Piece, marks: [Mark]) -> Bool {
  every spot in piece.span.from..piece.span.to {
    has_right_land(piece.label, marks, spot) and has_right_verdict(piece.label, marks, spot)
  }
}

spec fn are_in_line(pieces: [Piece]) -> Bool {
  every i, piece in pieces {
    piece.span.from == (if i == 0 { 0 } else { pieces[i - 1].span.to })
      and piece.span.from < piece.span.to
  }
}

// Where zones of one kind overlap, the first by name is reported, whichever was loaded first.
fn find(marks: [Mark], fact: Fact, land: Land) -> Place? {
  claim (result is none) == every mark in marks { mark.fact != fact }
  claim if result is some(place) {
    place.land == land and any mark in marks { mark.fact == fact and mark.name == place.name }
  }

  mark = try marks.filter(each => each.fact == fact).min_by(each => each.name[..])
  Place { land, name: mark.name }
}

// `marks` are all those that hold at one spot.
fn label_for(marks: [Mark]) -> Label {
  outside = Place { land: :outside, name: "" }
  place = find(marks, :in_protected, :protected)
    else find(marks, :in_buffer, :buffer)
    else find(marks, :in_permit, :permit)
    else outside
  if place.land == :permit { return Label { place, verdict: :allowed } }

  is_deep = place.land == :protected and marks.any(mark => mark.fact == :deep_in_reserve)
  reserve: Place? = if is_deep { place } else { none }
  breach = find(marks, :deep_in_protected, :protected)
    else reserve
    else find(marks, :deep_in_buffer, :buffer)
  verdict: Verdict = if breach is some(zone) {
    :violation(zone)
  } else if marks.any(mark => mark.fact == :near_permit) {
    :uncertain
  } else {
    :violation(outside)
  }

  Label { place, verdict }
}

// Cuts a leg of `length` millimeters wherever a mark begins or ends.
pub fn cut(length: Size, marks: [Mark]) -> List<Piece> {
  // The pieces follow each other from one end of the leg to the other.
  claim result.sum(piece => piece.span.to - piece.span.from) == length
  claim are_in_line(result)
  claim every piece in result { is_right(piece, marks) }

  // Whatever else is known of a spot, it's never allowed if it's in a protected patch.
  claim every piece in result {
    every spot in piece.span.from..piece.span.to {
      if holds(marks, spot, :in_protected) { piece.label.verdict is not :allowed }
    }
  }

  waiting = marks.sorted_by(mark => mark.span.from)
  var pieces = List<Piece>(), active = List<Mark>(), next = 0, from = 0
  while from < length {
    invariant from == (if pieces.size == 0 { 0 } else { pieces[pieces.size - 1].span.to })

    // No mark is missed, so each piece is labeled from all that hold along it.
    invariant has_begun(active, waiting, next, from)

    while next < waiting.size and waiting[next].span.from <= from {
      invariant has_begun(active, waiting, next, from)

      active.push(waiting[next])
      next += 1
    }

    active.retain(mark => mark.span.to > from)
    var to = length
    if next < waiting.size { to = min(to, waiting[next].span.from) }
    for at, mark in active {
      invariant from < to <= length
      invariant every earlier in active[..at] { to <= earlier.span.to }

      to = min(to, mark.span.to)
    }

    piece = Piece { span: Span { from, to }, label: label_for(active) }
    prove has_begun(active, waiting, next, from)
    prove every i in next..waiting.size { to <= waiting[i].span.from }

    prove every spot in from..to {
      has_right_land(piece.label, marks, spot) and has_right_verdict(piece.label, marks, spot)
    } by {
      labels_rightly(active, marks, spot)
    }

    pieces.push(piece)
    from = to
  }

  pieces
}

// The active marks have begun, and include each of the first `next` that hasn't ended.
spec fn has_begun(active: [Mark], waiting: [Mark], next: Int, from: Int) -> Bool {
  0 <= next <= waiting.size
    and every mark in active { waiting.has(mark) and mark.span.from <= from }
    and every i in 0..next {
      if from < waiting[i].span.to { active.has(waiting[i]) }
    }
}

proof fn labels_rightly(active: [Mark], marks: [Mark], spot: Int) {
  require active.size <= Size.max_items()
  require every mark in active { marks.has(mark) and mark.span.has(spot) }
  require every mark in marks {
    if mark.span.has(spot) { active.has(mark) }
  }

  claim has_right_land(label_for(active), marks, spot)
  claim has_right_verdict(label_for(active), marks, spot)
}
