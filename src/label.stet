// Cuts one straight leg of road into labeled pieces, from what's known of the land along it.
import ./spans { Span }

pub type Land = permit | outside | buffer | protected

// `name` is the permit's, stream's or patch's, and is empty for land outside them all.
pub data Place { land: Land, name: Text }

// A violation names the place that the road is certainly in. That can differ from the place that
// it was recorded in, as when it grazes a protected patch far outside the permit.
pub type Verdict = allowed | uncertain | violation(Place)

pub data Label { place: Place, verdict: Verdict }

// "Near" means within the stated accuracy, or inside. "Deep" means inside by more than that.
pub type Fact =
  | in_permit
  | near_permit
  | in_buffer
  | deep_in_buffer
  | in_protected
  | deep_in_protected

// A fact about one named zone, which holds along a span of the leg.
pub data Mark { span: Span, fact: Fact, name: Text }

pub data Piece { span: Span, label: Label }

// Where zones of one kind overlap, the first by name is reported, whichever was loaded first.
fn find(marks: [Mark], fact: Fact, land: Land) -> Place? {
  mark = try marks.filter(each => each.fact == fact).min_by(each => each.name[..])
  Place { land, name: mark.name }
}

// `marks` are all those that hold at one spot.
fn label_for(marks: [Mark]) -> Label {
  outside = Place { land: :outside, name: "" }
  place = find(marks, :in_protected, :protected)
    else find(marks, :in_buffer, :buffer)
    else find(marks, :in_permit, :permit)
    else outside
  if place.land == :permit { return Label { place, verdict: :allowed } }

  breach = find(marks, :deep_in_protected, :protected) else find(marks, :deep_in_buffer, :buffer)
  verdict: Verdict = if breach is some(zone) {
    :violation(zone)
  } else if marks.any(mark => mark.fact == :near_permit) {
    :uncertain
  } else {
    :violation(outside)
  }

  Label { place, verdict }
}

// Cuts a leg of `length` millimeters wherever a mark begins or ends.
pub fn cut(length: Size, marks: [Mark]) -> List<Piece> {
  waiting = marks.sorted_by(mark => mark.span.from)
  var pieces = List<Piece>(), active = List<Mark>(), next = 0, from = 0
  while from < length {
    while next < waiting.size and waiting[next].span.from <= from {
      active.push(waiting[next])
      next += 1
    }

    active.retain(mark => mark.span.to > from)
    var to = length
    if next < waiting.size { to = min(to, waiting[next].span.from) }
    for mark in active { to = min(to, mark.span.to) }
    pieces.push(Piece { span: Span { from, to }, label: label_for(active) })
    from = to
  }

  pieces
}
