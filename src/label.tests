fn mark(from: Int, to: Int, fact: Fact, name: Str) -> Mark {
  Mark { span: Span { from, to }, fact, name }
}

fn story(length: Size, marks: [Mark]) -> List<Text> {
  cut(length, marks).map(piece => {
    verdict = match piece.label.verdict {
      :allowed => "allowed"
      :uncertain => "uncertain"
      :violation(place) => "violates {place.land.name}({place.name})"
    }

    "to {piece.span.to} {piece.label.place.land.name}({piece.label.place.name}) {verdict}"
  })
}

test "road that leaves a permit is uncertain before it's a violation" {
  expect story(100, [mark(0, 60, :near_permit, "A"), mark(0, 50, :in_permit, "A")]) == [
    "to 50 permit(A) allowed",
    "to 60 outside() uncertain",
    "to 100 outside() violates outside()",
  ]
}

test "a patch comes before a buffer, and a buffer before a permit" {
  marks = [
    mark(0, 40, :in_permit, "A"),
    mark(0, 40, :near_permit, "A"),
    mark(10, 40, :in_buffer, "S"),
    mark(20, 40, :in_protected, "P"),
    mark(30, 40, :deep_in_protected, "P"),
  ]
  expect story(40, marks) == [
    "to 10 permit(A) allowed",
    "to 20 buffer(S) uncertain",
    "to 30 protected(P) uncertain",
    "to 40 protected(P) violates protected(P)",
  ]
}

test "grazing a patch doesn't excuse being far outside the permit" {
  expect story(9, [mark(0, 9, :in_protected, "P")]) == ["to 9 protected(P) violates outside()"]
}

test "overlapping zones are named in alphabetical order" {
  expect story(9, [mark(0, 9, :in_permit, "B"), mark(4, 9, :in_permit, "A")])
    == ["to 4 permit(B) allowed", "to 9 permit(A) allowed"]
}

type Spot = Int where -2 <= it <= 22

test "each millimeter gets the label of its own marks" (drawn: [(Spot, Spot, Fact, Bool)]) {
  marks = drawn.map(((from, to, fact, is_a)) => mark(from, to, fact, if is_a { "A" } else { "B" }))
  labels =
    cut(20, marks).flat_map(piece => List.filled(piece.span.to - piece.span.from, piece.label))
  expect labels == List.filled_by(20, spot => label_for(marks.filter(each => each.span.has(spot))))
}
