// All the protected patches together, and the parts of a leg that are deep in their land.
import ./border { Patches }
import ./geo { Leg }
import ./probe { Wall }
import ./shape { Shape }
import ./spans { Span }

pub type Reserve { patches: Patches }

// Returns none if there are no patches.
pub fn new(take shapes: List<Frozen<Shape>>) -> Reserve? {
  if shapes.is_empty() { return none }
  Reserve { patches: Patches(shapes) }
}

// `shallow` is road in protected land that's deep in no one patch. Returns the parts of it that are
// more than `doubt` meters from all unprotected land.
pub fn Reserve.deep_parts(self, leg: Leg, shallow: [Span], doubt: F64) -> List<Span> {
  if shallow.is_empty() { return [] }

  var deep = spans.merged(shallow)
  margin = doubt + border.leeway
  var scout = probe.new(@patches.near(leg, margin), leg, margin) else return deep
  for i in scout.walls_near(leg, doubt) {
    Wall { start, end, .. } = scout.walls[i]
    reach = leg.span_near(start, end, doubt) else continue
    if not spans.meets(deep, reach) { continue }

    part = leg.clip(start, end, doubt) else continue
    for edge in @patches.border_along(edit scout, (start, end), part) {
      if leg.span_near(edge.start, edge.end, doubt) is some(near) { spans.remove(edit deep, near) }
    }
  }

  deep
}
