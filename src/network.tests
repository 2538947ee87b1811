import math { tau }
import random
import ./model

// It's from a centimeter to 100 m long, and begins within 300 m of the camp and 1 km of the start.
fn any_section(edit rng: random.Rng, camp: Point) -> Section {
  from = model.moved(camp, 200.0 * rng.float(), 200.0 * rng.float())
  (meters, heading) = (0.01 + 100.0 * rng.float().powi(4), tau * rng.float())
  leg = geo.leg_between(from, model.moved(from, meters * heading.cos(), meters * heading.sin()))
    else panic("its ends differ")
  Section { leg, start: rng.below(1_000_000), span: geo.span_between(0.0, leg.meters) }
}

test "the index finds the same matches as trying every passage" (seed: u32) {
  var rng = random.new(seed), counted = new(), all = List<Passage>()
  camp = Point { latitude: each(-3.9, 70.0), longitude: 11.1 }
  width = 1.0 + 199.0 * rng.float().powi(4)
  for _ in 0..300 {
    section = any_section(edit rng, camp)
    for order in Order.all {
      var left: List<Span> = [section.span]
      counted.remove_matches(section, order, width, edit left)
      matched = all.filter_map(other => section.matching(other, order, width))
      expect left == spans.without([section.span], matched)
    }

    counted.add(section.passage(section.span))
    all.push(section.passage(section.span))
  }
}
