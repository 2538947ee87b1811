// Helpers that run a few fixes through a Track or a Survey, and tell what came of them in short
// words. The fixes are near the origin, and their lines are numbered from 1.
import ./atlas { Zone }
import ./places { near_origin }
import ./shape
import ./survey { Event, Survey }
import ./track { Fix, Limits, Step }

fn fixes_of(rows: [(Int, Int, Int, Int)]) -> List<Fix> {
  List.filled_by(rows.size, i => {
    (seconds, east, north, accuracy) = rows[i]
    point = near_origin(F64(east), F64(north))
    Fix { line: i + 1, time: Moment.from_seconds(seconds), point, accuracy: F64(accuracy) }
  })
}

// Each fix is its time in seconds, its meters east along the equator, and its accuracy.
pub fn steps_for(fixes: [(Int, Int, Int)], bridge: F64? = none) -> List<Step> {
  sent = fixes_of(fixes.map(((seconds, east, accuracy)) => (seconds, east, 0, accuracy)))
  var walk = track.new(Limits { bridge })
  sent.flat_map(fix => walk.add(fix)) + walk.finish()
}

pub fn track_story(fixes: [(Int, Int, Int)], bridge: F64? = none) -> Text {
  steps_for(fixes, bridge)
    .map(step => match step {
      :skip(fix, reason) => "{reason.name} {fix.line}"
      :start(fix) => "start {fix.line}"
      :bridge(from, to) => "bridge {from.line}-{to.line}"
      :walk(from, to) => "{from.line}-{to.line}"
    })
    .join(", ")
}

// The permit is the square within 100 m of the origin.
pub fn new_survey(bridge: F64? = none) -> Survey {
  corners = [(-100.0, -100.0), (100.0, -100.0), (100.0, 100.0), (-100.0, 100.0)]
  square = shape.of_rings([corners.map(((east, north)) => near_origin(east, north))])
  zone = Zone { name: "A", kind: :permit, shape: Frozen.of(square) }
  survey.new(atlas.new([Frozen.of(zone)]), Limits { bridge })
}

// Each fix is its time in seconds, its meters east and north, and its accuracy.
pub fn survey_story(fixes: [(Int, Int, Int, Int)], bridge: F64? = none) -> List<Text> {
  var walk = new_survey(bridge), events = List<Event>()
  for fix in fixes_of(fixes) { events += walk.add(fix) }

  (events + walk.finish()).map(event => match event {
    :stretch(stretch) => {
      verdict = match stretch.label.verdict {
        :allowed => "allowed"
        :uncertain => "uncertain"
        :violation(_) => "violation"
      }

      "{verdict} {stretch.meters}"
    }
    :skip(line, _) => "skip {line}"
    :gap(_, _) => "gap"
  })
}
