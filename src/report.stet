// Writes the lines of a report.
import ./geo { Point }
import ./label { Place, Verdict }
import ./ledger { Totals }
import ./outline { Damage }
import ./survey { Counts, Event }
import ./track { SkipReason }

// Seven places are about a centimeter.
fn degrees(angle: F64) -> Text {
  text = angle.to_fixed(7)
  if text == "-0.0000000" { "0.0000000" } else { text }
}

fn point_text(point: Point) -> Text { "{degrees(point.latitude)},{degrees(point.longitude)}" }

pub fn damage_text(damage: Damage) -> Text {
  match damage {
    :crossing(point) => "the outline crosses itself at {point_text(point)}"
    :repeated_ring(point) => "the outline has the same ring twice, at {point_text(point)}"
    :no_land => "the outline has no land in it"
  }
}

fn place_text(place: Place) -> Text {
  if place.land == :outside { "outside" } else { "{place.land.name}:{place.name}" }
}

fn verdict_text(verdict: Verdict) -> Text {
  match verdict {
    :allowed => "allowed"
    :uncertain => "uncertain"
    :violation(place) => "violation breach={place_text(place)}"
  }
}

table reason_text(reason: SkipReason) -> Str {
  :jump                        => "jump"
  :isolated                    => "isolated"
  :inaccurate                  => "inaccurate"
  :repeated_time or :backdated => "out_of_order"
}

fn event_line(event: Event) -> Text {
  match event {
    :stretch(stretch) => {
      word = if stretch.is_repeat { "repeat" } else { "stretch" }
      "{word} start={stretch.start} meters={stretch.meters} entry={point_text(stretch.entry)}"
        + " land={place_text(stretch.label.place)} verdict={verdict_text(stretch.label.verdict)}\n"
    }
    :skip(line, reason) => "skip line={line} reason={reason_text(reason)}\n"
    :gap(from, to) => "gap from={point_text(from)} to={point_text(to)}\n"
  }
}

pub fn event_lines(events: [Event]) -> Text { events.map(event_line).join("") }

pub fn total_lines(
  totals: Totals,
  counts: Counts,
  shows_repeats: Bool = false,
  shows_bridges: Bool = false,
) -> Text {
  Totals { surveyed, repeated, land, allowed, uncertain, violation, breaches } = totals
  var last_fields = ""
  if shows_repeats { last_fields += " repeated={repeated}" }
  if shows_bridges { last_fields += " bridged={counts.bridged}" }
  """
    total land permit={land.permit} outside={land.outside} buffer={land.buffer} protected={land.protected}
    total verdict allowed={allowed} uncertain={uncertain} violation={violation}
    total breach outside={breaches.outside} buffer={breaches.buffer} protected={breaches.protected}
    total survey meters={surveyed - repeated} fixes={counts.fixes} skipped={counts.skipped} gaps={counts.gaps}{last_fields}

    """
}
