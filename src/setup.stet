// The map and the limits, which a client sends before its track.
import ./atlas { Kind, Zone }
import ./bundles { Bundles }
import ./command { Refusal, Setting, max_points }
import ./geo { Point }
import ./outline
import ./report
import ./shape
import ./survey { Survey }
import ./track { Limits }

const max_zones = 50_000

pub type Setup {
  zones: Bundles<Frozen<Zone>> = bundles.new(),
  points: Size = 0,
  limits: Limits = Limits {},
  repeat_width: F64? = none,
}

pub fn new() -> Setup { Setup {} }

pub fn Setup.add_zone(edit self, name: Str, kind: Kind, lines: [List<Point>]) {
  if @zones.count() >= max_zones {
    fail Refusal { reason: "a map may have at most {max_zones} zones" }
  }

  @points += lines.sum(line => line.size)
  if @points > max_points { fail command.too_many_points() }

  drawn = match kind {
    :permit | :protected => outline.boundary_of(lines) catch damage {
      fail Refusal { reason: report.damage_text(damage) }
    }
    :stream(_) => shape.of_lines(lines)
  }

  @zones.push(Frozen.of(Zone { name, kind, shape: Frozen.of(drawn) }))
}

pub fn Setup.set_limit(edit self, setting: Setting, value: F64) {
  match setting {
    :speed => @limits.speed_kmh = value
    :pause => @limits.pause = Duration.from_float_seconds(value) else panic("it's at most an hour")
    :accuracy => @limits.accuracy = value
    :repeat => @repeat_width = value
    :bridge => @limits.bridge = value
  }
}

pub fn Setup.begin_survey(self) -> Survey {
  // With no permit, every meter would be a violation.
  zones = @zones.list()
  if not zones.any(zone => zone.kind is :permit) {
    fail Refusal { reason: "a permit must come before the track" }
  }

  survey.new(atlas.new(zones), @limits, @repeat_width)
}
