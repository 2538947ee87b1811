// Whole inspections of tracks that jump off the road, and have skipped fixes after the jump.
import ./replay { answer, fix_at, permit }

// Fixes 0 to 300 of a walk east, a second apart and 44 m inside the permit. Those that are off are
// 100 m to the north.
fn walk(is_off: fn(Int) -> Bool, is_poor: fn(Int) -> Bool) -> List<Text> {
  List.filled_by(301, i => {
    latitude = if is_off(i) { "0.0105" } else { "0.0096" }
    fix_at(i, "{latitude},11.{(500 + i).zero_pad(5)} {if is_poor(i) { 150 } else { 5 }}")
  })
}

const no_bridge = "# No gap is bridged."

fn report_on(fixes: [Text], limit: Str = no_bridge) -> List<Text> {
  answer(["{permit}", "{limit}"] + fixes + ["end"])
}

fn road_in(replies: [Text]) -> List<Text> {
  replies.filter(line => line.starts_with("stretch") or line.starts_with("gap"))
}

// Returns the numbers of the skipped fixes, in order.
fn skipped_in(replies: [Text]) -> List<Int> {
  lines = replies.filter_map(reply => (try reply.strip_prefix("skip line=")).cut(' ').0.to_int())
  lines.map(line => line - 3).sorted()
}

fn violation_in(replies: [Text]) -> Int {
  replies[replies.size - 3].cut_last('=').1?.to_int() else panic("it has totals")
}

test "all of a short glitch is skipped, though poor fixes fall in it" {
  (first_poor, last_poor) = each((120, 122), (110, 139))
  fixes = walk(i => 100 <= i <= 149, i => first_poor <= i <= last_poor)
  replies = report_on(fixes)
  expect skipped_in(replies) == List.filled_by(50, i => 100 + i)
  expect road_in(replies) == [
    "stretch start=0 meters=110 entry=0.0096000,11.0050000 land=permit:A verdict=allowed",
    "gap from=0.0096000,11.0059900 to=0.0096000,11.0065000",
    "stretch start=110 meters=167 entry=0.0096000,11.0065000 land=permit:A verdict=allowed",
  ]
  expect replies.last() == "total survey meters=277 fixes=301 skipped=50 gaps=1"

  bridged = report_on(fixes, "limit bridge 200")
  expect road_in(bridged)
    == ["stretch start=0 meters=334 entry=0.0096000,11.0050000 land=permit:A verdict=allowed"]
  expect bridged.last() == "total survey meters=334 fixes=301 skipped=50 gaps=0 bridged=1"
}

test "fixes that stay in the new place are road, though poor ones fall among them" {
  expect violation_in(report_on(walk(i => i >= 100, i => i >= 117 and i % 30 >= 27))) >= 133
}

test "a glitch isn't joined to the road that comes back after poor fixes" {
  fixes = walk(i => 100 <= i <= 109, i => 110 <= i <= 134)
  replies = report_on(fixes, each(no_bridge, "limit bridge 200"))
  expect violation_in(replies) == 0
  expect skipped_in(replies) == List.filled_by(35, i => 100 + i)
}
