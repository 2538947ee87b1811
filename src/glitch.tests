// Whole inspections of tracks that jump off the road, and have skipped fixes after the jump.
import random
import ./client { fix_at, number_in, report_on, road_in, starting, text_of }
import ./geo { Point }
import ./model

// Fixes 0 to 300 of a walk east, a second apart and 44 m inside the permit. Those that are off are
// 100 m to the north.
fn walk(is_off: fn(Int) -> Bool, is_poor: fn(Int) -> Bool) -> List<Text> {
  List.filled_by(301, i => {
    latitude = if is_off(i) { "0.0105" } else { "0.0096" }
    fix_at(i, "{latitude},11.{(500 + i).zero_pad(5)}", if is_poor(i) { 150 } else { 5 })
  })
}

const no_bridge: Text = "# No gap is bridged."

// Returns the numbers of the skipped fixes, in order. Line 2 is a bridge or `no_bridge`, so fix 0
// is on line 3.
fn skipped_in(replies: [Text]) -> List<Int> {
  starting(replies, "skip").map(reply => number_in(reply, "line") - 3).sorted()
}

fn violation_in(replies: [Text]) -> Int { number_in(replies[replies.size - 3], "violation") }

test "all of a short glitch is skipped, though poor fixes fall in it" {
  (first_poor, last_poor) = each((120, 122), (110, 139))
  fixes = walk(i => 100 <= i <= 149, i => first_poor <= i <= last_poor)
  replies = report_on([no_bridge] + fixes)
  expect skipped_in(replies) == List.filled_by(50, i => 100 + i)
  expect road_in(replies) == [
    "stretch start=0 meters=110 entry=0.0096000,11.0050000 land=permit:A verdict=allowed",
    "gap from=0.0096000,11.0059900 to=0.0096000,11.0065000",
    "stretch start=110 meters=167 entry=0.0096000,11.0065000 land=permit:A verdict=allowed",
  ]
  expect replies.last() == "total survey meters=277 fixes=301 skipped=50 gaps=1"

  bridged = report_on(["limit bridge 200"] + fixes)
  expect road_in(bridged)
    == ["stretch start=0 meters=334 entry=0.0096000,11.0050000 land=permit:A verdict=allowed"]
  expect bridged.last() == "total survey meters=334 fixes=301 skipped=50 gaps=0 bridged=1"
}

test "fixes that stay in the new place are road, though poor ones fall among them" {
  fixes = walk(i => i >= 100, i => i >= 117 and i % 30 >= 27)
  expect violation_in(report_on([no_bridge] + fixes)) >= 133
}

test "a glitch isn't joined to the road that comes back after poor fixes" {
  fixes = walk(i => 100 <= i <= 109, i => 110 <= i <= 134)
  replies = report_on([each(no_bridge, "limit bridge 200")] + fixes)
  expect violation_in(replies) == 0
  expect skipped_in(replies) == List.filled_by(35, i => 100 + i)
}

// Its place is in meters east and north of a spot that's 5 m inside the permit's north line.
data Sent { seconds: Int, east: F64, north: F64, is_poor: Bool = false }

const start: Point = Point { latitude: 0.009_955, longitude: 11.002 }

fn lines_of(track: [Sent]) -> List<Text> {
  track.map(fix => {
    point = model.moved(start, fix.east, fix.north)
    fix_at(fix.seconds, text_of(point), if fix.is_poor { 150 } else { 5 })
  })
}

// 20 km/h is 50 m in 9 s, and each fix is good to 5 m. A near tie doesn't count.
fn is_jump(from: Sent, to: Sent) -> Bool {
  reach = F64(to.seconds - from.seconds) * 50.0 / 9.0 + 10.0
  (to.east - from.east).hypot(to.north - from.north) > reach + 0.1
}

// A walk east along the line for three minutes, at up to 2 m/s.
fn road(edit rng: random.Rng, interval: Int) -> List<Sent> {
  pace = 2.0 * rng.float()
  List.filled_by(180 / interval, i => {
    Sent { seconds: i * interval, east: pace * F64(i * interval), north: 0.0 }
  })
}

// Moves these fixes north. They drift by so many meters a second.
fn displace(edit fixes: [Sent], meters: F64, drift: F64 = 0.0) {
  began = fixes[0].seconds
  for edit fix in fixes { fix.north = meters + drift * F64(fix.seconds - began) }
}

fn add_poor_spells(edit fixes: [Sent], edit rng: random.Rng) {
  for _ in 0..1 + rng.below(4) {
    first = rng.below(fixes.size)
    for i in first..min(first + 1 + rng.below(1 + fixes.size / 2), fixes.size) {
      fixes[i].is_poor = true
    }
  }
}

// Checks that just those fixes are skipped.
fn expect_skipped(track: [Sent], from: Int, to: Int) {
  replies = report_on([each(no_bridge, "limit bridge 200")] + lines_of(track))
  expect skipped_in(replies) == List.filled_by(to - from, i => from + i)
  expect violation_in(replies) == 0
}

test "a glitch of under a minute accuses nobody, whatever poor fixes fall in it" {
  var rng = random.new(each(0..600))
  interval = 1 + rng.below(5)
  var track = road(edit rng, interval)
  end = 6 + rng.below(60) / interval
  displace(edit track[5..end], 30.0 + 300.0 * rng.float(), drift: 6.0 * rng.float() - 3.0)
  add_poor_spells(edit track[5..end], edit rng)

  good = track[5..end].filter(fix => not fix.is_poor)
  if good.size < 3 or not good[..3].all(fix => is_jump(track[4], fix)) { return }
  if is_jump(good[good.size - 1], track[end]) { expect_skipped(track, 5, end) }
}

test "whatever is skipped in a glitch that keeps its place, the rest of it isn't road" {
  var rng = random.new(each(0..300))
  var track = road(edit rng, 1)
  end = 15 + rng.below(51)
  displace(edit track[5..end], 150.0 + 100.0 * rng.float())
  for _ in 0..1 + rng.below(4) {
    first = 6 + rng.below(end - 7)
    size = min(1 + rng.below(25), end - 1 - first)
    match rng.below(4) {
      0 => add_poor_spells(edit track[first..first + size], edit rng)
      1 => displace(edit track[first..first + size], 9000.0 + 90_000.0 * rng.float())
      2 => track[first].north = -5000.0
      else => track[first].seconds -= 1 + rng.below(5)
    }
  }

  expect_skipped(track, 5, end)
}

test "nor is a second glitch, soon after the road has come back from the first" {
  var rng = random.new(each(0..300))
  var track = road(edit rng, 1)
  (lost, back) = (8 + rng.below(5), 30 + rng.below(20))
  displace(edit track[5..lost], 120.0)
  for edit fix in track[lost..back] { fix.is_poor = true }

  again = back + 3 + rng.below(10)
  end = again + 3 + rng.below(57)
  displace(edit track[again..end], 60.0 + 100.0 * rng.float())
  if rng.below(2) == 0 { track[again].north = 9000.0 }

  replies = report_on([no_bridge] + lines_of(track))
  expect violation_in(replies) == 0 and skipped_in(replies).last() == end - 1
}

test "fixes that stay in a new place lose at most their first minute, however far it is" {
  var rng = random.new(each(0..300))
  var track = road(edit rng, 1)
  displace(edit track[5..], 50.0 * 200.0.pow(rng.float()))

  // Three good fixes follow each poor spell, as the road always needs to resume.
  var next = 8 + rng.below(30)
  while next < 140 {
    size = 1 + rng.below(30)
    for edit fix in track[next..next + size] { fix.is_poor = true }
    next += size + 3 + rng.below(30)
  }

  expect skipped_in(report_on([no_bridge] + lines_of(track)))
    .all(i => track[i].is_poor or 5 <= i < 65)
}
