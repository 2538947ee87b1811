// Fixes that jump off the road: when they're skipped, and when the road resumes with them.
import random
import ./client {
  fix_at, longitude_at, number_in, report_on, road_in, skip_lines, starting, text_of, walk_east,
}
import ./geo { Point }
import ./model
import ./stories { survey_story, track_story }

// First, glitches that are far out of the road's reach.

test "a glitch of one or two fixes is skipped, and the road is joined across it" {
  expect track_story([(0, 0, 5), (1, 1, 5), (2, 900, 5), (3, 3, 5)]) == "start 1, 1-2, jump 3, 2-4"
  expect track_story([(0, 0, 5), (1, 1, 5), (2, 900, 5), (3, 901, 5), (4, 4, 5)])
    == "start 1, 1-2, jump 3, jump 4, 2-5"
}

test "the road resumes where three fixes agree for a minute, and the jump isn't road" {
  expect track_story([(0, 0, 5), (1, 1, 5), (2, 900, 5), (3, 901, 5), (62, 902, 5), (63, 903, 5)])
    == "start 1, 1-2, start 3, 3-4, 4-5, 5-6"
  expect track_story([(0, 0, 5), (1, 1, 5), (2, 900, 5), (3, 901, 5), (4, 902, 5), (61, 903, 5)])
    == "start 1, 1-2, jump 3, jump 4, jump 5, jump 6"
  expect track_story([(0, 0, 5), (1, 1, 5), (2, 900, 5), (99, 901, 5)])
    == "start 1, 1-2, jump 3, jump 4"
}

test "a short run's fixes are jumps only while they're out of reach of the road" {
  expect track_story([(0, 0, 5), (1, 1, 5), (2, 90, 5), (3, 90, 5), (4, 90, 5), (30, 90, 5)])
    == "start 1, 1-2, jump 3, jump 4, jump 5, isolated 6"
}

test "a jump after a pause has to last a minute too" {
  expect track_story([(0, 0, 5), (1, 1, 5), (400, 9000, 5), (401, 9000, 5), (402, 9000, 5)])
    == "start 1, 1-2, jump 3, jump 4, jump 5"
}

test "a run goes on across an inaccurate fix, and starts again after a wild one" {
  run = [(0, 0, 5), (1, 1, 5), (2, 900, 5), (30, 901, 5)]
  expect track_story(run + [(31, 901, 200), (62, 902, 5)])
    == "start 1, 1-2, inaccurate 5, start 3, 3-4, 4-6"
  expect track_story(run + [(31, 5000, 5), (62, 902, 5)])
    == "start 1, 1-2, jump 3, jump 4, jump 5, jump 6"
}

test "a glitch that's skipped is bridged, once the road resumes" {
  fixes = [(0, 0, 5), (1, 1, 5), (2, 900, 5), (3, 900, 5), (4, 900, 5), (5, 5, 5), (6, 6, 5)]
  before = "start 1, 1-2, jump 3, jump 4, jump 5"
  expect track_story(fixes, bridge: 50.0) == "{before}, isolated 6, isolated 7"
  expect track_story(fixes + [(7, 7, 5)], bridge: 50.0) == "{before}, bridge 2-6, 6-7, 7-8"
}

// A walk east, with fixes 100 to `last_wild` put 5.5 km to the north.
fn far_glitch(last: Int, last_wild: Int) -> List<Text> {
  var fixes = walk_east(last)
  for i in 100..=last_wild { fixes[i] = fix_at(i, "0.05,{longitude_at(500 + i)}") }
  fixes
}

const before_glitch =
  "stretch start=0 meters=110 entry=0.0000000,11.0050000 land=permit:A verdict=allowed"

test "a glitch of three seconds is skipped, and accuses nobody" {
  expect report_on(far_glitch(200, 102))
    == skip_lines(102, 104, "jump") + [
      before_glitch,
      "gap from=0.0000000,11.0059900 to=0.0000000,11.0060300",
      "stretch start=110 meters=108 entry=0.0000000,11.0060300 land=permit:A verdict=allowed",
      "total land permit=218 outside=0 buffer=0 protected=0",
      "total verdict allowed=218 uncertain=0 violation=0",
      "total breach outside=0 buffer=0 protected=0",
      "total survey meters=218 fixes=201 skipped=3 gaps=1",
    ]
}

test "a glitch of 59 seconds is skipped" {
  expect report_on(far_glitch(200, 159))
    == skip_lines(102, 161, "jump") + [
      before_glitch,
      "gap from=0.0000000,11.0059900 to=0.0000000,11.0066000",
      "stretch start=110 meters=45 entry=0.0000000,11.0066000 land=permit:A verdict=allowed",
      "total land permit=155 outside=0 buffer=0 protected=0",
      "total verdict allowed=155 uncertain=0 violation=0",
      "total breach outside=0 buffer=0 protected=0",
      "total survey meters=155 fixes=201 skipped=60 gaps=1",
    ]
}

test "after 60 seconds the road resumes, from the first fix after the jump" {
  expect report_on(far_glitch(160, 160)) == [
    before_glitch,
    "gap from=0.0000000,11.0059900 to=0.0500000,11.0060000",
    "stretch start=110 meters=67 entry=0.0500000,11.0060000 land=outside verdict=violation"
      + " breach=outside",
    "total land permit=110 outside=67 buffer=0 protected=0",
    "total verdict allowed=110 uncertain=0 violation=67",
    "total breach outside=67 buffer=0 protected=0",
    "total survey meters=177 fixes=161 skipped=0 gaps=1",
  ]
}

test "a glitch that's cut short by `end` or `break` is skipped" {
  expect report_on(far_glitch(159, 159) + [each("", "break")])
    == skip_lines(102, 161, "jump") + [
      before_glitch,
      "total land permit=110 outside=0 buffer=0 protected=0",
      "total verdict allowed=110 uncertain=0 violation=0",
      "total breach outside=0 buffer=0 protected=0",
      "total survey meters=110 fixes=160 skipped=60 gaps=0",
    ]
}

type GoodFixes = Int where 0 <= it <= 40
type Interval = Int where 1 <= it <= 20
type GlitchSeconds = Int where 0 <= it < 60
type Meters = Int where 1000 <= it <= 9000

// Each glitch is how many good fixes come before it, how long it lasts, and how far north it is.
test "no glitch of less than a minute is taken for road" (
  interval: Interval,
  glitches: List<(GoodFixes, GlitchSeconds, Meters)>,
  good_at_end: GoodFixes,
) {
  var norths: List<Int> = [0, 0]
  for (good, seconds, north) in glitches.first_items(3) {
    norths += List.filled(good + 3, 0) + List.filled(seconds / interval + 1, north)
  }

  norths += List.filled(good_at_end, 0)

  // The inspector paces inside the permit.
  lines = survey_story(
    List.filled_by(norths.size, i => (i * interval, (i % 100 - 50).abs(), norths[i], 5))
  )
  expect lines.all(line => line.starts_with("allowed") or line.starts_with("skip") or line == "gap")
  for index, north in norths {
    if north != 0 { expect lines.has("skip {index + 1}") }
  }
}

// Next, glitches that are only just out of reach, or within it.

// 20 km/h is 50 m in 9 s, and each fix is good to 5 m.
fn reach(seconds: Int) -> F64 { F64(seconds) * 50.0 / 9.0 + 10.0 }

// A walk north, 11 m inside the permit's east line, with a fix every 10 seconds. Fixes 10 to 12 are
// at another longitude.
fn near_glitch(wild: Str) -> List<Text> {
  List.filled_by(
    30,
    i => fix_at(10 * i, "0.{i.zero_pad(4)},{if 10 <= i <= 12 { wild } else { "11.0099" }}"),
  )
}

test "a glitch is road if its third fix is within reach of the road's end" {
  // That fix is 148 m away, and 30 seconds reach 177 m with both accuracies.
  lines = report_on(near_glitch("11.0112"))
  expect lines.filter(line => line.starts_with("skip"))
    == skip_lines(12, 13, "jump") + skip_lines(15, 16, "jump")
  expect lines.has("total breach outside=264 buffer=0 protected=0")
}

test "the same glitch accuses nobody once it's just out of that reach" {
  // Here it's 181 m away.
  lines = report_on(near_glitch("11.0115"))
  expect lines[..3] == skip_lines(12, 14, "jump")
  expect lines.has("total verdict allowed=276 uncertain=0 violation=0")
}

type Offset = Int where 20 <= it <= 500
type Drift = Int where -5 <= it <= 5  // in meters a second

// The inspector stands 5 m inside the permit's north line, and a glitch puts them so many meters to
// the north. Returns the report, with `after` good fixes at its end.
fn stand_with_glitch(interval: Int, offsets: [Int], after: Int) -> List<Text> {
  norths = [0, 0] + offsets + List.filled(after, 0)
  survey_story(List.filled_by(norths.size, i => (i * interval, 0, 95 + norths[i], 5)))
}

fn skips(first_line: Int, count: Int) -> List<Text> {
  List.filled_by(count, i => "skip {first_line + i}")
}

test "a near glitch is skipped, unless one of its first three fixes is in reach or it slides back" (
  interval: Interval,
  seconds: GlitchSeconds,
  offset: Offset,
  drift: Drift,
) {
  offsets = List.filled_by(seconds / interval + 1, i => offset + drift * interval * i)

  // How far out of reach its first fixes are, and the good one after it. Rounding settles a tie.
  meters = offsets.map(north => F64(north.abs()))
  spares = List.filled_by(min(meters.size, 3), i => meters[i] - reach((i + 1) * interval))
  way_back = meters[meters.size - 1] - reach(interval)
  if (spares + [way_back]).any(spare => spare.abs() < 0.01) { return }

  lines = stand_with_glitch(interval, offsets, after: 70)
  if spares.find_where(spare => spare < 0.0) is some(joined) {
    expect lines.first_items(joined) == skips(3, joined)
    expect not lines.has("skip {3 + joined}")
  } else if offsets.size <= 2 {
    expect lines == skips(3, offsets.size)
  } else if way_back > 0.0 {
    expect lines == skips(3, offsets.size) + ["gap"]
  } else {
    expect lines[0] == "gap" and not lines.any(line => line.starts_with("skip"))
  }
}

test "a glitch that's out of reach throughout is skipped, however it moves" (
  interval: Interval,
  first: (Bool, Offset),
  others: List<(Bool, Offset)>,
  after: GoodFixes,
) {
  wild = ([first] + others).first_items(59 / interval + 1)
  offsets = List.filled_by(wild.size, i => {
    beyond = reach((i + 1) * interval).to_int_clamped(0, 999) + wild[i].1 - 19
    if wild[i].0 { beyond } else { -beyond }
  })

  lines = stand_with_glitch(interval, offsets, after)
  expect lines.first_items(offsets.size) == skips(3, offsets.size)
  expect lines.all(line => line.starts_with("skip") or line == "gap")
}

test "a glitch that jumps again, to within reach, is road from there" {
  expect stand_with_glitch(10, [900, 900, 900, 200, 211, 222], after: 0)
    == skips(3, 3) + ["gap", "violation 22"]
}

test "a pause puts a far glitch within reach" {
  // Ten minutes reach 3343 m.
  (north, outcome) =
    each((3300, "allowed 1, gap, violation 20"), (3400, "skip 3, skip 4, skip 5, allowed 1"))
  glitch = List.filled_by(3, i => (601 + i, 10 * i, north, 5))
  expect survey_story([(0, 0, 0, 5), (1, 1, 0, 5)] + glitch).join(", ") == outcome
}

// Last, glitches with poor, wild or late fixes in them.

// Fixes 0 to 300 of a walk east, a second apart and 44 m inside the permit. Those that are off are
// 100 m to the north.
fn walk_by_line(is_off: fn(Int) -> Bool, is_poor: fn(Int) -> Bool) -> List<Text> {
  List.filled_by(301, i => {
    latitude = if is_off(i) { "0.0105" } else { "0.0096" }
    fix_at(i, "{latitude},{longitude_at(500 + i)}", if is_poor(i) { 150 } else { 5 })
  })
}

const no_bridge: Text = "# No gap is bridged."

// Returns the numbers of the skipped fixes, in order. Line 2 is a bridge or `no_bridge`, so fix 0
// is on line 3.
fn skipped_in(replies: [Text]) -> List<Int> {
  starting(replies, "skip").map(reply => number_in(reply, "line") - 3).sorted()
}

fn violation_in(replies: [Text]) -> Int { number_in(replies[replies.size - 3], "violation") }

test "all of a short glitch is skipped, though poor fixes fall in it" {
  (first_poor, last_poor) = each((120, 122), (110, 139))
  fixes = walk_by_line(i => 100 <= i <= 149, i => first_poor <= i <= last_poor)
  replies = report_on([no_bridge] + fixes)
  expect skipped_in(replies) == List.filled_by(50, i => 100 + i)
  expect road_in(replies) == [
    "stretch start=0 meters=110 entry=0.0096000,11.0050000 land=permit:A verdict=allowed",
    "gap from=0.0096000,11.0059900 to=0.0096000,11.0065000",
    "stretch start=110 meters=167 entry=0.0096000,11.0065000 land=permit:A verdict=allowed",
  ]
  expect replies.last() == "total survey meters=277 fixes=301 skipped=50 gaps=1"

  bridged = report_on(["limit bridge 200"] + fixes)
  expect road_in(bridged)
    == ["stretch start=0 meters=334 entry=0.0096000,11.0050000 land=permit:A verdict=allowed"]
  expect bridged.last() == "total survey meters=334 fixes=301 skipped=50 gaps=0 bridged=1"
}

test "fixes that stay in the new place are road, though poor ones fall among them" {
  fixes = walk_by_line(i => i >= 100, i => i >= 117 and i % 30 >= 27)
  expect violation_in(report_on([no_bridge] + fixes)) >= 133
}

test "a glitch isn't joined to the road that comes back after poor fixes" {
  fixes = walk_by_line(i => 100 <= i <= 109, i => 110 <= i <= 134)
  replies = report_on([each(no_bridge, "limit bridge 200")] + fixes)
  expect violation_in(replies) == 0
  expect skipped_in(replies) == List.filled_by(35, i => 100 + i)
}

test "that road waits out the glitch's minute, and is skipped if it stops sooner" {
  fixes = walk_by_line(i => 100 <= i <= 109, i => 110 <= i <= 134)
  too_soon = report_on([no_bridge] + fixes[..160])
  expect starting(too_soon, "skip").last_items(25) == skip_lines(135 + 3, 159 + 3, "isolated")
  expect too_soon.last() == "total survey meters=110 fixes=160 skipped=60 gaps=0"

  in_time = report_on([no_bridge] + fixes[..161])
  expect road_in(in_time)[1..] == [
    "gap from=0.0096000,11.0059900 to=0.0096000,11.0063500",
    "stretch start=110 meters=28 entry=0.0096000,11.0063500 land=permit:A verdict=allowed",
  ]
  expect in_time.last() == "total survey meters=138 fixes=161 skipped=35 gaps=1"
}

// Its place is in meters east and north of a spot that's 5 m inside the permit's north line.
data Sent { seconds: Int, east: F64, north: F64, is_poor: Bool = false }

const start: Point = Point { latitude: 0.009_955, longitude: 11.002 }

fn lines_of(track: [Sent]) -> List<Text> {
  track.map(fix => {
    point = model.moved(start, fix.east, fix.north)
    fix_at(fix.seconds, text_of(point), if fix.is_poor { 150 } else { 5 })
  })
}

// A near tie doesn't count.
fn is_jump(from: Sent, to: Sent) -> Bool {
  (to.east - from.east).hypot(to.north - from.north) > reach(to.seconds - from.seconds) + 0.1
}

// A walk east along the line for three minutes, at up to 2 m/s.
fn road(edit rng: random.Rng, interval: Int) -> List<Sent> {
  pace = 2.0 * rng.float()
  List.filled_by(180 / interval, i => {
    Sent { seconds: i * interval, east: pace * F64(i * interval), north: 0.0 }
  })
}

// Moves these fixes north. They drift by so many meters a second.
fn displace(edit fixes: [Sent], meters: F64, drift: F64 = 0.0) {
  began = fixes[0].seconds
  for edit fix in fixes { fix.north = meters + drift * F64(fix.seconds - began) }
}

fn add_poor_spells(edit fixes: [Sent], edit rng: random.Rng) {
  for _ in 0..1 + rng.below(4) {
    first = rng.below(fixes.size)
    for i in first..min(first + 1 + rng.below(1 + fixes.size / 2), fixes.size) {
      fixes[i].is_poor = true
    }
  }
}

// Checks that just those fixes are skipped.
fn expect_skipped(track: [Sent], from: Int, to: Int) {
  replies = report_on([each(no_bridge, "limit bridge 200")] + lines_of(track))
  expect skipped_in(replies) == List.filled_by(to - from, i => from + i)
  expect violation_in(replies) == 0
}

test "a glitch of under a minute accuses nobody, whatever poor fixes fall in it" {
  var rng = random.new(each(0..600))
  interval = 1 + rng.below(5)
  var track = road(edit rng, interval)
  end = 6 + rng.below(60) / interval
  displace(edit track[5..end], 30.0 + 300.0 * rng.float(), drift: 6.0 * rng.float() - 3.0)
  add_poor_spells(edit track[5..end], edit rng)

  good = track[5..end].filter(fix => not fix.is_poor)
  if good.size < 3 or not good[..3].all(fix => is_jump(track[4], fix)) { return }
  if is_jump(good[good.size - 1], track[end]) { expect_skipped(track, 5, end) }
}

test "whatever is skipped in a glitch that keeps its place, the rest of it isn't road" {
  var rng = random.new(each(0..300))
  var track = road(edit rng, 1)
  end = 15 + rng.below(51)
  displace(edit track[5..end], 150.0 + 100.0 * rng.float())
  for _ in 0..1 + rng.below(4) {
    first = 6 + rng.below(end - 7)
    size = min(1 + rng.below(25), end - 1 - first)
    match rng.below(4) {
      0 => add_poor_spells(edit track[first..first + size], edit rng)
      1 => displace(edit track[first..first + size], 9000.0 + 90_000.0 * rng.float())
      2 => track[first].north = -5000.0
      else => track[first].seconds -= 1 + rng.below(5)
    }
  }

  expect_skipped(track, 5, end)
}

test "nor is a second glitch, soon after the road has come back from the first" {
  var rng = random.new(each(0..300))
  var track = road(edit rng, 1)
  (lost, back) = (8 + rng.below(5), 30 + rng.below(20))
  displace(edit track[5..lost], 120.0)
  for edit fix in track[lost..back] { fix.is_poor = true }

  again = back + 3 + rng.below(10)
  end = again + 3 + rng.below(57)
  displace(edit track[again..end], 60.0 + 100.0 * rng.float())
  if rng.below(2) == 0 { track[again].north = 9000.0 }

  replies = report_on([no_bridge] + lines_of(track))
  expect violation_in(replies) == 0 and skipped_in(replies).last() == end - 1
}

test "fixes that stay in a new place lose at most their first minute, however far it is" {
  var rng = random.new(each(0..300))
  var track = road(edit rng, 1)
  displace(edit track[5..], 50.0 * 200.0.pow(rng.float()))

  // Three good fixes follow each poor spell, as the road always needs to resume.
  var next = 8 + rng.below(30)
  while next < 140 {
    size = 1 + rng.below(30)
    for edit fix in track[next..next + size] { fix.is_poor = true }
    next += size + 3 + rng.below(30)
  }

  expect skipped_in(report_on([no_bridge] + lines_of(track)))
    .all(i => track[i].is_poor or 5 <= i < 65)
}
