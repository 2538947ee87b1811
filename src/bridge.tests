// Whole inspections with `limit bridge`.
import random
import ./client {
  answer, fix_at, longitude_at, permit, report_on, road_in, starting, summary_of, text_of,
}
import ./geo { Point }
import ./model
import ./places { near_origin }

// The point on the equator that's this many ten-thousandths of a degree, or 11.13 m, east of 11° E.
fn east(steps: Int) -> Text { "0,11.{steps.zero_pad(4)}" }

// Ten fixes, 10 seconds and one step apart. The poor ones leave a gap of 44.5 m.
fn walk(from: Int = 20, accuracies: [Int] = [5, 5, 5, 150, 150, 150, 5, 5, 5, 5]) -> List<Text> {
  List.filled_by(accuracies.size, i => fix_at(10 * i, east(from + i), accuracies[i]))
}

// The lines begin at line 3.
fn bridged_report(lines: [Text], bridge: Str = "50") -> List<Text> {
  report_on(["limit bridge {bridge}"] + lines)
}

test "a bridged gap has no line and ends no stretch, and its fixes are still skipped" {
  expect bridged_report(walk()) == [
    "skip line=6 reason=inaccurate",
    "skip line=7 reason=inaccurate",
    "skip line=8 reason=inaccurate",
    "stretch start=0 meters=100 entry=0.0000000,11.0020000 land=permit:A verdict=allowed",
    "total land permit=100 outside=0 buffer=0 protected=0",
    "total verdict allowed=100 uncertain=0 violation=0",
    "total breach outside=0 buffer=0 protected=0",
    "total survey meters=100 fixes=10 skipped=3 gaps=0 bridged=1",
  ]
}

test "a gap that's longer than the limit stays" {
  replies = bridged_report(walk(), bridge: "44")
  expect replies[3..6] == [
    "stretch start=0 meters=22 entry=0.0000000,11.0020000 land=permit:A verdict=allowed",
    "gap from=0.0000000,11.0022000 to=0.0000000,11.0026000",
    "stretch start=22 meters=34 entry=0.0000000,11.0026000 land=permit:A verdict=allowed",
  ]
  expect replies.last() == "total survey meters=56 fixes=10 skipped=3 gaps=1 bridged=0"
}

test "a bridge is cut at the permit's edge" {
  expect bridged_report(walk(96, [5, 5, 5, 150, 150, 150, 6, 5, 5, 5]))[3..7] == [
    "stretch start=0 meters=45 entry=0.0000000,11.0096000 land=permit:A verdict=allowed",
    "stretch start=45 meters=6 entry=0.0000000,11.0100000 land=outside verdict=uncertain",
    "stretch start=51 meters=49 entry=0.0000000,11.0100539 land=outside verdict=violation"
      + " breach=outside",
    "total land permit=45 outside=55 buffer=0 protected=0",
  ]
}

test "a patch that's all in the gap is found" {
  patch: Text = "protected P -0.001,11.0023 -0.001,11.0025 0.001,11.0025 0.001,11.0023"
  expect summary_of(road_in(bridged_report([patch] + walk()))) == [
    "stretch start=0 meters=33 land=permit:A verdict=allowed",
    "stretch start=33 meters=5 land=protected:P verdict=uncertain",
    "stretch start=38 meters=13 land=protected:P verdict=violation breach=protected:P",
    "stretch start=51 meters=5 land=protected:P verdict=uncertain",
    "stretch start=56 meters=44 land=permit:A verdict=allowed",
  ]
}

test "a long pause is bridged, but a `break` isn't" {
  var lines = List.filled_by(6, i => fix_at(10 * i + 600 * (i / 3), east(20 + i)))
  expect summary_of(road_in(bridged_report(lines)))
    == ["stretch start=0 meters=56 land=permit:A verdict=allowed"]
  expect bridged_report(lines).last() == "total survey meters=56 fixes=6 skipped=0 gaps=0 bridged=1"

  lines.insert(3, "break")
  expect bridged_report(lines).last() == "total survey meters=45 fixes=6 skipped=0 gaps=1 bridged=0"
}

test "a `break` anywhere among the skipped fixes keeps the gap" {
  var lines = walk()
  lines.insert(each(3..7), "break")
  expect bridged_report(lines).last()
    == "total survey meters=56 fixes=10 skipped=3 gaps=1 bridged=0"
}

test "fixes that are too few to resume the road get no bridge" {
  replies = bridged_report(walk()[..8])
  expect replies[3..5] == ["skip line=9 reason=isolated", "skip line=10 reason=isolated"]
  expect replies.last() == "total survey meters=22 fixes=8 skipped=5 gaps=0 bridged=0"
}

test "bridged road is counted once" {
  replies = bridged_report(["limit repeat 20"] + walk() + [fix_at(190, "0,11.002")])
  expect summary_of(road_in(replies)) == [
    "stretch start=0 meters=110 land=permit:A verdict=allowed",
    "repeat start=110 meters=90 land=permit:A verdict=allowed",
  ]
  expect replies.last() == "total survey meters=110 fixes=11 skipped=3 gaps=0 repeated=90 bridged=1"
}

test "a jump that's shorter than the limit stays a gap" {
  // That's 33 m in a second, and the track stays there for a minute.
  lines = walk()[..3] + [21, 22, 23, 81].map(seconds => fix_at(seconds, east(25)))
  expect bridged_report(lines).last() == "total survey meters=22 fixes=7 skipped=0 gaps=1 bridged=0"
}

test "a road under canopy comes back whole" {
  // It's 1000 steps of 2 m, and the last three fixes of every thirty are poor.
  lines = List.filled_by(1001, i => {
    fix_at(i, text_of(near_origin(F64(2 * i), 0.0)), if i % 30 < 27 { 5 } else { 150 })
  })

  expect bridged_report(lines).last()
    == "total survey meters=2000 fixes=1001 skipped=99 gaps=0 bridged=33"
}

test "a bridge makes a stand of a turn with a pause in it, and so can hide its violation" {
  // The walk goes 50 m past the permit's line, and comes back ten minutes later.
  fixes = List.filled_by(291, i => {
    fix_at(if i < 146 { i } else { i + 600 }, "0,{longitude_at(900 + min(i, 290 - i))}", 20)
  })

  plain = report_on(fixes)
  expect plain.has("total verdict allowed=223 uncertain=40 violation=59")
  expect plain.last() == "total survey meters=322 fixes=291 skipped=0 gaps=1"

  bridged = bridged_report(fixes)
  expect bridged.has("total verdict allowed=222 uncertain=23 violation=0")
  expect bridged.last() == "total survey meters=245 fixes=291 skipped=0 gaps=0 bridged=1"
}

test "a bridge that isn't a number above 0 and at most 200 is refused" {
  expect bridged_report(walk(), bridge: each("0", "201", "far", "-5", "nan", "200.001"))
    == ["error line 2: the bridge must be above 0 and at most 200 meters"]
}

test "a limit that's unknown or badly formed gets all their names" {
  expect answer([permit, each("limit bridge", "limit bridge 5 6", "limit height 5", "limit")])
    == ["error line 2: write limit speed|pause|accuracy|repeat|bridge NUMBER"]
}

test "the last bridge counts, and it has to come before the track" {
  expect bridged_report(["limit bridge 200"] + walk(), bridge: "0.1").last()
    == bridged_report(walk()).last()
  expect bridged_report(walk()[..1] + ["limit bridge 50"])
    == ["error line 4: limits must come before the track"]
}

test "an empty track has nothing bridged" {
  expect bridged_report([]).last() == "total survey meters=0 fixes=0 skipped=0 gaps=0 bridged=0"
}

data Sent { seconds: Int, point: Point, accuracy: Int, is_after_break: Bool }

fn Sent.place(self) -> Text {
  "{@point.latitude.to_fixed(7)},{@point.longitude.to_fixed(7)}"
}

fn Sent.lines(self) -> List<Text> {
  fix = fix_at(@seconds, text_of(@point), @accuracy)
  if @is_after_break { ["break", fix] } else { [fix] }
}

// It has poor spells, glitches, lasting jumps, pauses, late fixes and breaks, by the permit's edge.
fn rough_track(edit rng: random.Rng) -> List<Sent> {
  corner = Point { latitude: 0.005, longitude: 11.01 }
  (interval, stride) = (2 + rng.below(20), 2.0 + 25.0 * rng.float())
  var track = List<Sent>(), seconds = 0, x = 0.0, y = 0.0
  for _ in 0..rng.below(30) {
    spell = rng.below(10)
    if spell == 0 { seconds += 400 }
    if spell == 1 {
      (x, y) = (200.0 * rng.float() - 100.0, 200.0 * rng.float() - 100.0)
    }

    for i in 0..1 + rng.below(8) {
      seconds += interval
      x += stride * (rng.float() - 0.5)
      y += stride * (rng.float() - 0.5)
      track.push(Sent {
        seconds: if spell == 2 and i == 0 { seconds - 30 } else { seconds },
        point: model.moved(corner, x, if spell == 3 { y + 9000.0 } else { y }),
        accuracy: if spell is 4 | 5 { 150 } else { 1 + rng.below(6) },
        is_after_break: rng.below(40) == 0,
      })
    }
  }

  track
}

// Goes by the report without the limit, and returns the track that the bridges amount to. It has
// just the fixes that were used, and they're neighbors unless there's a gap that stays.
fn mended(track: [Sent], first_line: Int, plain: [Text], bridge: F64) -> List<Sent> {
  var kept = List<Sent>(), line = first_line - 1, seconds = 0
  var previous: Sent? = none, is_after_break = false
  for fix in track {
    line += fix.lines().size
    is_after_break = is_after_break or fix.is_after_break
    if plain.any(reply => reply.starts_with("skip line={line} ")) { continue }

    seconds += 200
    if previous is some(from) and plain.has("gap from={from.place()} to={fix.place()}") {
      meters = model.distance(from.point, fix.point)
      reach = F64(fix.seconds - from.seconds) * 20.0 / 3.6 + F64(from.accuracy + fix.accuracy)
      if meters > bridge or meters > reach { seconds += 400 }
    }

    kept.push(Sent { ..fix, seconds, is_after_break: replace(edit is_after_break, false) })
    previous = fix
  }

  kept
}

type Bridge = Int where 1 <= it <= 200

test "bridged road is like any other, and only the count of gaps is split" (
  seed: u32,
  bridge: Bridge,
) {
  var rng = random.new(seed)
  track = rough_track(edit rng)
  map: List<Text> = [
    "protected P 0.0052,11 0.0052,12 1,11",
    "stream S 15 0.0047,11 0.0047,12",
    each("# Every pass is counted.", "limit repeat 15"),
  ]
  sent = map + track.flat_map(fix => fix.lines())
  plain = report_on(["# No gap is bridged."] + sent)
  bridged = bridged_report(sent, "{bridge}")
  expect starting(bridged, "skip") == starting(plain, "skip")

  same_road = mended(track, map.size + 3, plain, F64(bridge)).flat_map(fix => fix.lines())
  expected = report_on(map + same_road)
  expect bridged[..bridged.size - 1].filter(line => not line.starts_with("skip"))
    == expected[..expected.size - 1]

  gaps_lost = starting(plain, "gap").size - starting(expected, "gap").size
  var fields: List<Text> = expected[expected.size - 1].words().map(word => "{word}")
  fields[3] = "fixes={track.size}"
  fields[4] = "skipped={starting(plain, "skip").size}"
  expect bridged.last() == "{fields.join(" ")} bridged={gaps_lost}"
}
