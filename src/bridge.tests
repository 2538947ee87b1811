// Whole inspections with `limit bridge`.
import ./replay { answer, fix_at, outline_of, permit }

// The point on the equator that's this many ten-thousandths of a degree, or 11.13 m, east of 11° E.
fn east(steps: Int) -> Text { "0,11.{steps.zero_pad(4)}" }

// Ten fixes, 10 seconds and one step apart. The poor ones leave a gap of 44.5 m.
fn walk(from: Int = 20, accuracies: [Int] = [5, 5, 5, 150, 150, 150, 5, 5, 5, 5]) -> List<Text> {
  List.filled_by(accuracies.size, i => fix_at(10 * i, "{east(from + i)} {accuracies[i]}"))
}

fn report_on(lines: [Text], bridge: Str = "50") -> List<Text> {
  answer(["{permit}", "limit bridge {bridge}"] + lines + ["end"])
}

fn road_in(replies: [Text]) -> List<Text> {
  outline_of(replies).filter(line => not line.starts_with("skip"))
}

test "a bridged gap has no line and ends no stretch, and its fixes are still skipped" {
  expect report_on(walk()) == [
    "skip line=6 reason=inaccurate",
    "skip line=7 reason=inaccurate",
    "skip line=8 reason=inaccurate",
    "stretch start=0 meters=100 entry=0.0000000,11.0020000 land=permit:A verdict=allowed",
    "total land permit=100 outside=0 buffer=0 protected=0",
    "total verdict allowed=100 uncertain=0 violation=0",
    "total breach outside=0 buffer=0 protected=0",
    "total survey meters=100 fixes=10 skipped=3 gaps=0 bridged=1",
  ]
}

test "a gap that's longer than the limit stays" {
  replies = report_on(walk(), bridge: "44")
  expect replies[3..6] == [
    "stretch start=0 meters=22 entry=0.0000000,11.0020000 land=permit:A verdict=allowed",
    "gap from=0.0000000,11.0022000 to=0.0000000,11.0026000",
    "stretch start=22 meters=34 entry=0.0000000,11.0026000 land=permit:A verdict=allowed",
  ]
  expect replies.last() == "total survey meters=56 fixes=10 skipped=3 gaps=1 bridged=0"
}

test "a bridge is cut at the permit's edge" {
  expect report_on(walk(96, [5, 5, 5, 150, 150, 150, 6, 5, 5, 5]))[3..7] == [
    "stretch start=0 meters=45 entry=0.0000000,11.0096000 land=permit:A verdict=allowed",
    "stretch start=45 meters=6 entry=0.0000000,11.0100000 land=outside verdict=uncertain",
    "stretch start=51 meters=49 entry=0.0000000,11.0100539 land=outside verdict=violation"
      + " breach=outside",
    "total land permit=45 outside=55 buffer=0 protected=0",
  ]
}

test "a patch that's all in the gap is found" {
  patch: Text = "protected P -0.001,11.0023 -0.001,11.0025 0.001,11.0025 0.001,11.0023"
  expect road_in(report_on([patch] + walk())) == [
    "stretch start=0 meters=33 land=permit:A verdict=allowed",
    "stretch start=33 meters=5 land=protected:P verdict=uncertain",
    "stretch start=38 meters=13 land=protected:P verdict=violation breach=protected:P",
    "stretch start=51 meters=5 land=protected:P verdict=uncertain",
    "stretch start=56 meters=44 land=permit:A verdict=allowed",
  ]
}

test "a long pause is bridged, but a `break` isn't" {
  var lines = List.filled_by(6, i => fix_at(10 * i + 600 * (i / 3), "{east(20 + i)} 5"))
  expect road_in(report_on(lines)) == ["stretch start=0 meters=56 land=permit:A verdict=allowed"]
  expect report_on(lines).last() == "total survey meters=56 fixes=6 skipped=0 gaps=0 bridged=1"

  lines.insert(3, "break")
  expect report_on(lines).last() == "total survey meters=45 fixes=6 skipped=0 gaps=1 bridged=0"
}

test "a `break` anywhere among the skipped fixes keeps the gap" {
  var lines = walk()
  lines.insert(each(3..7), "break")
  expect report_on(lines).last() == "total survey meters=56 fixes=10 skipped=3 gaps=1 bridged=0"
}

test "fixes that are too few to resume the road get no bridge" {
  replies = report_on(walk()[..8])
  expect replies[3..5] == ["skip line=9 reason=isolated", "skip line=10 reason=isolated"]
  expect replies.last() == "total survey meters=22 fixes=8 skipped=5 gaps=0 bridged=0"
}

test "bridged road is counted once" {
  replies = report_on(["limit repeat 20"] + walk() + [fix_at(190, "0,11.002 5")])
  expect road_in(replies) == [
    "stretch start=0 meters=110 land=permit:A verdict=allowed",
    "repeat start=110 meters=90 land=permit:A verdict=allowed",
  ]
  expect replies.last() == "total survey meters=110 fixes=11 skipped=3 gaps=0 repeated=90 bridged=1"
}

test "a jump that's shorter than the limit stays a gap" {
  // That's 33 m in a second, and the track stays there for a minute.
  lines = walk()[..3] + [21, 22, 23, 81].map(seconds => fix_at(seconds, "{east(25)} 5"))
  expect report_on(lines).last() == "total survey meters=22 fixes=7 skipped=0 gaps=1 bridged=0"
}

test "a road under canopy comes back whole" {
  // It's 1000 steps of 2 m, and the last three fixes of every thirty are poor.
  lines = List.filled_by(1001, i => {
    fix_at(i, "0,{11.0 + F64(2 * i) / 111_319.491} {if i % 30 < 27 { 5 } else { 150 }}")
  })

  expect report_on(lines).last()
    == "total survey meters=2000 fixes=1001 skipped=99 gaps=0 bridged=33"
}

test "a bridge that isn't a number above 0 and at most 200 is refused" {
  expect report_on(walk(), bridge: each("0", "201", "far", "-5", "nan", "200.001"))
    == ["error line 2: the bridge must be above 0 and at most 200 meters"]
}

test "a limit that's unknown or badly formed gets all their names" {
  expect answer([permit, each("limit bridge", "limit bridge 5 6", "limit height 5", "limit")])
    == ["error line 2: write limit speed|pause|accuracy|repeat|bridge NUMBER"]
}

test "the last bridge counts, and it has to come before the track" {
  expect report_on(["limit bridge 200"] + walk(), bridge: "0.1").last() == report_on(walk()).last()
  expect report_on(walk()[..1] + ["limit bridge 50"])
    == ["error line 4: limits must come before the track"]
}

test "an empty track has nothing bridged" {
  expect report_on([]).last() == "total survey meters=0 fixes=0 skipped=0 gaps=0 bridged=0"
}
