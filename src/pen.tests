// How much road is drawn through a track. Standing still adds little, and real walking counts.
import vectors { Vec2, vec2 }
import ./client { fix_at, longitude_at, report_on, walk_east }
import ./places { near_origin, origin }
import ./stories { new_survey, survey_story }
import ./survey { Counts }

test "a lunch break outside the permit isn't road" {
  hour = List.filled_by(361, i => fix_at(10 * i, ["0,11.01997", "0,11.02003"][i % 2]))
  expect report_on(hour).last() == "total survey meters=0 fixes=361 skipped=0 gaps=0"
}

test "ten hours of standing still count only from the first fix to the last" {
  day = List.filled_by(36_001, i => fix_at(i, ["0,11.01997", "0,11.02003"][i / 7 % 2]))
  expect report_on(day).last() == "total survey meters=0 fixes=36001 skipped=0 gaps=0"
  expect report_on(day[..35_994]).last() == "total survey meters=7 fixes=35994 skipped=0 gaps=0"
}

test "a lunch break isn't road, even if the receiver keeps losing the sky" {
  // The last three fixes of every half minute are too poor to use.
  hour = List.filled_by(3600, i => {
    fix_at(i, ["0,11.01997", "0,11.02003"][i / 15 % 2], if i % 30 < 27 { 5 } else { 150 })
  })

  expect report_on(hour).last() == "total survey meters=7 fixes=3600 skipped=360 gaps=119"
}

test "a short road that's walked again after a `break` counts again" {
  lines = report_on(walk_east(6) + ["break"] + walk_east(6))
  expect lines.last() == "total survey meters=13 fixes=14 skipped=0 gaps=1"
}

test "a straight walk in small steps is cut at the boundary, and keeps its length" {
  lines = report_on(walk_east(1000))
  expect lines[..3] == [
    "stretch start=0 meters=557 entry=0.0000000,11.0050000 land=permit:A verdict=allowed",
    "stretch start=557 meters=5 entry=0.0000000,11.0100000 land=outside verdict=uncertain",
    "stretch start=562 meters=551 entry=0.0000000,11.0100449 land=outside verdict=violation"
      + " breach=outside",
  ]
  expect lines.last() == "total survey meters=1113 fixes=1001 skipped=0 gaps=0"
}

test "a long walk in even steps keeps its whole length" {
  // A tenth of a degree is 11,131.9 m, and each step is 2226.39 mm.
  fixes = List.filled_by(5001, i => fix_at(i, "0,{longitude_at(2 * i)}", 1))
  expect report_on(fixes).last() == "total survey meters=11132 fixes=5001 skipped=0 gaps=0"
}

test "steps to and fro that are longer than both accuracies are road" {
  lines = report_on(List.filled_by(4, i => fix_at(60 * i, ["0,11.02", "0,11.0201"][i % 2])))
  expect lines[0]
    == "stretch start=0 meters=33 entry=0.0000000,11.0200000 land=outside"
      + " verdict=violation breach=outside"
  expect lines.last() == "total survey meters=33 fixes=4 skipped=0 gaps=0"
}

test "a poor first fix doesn't hide the walk after it" {
  fixes = List.filled_by(101, i => {
    fix_at(i, "0,{longitude_at(2000 + min(i, 100 - i))}", if i == 0 { 90 } else { 5 })
  })

  totals = report_on(fixes).last() else panic("a report ends with its totals")
  expect any meters in 90..=112 {
    totals == "total survey meters={meters} fixes=101 skipped=0 gaps=0"
  }
}

test "a few poor fixes can excuse a whole road, unless `limit accuracy` has them skipped" {
  // The road is 77 m outside the permit.
  fixes = List.filled_by(801, i => {
    fix_at(i, "0.0107,{longitude_at(100 + i)}", if i % 8 == 7 { 99 } else { 5 })
  })

  lenient = report_on(fixes)
  expect lenient.has("total verdict allowed=0 uncertain=891 violation=0")
  expect lenient.last() == "total survey meters=891 fixes=801 skipped=0 gaps=0"

  strict = report_on(["limit accuracy 30"] + fixes)
  expect strict.has("total verdict allowed=0 uncertain=0 violation=891")
  expect strict.last() == "total survey meters=891 fixes=801 skipped=100 gaps=0"
}

// A walk east from 111 m inside the permit's line, for so many steps of 1.1 m, and back.
fn out_and_back(steps: Int) -> List<Text> {
  List.filled_by(2 * steps + 1, i => fix_at(i, "0,{longitude_at(900 + min(i, 2 * steps - i))}", 20))
}

test "a turn back that's 50 m past the line may go unreported at an accuracy of 20 m" {
  expect report_on(out_and_back(145)).has("total breach outside=0 buffer=0 protected=0")
}

test "one that's 61 m past it is a violation" {
  expect report_on(out_and_back(155)).any(line => line.ends_with("violation breach=outside"))
}

test "a `break` at the turn has the road drawn right up to it" {
  fixes = out_and_back(145)
  lines = report_on(fixes[..146] + ["break"] + fixes[146..])
  expect lines.has("total breach outside=59 buffer=0 protected=0")
}

test "an hour of standing still outside the permit isn't kilometers of road" {
  wander = [(200, 0), (202, 1), (199, 2), (200, -2), (198, 0), (201, 1), (200, 1)]
  fixes = List.filled_by(3600, i => (i, wander[i % 7].0, wander[i % 7].1, 5))
  expect survey_story(fixes) == ["violation 2"]
}

test "a walk in steps shorter than the accuracy keeps its whole length" {
  expect survey_story(List.filled_by(134, i => (i, i, 0, 10)))
    == ["allowed 100", "uncertain 10", "violation 23"]
}

test "a fix that's passed over still speaks for the road" {
  // The middle fix is too close to move the pen, but it's within its accuracy of the permit.
  middle = each((10, 103, 0, 10), (10, 111, 5, 12))
  expect survey_story([(0, 111, 0, 10), middle, (20, 111, 11, 10)]) == ["uncertain 11"]
}

// A made-up track, with a fix every 100 s so that no step is a jump.
type Outing {
  here: Vec2<F64> = vec2(0.0, 0.0),
  fixes: List<Fix> = [],
  seconds: Int = 0,
  skipped: Size = 0,
  gaps: Size = 0,
  bridge: F64? = none,
}

fn toward(degrees: Int, meters: F64) -> Vec2<F64> {
  angle = F64(degrees).to_radians()
  vec2(angle.cos(), angle.sin()).scale(meters)
}

fn Outing.step(edit self, stride: Vec2<F64>, accuracy: Int) {
  @here = @here + stride
  from = @fixes.last()?.point else origin
  @record(100, places.stepped(from, stride.x, stride.y), accuracy)
}

fn Outing.record(edit self, interval: Int, point: Point, accuracy: Int) {
  @seconds += interval
  time = Moment.from_seconds(@seconds)
  @fixes.push(Fix { line: @fixes.size + 1, time, point, accuracy: F64(accuracy) })
}

// Each of these leaves a gap.
type Dropout = pause | poor_fixes | glitch

fn Outing.drop_out(edit self, dropout: Dropout) {
  @gaps += 1
  if dropout == :pause {
    @seconds += 600
    return
  }

  point = @fixes.last()?.point else panic("the road has begun")
  for _ in 0..3 {
    if dropout == :glitch {
      @record(1, near_origin(0.0, 900_000.0), 5)
    } else {
      @record(1, point, 150)
    }
  }

  // The next step is taken from the last fix.
  @record(1, point, 150)
  @skipped += 4
}

// Returns the meters of road, having checked that only the dropouts made skips and gaps.
fn Outing.measure(self) -> F64 {
  var walk = new_survey(@bridge)
  for fix in @fixes { _ = walk.add(fix) }
  _ = walk.finish()
  if @fixes.size > 1 {
    bridged = if @bridge is none { 0 } else { walk.counts.bridged }
    expect walk.counts
      == Counts { fixes: @fixes.size, skipped: @skipped, gaps: @gaps - bridged, bridged }
  }

  F64(walk.ledger.millimeters) / 1000.0
}

// Each leg is rounded to a millimeter, and this is for up to 100 of them.
const rounding = 0.05

type Degrees = Int where 0 <= it < 360
type Accuracy = Int where 1 <= it <= 100
type Percent = Int where 0 <= it <= 100
type Steps = Int where 0 <= it <= 40
type Stride = Int where 1 <= it <= 1500  // in centimeters
type Repeats = Int where 1 <= it <= 100
type Bridge = Int where 1 <= it <= 200

data Walk { heading: Degrees, stride: Stride, steps: Steps }

// A fix that's off toward `bearing` by this share of its accuracy.
data Wander { bearing: Degrees, share: Percent, accuracy: Accuracy }

fn Wander.error(self) -> Vec2<F64> { toward(@bearing, F64(@accuracy * @share) / 100.0) }

fn Walk.meters(self) -> F64 { F64(@stride * @steps) / 100.0 }

fn Outing.walk(edit self, walk: Walk, accuracy: Int) {
  for _ in 0..walk.steps {
    @step(toward(walk.heading, F64(walk.stride) / 100.0), accuracy)
  }
}

// The stand's first fix is where the outing has got to.
fn Outing.stand(edit self, wander: [Wander], repeats: Int) {
  center = @here - wander[0].error()
  for _ in 0..repeats {
    for fix in wander { @step(center + fix.error() - @here, fix.accuracy) }
  }
}

test "a stand adds at most twice its worst accuracy, wherever it is in the road" (
  before: Walk,
  first: Wander,
  others: List<Wander>,
  repeats: Repeats,
  after: Walk,
  is_even: Bool,
) {
  // The bound is tightest when every fix is as good as the others, and is as far off as it may be.
  wander = ([first] + others).map(fix => {
    if is_even { Wander { ..fix, share: 100, accuracy: first.accuracy } } else { fix }
  })

  worst = wander.map(fix => fix.accuracy).max() else panic("it has a first fix")
  (has_before, has_after) = (each(false, true), each(false, true))

  var outing = Outing {}, allowed = 2.0 * F64(worst)
  if has_before {
    outing.step(vec2(0.0, 0.0), first.accuracy)
    outing.walk(before, first.accuracy)
    allowed += before.meters()
  }

  outing.stand(wander, repeats)
  if has_after {
    outing.walk(after, first.accuracy)
    allowed += after.meters()
  }

  expect outing.measure() <= allowed + rounding
}

test "gaps don't make a stand longer, however many there are or are bridged" (
  before: Walk,
  first: Wander,
  runs: List<(Dropout, Wander, Wander, Wander)>,
  repeats: Steps,
  after: Walk,
  is_even: Bool,
  bridge: Bridge,
) {
  (has_before, has_after) = (each(false, true), each(false, true))
  var outing = Outing {}, walked = 0.0, worst = first.accuracy
  outing.step(vec2(0.0, 0.0), first.accuracy)
  if has_before {
    outing.walk(before, first.accuracy)
    walked += before.meters()
  }

  center = outing.here - first.error()
  outing.stand([first], 1)
  for _ in 0..repeats {
    for (dropout, a, b, c) in runs.first_items(10) {
      outing.drop_out(dropout)
      for drawn in [a, b, c] {
        fix = if is_even { Wander { ..drawn, share: 100, accuracy: first.accuracy } } else { drawn }
        outing.step(center + fix.error() - outing.here, fix.accuracy)
        worst = max(worst, fix.accuracy)
      }
    }
  }

  if has_after {
    outing.walk(after, first.accuracy)
    walked += after.meters()
  }

  // The walk in is drawn before a gap, and the walk out after one, so each may cross the stand too.
  crossings = 1 + [has_before, has_after].count(has => has)
  expect outing.measure() <= walked + F64(2 * worst * crossings) + rounding
  outing.bridge = F64(bridge)
  expect outing.measure() <= walked + F64(2 * worst * crossings) + rounding

  // With no gap left, it's a stand like any other.
  outing.bridge = 2.0 * F64(worst) + rounding
  expect outing.measure() <= walked + F64(2 * worst) + rounding
}

test "a straight walk loses only its gaps, and nothing once they're bridged" (
  heading: Degrees,
  accuracy: Accuracy,
  runs: List<(Stride, Steps, Dropout, Percent)>,
) {
  var outing = Outing {}, walked = 0.0
  outing.step(vec2(0.0, 0.0), accuracy)
  outing.step(vec2(0.0, 0.0), accuracy)
  for (stride, steps, dropout, centimeters_lost) in runs.first_items(10) {
    outing.drop_out(dropout)
    outing.step(toward(heading, F64(centimeters_lost) / 100.0), accuracy)
    run = Walk { heading, stride, steps: 2 + steps / 8 }
    outing.walk(run, accuracy)
    walked += run.meters()
  }

  expect (outing.measure() - walked).abs() <= rounding
  outing.bridge = 2.0
  expect (outing.measure() - outing.here.length()).abs() <= rounding
}

test "a straight walk keeps its whole length, whatever its steps and accuracies" (
  heading: Degrees,
  steps: List<(Stride, Accuracy)>,
) {
  var outing = Outing {}
  outing.step(vec2(0.0, 0.0), 5)
  for (stride, accuracy) in steps { outing.step(toward(heading, F64(stride) / 100.0), accuracy) }
  expect (outing.measure() - outing.here.length()).abs() <= 0.001 * F64(steps.size)
}

test "steps that are longer than both accuracies keep their whole length" (
  steps: List<(Degrees, Stride, Accuracy)>,
) {
  var outing = Outing {}, previous = 5, walked = 0.0
  outing.step(vec2(0.0, 0.0), previous)
  for (heading, extra, accuracy) in steps {
    meters = F64(previous + accuracy) + F64(extra) / 100.0
    outing.step(toward(heading, meters), accuracy)
    walked += meters
    previous = accuracy
  }

  expect (outing.measure() - walked).abs() <= 0.001 * F64(steps.size)
}

test "a poor fix doesn't hide a walk there and back" (heading: Degrees, poor: Percent) {
  var outing = Outing {}
  for i in 0..=100 {
    outing.step(toward(heading, if i <= 50 { 1.0 } else { -1.0 }), if i == poor { 90 } else { 5 })
  }

  // The last 10 m before the turn and the first 10 m after it could be a stand. The poor fix may be
  // the farthest, and then the good ones show a meter less each way.
  expect 78.0 - rounding <= outing.measure() <= 100.0 + rounding
}

test "a slow straight walk keeps its whole length" (heading: Degrees) {
  var outing = Outing {}
  outing.step(vec2(0.0, 0.0), 5)
  for _ in 0..5000 { outing.step(toward(heading, 0.01), 5) }
  expect (outing.measure() - 50.0).abs() <= rounding
}

test "a bend in small steps loses little" {
  // This is a circle of 20 m radius, and legs of 10 m are 1% shorter.
  var outing = Outing {}
  outing.step(vec2(0.0, 0.0), 5)
  for turn in 0..120 { outing.step(toward(3 * turn, 1.05), 5) }
  expect 0.99 * 126.0 <= outing.measure() <= 126.0
}

test "each of many stands along a road is held to twice its accuracy" (
  stops: List<(Degrees, Degrees, Degrees)>,
) {
  var outing = Outing {}
  for (heading, first, second) in stops.first_items(10) {
    outing.stand([first, second].map(bearing => Wander { bearing, share: 100, accuracy: 5 }), 20)
    outing.walk(Walk { heading, stride: 100, steps: 40 }, 5)
  }

  expect outing.measure() <= F64(min(stops.size, 10)) * (10.0 + 40.0) + rounding
}
