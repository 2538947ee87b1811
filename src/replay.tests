// Whole inspections with a repeat width.
import random
import ./client { answer, fix_at, number_in, permit, report_on, starting, summary_of }

// A point is a fix, 250 seconds after the one before, with an accuracy of 5 unless it has another.
fn lines_of(steps: [Str]) -> List<Text> {
  var lines: List<Text> = [permit, "limit repeat 20"]
  for index, step in steps {
    if step[0].is_letter() {
      lines.push(step)
      continue
    }

    (point, stated) = step.cut(' ')
    accuracy = (stated else "5").to_int() else panic("it's a number")
    lines.push(fix_at(250 * index, point, accuracy))
  }

  lines.push("end")
  lines
}

fn spur() -> List<Text> { lines_of(["0,11.005", "0,11.015", "0,11.005"]) }

test "a spur that's walked there and back is counted once" {
  expect answer(spur()) == [
    "stretch start=0 meters=557 entry=0.0000000,11.0050000 land=permit:A verdict=allowed",
    "stretch start=557 meters=5 entry=0.0000000,11.0100000 land=outside verdict=uncertain",
    "stretch start=562 meters=561 entry=0.0000000,11.0100449 land=outside verdict=violation"
      + " breach=outside",
    "repeat start=1123 meters=542 entry=0.0000000,11.0149102 land=outside verdict=violation"
      + " breach=outside",
    "repeat start=1665 meters=5 entry=0.0000000,11.0100449 land=outside verdict=uncertain",
    "repeat start=1670 meters=556 entry=0.0000000,11.0100000 land=permit:A verdict=allowed",
    "total land permit=557 outside=566 buffer=0 protected=0",
    "total verdict allowed=557 uncertain=5 violation=561",
    "total breach outside=561 buffer=0 protected=0",
    "total survey meters=1123 fixes=3 skipped=0 gaps=0 repeated=1103",
  ]
  expect answer(spur().filter(line => not line.starts_with("limit"))).last_items(3) == [
    "total verdict allowed=1113 uncertain=10 violation=1103",
    "total breach outside=1103 buffer=0 protected=0",
    "total survey meters=2226 fixes=3 skipped=0 gaps=0",
  ]
}

test "a repeat never makes another road a repeat" {
  passes = ["0", "0.00015", "0.0003"].map(north => "{north},11.002 {north},11.008").join(" break ")
  replies = answer(lines_of(passes.words().list()))
  expect summary_of(replies) == [
    "stretch start=0 meters=668 land=permit:A verdict=allowed",
    "gap",
    "repeat start=668 meters=668 land=permit:A verdict=allowed",
    "gap",
    "stretch start=1336 meters=668 land=permit:A verdict=allowed",
  ]
  expect replies.last() == "total survey meters=1336 fixes=6 skipped=0 gaps=2 repeated=668"
}

test "square corners lose nothing, and a crossing loses twice the width" {
  replies =
    answer(lines_of(["0,11.002", "0,11.008", "0.002,11.008", "0.002,11.005", "-0.002,11.005"]))
  expect replies[..replies.size - 4] == [
    "stretch start=0 meters=1424 entry=0.0000000,11.0020000 land=permit:A verdict=allowed",
    "repeat start=1424 meters=40 entry=0.0001809,11.0050000 land=permit:A verdict=allowed",
    "stretch start=1464 meters=201 entry=-0.0001809,11.0050000 land=permit:A verdict=allowed",
  ]
}

test "a violation takes the place of uncertain road, whichever was walked first" {
  accuracies = each([30, 5], [5, 30])
  passes = accuracies.map(meters => "0,11.0102 {meters};0.005,11.0102 {meters}").join(";break;")
  replies = answer(lines_of(passes.split(';').list()))
  expect replies.size == 7
  for i, meters in accuracies {
    expect summary_of(replies)[2 * i]
      == if meters == 30 {
        "repeat start={553 * i} meters=553 land=outside verdict=uncertain"
      } else {
        "stretch start={553 * i} meters=553 land=outside verdict=violation breach=outside"
      }
  }

  expect replies[4] == "total verdict allowed=0 uncertain=0 violation=553"
  expect replies[6] == "total survey meters=553 fixes=4 skipped=0 gaps=1 repeated=553"
}

test "a breach repeats one of its kind, whatever the zones' names" {
  replies = answer(lines_of([
    "protected S -0.005,11.001 -0.005,11.009 0,11.009 0,11.001",
    "protected N 0,11.001 0,11.009 0.005,11.009 0.005,11.001",
    "0.00005,11.002",
    "0.00005,11.008",
    "break",
    "-0.00005,11.002",
    "-0.00005,11.008",
  ]))
  expect summary_of(replies) == [
    "stretch start=0 meters=668 land=protected:N verdict=violation breach=protected:N",
    "gap",
    "repeat start=668 meters=668 land=protected:S verdict=violation breach=protected:S",
  ]
  expect replies[5] == "total breach outside=0 buffer=0 protected=668"
}

test "a counted violation of 0 m can stand for a longer one" {
  replies = answer(lines_of(["0,11.009", "0,11.010046", "break", "0,11.009", "0,11.01022"]))
  expect summary_of(replies) == [
    "stretch start=0 meters=111 land=permit:A verdict=allowed",
    "stretch start=111 meters=5 land=outside verdict=uncertain",
    "stretch start=116 meters=0 land=outside verdict=violation breach=outside",
    "gap",
    "repeat start=116 meters=112 land=permit:A verdict=allowed",
    "repeat start=228 meters=5 land=outside verdict=uncertain",
    "repeat start=233 meters=19 land=outside verdict=violation breach=outside",
  ]
  expect replies.has("total verdict allowed=111 uncertain=5 violation=0")
  expect replies.last() == "total survey meters=116 fixes=4 skipped=0 gaps=1 repeated=136"
}

test "a road that goes straight on after a break has no repeats" {
  replies = answer(lines_of(["0,11.002", "0,11.005", "break", "0,11.005", "0,11.008"]))
  expect summary_of(replies) == [
    "stretch start=0 meters=334 land=permit:A verdict=allowed",
    "gap",
    "stretch start=334 meters=334 land=permit:A verdict=allowed",
  ]
  expect replies.last() == "total survey meters=668 fixes=4 skipped=0 gaps=1 repeated=0"
}

test "a width that isn't a number from 1 to 200 is refused" {
  var lines = spur()
  lines[1] = "limit repeat {each("0.5", "201", "wide", "nan", "-20", "", "20 30")}"
  expect answer(lines) == ["error line 2: the repeat width must be from 1 to 200 meters"]
}

test "the last width counts, and may be 1 or 200" {
  (width, repeated) = each(("1", 1112), ("200", 1013))
  var lines = spur()
  lines.insert(2, "limit repeat {width}")
  expect answer(lines).last()
    == "total survey meters={2226 - repeated} fixes=3 skipped=0 gaps=0 repeated={repeated}"
}

test "if the inspection stops, its error is the only line" {
  (last, reason) =
    each(("oops", "unknown command"), ("limit repeat 20", "limits must come before the track"))
  var lines = spur()
  lines[5] = last
  expect answer(lines) == ["error line 6: {reason}"]
}

test "time that goes back gets its error before `end`, with no skips" {
  expect answer(spur()[..5] + spur()[2..5])
    == ["error line 6: time goes back; mend the times, or send `break` before this line"]
}

test "counted road that outgrows the connection's memory gets no totals, in either pass" {
  // The spur's violations are two passages, and the rest of it is a third.
  (memory, line) = each((100, 5), (150, 6))
  replies = answer(spur(), memory)
  expect replies.last()
    == "error line {line}: the counted road is in too many parts to fit in memory"
  expect not replies.any(reply => reply.starts_with("total"))
  expect answer(spur(), 200) == answer(spur())
}

test "an empty track has nothing repeated" {
  expect answer(lines_of([])).last() == "total survey meters=0 fixes=0 skipped=0 gaps=0 repeated=0"
}

// Up to two batches of fixes around the permit's edge, with poor fixes, jumps, pauses and breaks.
fn rough_walk(edit rng: random.Rng) -> List<Text> {
  var lines = List<Text>(), seconds = 0, north = 0.0, east = 11.01
  for _ in 0..rng.below(300) {
    seconds += if rng.below(30) == 0 { 400 } else { 20 }
    north = 0.9 * north + 0.0003 * (rng.float() - 0.5)
    east += 0.1 * (11.01 - east) + 0.0003 * (rng.float() - 0.5)
    lines.push(match rng.below(25) {
      0 => "break"
      1 => fix_at(seconds, "1,11")
      2 => fix_at(seconds, "{north},{east}", 500)
      else => fix_at(seconds, "{north},{east}", 1 + rng.below(6))
    })
  }

  lines
}

// Returns the label of each meter of road, with the gaps in their places.
fn meter_by_meter(replies: [Text]) -> List<Text> {
  replies.flat_map(line => {
    words = line.words().list()
    match words[0] {
      "stretch" | "repeat" => List.filled(number_in(line, "meters"), words[4..].join(" "))
      "gap" => List.filled(1, line)
      else => List<Text>()
    }
  })
}

type Width = Int where 1 <= it <= 200

test "a width changes no road's label, and no skip or gap" (seed: u32, width: Width) {
  var rng = random.new(seed)
  map: List<Text> = ["protected P 0.0002,11 0.0002,12 1,11", "stream S 15 -0.0003,11 -0.0003,12"]
  track = rough_walk(edit rng)
  plain = report_on(map + ["# Every pass is counted."] + track)
  once = report_on(map + ["limit repeat {width}"] + track)
  expect meter_by_meter(once) == meter_by_meter(plain)
  expect starting(once, "skip") == starting(plain, "skip")

  sums =
    ["stretch", "repeat"].map(word => starting(once, word).sum(line => number_in(line, "meters")))
  whole = plain[plain.size - 1]
  expect sums.sum() == number_in(whole, "meters")
  expect once.last()
    == whole.replace("meters={sums.sum()}", "meters={sums[0]}") + " repeated={sums[1]}"
}
