// The order of an inspection's lines, and what stops it.
import ./client { along_equator, answer, fix_at, longitude_at, permit, report_on }

const example_file: Str = embed "../examples/inspection.txt"

fn example() -> List<Text> { example_file.lines().map(line => "{line}") }

const readme: Str = embed "../README.md"

test "README.md shows the example, and its whole reply" {
  shown = each(example(), answer(example())).join("\n")
  expect readme.replace("\n    ", "\n").contains("\n\n{shown}\n\n")
}

test "the example ends with its road outside the permit, and its totals" {
  expect answer(example()).last_items(7) == [
    "stretch start=909 meters=274 entry=-0.5080000,11.5180000 land=permit:UFA-12 verdict=allowed",
    "stretch start=1183 meters=13 entry=-0.5093333,11.5200000 land=outside verdict=uncertain",
    "stretch start=1196 meters=222 entry=-0.5093693,11.5201078 land=outside verdict=violation"
      + " breach=outside",
    "total land permit=831 outside=235 buffer=62 protected=290",
    "total verdict allowed=831 uncertain=43 violation=544",
    "total breach outside=222 buffer=52 protected=270",
    "total survey meters=1418 fixes=6 skipped=1 gaps=0",
  ]
}

test "an empty track has totals of 0" {
  expect report_on([]).last() == "total survey meters=0 fixes=0 skipped=0 gaps=0"
}

test "every zone counts, however many there are" {
  count = each(254, 255, 256, 257, 600)
  streams = List.filled_by(count, i => {
    "stream S{i} 0.1 -1,{longitude_at(i + 1)} 1,{longitude_at(i + 1)}"
  })

  expect along_equator([permit] + streams).count(line => line.contains("land=buffer")) == count
}

test "a map that's late or has no permit gets no totals" {
  expect report_on([fix_at(0, "0,11"), permit])
    == ["error line 3: the map must come before the track"]
  expect answer(["stream S 30 0,11 1,11", each(fix_at(0, "0,11"), "end"), "end"])
    == ["error line 2: a permit must come before the track"]
}

test "a damaged line gets the last word, wherever it comes and however the lines are batched" {
  var lines = example().map(line => copy line.bytes)
  at = each(0..lines.size)
  lines.insert(at, copy each("fix 2027-01-07T08:00:00Z 0,11", "protected P 0,11 0,12").bytes)
  var inspection = new()
  replies = lines.chunks(each(1, 5, 99)).map(batch => inspection.answer(batch)).join("").lines()
  expect replies[replies.size - 1].starts_with("error line {at + 1}: ")
  expect not replies.any(line => line.starts_with("total"))
}

test "each limit can be raised" {
  (limit, seconds, accuracy) =
    each(("speed 70", 60, 5), ("pause 900", 900, 5), ("accuracy 150", 300, 150))
  fixes: List<Text> = [fix_at(0, "0,11"), fix_at(seconds, "0,11.01", accuracy)]
  expect report_on(fixes).last() == "total survey meters=0 fixes=2 skipped=2 gaps=0"
  expect report_on(["limit {limit}"] + fixes).last()
    == "total survey meters=1113 fixes=2 skipped=0 gaps=0"
  expect report_on([fixes[0], "limit {limit}"])
    == ["error line 3: limits must come before the track"]
}

test "a break leaves a gap, and the next road may be from an earlier day" {
  replies = report_on([
    "fix 2027-01-07T08:00:00Z 0,11 5",
    "fix 2027-01-07T08:02:00Z 0,11.001 5",
    "fix 2027-01-07T08:02:01Z 0,12 5",
    "break",
    "fix 2027-01-06T08:00:00Z 0,11.002 5",
    "fix 2027-01-06T08:02:00Z 0,11.003 5",
  ])
  expect replies[..4] == [
    "skip line=4 reason=jump",
    "stretch start=0 meters=111 entry=0.0000000,11.0000000 land=permit:A verdict=allowed",
    "gap from=0.0000000,11.0010000 to=0.0000000,11.0020000",
    "stretch start=111 meters=112 entry=0.0000000,11.0020000 land=permit:A verdict=allowed",
  ]
  expect replies.last() == "total survey meters=223 fixes=5 skipped=1 gaps=1"
}

const byte_order_mark = "\u{feff}"

test "files that were saved with a byte order mark are read" {
  (first, second) = (fix_at(0, "0,11"), fix_at(300, "0,11.01"))
  expect answer([byte_order_mark + permit, byte_order_mark + first, second, "end"])
    == report_on([first, second])
}

test "one mark at the start of any line changes no reply, even to a blank or a damaged line" {
  var plain: List<Text> = ["limit speed 30"] + example()
  plain.insert(plain.size - 1, each("", "break", "fix 0,11"))
  var lines = copy plain
  lines[each(0..lines.size)].insert(0, byte_order_mark)
  expect answer(lines) == answer(plain)
}

test "a second mark is refused, and so is one later in the line" {
  expect answer([permit, each(byte_order_mark, " ") + byte_order_mark + "end"])
    == ["error line 2: unknown command"]
}
