// It doesn't use `lines`, which would drop a byte order mark.
fn answer(text: Str) -> Text {
  var inspection = new()
  inspection.answer(text.split('\n').map(line => copy line.bytes))
}

const permit = "permit A -0.01,11 -0.01,11.01 0.01,11.01 0.01,11\n"
const fix = "fix 2027-01-07T08:00:00Z 0,11 5\n"

// Walks 1113 m east along the equator, across the permit.
fn crossing(map: Str) -> List<Text> {
  stretches_in(answer("{map}\n{fix}fix 2027-01-07T08:05:00Z 0,11.01 5\nend"))
}

// Returns each stretch's length and label.
fn stretches_in(replies: Str) -> List<Text> {
  replies.lines().filter(line => line.starts_with("stretch")).map(line => {
    words = line.words().list()
    "{words[2]} {words[4..].join(" ")}"
  })
}

test "every zone counts, however many there are" {
  count = each(254, 255, 256, 257, 600)
  streams = List.filled_by(count, i => "stream S{i} 0.1 -1,{longitude(i + 1)} 1,{longitude(i + 1)}")
  expect crossing(permit + streams.join("\n")).count(line => line.contains("land=buffer")) == count
}

test "an empty track has totals of 0" {
  expect answer(permit + "end").lines().last() == "total survey meters=0 fixes=0 skipped=0 gaps=0"
}

test "a map that's late or has no permit gets no totals" {
  expect answer(permit + fix + permit + "end")
    == "error line 3: the map must come before the track\n"
  expect answer("stream S 30 0,11 1,11\n" + each(fix, "") + "end")
    == "error line 2: a permit must come before the track\n"
}

const example: Str = embed "../examples/inspection.txt"

test "the example ends as README.md shows" {
  expect answer(example).lines().last_items(7) == [
    "stretch start=909 meters=274 entry=-0.5080000,11.5180000 land=permit:UFA-12 verdict=allowed",
    "stretch start=1183 meters=13 entry=-0.5093333,11.5200000 land=outside verdict=uncertain",
    "stretch start=1196 meters=222 entry=-0.5093693,11.5201078 land=outside verdict=violation"
      + " breach=outside",
    "total land permit=831 outside=235 buffer=62 protected=290",
    "total verdict allowed=831 uncertain=43 violation=544",
    "total breach outside=222 buffer=52 protected=270",
    "total survey meters=1418 fixes=6 skipped=1 gaps=0",
  ]
}

test "a damaged line gets the last word, wherever it comes and however the lines are batched" {
  var lines = example.lines().map(line => copy line.bytes)
  at = each(0..lines.size)
  lines.insert(at, copy each("fix 2027-01-07T08:00:00Z 0,11", "protected P 0,11 0,12").bytes)
  var inspection = new()
  replies = lines.chunks(each(1, 5, 99)).map(batch => inspection.answer(batch)).join("").lines()
  expect replies[replies.size - 1].starts_with("error line {at + 1}: ")
  expect not replies.any(line => line.starts_with("total"))
}

test "each limit can be raised" {
  (limit, second_fix) = each(
    ("speed 70", "08:01:00Z 0,11.01 5"),
    ("pause 900", "08:15:00Z 0,11.01 5"),
    ("accuracy 150", "08:05:00Z 0,11.01 150"),
  )
  track = "{fix}fix 2027-01-07T{second_fix}\nend"
  expect answer(permit + track).ends_with("meters=0 fixes=2 skipped=2 gaps=0\n")
  expect answer("{permit}limit {limit}\n{track}")
    .ends_with("meters=1113 fixes=2 skipped=0 gaps=0\n")
  expect answer("{permit}{fix}limit {limit}") == "error line 3: limits must come before the track\n"
}

test "a break leaves a gap, and the next road may be from an earlier day" {
  replies = answer("""
    {permit}{fix}fix 2027-01-07T08:02:00Z 0,11.001 5
    fix 2027-01-07T08:02:01Z 0,12 5
    break
    fix 2027-01-06T08:00:00Z 0,11.002 5
    fix 2027-01-06T08:02:00Z 0,11.003 5
    end
    """)
    .lines()
  expect replies[..4] == [
    "skip line=4 reason=jump",
    "stretch start=0 meters=111 entry=0.0000000,11.0000000 land=permit:A verdict=allowed",
    "gap from=0.0000000,11.0010000 to=0.0000000,11.0020000",
    "stretch start=111 meters=112 entry=0.0000000,11.0020000 land=permit:A verdict=allowed",
  ]
  expect replies.last() == "total survey meters=223 fixes=5 skipped=1 gaps=1"
}

// A fix that's `seconds` after 08:00.
fn fix_at(seconds: Int, point: Str, accuracy: Int = 5) -> Text {
  "fix {Moment.from_seconds(1_799_308_800 + seconds)} {point} {accuracy}\n"
}

// The longitude that's this many hundred-thousandths of a degree, or 1.113 m, east of 11° E.
fn longitude(steps: Int) -> Text { "11.{steps.zero_pad(5)}" }

// Fixes 0 to `last` of a walk east from the middle of the permit, a second apart.
fn walk(last: Int) -> List<Text> {
  List.filled_by(last + 1, i => fix_at(i, "0,{longitude(500 + i)}"))
}

fn report_on(fixes: [Text]) -> List<Text> {
  answer("{permit}{fixes.join("")}end").lines().map(line => copy line)
}

const byte_order_mark = "\u{feff}"

test "files that were saved with a byte order mark are read" {
  track = "{fix}fix 2027-01-07T08:05:00Z 0,11.01 5\nend"
  expect answer(byte_order_mark + permit + byte_order_mark + track) == answer(permit + track)
}

test "one mark at the start of any line changes no reply, even to a blank or a damaged line" {
  plain = "limit speed 30\n" + example.replace("\nend", "\n{each("", "break", "fix 0,11")}\nend")
  var lines: List<Text> = plain.lines().map(line => copy line)
  lines[each(0..lines.size)].insert(0, byte_order_mark)
  expect answer(lines.join("\n")) == answer(plain)
}

test "a second mark is refused, and so is one later in the line" {
  expect answer(permit + each(byte_order_mark, " ") + byte_order_mark + "end")
    == "error line 2: unknown command\n"
}

// The walk, with fixes 100 to 102 dated an hour ahead.
fn wrong_clock(last: Int) -> List<Text> {
  var fixes = walk(last)
  for i in 100..=102 { fixes[i] = fix_at(3600 + i, "0,{longitude(500 + i)}") }
  fixes
}

fn time_goes_back(line: Int) -> Text {
  "error line {line}: time goes back; mend the times, or send `break` before this line"
}

test "a minute of backdated fixes stops the inspection, and the lines so far stand" {
  expect report_on(wrong_clock(each(163, 1000)))
    == [
      "stretch start=0 meters=110 entry=0.0000000,11.0050000 land=permit:A verdict=allowed",
      "gap from=0.0000000,11.0059900 to=0.0000000,11.0060000",
    ]
      + List.filled_by(61, i => "skip line={105 + i} reason=out_of_order")
      + [time_goes_back(105)]
}

test "59 seconds of them are only skipped" {
  expect report_on(wrong_clock(162)).last() == "total survey meters=112 fixes=163 skipped=60 gaps=1"
}

test "a `break` where time goes back has all the road measured" {
  fixes = wrong_clock(1000)
  lines = report_on(fixes[..103] + ["break\n"] + fixes[103..])
  expect lines.has("total verdict allowed=554 uncertain=5 violation=552")
  expect lines.last() == "total survey meters=1111 fixes=1001 skipped=0 gaps=2"
}

type Minutes = Int where 1 <= it <= 3000
type Interval = Int where 1 <= it <= 30

// That covers a track that's sent twice, and two days' tracks in the wrong order.
test "a track whose time goes back, and runs on for a minute, never gets totals" (
  minutes_back: Minutes,
  interval: Interval,
  is_noisy: Bool,
) {
  var fixes = walk(60)
  for step in 0..=60.ceil_div(interval) {
    seconds = 60 - 60 * minutes_back + min(step * interval, 60)
    fixes.push(fix_at(seconds, "0,{longitude(500 + step)}"))
    if is_noisy { fixes += [fix_at(seconds, "0,11"), fix_at(999, "0,11", 150)] }
  }

  lines = report_on(fixes + ["break\n"] + walk(9))
  expect lines.last() == time_goes_back(63)
  expect not lines.any(line => line.starts_with("total"))
}

test "a row is three or more backdated fixes, each later than the one before" {
  // The road ends at 501 seconds, and these follow from line 4. A `?` marks an inaccurate fix.
  (times, first_line) = each(
    ("0 30 60", 4),
    ("441 470 501", 4),        // The road's own time is backdated too.
    ("0 400", 0),              // Two are too few,
    ("0 400 400", 0),          // and a repeated time doesn't count,
    ("0 30 60?", 0),           // nor an inaccurate fix,
    ("0 30 60? 60", 0),        // nor one that repeats its time.
    ("0 0 30 900? 9? 60", 4),  // None of those interrupts a row.
    ("0 30 20 60", 0),         // A fix that's earlier begins a new row,
    ("0 30 20 60 80", 6),
    ("0 30 9? 30 60 90", 7),  // and so does one that's no later.
    ("0 30 502 60", 0),       // A fix that joins the road ends a row,
    ("0 30 9000 60", 0),      // and so does one that's held,
    ("0 30 502 60 90 120", 7),
    ("0 30 break 60 90 120", 0),  // and a `break`.
  )
  sent = "500 501 {times}".words().map(word => {
    seconds = word.trim_suffix("?").to_int() else return "{word}\n"
    fix_at(seconds, "0,11.005", if word.ends_with("?") { 150 } else { 5 })
  })

  ending = if first_line == 0 { "total survey" } else { time_goes_back(first_line) }
  expect report_on(sent).last() is some(line) and line.starts_with(ending)
}
