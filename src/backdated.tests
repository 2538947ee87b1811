// Whole inspections of tracks whose time goes back.
import ./client { fix_at, longitude_at, report_on, skip_lines, walk_east }

// A walk east, with fixes 100 to 102 dated an hour ahead.
fn wrong_clock(last: Int) -> List<Text> {
  var fixes = walk_east(last)
  for i in 100..=102 { fixes[i] = fix_at(3600 + i, "0,{longitude_at(500 + i)}") }
  fixes
}

fn time_goes_back(line: Int) -> Text {
  "error line {line}: time goes back; mend the times, or send `break` before this line"
}

test "a minute of backdated fixes stops the inspection, and the lines so far stand" {
  expect report_on(wrong_clock(each(163, 1000)))
    == [
      "stretch start=0 meters=110 entry=0.0000000,11.0050000 land=permit:A verdict=allowed",
      "gap from=0.0000000,11.0059900 to=0.0000000,11.0060000",
    ]
      + skip_lines(105, 165, "out_of_order")
      + [time_goes_back(105)]
}

test "59 seconds of them are only skipped" {
  expect report_on(wrong_clock(162)).last() == "total survey meters=112 fixes=163 skipped=60 gaps=1"
}

test "a `break` where time goes back has all the road measured" {
  fixes = wrong_clock(1000)
  lines = report_on(fixes[..103] + ["break"] + fixes[103..])
  expect lines.has("total verdict allowed=554 uncertain=5 violation=552")
  expect lines.last() == "total survey meters=1111 fixes=1001 skipped=0 gaps=2"
}

type Minutes = Int where 1 <= it <= 3000
type Interval = Int where 1 <= it <= 30

// That covers a track that's sent twice, and two days' tracks in the wrong order.
test "a track whose time goes back, and runs on for a minute, never gets totals" (
  minutes_back: Minutes,
  interval: Interval,
  is_noisy: Bool,
) {
  var fixes = walk_east(60)
  for step in 0..=60.ceil_div(interval) {
    seconds = 60 - 60 * minutes_back + min(step * interval, 60)
    fixes.push(fix_at(seconds, "0,{longitude_at(500 + step)}"))
    if is_noisy { fixes += [fix_at(seconds, "0,11"), fix_at(999, "0,11", 150)] }
  }

  lines = report_on(fixes + ["break"] + walk_east(9))
  expect lines.last() == time_goes_back(63)
  expect not lines.any(line => line.starts_with("total"))
}

test "a row is three or more backdated fixes, each later than the one before" {
  // The road ends at 501 seconds, and these follow from line 4. A `?` marks an inaccurate fix.
  (times, first_line) = each(
    ("0 30 60", 4),
    ("441 470 501", 4),        // The road's own time is backdated too.
    ("0 400", 0),              // Two are too few,
    ("0 400 400", 0),          // and a repeated time doesn't count,
    ("0 30 60?", 0),           // nor an inaccurate fix,
    ("0 30 60? 60", 0),        // nor one that repeats its time.
    ("0 0 30 900? 9? 60", 4),  // None of those interrupts a row.
    ("0 30 20 60", 0),         // A fix that's earlier begins a new row,
    ("0 30 20 60 80", 6),
    ("0 30 9? 30 60 90", 7),  // and so does one that's no later.
    ("0 30 502 60", 0),       // A fix that joins the road ends a row,
    ("0 30 9000 60", 0),      // and so does one that's held,
    ("0 30 502 60 90 120", 7),
    ("0 30 break 60 90 120", 0),  // and a `break`.
  )
  sent = "500 501 {times}".words().map(word => {
    seconds = word.trim_suffix("?").to_int() else return "{word}"
    fix_at(seconds, "0,11.005", if word.ends_with("?") { 150 } else { 5 })
  })

  ending = if first_line == 0 { "total survey" } else { time_goes_back(first_line) }
  expect report_on(sent).last() is some(line) and line.starts_with(ending)
}
