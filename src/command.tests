test "a fix has a time, a point and an accuracy" {
  point = Point { latitude: -0.5, longitude: 11.25 }
  expect parse("fix 1970-01-01T01:00:05+01:00  -0.5,11.25 4.5", 7)
    == :track(:fix(Fix { line: 7, time: Moment.from_seconds(5), point, accuracy: 4.5 }))
}

expect parse(each("", "  ", "# Lopé, day 2"), 1) == :blank

test "a damaged fix is refused" {
  rest = each(
    "",
    "08:00 0,11 5",
    "2027-01-07T08:00:00Z 0,11",
    "2027-01-07T08:00:00Z 0 11 5",
    "2027-01-07T08:00:00Z 0,5,11,2 5",
    "2027-01-07T08:00:00Z 90.1,11 5",
    "2027-01-07T08:00:00Z 0,-180.1 5",
    "2027-01-07T08:00:00Z nan,11 5",
    "2027-01-07T08:00:00Z 0,11 0",
    "2027-01-07T08:00:00Z 0,11 -1",
    "2027-01-07T08:00:00Z 0,11 1e999",
  )
  expect parse("fix {rest}", 1) fails Refusal { .. }
}

test "any bytes are read or refused" (line: List<u8>) {
  _ = parse(line, 1) catch _ {}
}

test "a damaged zone is refused" {
  line = each(
    "permit",
    "permit A",
    "permit A 0,0 0,1",
    "permit 0,0 0,1 1,1 1,0",
    "permit A 0,0 0,1 1,1 /",
    "permit \u{1b}[2J 0,0 0,1 1,1",
    "protected {"P".repeat(101)} 0,0 0,1 1,1",
    "stream S 0,0 0,1 1,1",
    "stream S 30 0,0",
    "stream S 0 0,0 0,1",
    "stream S 10001 0,0 0,1",
  )
  expect parse(line, 1) fails Refusal { .. }
}

test "a limit that's unknown or out of range is refused" {
  rest = each("", "height 5", "speed", "speed 0", "speed 201", "pause 3601", "accuracy 10001")
  expect parse("limit {rest}", 1) fails Refusal { .. }
}
