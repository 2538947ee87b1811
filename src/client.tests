// Helpers for tests of whole inspections. They write a client's lines, and read the replies.
import ./geo { Point }
import ./session

// It's 1113 m from west to east, and reaches 1106 m to each side of the equator.
pub const permit: Text = "permit A -0.01,11 -0.01,11.01 0.01,11.01 0.01,11"

pub fn text_of(point: Point) -> Text { "{point.latitude},{point.longitude}" }

// The longitude that's this many hundred-thousandths of a degree, or 1.113 m, east of 11° E.
pub fn longitude_at(steps: Int) -> Text { "11.{steps.zero_pad(5)}" }

// A fix that's `seconds` after 2027-01-07T08:00:00Z.
pub fn fix_at(seconds: Int, point: Str, accuracy: Int = 5) -> Text {
  "fix {Moment.from_seconds(1_799_308_800 + seconds)} {point} {accuracy}"
}

// Fixes 0 to `last` of a walk east from the middle of the permit, a second and a step apart.
pub fn walk_east(last: Int) -> List<Text> {
  List.filled_by(last + 1, i => fix_at(i, "0,{longitude_at(500 + i)}"))
}

// Returns every reply to these lines, having checked that the last one is whole.
pub fn answer(lines: [Text], memory: Size = session.max_memory) -> List<Text> {
  var inspection = session.new(memory)
  var text = inspection.answer(lines.map(line => copy line.bytes))
  while not inspection.takes_lines() and not inspection.is_over() { text += inspection.answer([]) }

  var replies = text.split('\n').map(line => "{line}")
  expect replies.pop() == ""
  replies
}

// The same, with the usual permit as line 1, and `end` as the last.
pub fn report_on(lines: [Text]) -> List<Text> { answer([permit] + lines + ["end"]) }

// Returns the summary of a road of two fixes. The map has to have its own permit.
pub fn one_leg(map: [Text], from: Str, to: Str, accuracy: Int = 5) -> List<Text> {
  summary_of(answer(map + [fix_at(0, from, accuracy), fix_at(250, to, accuracy), "end"]))
}

// The same, for 1113 m east along the equator, from one side of the usual permit to the other.
pub fn along_equator(map: [Text]) -> List<Text> { one_leg(map, "0,11", "0,11.01") }

// Leaves out the totals and the points.
pub fn summary_of(replies: [Text]) -> List<Text> {
  replies
    .filter(line => not line.starts_with("total"))
    .map(line => line.words().filter(word => not word.has(',')).join(" "))
}

// Leaves out the totals and the skips.
pub fn road_in(replies: [Text]) -> List<Text> {
  replies.filter(line => not line.starts_with("total") and not line.starts_with("skip"))
}

pub fn starting(replies: [Text], word: Str) -> List<Text> {
  replies.filter(line => line.starts_with(word))
}

pub fn number_in(line: Str, name: Str) -> Int {
  word =
    line.words().first_where(each => each.starts_with("{name}=")) else panic("it has the field")
  word[name.size + 1..].to_int() else panic("it's a number")
}

// The replies that skip each of these lines.
pub fn skip_lines(first: Int, last: Int, reason: Str) -> List<Text> {
  List.filled_by(last - first + 1, i => "skip line={first + i} reason={reason}")
}
