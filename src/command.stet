// Reads the lines that a client sends, and checks the range of each number in them.
import time
import ./atlas { Kind }
import ./geo { Point }
import ./track { Fix }

// The most points that one inspection's map may have.
pub const max_points = 500_000

const max_name_size = 100
const byte_order_mark = "\u{feff}"

// The numbers that a client may send for something. With no `floor`, they have to be above 0.
pub data Range { what: Str, unit: Str, floor: F64? = none, ceiling: F64 }

const buffer_widths: Range = Range { what: "width", unit: "meters", ceiling: 10_000.0 }

// What `limit` can set. The ceilings keep a leg short enough to be treated as flat.
pub table Setting | range: Range {
  speed           | Range { what: "speed", unit: "km/h", ceiling: 200.0 }
  pause           | Range { what: "pause", unit: "seconds", ceiling: 3600.0 }
  accuracy        | Range { what: "accuracy", unit: "meters", ceiling: 10_000.0 }
  repeat          | Range { what: "repeat width", unit: "meters", floor: 1.0, ceiling: 200.0 }
  bridge          | Range { what: "bridge", unit: "meters", ceiling: 200.0 }
}

pub type Command =
  | zone(name: Text, kind: Kind, lines: List<List<Point>>)
  | limit(Setting, F64)
  | track(TrackLine)
  | blank

pub type TrackLine = fix(Fix) | break_road | end

// Why an inspection stops, in words for the client. It's about the latest line, unless it has a
// `line` of its own.
pub data Refusal { reason: Text, line: Size? = none }

pub fn too_many_points() -> Refusal {
  Refusal { reason: "a map may have at most {max_points} points" }
}

pub fn parse(line: [u8], line_number: Size) -> Command {
  sent = line.utf8() else fail Refusal { reason: "a line must be UTF-8" }

  // Files are sent one after another, so any line may be a file's first.
  text = sent.trim_prefix(byte_order_mark)
  if text.is_blank() or text.trim_start().starts_with("#") { return :blank }

  if text.words().count() > 2 * max_points { fail too_many_points() }

  words = text.words().list()
  match words {
    ["permit", name, _, ..] => :zone(parse_name(name), :permit, parse_lines(words[2..], 3))
    ["protected", name, _, ..] => :zone(parse_name(name), :protected, parse_lines(words[2..], 3))
    ["permit" | "protected", ..] => fail Refusal { reason: "write {words[0]} NAME LAT,LON ..." }
    ["stream", name, width, _, ..] =>
      :zone(parse_name(name), :stream(buffer_widths.parse(width)), parse_lines(words[3..], 2))
    ["stream", ..] => fail Refusal { reason: "write stream NAME WIDTH LAT,LON ..." }
    ["limit", ..] => parse_limit(words[1..])
    ["fix", when, point, accuracy] => :track(:fix(Fix {
      line: line_number,
      time: parse_time(when),
      point: parse_point(point),
      accuracy: parse_accuracy(accuracy),
    }))
    ["fix", ..] => fail Refusal { reason: "write fix TIME LAT,LON ACCURACY" }
    ["break"] => :track(:break_road)
    ["end"] => :track(:end)
    else => fail Refusal { reason: "unknown command" }
  }
}

// A comma is refused so that a forgotten name can't swallow the first corner.
fn parse_name(word: Str) -> Text {
  if word.size > max_name_size or word.chars.any(c => c == ',' or c.is_unsafe_to_print()) {
    fail Refusal { reason: "a name must be one word of up to {max_name_size} bytes, with no comma" }
  }

  word
}

fn parse_limit(words: [Str]) -> Command {
  usage = Refusal { reason: "write limit {Setting.all.map(each => each.name).join("|")} NUMBER" }
  name = words.first() else fail usage
  setting = Setting.from_name(name) else fail usage

  // The protocol has just one error for a repeat width, whatever is wrong with it.
  [_, value] = words else fail if setting is :repeat { setting.range.refusal() } else { usage }
  :limit(setting, setting.range.parse(value))
}

fn Range.parse(self, word: Str) -> F64 {
  if word.to_float() is some(amount) and @has(amount) { amount } else { fail @refusal() }
}

fn Range.has(self, amount: F64) -> Bool {
  amount <= @ceiling and if @floor is some(least) { amount >= least } else { amount > 0.0 }
}

fn Range.refusal(self) -> Refusal {
  lower = if @floor is some(least) { "from {least} to" } else { "above 0 and at most" }
  Refusal { reason: "the {@what} must be {lower} {@ceiling} {@unit}" }
}

// Reads lists of points with `/` between them.
fn parse_lines(words: [Str], min_points: Int) -> List<List<Point>> {
  var lines = List<List<Point>>(), line = List<Point>()
  for word in words {
    if word == "/" { lines.push(replace(edit line, [])) } else { line.push(parse_point(word)) }
  }

  lines.push(line)
  if lines.any(points => points.size < min_points) {
    fail Refusal { reason: "each part of this shape needs at least {min_points} points" }
  }

  lines
}

fn parse_time(word: Str) -> Moment {
  time.parse(word) else fail Refusal { reason: "write a time as in 2027-01-07T08:30:00Z" }
}

fn parse_point(word: Str) -> Point {
  (before, after) = word.cut(',')
  (some(latitude), some(longitude)) = (before.to_float(), after?.to_float())
    else fail Refusal { reason: "write a point as LAT,LON in degrees, as in -0.52,11.58" }
  if latitude.abs() > 90.0 { fail Refusal { reason: "a latitude must be from -90 to 90" } }
  if longitude.abs() > 180.0 {
    fail Refusal { reason: "a longitude must be from -180 to 180" }
  }

  Point { latitude, longitude }
}

// Receivers state 0 or -1 when they don't know, and that mustn't pass for a perfect fix.
fn parse_accuracy(word: Str) -> F64 {
  if word.to_float() is some(meters) and meters > 0.0 { return meters }
  fail Refusal { reason: "an accuracy must be a number of meters above 0" }
}
