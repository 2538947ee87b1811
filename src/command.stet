// Reads the lines that a client sends, and checks the range of each number in them.
import time
import ./geo { Point }

pub type Command = fix(time: Moment, point: Point, accuracy: F64) | end | blank

// Why a line is refused, in words for the client.
pub data Refusal { reason: Text }

pub fn parse(line: [u8]) -> Command {
  text = line.utf8() else fail Refusal { reason: "a line must be UTF-8" }
  if text.is_blank() or text.trim_start().starts_with("#") { return :blank }

  match text.words().list() {
    ["fix", when, point, accuracy] =>
      :fix(parse_time(when), parse_point(point), parse_accuracy(accuracy))
    ["fix", ..] => fail Refusal { reason: "write fix TIME LAT,LON ACCURACY" }
    ["end"] => :end
    else => fail Refusal { reason: "unknown command" }
  }
}

fn parse_time(word: Str) -> Moment {
  time.parse(word) else fail Refusal { reason: "write a time as in 2027-01-07T08:30:00Z" }
}

fn parse_point(word: Str) -> Point {
  (before, after) = word.cut(',')
  (some(latitude), some(longitude)) = (before.to_float(), after?.to_float())
    else fail Refusal { reason: "write a point as LAT,LON in degrees, as in -0.52,11.58" }
  if latitude.abs() > 90.0 { fail Refusal { reason: "a latitude must be from -90 to 90" } }
  if longitude.abs() > 180.0 {
    fail Refusal { reason: "a longitude must be from -180 to 180" }
  }

  Point { latitude, longitude }
}

// Receivers state 0 or -1 when they don't know, and that mustn't pass for a perfect fix.
fn parse_accuracy(word: Str) -> F64 {
  if word.to_float() is some(meters) and meters > 0.0 { return meters }
  fail Refusal { reason: "an accuracy must be a number of meters above 0" }
}
