// Which fixes are joined, bridged or skipped. Glitches have their own tests, in glitch.tests.
import ./client { fix_at, longitude_at, report_on, skip_lines, summary_of, walk_east }
import ./stories { steps_for, track_story }

test "a wild first or last fix is skipped" {
  expect track_story([(0, 900, 5), (1, 1, 5), (2, 2, 5), (3, 900, 5)])
    == "isolated 1, start 2, 2-3, jump 4"
}

test "both accuracies count toward what's possible" {
  // 20 km/h is 50 m in 9 s.
  expect track_story([(0, 0, 3), (9, 59, 7)]) == "start 1, 1-2"
  expect track_story([(0, 0, 3), (9, 61, 7)]) == "isolated 1, isolated 2"
}

test "a long pause isn't road" {
  expect track_story([(0, 0, 5), (300, 50, 5), (601, 99, 5), (602, 99, 5), (603, 99, 5)])
    == "start 1, 1-2, start 3, 3-4, 4-5"
}

test "the road isn't guessed across three skipped fixes" {
  expect track_story([(0, 0, 5), (1, 1, 100), (2, 2, 101), (3, 3, 101), (4, 4, 101), (5, 5, 5)])
    == "start 1, 1-2, inaccurate 3, inaccurate 4, inaccurate 5, isolated 6"
}

test "a date far in the future doesn't block the fixes after it" {
  expect track_story([
    (9_000_000_000, 0, 5),
    (0, 0, 5),
    (1, 1, 5),
    (9_000_000_000, 2, 5),
    (3, 3, 5),
  ]) == "isolated 1, start 2, 2-3, isolated 4, 3-5"
}

test "repeated and late fixes are skipped" {
  expect track_story([(5, 0, 5), (5, 0, 5), (6, 1, 5), (2, 2, 5), (7, 3, 5)])
    == "repeated_time 2, start 1, 1-3, backdated 4, 3-5"
}

test "a track that's sent newest first is all skipped, with no error" {
  replies = report_on(walk_east(1000).reversed())
  expect summary_of(replies) == skip_lines(2, 1002, "isolated")
  expect replies.last() == "total survey meters=0 fixes=1001 skipped=1001 gaps=0"
}

test "so is one in which each fix follows an inaccurate copy of itself" {
  replies = report_on(List.filled_by(2002, i => {
    fix_at(i / 2, "0,{longitude_at(500 + i / 2)}", [150, 5][i % 2])
  }))

  reasons = ["inaccurate", "out_of_order"]
  expect summary_of(replies)
    == List.filled_by(2002, i => "skip line={i + 2} reason={reasons[i % 2]}")
  expect replies.last() == "total survey meters=0 fixes=2002 skipped=2002 gaps=0"
}

test "a gap is bridged if it's short enough, after a pause of any length" {
  (east, resumes) =
    each((1, "bridge 2-3"), (50, "bridge 2-3"), (-48, "bridge 2-3"), (52, "start 3"))
  later = each(302, 9_000_000_000)
  run = List.filled_by(3, i => (later + i, east, 5))
  expect track_story([(0, 0, 5), (1, 1, 5)] + run, bridge: 50.0)
    == "start 1, 1-2, {resumes}, 3-4, 4-5"
}

test "a gap of exactly the limit is bridged" {
  fixes = [(0, 0, 5), (1, 1, 5), (400, 44, 5), (401, 44, 5), (402, 44, 5)]
  :bridge(from, to) = steps_for(fixes, bridge: 50.0)[2] else panic("it's a short gap")
  meters = geo.meters_between(from.point, to.point)
  expect track_story(fixes, bridge: meters).contains("bridge 2-3")
  expect track_story(fixes, bridge: meters - 1e-9) == track_story(fixes)
}

test "a jump is never bridged, though the road resumes after it" {
  // Nine seconds reach 60 m with both accuracies.
  poor = [(0, 0, 5), (1, 0, 5), (2, 0, 150), (3, 0, 150), (4, 0, 150)]
  (east, resumes) = each((59, "bridge 2-6"), (61, "start 6"))
  expect track_story(poor + [(10, east, 5), (11, east, 5), (70, east, 5)], bridge: 200.0)
    == "start 1, 1-2, inaccurate 3, inaccurate 4, inaccurate 5, {resumes}, 6-7, 7-8"
}

type Seconds = Int where -2 <= it <= 320
type Stride = Int where -400 <= it <= 400
type Accuracy = Int where 1 <= it <= 110

test "each fix is used or skipped once, and the road is a possible walk" (
  moves: [(Seconds, Stride, Accuracy)],
) {
  var fixes = List<(Int, Int, Int)>(), now = 0, east = 0
  for (seconds, stride, accuracy) in moves {
    now += seconds
    east += stride
    fixes.push((now, east, accuracy))
  }

  var settled = List<Int>(), road_end = 0
  for step in steps_for(fixes) {
    match step {
      :skip(fix, _) => settled.push(fix.line)
      :start(fix) => {
        settled.push(fix.line)
        road_end = fix.line
      }
      :bridge(_, _) => panic("there's no bridge without its limit")
      :walk(from, to) => {
        expect from.line == road_end
        (a, b) = (fixes[from.line - 1], fixes[to.line - 1])
        expect 0 < b.0 - a.0 <= 300 and max(a.2, b.2) <= 100
        expect ((b.1 - a.1).abs() - a.2 - b.2) * 3600 <= 20_000 * (b.0 - a.0)
        settled.push(to.line)
        road_end = to.line
      }
    }
  }

  expect settled.sorted() == List.filled_by(fixes.size, i => i + 1)
}
