// Decides which fixes to believe, and which of them are joined by road.
import ./geo { Point }
import ./glitch { Glitch, Glitches }

// A fix is joined to the road across at most this many skipped ones. Past that, nobody knows where
// the road went, and a straight line could cut through land that the road goes around. So there's a
// gap, unless the client has asked for bridges.
const max_skipped = 2

// `line` is where the client sent it, and `accuracy` is in meters.
pub data Fix { line: Size, time: Moment, point: Point, accuracy: F64 } where accuracy > 0.0

pub data Limits {
  speed_kmh: F64 = 20.0,
  pause: Duration = 5m,
  accuracy: F64 = 100.0,
  bridge: F64? = none,  // the longest gap that the road is carried across, in meters
}

pub type SkipReason =
  | jump
  | isolated
  | inaccurate
  | repeated_time  // It has the previous fix's time.
  | backdated      // Its time isn't after the road's end.

pub type Step =
  | skip(Fix, SkipReason)
  | start(Fix)                  // The road begins here, or resumes after a gap.
  | bridge(from: Fix, to: Fix)  // The road resumes, and goes straight across the gap.
  | walk(from: Fix, to: Fix)

// `number` counts the fixes so far, apart from those that only repeat a time.
data Numbered { fix: Fix, number: Size }

pub type Track {
  pub readonly limits: Limits,
  count: Size = 0,
  previous_time: Moment? = none,
  road_end: Numbered? = none,
  // Fixes that follow each other but not the road. They're either a glitch or where it resumes.
  held: List<Numbered> = [],
  glitches: Glitches = glitch.new(),
}
  claim every i in 1..@held.size { is_possible(@limits, @held[i - 1].fix, @held[i].fix) }
  claim if @road_end is some(end) {
    every held in @held { end.fix.time < held.fix.time }
  }
  // A run isn't kept waiting once it's road.
  claim if @held.last() is some(last) { not is_road(@road_end, @glitches, last.fix, @held.size) }
  // A run that begins with a jump is part of a glitch, which is known as far as the run's last fix.
  claim if @road_end is some(end) and @held.size > 0 {
    if is_out_of_reach(@limits, end.fix, @held[0].fix) { @glitches.current is not none }
  }
  claim if @glitches.current is some(doubted) {
    @road_end is not none
      and @held.last() is some(last)
      and identical(doubted.last, last.fix)
      and doubted.size >= @held.size
  }

spec fn is_out_of_reach(limits: Limits, from: Fix, to: Fix) -> Bool {
  elapsed = to.time - from.time
  reach = limits.speed_kmh / 3.6 * elapsed.float_seconds() + from.accuracy + to.accuracy
  geo.meters_between(from.point, to.point) > reach
}

// Time runs forward with no long pause, and the distance is within reach.
spec fn is_possible(limits: Limits, from: Fix, to: Fix) -> Bool {
  0s < to.time - from.time <= limits.pause and not is_out_of_reach(limits, from, to)
}

spec fn is_short(limits: Limits, from: Fix, to: Fix) -> Bool {
  limits.bridge is some(longest) and geo.meters_between(from.point, to.point) <= longest
}

// Whether a run of `size` agreeing fixes, which ends at `last`, is to be believed.
spec fn is_road(road_end: Numbered?, glitches: Glitches, last: Fix, size: Int) -> Bool {
  size >= (if road_end is none { 2 } else { 3 })
    and if glitches.current is some(doubted) { last.time - doubted.since >= 60s }
}

// The fix isn't skipped for its own accuracy or time.
spec fn is_usable(track: Track, fix: Fix) -> Bool {
  not (fix.accuracy > track.limits.accuracy)
    and track.previous_time != fix.time
    and if track.road_end is some(end) { end.fix.time < fix.time }
}

// The track's next fix can be walked to from an earlier one, with at most two between them.
spec fn follows(track: Track, earlier: Numbered?, fix: Fix) -> Bool {
  earlier is some(from)
    and track.count - from.number <= 2
    and is_possible(track.limits, from.fix, fix)
}

spec fn is_off_road(track: Track, fix: Fix) -> Bool {
  track.road_end is some(end) and is_out_of_reach(track.limits, end.fix, fix)
}

// The fix follows skipped ones, and is within reach of the glitch that came before them.
spec fn carries_on(track: Track, fix: Fix, doubted: Glitch) -> Bool {
  track.glitches.current is some(before)
    and before.since == doubted.since
    and track.held.last() is some(last)
    and last.number < track.count
    and if last.fix.time < fix.time { not is_out_of_reach(track.limits, last.fix, fix) }
}

spec fn fix_of(step: Step) -> Fix {
  match step {
    :skip(fix, _) | :start(fix) | :bridge(_, fix) | :walk(_, fix) => fix
  }
}

// The held fixes come in order, and then the new one.
spec fn in_turn(held: [Numbered], fix: Fix, turn: Int) -> Fix {
  if 0 <= turn < held.size { held[turn].fix } else { fix }
}

pub fn new(limits: Limits) -> Track { Track { limits } }

// Returns true if nobody could get from one fix to the other in time, even if each is off by its
// whole accuracy.
pub fn Limits.is_jump(self, from: Fix, to: Fix) -> Bool {
  reach = @speed_kmh / 3.6 * (to.time - from.time).float_seconds()
  geo.meters_between(from.point, to.point) > reach + from.accuracy + to.accuracy
}

fn Limits.jumps_off(self, road_end: Numbered?, fix: Fix) -> Bool {
  road_end is some(end) and @is_jump(end.fix, fix)
}

fn Limits.can_walk(self, from: Fix, to: Fix) -> Bool {
  from.time < to.time and to.time - from.time <= @pause and not @is_jump(from, to)
}

fn Limits.joins(self, from: Numbered, to: Numbered) -> Bool {
  to.number - from.number <= max_skipped + 1 and @can_walk(from.fix, to.fix)
}

// However short it is, a jump is never road.
fn Limits.can_bridge(self, from: Fix, to: Fix) -> Bool {
  @bridge is some(longest)
    and geo.meters_between(from.point, to.point) <= longest
    and not @is_jump(from, to)
}

// Returns what this fix settles, which may include earlier fixes or be nothing yet.
pub fn Track.add(edit self, fix: Fix) -> List<Step> {
  claim every step in result {
    if step is :walk(from, to) { is_possible(@limits, from, to) }
  }

  // The road only starts with a run that's to be believed, and then from the run's first fix.
  claim every step in result {
    if step is :start(first) | :bridge(_, first) {
      is_road(old @road_end, old @glitches, fix, result.size)
        and @held.is_empty()
        and identical(first, (old @held)[0].fix)
    }
  }

  // A bridge goes from the road's end, and only over a short gap. It's never an impossible jump.
  claim every step in result {
    if step is :bridge(from, to) {
      old @road_end is some(end)
        and identical(from, end.fix)
        and is_short(@limits, from, to)
        and from.time < to.time
        and not is_out_of_reach(@limits, from, to)
    }
  }

  // Every other short gap is bridged.
  claim every step in result {
    if step is :start(first) and old @road_end is some(end) and is_short(@limits, end.fix, first) {
      is_out_of_reach(@limits, end.fix, first)
    }
  }

  claim identical(@limits, old @limits)

  // Each step settles one fix, so none goes missing.
  claim result.size + @held.size == (old @held).size + 1
  claim if is_usable(old self, fix) {
    every i, step in result { identical(fix_of(step), in_turn(old @held, fix, i)) }
      and every i, held in @held {
        identical(held.fix, in_turn(old @held, fix, result.size + i))
      }
  } else {
    result is [:skip(skipped, _)] and identical(skipped, fix) and identical(@held, old @held)
  }

  // Each walk begins where the road had got to, and only a walk moves the road's end.
  claim every i, step in result {
    if step is :walk(from, _) {
      if i > 0 and result[i - 1] is not :skip(_, _) {
        identical(from, fix_of(result[i - 1]))
      } else {
        old @road_end is some(end) and identical(from, end.fix)
      }
    }
  }

  claim if result.last() is some(:walk(_, to)) {
    @road_end is some(end) and identical(end.fix, to) and end.number == @count
  } else {
    identical(@road_end, old @road_end) and every step in result { step is :skip(_, _) }
  }

  // A fix that can be joined to the road is, even if it's the last of a glitch. So is one that
  // makes a run long enough.
  claim if is_usable(old self, fix) and follows(old self, old @road_end, fix) {
    result.last() is some(:walk(_, _))
  }

  claim if is_usable(old self, fix)
      and follows(old self, (old @held).last(), fix)
      and is_road(old @road_end, old @glitches, fix, (old @held).size + 1) {
    result.last() is some(:walk(_, _))
  }

  // There's no glitch until a fix jumps off the road, and none is left once the road goes on.
  claim if result.last() is some(:walk(_, _)) { glitch.are_none(@glitches) }
  claim if glitch.are_none(old @glitches) and not is_off_road(old self, fix) {
    glitch.are_none(@glitches)
  }

  claim if glitch.are_none(old @glitches) and @glitches.current is some(doubted) {
    doubted.since == fix.time
  }

  // A run that goes on keeps its glitch, and gains none.
  claim if follows(old self, (old @held).last(), fix) and not @held.is_empty() {
    @glitches.current?.since == (old @glitches.current)?.since
  }

  // A glitch's minute begins with the fix that jumps off the road, unless that carries on a glitch
  // across skipped fixes.
  claim if is_usable(old self, fix)
      and is_off_road(old self, fix)
      and not follows(old self, (old @held).last(), fix) {
    @glitches.current is some(doubted)
      and (doubted.since >= fix.time or carries_on(old self, fix, doubted))
  }

  // For that minute, no fix that agrees with a glitch of three or more is road, however many were
  // skipped before it, and the minute doesn't get any shorter.
  claim if old @glitches.current is some(doubted)
      and doubted.size >= 3
      and 0s <= fix.time - doubted.since < 60s
      and doubted.last.time < fix.time
      and not is_out_of_reach(@limits, doubted.last, fix)
      and not follows(old self, old @road_end, fix) {
    every step in result { step is :skip(_, _) }
      and @glitches.current is some(later)
      and later.since >= doubted.since
      and later.size >= 3
  }

  // While the fixes have been out of reach of the road for less than a minute, none is road.
  claim if is_off_road(old self, fix)
      and every held in old @held { is_off_road(old self, held.fix) }
      and if old @glitches.current is some(doubted) { fix.time - doubted.since < 60s } {
    every step in result { step is :skip(_, _) }
  }

  if @previous_time == fix.time { return [:skip(fix, :repeated_time)] }
  @previous_time = fix.time
  @count += 1
  if fix.accuracy > @limits.accuracy { return [:skip(fix, :inaccurate)] }

  next = Numbered { fix, number: @count }
  if @road_end is some(end) {
    if fix.time <= end.fix.time { return [:skip(fix, :backdated)] }

    if @limits.joins(end, next) {
      skips = @held_as_skips()
      @move_road_end(next)
      return skips + [:walk(end.fix, fix)]
    }
  }

  @hold(next)
}

// The held run and the glitches were judged from the old end, so they go with it.
fn Track.move_road_end(edit self, to: Numbered?) {
  @held.clear()
  @glitches = glitch.new()
  @road_end = to
}

// The fix can't be joined to the road. So it begins a run, adds to one, or makes one road.
fn Track.hold(edit self, next: Numbered) -> List<Step> {
  proved require if @road_end is some(end) { end.fix.time < next.fix.time }

  last = @held.last() else return @begin_run(next)
  if not @limits.joins(last, next) { return @begin_run(next) }

  if not @is_long_enough_with(next.fix) {
    @held.push(next)
    @glitches.extend_run(next.fix)
    return []
  }

  steps = @held_as_road() + [:walk(last.fix, next.fix)]
  @move_road_end(next)
  steps
}

// The road moves to a run once its fixes outnumber any glitch that could be passed over, and, if
// they may be part of one, outlast it too. If there's no road to contradict them, two are enough.
fn Track.is_long_enough_with(self, fix: Fix) -> Bool {
  needed = if @road_end is none { 2 } else { max_skipped + 1 }
  is_waiting = @glitches.current is some(doubted) and doubted.is_brief_at(fix.time)
  @held.size + 1 >= needed and not is_waiting
}

fn Track.held_as_road(self) -> List<Step> {
  first = @held[0].fix
  opening: Step = match @road_end {
    some(end) if @limits.can_bridge(end.fix, first) => :bridge(end.fix, first)
    else => :start(first)
  }

  var steps: List<Step> = [opening]
  for i in 1..@held.size {
    invariant steps.size == i and identical(steps[0], opening)
    invariant every k in 1..i {
      steps[k] is :walk(from, to)
        and identical(from, @held[k - 1].fix)
        and identical(to, @held[k].fix)
    }

    steps.push(:walk(@held[i - 1].fix, @held[i].fix))
  }

  steps
}

// Skips the run so far.
fn Track.begin_run(edit self, next: Numbered) -> List<Step> {
  proved require if @road_end is some(end) { end.fix.time < next.fix.time }

  skips = @held_as_skips()
  if @road_end is some(end) {
    is_after_skip = @held.last() is some(last) and next.number - last.number > 1
    @glitches.begin_run(@limits, end.fix, next.fix, is_after_skip)
  }

  @held = [next]
  skips
}

fn Track.held_as_skips(self) -> List<Step> {
  claim result.size == @held.size
  claim every i, step in result {
    step is :skip(fix, reason)
      and identical(fix, @held[i].fix)
      and reason == if is_off_road(self, fix) { :jump } else { :isolated }
  }

  @held.map(held => {
    Step.skip(held.fix, if @limits.jumps_off(@road_end, held.fix) { :jump } else { :isolated })
  })
}

// Ends the road, and settles every fix. The next fix may be at any time and place.
pub fn Track.finish(edit self) -> List<Step> {
  claim every step in result { step is :skip(_, _) }
  claim result.size == (old @held).size and @held.is_empty()
  claim every i, step in result { identical(fix_of(step), (old @held)[i].fix) }

  // So no bridge crosses a `break`.
  claim @road_end is none and glitch.are_none(@glitches)

  skips = @held_as_skips()
  @move_road_end(none)
  @previous_time = none
  skips
}

spec fn is_same_but_for_bridge(step: Step, plain: Step) -> Bool {
  match step {
    :bridge(_, to) => plain is :start(first) and identical(first, to)
    else => identical(step, plain)
  }
}

// Whatever the track so far, a bridge only ever takes the place of a start. It changes no skip, and
// nothing that the track remembers.
pub fn bridge_only_replaces_gaps(track: Track, fix: Fix) -> ProofOnly<Bool> {
  claim result

  var bridged = copy track
  var plain = Track { ..track, limits: Limits { ..track.limits, bridge: none } }
  steps = bridged.add(fix)
  plain_steps = plain.add(fix)
  prove steps.size == plain_steps.size
  prove every i, step in steps { is_same_but_for_bridge(step, plain_steps[i]) }
  proof_only(
    identical(bridged, Track { ..plain, limits: track.limits })
      and steps.size == plain_steps.size
      and every i, step in steps { is_same_but_for_bridge(step, plain_steps[i]) },
  )
}
