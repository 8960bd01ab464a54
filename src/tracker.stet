// Follows a disc from its pulses alone. There's one at the start of every line but the first, so a
// gap of twice the usual length shows where a picture starts. The receiver has two of these: one
// for the signal's sync pulses, and one for its own sensor.
must not panic

part proofs/tracker

import ./pulses { Pulses }
import ./standard { HoleCount, Tick, Ticks, line_length, max_holes, ticks_per_line }

// A disc that takes this many ticks over a line is too slow to measure, and counts as stopped.
const longest_gap = line_length

// The speed is averaged over about this many pulses, since each is only timed to the nearest tick.
const smoothing = 4

// Gaps are judged by how far the disc would have gone at its usual speed.
const shortest_ordinary_gap = line_length * 3 / 4
const longest_ordinary_gap = line_length * 3 / 2
const longest_double_gap = line_length * 5 / 2

// When a pulse is lost, the next is a line late, less what a clipped one can do to the timing.
const lost_pulse_lateness = line_length * 13 / 16

pub type MeasuredSpeed = Int where 1 <= it <= line_length
type Gap = Int where 0 <= it <= longest_gap
type LineNumber = Int where 0 <= it < max_holes

pub type Tracker {
  pub readonly holes: HoleCount,
  pub readonly gap: Gap = longest_gap,  // ticks since the last pulse began
  pub readonly average_speed: MeasuredSpeed = 1,  // how far `angle` moves in a tick with no pulse
  pub readonly line: LineNumber? = none,  // the line that the last pulse began, if we're in count
}
  // It's only in count while the next pulse isn't overdue.
  claim if @line is some(line) {
    1 <= line < @holes and @gap * @average_speed <= longest_double_gap and @gap < longest_gap
  }

pub fn Tracker.new(holes: HoleCount) -> Tracker { Tracker { holes } }

// How the tracked angle moved during a beat.
pub data Course {
  picture_began: Bool = false,

  // At no tick was the angle farther than this from a steady run, at the average speed, to where it
  // ended.
  wander: Wander = 0,
}

// This much stands for any more, and for an angle that was unknown.
pub const wild = line_length

pub type Wander = Int where 0 <= it <= wild

// Takes ticks at which no pulse begins.
pub inline fn Tracker.wait(edit self, ticks: Ticks) {
  // The angle runs on steadily, for no more than two and a half lines after the last pulse.
  claim @average_speed == old @average_speed and @holes == old @holes
  claim if (@line, @angle()) is (some(line), some(angle)) {
    old @line == line
      and old @angle() is some(was)
      and angle == was + ticks * @average_speed
      and 2 * (angle - line * line_length) <= 5 * line_length
  }

  // It doesn't lose count any sooner, unless the disc counts as stopped.
  claim if (old @line, old @angle()) is (some(line), some(was)) and @line is none {
    2 * (was + ticks * @average_speed - line * line_length) > 5 * line_length
      or old @gap + ticks >= longest_gap
  }

  @gap = min(@gap + ticks, longest_gap)

  // At the lowest speeds, even the longest gap is too short to be overdue.
  if @gap * @average_speed > longest_double_gap or @gap == longest_gap { @line = none }
}

// Takes a tick at which a pulse begins. A picture begins at the one just after the missing pulse.
pub inline fn Tracker.hear(edit self) -> Course {
  // A picture begins exactly at a gap of about two lines, unless the count says that it's too soon.
  spec run = min(old @gap + 1, longest_gap) * old @average_speed
  claim result.picture_began
    == (3 * line_length < 2 * run <= 5 * line_length and (old @line else @holes - 1) == @holes - 1)
  claim result.picture_began == @is_at_start() and @holes == old @holes

  // Any other pulse puts the angle at the start of the next line, or else loses the count.
  claim if not result.picture_began {
    if old @line is some(line)
        and line + 1 < @holes
        and 3 * line_length <= 4 * run <= 6 * line_length {
      @line == line + 1 and @angle() == (line + 1) * line_length
    } else {
      @angle() is none
    }
  }

  gap = min(@gap + 1, longest_gap)
  distance = gap * @average_speed
  @gap = 0
  if shortest_ordinary_gap <= distance <= longest_ordinary_gap {
    change = (line_length / gap - @average_speed) / smoothing
    @average_speed += change
    if @line is some(line) and line + 1 < @holes {
      @line = line + 1
      return Course { wander: wander_of(distance - line_length, change) }
    }

    @line = none
    return Course { wander: wild }
  }

  is_after_last_line = @line == @holes - 1
  is_double_gap = longest_ordinary_gap < distance <= longest_double_gap
  if is_double_gap and (is_after_last_line or @line is none) {
    change = (2 * line_length / gap - @average_speed) * 2 / smoothing
    @average_speed += change
    @line = 1
    wander = if is_after_last_line { wander_of(distance - 2 * line_length, change) } else { wild }
    return Course { picture_began: true, wander }
  }

  // This pulse fits neither the speed nor the count, so start afresh from it.
  @line = none
  @average_speed = line_length / gap
  Course { wander: wild }
}

// A pulse makes the angle jump, and changes its speed for up to a whole beat.
inline fn wander_of(jump: Int, change: Int) -> Wander {
  require -line_length <= jump <= line_length, -line_length <= change <= line_length

  min(jump.abs() + change.abs() * ticks_per_line, wild)
}

// Takes a whole beat.
pub inline fn Tracker.follow(edit self, pulses: Pulses) -> Course {
  // The shortcuts give just what taking each tick would.
  spec run = (old self).run(pulses, ticks_per_line)
  claim self == run.tracker
  claim result.picture_began == (run.starts > 0) and result.wander == min(run.wander, wild)

  // Most beats have one pulse, which comes when it should.
  if pulses.only() is some(tick) and @line is some(line) and line + 1 < @holes {
    (gap, after) = (@gap + tick + 1, ticks_per_line - 1 - tick)
    jump = (gap * @average_speed - line_length).abs()
    if jump <= line_length - shortest_ordinary_gap and gap < usual_speeds.size {
      change = (usual_speeds[gap] - @average_speed) / smoothing
      if after * (@average_speed + change) <= longest_double_gap {
        proof {
          one_pulse(self, pulses, tick)
          usual_speed_is_right(gap)
          prove @after_wait(tick) == Tracker { ..self, gap: gap - 1 }
          prove @after_wait(tick).next(true)
            == Tracker { ..self, gap: 0, line: line + 1, average_speed: @average_speed + change }
        }

        (@gap, @line) = (after, line + 1)
        @average_speed += change
        return Course { wander: wander_of(jump, change) }
      }
    }
  }

  @follow_any(pulses)
}

// One beat of a tracker, from start to end.
pub data Track { before: Tracker, pulses: Pulses, course: Course, after: Tracker }

// Takes a whole beat, as `follow` does, and returns all that there is to know of it.
pub inline fn Tracker.track(edit self, pulses: Pulses) -> Track {
  before = self
  course = @follow(pulses)
  Track { before, pulses, course, after: self }
}

// The speed that each of the usual gaps stands for, to save a division.
const usual_speeds: [MeasuredSpeed; 256] = speeds_by_gap()

fn speeds_by_gap() -> [MeasuredSpeed; 256] {
  var speeds: [MeasuredSpeed; 256] = [line_length; 256]
  for gap in 1..256 { speeds[gap] = line_length / gap }
  speeds
}

fn Tracker.follow_any(edit self, pulses: Pulses) -> Course {
  spec run = (old self).run(pulses, ticks_per_line)
  claim self == run.tracker
  claim result.picture_began == (run.starts > 0) and result.wander == min(run.wander, wild)

  var course = Course {}, done: Ticks = 0
  loop {
    spec so_far = (old self).run(pulses, done)

    invariant self == so_far.tracker
    invariant course.picture_began == (so_far.starts > 0)
      and course.wander == min(so_far.wander, wild)

    next = pulses.next_from(done)
    proof quiet_ticks(old self, pulses, done, next)
    @wait(next - done)
    if next == ticks_per_line { return course }
    heard = @hear()
    course.picture_began |= heard.picture_began
    course.wander = min(course.wander + heard.wander, wild)
    done = next + 1
  }
}

// How far the disc is past the start of a picture, or none if we've lost count. During the first
// line, which has no pulse, it runs on past a whole turn.
pub fn Tracker.angle(self) -> Int? { (try @line) * line_length + @gap * @average_speed }

// Whether the last tick had a picture's first pulse, which is at the start of its second line.
pub spec fn Tracker.is_at_start(self) -> Bool { @angle() == line_length }

// This is the average, until a pulse is overdue. Then the disc has to be slower than that.
pub fn Tracker.current_speed(self) -> MeasuredSpeed {
  if @line is none and @gap * @average_speed > longest_double_gap {
    longest_double_gap / @gap
  } else {
    @average_speed
  }
}

// Whether a pulse must have been lost, if the disc is steady and these are the next beat's.
pub inline fn Tracker.lacks_pulse(self, pulses: Pulses) -> Bool {
  due = if @line is some(line) and line + 1 < @holes { line_length } else { 2 * line_length }
  (@gap + pulses.first()) * @average_speed > due + lost_pulse_lateness
}

// What it would be after one more tick.
pub spec fn Tracker.next(self, has_pulse: Bool) -> Tracker {
  opaque

  claim result.holes == @holes

  var later = self
  if has_pulse { _ = later.hear() } else { later.wait(1) }
  later
}

pub spec fn Tracker.after_wait(self, ticks: Ticks) -> Tracker {
  var later = self
  later.wait(ticks)
  later
}

spec fn Tracker.next_wander(self, has_pulse: Bool) -> Wander {
  opaque
  if not has_pulse { return 0 }
  var later = self
  course = later.hear()
  course.wander
}

// Where some ticks have left a tracker, with how many pictures began and how far it wandered.
pub spec data Run { tracker: Tracker, starts: Int = 0, wander: Int = 0 }

// Takes a beat's first ticks, one at a time.
pub spec fn Tracker.run(self, pulses: Pulses, ticks: Int) -> Run {
  claim result.tracker.holes == @holes and result.starts >= 0 and result.wander >= 0

  if ticks <= 0 { return Run { tracker: self } }
  (run, has_pulse) = (@run(pulses, ticks - 1), pulses.has(ticks - 1))
  tracker = run.tracker.next(has_pulse)
  Run {
    tracker,
    starts: run.starts + Int(tracker.is_at_start()),
    wander: run.wander + run.tracker.next_wander(has_pulse),
  }
}

// The angle, without going back by a turn at the start of each picture.
pub spec fn Run.distance(self) -> Int {
  (@tracker.angle() else 0) + @starts * @tracker.holes * line_length
}
