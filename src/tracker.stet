// Follows a disc from its pulses alone. There's one at the start of every line but the first, so a
// gap of twice the usual length shows where a picture starts. The receiver has two of these: one
// for the signal's sync pulses, and one for its own sensor.
must not panic

import ./standard { HoleCount, line_length, max_holes }

// A disc that takes this many ticks over a line is too slow to measure, and counts as stopped.
const longest_gap = line_length

// The speed is averaged over about this many pulses, since each is only timed to the nearest tick.
const smoothing = 4

// Gaps are judged by how far the disc would have gone at its usual speed.
const shortest_ordinary_gap = line_length * 3 / 4
const longest_ordinary_gap = line_length * 3 / 2
const longest_double_gap = line_length * 5 / 2

pub type MeasuredSpeed = Int where 1 <= it <= line_length
type Gap = Int where 0 <= it <= longest_gap
type LineNumber = Int where 0 <= it < max_holes

pub type Tracker {
  holes: HoleCount,
  was_in_pulse: Bool = true,  // A pulse that began before we were switched on can't be timed.
  gap: Gap = longest_gap,     // ticks since the last pulse began
  average_speed: MeasuredSpeed = 1,
  line: LineNumber? = none,  // the line that the last pulse began, unless we've lost count
}

pub fn Tracker.new(holes: HoleCount) -> Tracker { Tracker { holes } }

// Takes one tick's input. Returns true at the first pulse of a picture, just after the missing one.
pub inline fn Tracker.listen(edit self, is_in_pulse: Bool) -> Bool {
  pulse_began = is_in_pulse and not @was_in_pulse
  @was_in_pulse = is_in_pulse
  gap = min(@gap + 1, longest_gap)
  distance = gap * @average_speed
  if not pulse_began {
    @gap = gap
    if distance > longest_double_gap { @line = none }
    return false
  }

  @gap = 0
  is_after_last_line = @line == @holes - 1
  if shortest_ordinary_gap <= distance <= longest_ordinary_gap {
    @line = if @line is some(line) and line + 1 < @holes { line + 1 } else { none }
    @average_speed += (line_length / gap - @average_speed) / smoothing
    return false
  }

  is_double_gap = longest_ordinary_gap < distance <= longest_double_gap
  if is_double_gap and (is_after_last_line or @line is none) {
    @line = 1
    @average_speed += (2 * line_length / gap - @average_speed) * 2 / smoothing
    return true
  }

  // This pulse fits neither the speed nor the count, so start afresh from it.
  @line = none
  @average_speed = line_length / gap
  false
}

// How far the disc is past the start of a picture, or none if we've lost count. During the first
// line, which has no pulse, it runs on past a whole turn.
pub fn Tracker.angle(self) -> Int? { (try @line) * line_length + @gap * @average_speed }

// Once a pulse is overdue, the disc has to be slower than its average says.
pub fn Tracker.speed(self) -> MeasuredSpeed {
  if @gap * @average_speed > longest_double_gap {
    longest_double_gap / @gap
  } else {
    @average_speed
  }
}
