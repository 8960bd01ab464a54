// The plain receiver, which does all of its work at every tick.
import ./lock { Lock, Observation }
import ./standard {
  Drive, HoleCount, black_level, line_length, max_drive, max_holes, rated_speed, ticks_per_line,
}

// The discs line up while they're no further apart than this.
const tolerance = line_length / 16

const sync_threshold = black_level / 2

type TickInLine = Int where 0 <= it < ticks_per_line

data BeatSoFar {
  had_pulse: Bool = false,
  lost_pulse: Bool = false,
  won_lock: Bool = false,
  wander: Int = 0,
}

pub type Receiver {
  holes: HoleCount,
  camera_disc: Tracker,
  own_disc: Tracker,
  gauge: Gauge = Gauge {},
  servo: Servo,
  lock: Lock,
  camera_speed: MeasuredSpeed = rated_speed,  // It coasts at this while the signal is lost.
  speed_to_hold: MeasuredSpeed = rated_speed,
  is_camera_steady: Bool = false,  // ever since a lock
  is_holding: Bool = false,
  this_beat: BeatSoFar = BeatSoFar {},
  tick_in_line: TickInLine = 0,
  pub readonly drive: Drive = 0,
}

pub fn Receiver.new(holes: HoleCount, motor_lag_lines: F64) -> Receiver {
  Receiver {
    holes,
    camera_disc: Tracker(holes),
    own_disc: Tracker(holes),
    servo: Servo(holes, motor_lag_lines),
    lock: Lock(),
  }
}

pub inline fn Receiver.step(edit self, signal: u8, sensor_is_lit: Bool) uses nothing {
  if @tick_in_line == 0 { @gauge.begin_beat(@camera_disc) }
  verdict = @gauge.listen(signal < sync_threshold, @tick_in_line)
  before = @camera_disc
  picture_began = @camera_disc.listen(signal < sync_threshold)
  @this_beat.note(before, @camera_disc)
  _ = @own_disc.listen(sensor_is_lit)
  behind = angle_behind(@camera_disc, @own_disc, @holes)
  pulses_match = @camera_disc.line == @own_disc.line
  is_refuted = verdict == :misfit or (verdict == :clipped and not pulses_match)
  is_lined_up = behind is some(angle) and angle.abs() <= tolerance and not is_refuted
  was_locked = @is_locked()
  @lock.observe(Observation { is_lined_up, picture_began, pulses_match })
  @this_beat.won_lock |= @is_locked() and not was_locked

  @tick_in_line = (@tick_in_line + 1) % ticks_per_line
  if @tick_in_line != 0 { return }

  beat = replace(edit @this_beat, BeatSoFar {})
  @choose_speed(beat)

  // With no angles, or none that it can trust, it only matches speed.
  @drive = @servo.steer(
    camera_speed: F64(@camera_speed) / F64(rated_speed),
    own_speed: F64(@own_disc.current_speed()) / F64(rated_speed),
    lines_behind: if @is_holding { 0.0 } else { F64(behind else 0) / F64(line_length) },
  )

  if beat.won_lock {
    (@is_camera_steady, @is_holding, @speed_to_hold) = (true, false, @camera_speed)
  }
}

// Takes the signal's tracker, before and after a tick.
inline fn BeatSoFar.note(edit self, before: Tracker, after: Tracker) {
  lines_to_pulse = if (before.line else before.holes) < before.holes - 1 { 1 } else { 2 }
  late = (before.gap + 1) * before.average_speed - lines_to_pulse * line_length
  @had_pulse |= after.gap == 0
  if after.gap > 0 {
    // The wire can't die partway through a beat.
    @lost_pulse |= not @had_pulse and 16 * late > 13 * line_length
  } else if before.line is none or after.line is none {
    @wander += line_length
  } else {
    @wander += late.abs() + (after.average_speed - before.average_speed).abs() * ticks_per_line
  }
}

fn Receiver.choose_speed(edit self, beat: BeatSoFar) {
  is_in_count = @camera_disc.angle() is not none
  if beat.lost_pulse and @is_camera_steady {
    @is_holding = true
  } else if @is_holding {
    @is_holding = not (is_in_count and @gauge.good_pulses >= 12)
  } else if 4 * beat.wander > line_length {
    @is_camera_steady = false
  }

  if @is_holding {
    @camera_speed = @speed_to_hold
  } else if is_in_count {
    @camera_speed = @camera_disc.current_speed()
    @speed_to_hold += (@camera_speed - @speed_to_hold) / 16
  }
}

pub fn Receiver.is_locked(self) -> Bool { @lock.is_claimed() }

// How far our disc is behind the camera's, by the shorter way around.
inline fn angle_behind(camera_disc: Tracker, own_disc: Tracker, holes: HoleCount) -> Int? {
  turn = holes * line_length
  apart = (try camera_disc.angle()) - (try own_disc.angle())
  if apart > turn / 2 { apart - turn } else if apart < -turn / 2 { apart + turn } else { apart }
}

type Verdict = sound | clipped | misfit

// It times each pulse itself, and works in fractions of a timing hole.
type Gauge {
  lit_ticks: Int = longest_gap + 1,  // The first pulse is taken to have begun long ago.
  began_on_beat: Bool = false,
  has_verdict: Bool = false,  // in this beat
  holes_per_tick: F64 = 0.0,
  good_pulses: Int = 0,
  roughness: F64 = 0.0,
}

fn Gauge.begin_beat(edit self, camera_disc: Tracker) {
  @has_verdict = false
  @holes_per_tick = 16.0 * F64(camera_disc.average_speed) / F64(line_length)
  if camera_disc.line is none { (@good_pulses, @roughness) = (0, 0.0) }
}

inline fn Gauge.listen(edit self, is_in_pulse: Bool, tick: TickInLine) -> Verdict {
  if is_in_pulse {
    if @lit_ticks == 0 { @began_on_beat = tick == 0 }
    @lit_ticks += 1
    return :sound
  }

  ticks = replace(edit @lit_ticks, 0)
  if ticks == 0 or replace(edit @has_verdict, true) { return :sound }
  @verdict_on(F64(ticks) * @holes_per_tick, ended_on_beat: tick == 0)
}

fn Gauge.verdict_on(edit self, length: F64, ended_on_beat: Bool) -> Verdict {
  error = (length - 1.0).abs() - @holes_per_tick
  is_wrong = error > 1.0 / 16.0 + 2.0 * @roughness
  could_be_double = 2.0 * 8.0 * @holes_per_tick <= 2.85
  if (could_be_double and length < 0.6 and (is_wrong or length - @holes_per_tick < 0.5))
      or (is_wrong and @began_on_beat and ended_on_beat) {
    (@good_pulses, @roughness) = (0, 0.0)
    return :misfit
  }

  if @good_pulses >= 12 and length < 1.0 and not @began_on_beat and not ended_on_beat {
    @roughness = max(@roughness, error)
  }

  @good_pulses += 1
  if is_wrong and length < 1.0 and @began_on_beat { :clipped } else { :sound }
}

// A disc that takes this many ticks over a line is too slow to measure, and counts as stopped.
const longest_gap = line_length

// The speed is averaged over about this many pulses, since each is only timed to the nearest tick.
const smoothing = 4

// Gaps are judged by how far the disc would have gone at its usual speed.
const shortest_ordinary_gap = line_length * 3 / 4
const longest_ordinary_gap = line_length * 3 / 2
const longest_double_gap = line_length * 5 / 2

type MeasuredSpeed = Int where 1 <= it <= line_length
type Gap = Int where 0 <= it <= longest_gap
type LineNumber = Int where 0 <= it < max_holes

type Tracker {
  holes: HoleCount,
  was_in_pulse: Bool = true,  // A pulse that began before we were switched on can't be timed.
  gap: Gap = longest_gap,     // ticks since the last pulse began
  average_speed: MeasuredSpeed = 1,
  line: LineNumber? = none,  // the line that the last pulse began, unless we've lost count
}

fn Tracker.new(holes: HoleCount) -> Tracker { Tracker { holes } }

// Takes one tick's input. Returns true at the first pulse of a picture, just after the missing one.
inline fn Tracker.listen(edit self, is_in_pulse: Bool) -> Bool {
  pulse_began = is_in_pulse and not @was_in_pulse
  @was_in_pulse = is_in_pulse
  gap = min(@gap + 1, longest_gap)
  distance = gap * @average_speed
  if not pulse_began {
    @gap = gap
    if distance > longest_double_gap or gap == longest_gap { @line = none }
    return false
  }

  @gap = 0
  is_after_last_line = @line == @holes - 1
  if shortest_ordinary_gap <= distance <= longest_ordinary_gap {
    @line = if @line is some(line) and line + 1 < @holes { line + 1 } else { none }
    @average_speed += (line_length / gap - @average_speed) / smoothing
    return false
  }

  is_double_gap = longest_ordinary_gap < distance <= longest_double_gap
  if is_double_gap and (is_after_last_line or @line is none) {
    @line = 1
    @average_speed += (2 * line_length / gap - @average_speed) * 2 / smoothing
    return true
  }

  // This pulse fits neither the speed nor the count, so start afresh from it.
  @line = none
  @average_speed = line_length / gap
  false
}

// How far the disc is past the start of a picture, or none if we've lost count. During the first
// line, which has no pulse, it runs on past a whole turn.
fn Tracker.angle(self) -> Int? { (try @line) * line_length + @gap * @average_speed }

// Once a pulse is overdue, the disc has to be slower than its average says.
fn Tracker.current_speed(self) -> MeasuredSpeed {
  if @gap * @average_speed > longest_double_gap {
    longest_double_gap / @gap
  } else {
    @average_speed
  }
}

// Each loop is a few times slower than the measurement or the loop inside it, so that none rings.
const speed_response_lines = 5.0
const trim_response_lines = 24.0
const angle_response_lines = 24.0

// The roll slows down steadily, and takes this many pictures to cover half a turn.
const pull_in_pictures = 36.0

const full_drive = F64(max_drive) / F64(rated_speed)

type Servo {
  speed_gain: F64,
  trim_gain: F64,
  braking: F64,  // how much the roll slows down in each line
  holds_firmly: Bool,
  trim: F64 = 0.0,  // the extra drive that this motor has turned out to need
}

// A servo that's tuned for a motor with this lag.
fn Servo.new(holes: HoleCount, lag_lines: F64) -> Servo {
  // A very heavy disc can't brake as hard as a light one, so it has to start sooner.
  lines_to_brake = max(pull_in_pictures * pull_in_pictures * F64(holes), 4.0 * lag_lines)
  slowness = max(lag_lines / 2000.0, 1.0)
  (speed_lines, trim_lines) = (speed_response_lines * slowness, trim_response_lines * slowness)
  Servo {
    speed_gain: lag_lines / speed_lines,
    trim_gain: max(lag_lines / trim_lines, 1.0) / speed_lines,
    braking: 1.0 / lines_to_brake,
    holds_firmly: holes > 120 and lag_lines.round() <= 2000.0,
  }
}

// Call this once in each line's time.
fn Servo.steer(edit self, camera_speed: F64, own_speed: F64, lines_behind: F64) -> Drive {
  shortfall = camera_speed + @closing_speed(lines_behind) - own_speed
  drive = 1.0 + @trim + @speed_gain * shortfall

  // Trimming while the motor is flat out, as it is when it starts, would overshoot afterward.
  has_room = if shortfall > 0.0 { drive < full_drive } else { drive > 0.0 }
  if has_room { @trim += @trim_gain * shortfall }

  (drive * F64(rated_speed)).to_int_clamped(0, max_drive)  // The power supply has limits.
}

fn Servo.closing_speed(self, lines_behind: F64) -> F64 {
  distance = lines_behind.abs()
  gentle = min(distance / angle_response_lines, (2.0 * @braking * distance).sqrt())
  firm = min(distance, 1.0 / 16.0) / angle_response_lines
  (if @holds_firmly { max(gentle, firm) } else { gentle }).copysign(lines_behind)
}
