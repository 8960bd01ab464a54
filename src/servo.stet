// The motor servo. An outer loop chooses how fast to gain on the camera, and an inner one finds the
// drive that gives that speed. Times are in lines, and angles and speeds in the standard's units.
import ./standard { Drive, HoleCount, line_length, max_drive, rated_speed, ticks_per_line }

// Each loop is a few times slower than the measurement or the loop inside it, so that none rings.
const speed_response_lines = 5.0
const trim_response_lines = 24.0
const angle_response_lines = 24.0

// A heavier disc needs more gain to respond as quickly. But past this lag, that much would turn one
// tick's error in a pulse's time into more drive than there is, and the trim would settle wrongly.
const longest_quick_lag_lines = 2000.0

// The roll slows down steadily, and takes this many pictures to cover half a turn.
const pull_in_pictures = 36.0

// The more holes, the less a gentle roll can hold a picture against a rough motor. Discs of up to
// this many keep it all the same, though at the limit the worst reasonable motors do slip, about
// once in 500 million lines.
const most_holes_for_gentle_hold = 120

// A larger disc's roll is never held below this speed, at which easing closes a sixteenth of a
// line.
const holding_speed = F64(rated_speed) / 16.0 / angle_response_lines

pub type Servo {
  speed_gain: F64,
  trim_gain: F64,
  braking: F64,      // how much the roll slows down in each tick
  least_limit: F64,  // on the roll's speed, however near the picture is to its place
  trim: F64 = 0.0,   // the extra drive that this motor has turned out to need
}

// A servo that's tuned for a motor with this lag.
pub fn Servo.new(holes: HoleCount, lag_lines: F64) -> Servo {
  // A very heavy disc can't brake as hard as a light one, so it has to start sooner.
  lines_to_brake = max(pull_in_pictures * pull_in_pictures * F64(holes), 4.0 * lag_lines)
  slowness = max(lag_lines / longest_quick_lag_lines, 1.0)
  (speed_lines, trim_lines) = (speed_response_lines * slowness, trim_response_lines * slowness)

  // A slowed inner loop would ring under a firmer hold. Rounding keeps in a lag that's just at the
  // limit, whatever its float is.
  holds_firmly = holes > most_holes_for_gentle_hold and lag_lines.round() <= longest_quick_lag_lines
  Servo {
    speed_gain: lag_lines / speed_lines,
    trim_gain: max(lag_lines / trim_lines, 1.0) / speed_lines,
    braking: F64(rated_speed) / lines_to_brake / F64(ticks_per_line),
    least_limit: if holds_firmly { holding_speed } else { 0.0 },
  }
}

// Call this once in each line's time.
pub inline fn Servo.steer(edit self, camera_speed: Int, own_speed: Int, behind: Int) -> Drive {
  shortfall = F64(camera_speed) + @closing_speed(behind) - F64(own_speed)
  drive = F64(rated_speed) + @trim + @speed_gain * shortfall

  if 0.0 < drive < F64(max_drive) {
    @trim += @trim_gain * shortfall
    return drive.to_int_clamped(0, max_drive)
  }

  // The power supply has limits. Trimming while the motor is flat out, as it is when it starts,
  // would overshoot afterward.
  is_off = drive <= 0.0
  if (shortfall > 0.0) == is_off { @trim += @trim_gain * shortfall }
  if is_off { 0 } else { max_drive }
}

inline fn Servo.closing_speed(self, behind: Int) -> F64 {
  distance = F64(behind).abs()
  easing = distance / (angle_response_lines * F64(ticks_per_line))
  stoppable = (2.0 * @braking * distance).sqrt()
  limit = if stoppable < @least_limit { @least_limit } else { stoppable }
  (if easing < limit { easing } else { limit }) * F64(1 - 2 * Int(behind < 0))
}

test "it drives harder when it's slow or behind, and eases off when it's fast or ahead" {
  (percent, half_lines, sign) =
    each((100, 0, 0), (99, 0, 1), (101, 0, -1), (100, 1, 1), (100, -1, -1))
  var servo = Servo(32, lag_lines: 200.0)
  drive = servo.steer(rated_speed, rated_speed * percent / 100, half_lines * line_length / 2)
  expect (drive - rated_speed).sign() == sign
}

test "a long stall leaves no wind-up behind" {
  var servo = Servo(32, lag_lines: 200.0)
  for _ in 0..1000 { expect servo.steer(rated_speed, 0, 0) == max_drive }
  expect servo.steer(rated_speed, rated_speed, 0) == rated_speed
}
