// The motor servo. An outer loop chooses how fast to gain on the camera, and an inner one finds the
// drive that gives that speed. Times and angles are in lines, and the rated speed is 1.
import ./standard { Drive, HoleCount, max_drive, rated_speed }

// Each loop is a few times slower than the measurement or the loop inside it, so that none rings.
const speed_response_lines = 5.0
const trim_response_lines = 24.0
const angle_response_lines = 24.0

// The roll slows down steadily, and takes this many pictures to cover half a turn.
const pull_in_pictures = 36.0

const full_drive = F64(max_drive) / F64(rated_speed)

pub type Servo {
  speed_gain: F64,
  trim_gain: F64,
  braking: F64,     // how much the roll slows down in each line
  trim: F64 = 0.0,  // the extra drive that this motor has turned out to need
}

// A servo that's tuned for a motor with this lag.
pub fn Servo.new(holes: HoleCount, lag_lines: F64) -> Servo {
  // A very heavy disc can't brake as hard as a light one, so it has to start sooner.
  lines_to_brake = max(pull_in_pictures * pull_in_pictures * F64(holes), 4.0 * lag_lines)
  Servo {
    speed_gain: lag_lines / speed_response_lines,
    trim_gain: max(lag_lines / trim_response_lines, 1.0) / speed_response_lines,
    braking: 1.0 / lines_to_brake,
  }
}

// Call this once in each line's time.
pub fn Servo.steer(edit self, camera_speed: F64, own_speed: F64, lines_behind: F64) -> Drive {
  shortfall = camera_speed + @closing_speed(lines_behind) - own_speed
  drive = 1.0 + @trim + @speed_gain * shortfall

  // Trimming while the motor is flat out, as it is when it starts, would overshoot afterward.
  has_room = if shortfall > 0.0 { drive < full_drive } else { drive > 0.0 }
  if has_room { @trim += @trim_gain * shortfall }

  (drive * F64(rated_speed)).to_int_clamped(0, max_drive)  // The power supply has limits.
}

fn Servo.closing_speed(self, lines_behind: F64) -> F64 {
  distance = lines_behind.abs()
  min(distance / angle_response_lines, (2.0 * @braking * distance).sqrt()).copysign(lines_behind)
}

test "it drives harder when it's slow or behind, and eases off when it's fast or ahead" {
  (own_speed, lines_behind, sign) =
    each((1.0, 0.0, 0), (0.99, 0.0, 1), (1.01, 0.0, -1), (1.0, 0.5, 1), (1.0, -0.5, -1))
  var servo = Servo(32, lag_lines: 200.0)
  expect (servo.steer(1.0, own_speed, lines_behind) - rated_speed).sign() == sign
}

test "a long stall leaves no wind-up behind" {
  var servo = Servo(32, lag_lines: 200.0)
  for _ in 0..1000 { expect servo.steer(1.0, 0.0, 0.0) == max_drive }
  expect servo.steer(1.0, 1.0, 0.0) == rated_speed
}
