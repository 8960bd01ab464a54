// The receiver's electronics. All that they ever learn comes through `step`: the signal, and the
// sensor on their own disc. They can't see the camera, the motors or either disc's true angle.
must not panic

import ./lock { Lock, Observation }
import ./servo { Servo }
import ./standard { Drive, HoleCount, black_level, line_length, rated_speed, ticks_per_line }
import ./tracker { MeasuredSpeed, Tracker }

// The discs line up while they're no further apart than this.
const tolerance = line_length / 16

const sync_threshold = black_level / 2

type TickInLine = Int where 0 <= it < ticks_per_line

pub type Receiver {
  holes: HoleCount,
  camera_disc: Tracker,
  own_disc: Tracker,
  servo: Servo,
  lock: Lock,
  camera_speed: MeasuredSpeed = rated_speed,  // It coasts at this while the signal is lost.
  tick_in_line: TickInLine = 0,
  pub readonly drive: Drive = 0,
}
  // Whenever it claims a lock, both trains of pulses are in count, and agree on the angle.
  claim if @lock.is_claimed() {
    are_lined_up(@camera_disc.angle(), @own_disc.angle(), @holes)
  }

// Whether two angles are known, and are within a sixteenth of a line either way around the disc.
spec fn are_lined_up(first: Int?, second: Int?, holes: HoleCount) -> Bool {
  (some(a), some(b)) = (first, second) else return false
  turn = holes * line_length
  apart = (a - b).floor_mod(turn)
  16 * min(apart, turn - apart) <= line_length
}

pub fn Receiver.new(holes: HoleCount, motor_lag_lines: F64) -> Receiver {
  Receiver {
    holes,
    camera_disc: Tracker(holes),
    own_disc: Tracker(holes),
    servo: Servo(holes, motor_lag_lines),
    lock: Lock(),
  }
}

pub inline fn Receiver.step(edit self, signal: u8, sensor_is_lit: Bool) uses nothing {
  // No signal, however garbled, can crash it, and it needs no heap.
  claim never panics
  claim never allocates

  picture_began = @camera_disc.listen(signal < sync_threshold)
  _ = @own_disc.listen(sensor_is_lit)
  behind = angle_behind(@camera_disc, @own_disc, @holes)
  is_lined_up = behind is some(angle) and angle.abs() <= tolerance
  @lock.observe(Observation { is_lined_up, picture_began })

  @tick_in_line = (@tick_in_line + 1) % ticks_per_line
  if @tick_in_line != 0 { return }
  if @camera_disc.angle() is not none { @camera_speed = @camera_disc.speed() }
  @drive = @servo.steer(
    camera_speed: F64(@camera_speed) / F64(rated_speed),
    own_speed: F64(@own_disc.speed()) / F64(rated_speed),
    lines_behind: F64(behind else 0) / F64(line_length),  // With no angles, it only matches speed.
  )
}

pub fn Receiver.is_locked(self) -> Bool { @lock.is_claimed() }

// How far our disc is behind the camera's, by the shorter way around.
inline fn angle_behind(camera_disc: Tracker, own_disc: Tracker, holes: HoleCount) -> Int? {
  turn = holes * line_length
  apart = (try camera_disc.angle()) - (try own_disc.angle())
  if apart > turn / 2 { apart - turn } else if apart < -turn / 2 { apart + turn } else { apart }
}
