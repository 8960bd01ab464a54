// Chooses the motor's drive for the next beat, from what the trackers made of the last.
must not panic

import ./flywheel { Flywheel, Sighting, most_steady_wander }
import ./gauge { Gauge }
import ./pulses { Pulses }
import ./servo { Servo }
import ./standard { Drive, HoleCount }
import ./tracker { Track }

pub type Steering { flywheel: Flywheel = Flywheel(), servo: Servo }

pub fn Steering.new(holes: HoleCount, motor_lag_lines: F64) -> Steering {
  Steering { servo: Servo(holes, motor_lag_lines) }
}

// Takes one beat. `behind` is how far our disc is behind the camera's, if both angles are known.
pub inline fn Steering.steer(
  edit self,
  camera: Track,
  own: Track,
  behind: Int?,
  gauge: Gauge,
) -> Drive {
  // Most beats have a pulse that comes when it should. That can't change the flywheel's mode, so
  // this saves working out a whole sighting.
  is_on_time = camera.pulses != Pulses() and camera.course.wander <= most_steady_wander
  to_close = if is_on_time and not @flywheel.is_holding() and behind is some(angle) {
    @flywheel.follow(camera.after.average_speed)
    angle
  } else {
    @flywheel.update(sighting(camera, gauge))

    // With no angles, or none that it can trust, it only matches speed.
    if @flywheel.is_holding() { 0 } else { behind else 0 }
  }

  @servo.steer(@flywheel.speed, own.after.current_speed(), to_close)
}

// Call this when a lock is won.
pub fn Steering.trust_camera(edit self) { @flywheel.trust() }

inline fn sighting(camera: Track, gauge: Gauge) -> Sighting {
  is_in_count = camera.after.line is not none
  Sighting {
    speed: if is_in_count { camera.after.average_speed } else { none },
    wander: camera.course.wander,
    lost_pulse: camera.before.lacks_pulse(camera.pulses),
    is_settled: is_in_count and gauge.is_settled(),
  }
}
