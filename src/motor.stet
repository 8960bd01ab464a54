// An imperfect motor. Its speed chases the one that its drive asks for, late and never exactly.
import json { Json }
import math { tau }
import random
import cpu/simd512
import ./rotor { Speed, max_speed }
import ./standard { Drive, rated_speed }

pub type Seconds = F64 where 0.0 <= it <= 1e9
pub type Hertz = F64 where 0.0 <= it <= 1e9
pub type Percent = F64 where 0.0 <= it <= 100.0

// Even together, these can't reverse a motor or take it past the highest Speed.
pub type ErrorPercent = F64 where -90.0 <= it <= 90.0
pub type SwingPercent = F64 where 0.0 <= it <= 50.0

// A finger on the rim, which takes away some of the speed for a while.
pub data Drag { from_seconds: Seconds, for_seconds: Seconds, percent: Percent }

pub data Faults {
  error_percent: ErrorPercent = 0.0,  // how much too fast it runs
  wobble_percent: SwingPercent = 0.0,
  wobble_hz: Hertz = 1.0,
  jitter_percent: SwingPercent = 0.0,  // the most that noise adds or takes away
  lag_seconds: Seconds = 0.5,          // the time constant of the motor with its disc on
  drags: List<Drag> = [],
}

pub Faults is Json

pub inline fn is_during(now: F64, from: Seconds, length: Seconds) -> Bool {
  0.0 <= now - from < length
}

// If this is false, `is_during` is false at each of these times, which are in order.
pub fn may_be_during(times: [F64], from: Seconds, length: Seconds) -> Bool {
  times.size > 0 and 0.0 <= times[times.size - 1] - from and times[0] - from < length
}

// A motor's wobble and jitter. They depend only on the time, so they can be worked out in vectors.
pub type Unsteadiness { faults: Faults, noise: random.Rng }

pub fn Unsteadiness.new(faults: Faults, seed: Int) -> Unsteadiness {
  Unsteadiness { faults, noise: random.new(seed) }
}

// Sets how hard the motor pulls at each of its next updates, where 1 is steady.
pub simd fn Unsteadiness.pull_at(edit self, times: [F64], edit pulls: [F64]) {
  require pulls.size == times.size

  simd512.enable()
  var noise = @noise
  for edit pull in pulls { pull = noise.float() }
  @noise = noise

  Faults { wobble_percent, wobble_hz, jitter_percent, .. } = @faults
  for update, now in times {
    cycles = wobble_hz * now
    wobble = wobble_percent * (tau * (cycles - cycles.floor())).sin()
    jitter = jitter_percent * (2.0 * pulls[update] - 1.0)
    pulls[update] = 1.0 + (wobble + jitter) / 100.0
  }
}

pub type Motor {
  strength: F64,  // its steady speed for each unit of drive
  catch_up: F64,  // the part of the gap to its target speed that it closes in each update
  drags: List<Drag>,
  exact_speed: F64 = 0.0,
}

// A motor at rest, which is to be updated every `interval` seconds.
pub fn Motor.new(faults: Faults, interval: F64) -> Motor {
  catch_up = if faults.lag_seconds == 0.0 { 1.0 } else { -(-interval / faults.lag_seconds).expm1() }
  Motor { strength: 1.0 + faults.error_percent / 100.0, catch_up, drags: faults.drags }
}

// Puts it at the speed that it would have after a long time at its rated drive.
pub fn Motor.warm_up(edit self) { @exact_speed = F64(rated_speed) * @strength }

// The drags that it may feel at these times, which are in order.
pub fn Motor.drags_near(self, times: [F64]) -> List<Drag> {
  @drags.filter(drag => may_be_during(times, drag.from_seconds, drag.for_seconds))
}

// Adding this and then truncating is a quicker `round`, for a number that isn't negative.
const nearly_half = 0.49999999999999994

// Returns its new speed.
pub inline fn Motor.update(
  edit self,
  drive: Drive,
  pull: F64,
  drags: [Drag],
  now: fn() -> F64,
) -> Speed {
  var target = F64(drive) * @strength * pull
  for drag in drags {
    if is_during(now(), drag.from_seconds, drag.for_seconds) {
      target *= 1.0 - drag.percent / 100.0
    }
  }

  @exact_speed += (target - @exact_speed) * @catch_up
  (@exact_speed + nearly_half).to_int(0, max_speed)
    else panic("the ranges of a motor's faults bound its speed")
}
