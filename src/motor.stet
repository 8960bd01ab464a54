// An imperfect motor. Its speed chases the one that its drive asks for, late and never exactly.
import json { Json }
import math { tau }
import random
import ./rotor { Speed }
import ./standard { Drive, rated_speed }

pub type Seconds = F64 where 0.0 <= it <= 1e9
pub type Hertz = F64 where 0.0 <= it <= 1e9
pub type Percent = F64 where 0.0 <= it <= 100.0

// Even together, these can't reverse a motor or take it past the highest Speed.
pub type ErrorPercent = F64 where -90.0 <= it <= 90.0
pub type SwingPercent = F64 where 0.0 <= it <= 50.0

// A finger on the rim, which takes away some of the speed for a while.
pub data Drag { from_seconds: Seconds, for_seconds: Seconds, percent: Percent }

pub data Faults {
  error_percent: ErrorPercent = 0.0,  // how much too fast it runs
  wobble_percent: SwingPercent = 0.0,
  wobble_hz: Hertz = 1.0,
  jitter_percent: SwingPercent = 0.0,  // the most that noise adds or takes away
  lag_seconds: Seconds = 0.5,          // the time constant of the motor with its disc on
  drags: List<Drag> = [],
}

pub Faults is Json

pub type Motor {
  faults: Faults,
  catch_up: F64,  // the part of the gap to its target speed that it closes in each update
  noise: random.Rng,
  exact_speed: F64 = 0.0,
  pub readonly speed: Speed = 0,
}

// A motor at rest, which is to be updated every `interval` seconds.
pub fn Motor.new(faults: Faults, interval: F64, seed: Int) -> Motor {
  catch_up = if faults.lag_seconds == 0.0 { 1.0 } else { -(-interval / faults.lag_seconds).expm1() }
  Motor { faults, catch_up, noise: random.new(seed) }
}

// Puts it at the speed that it would have after a long time at its rated drive.
pub fn Motor.warm_up(edit self) { @set_speed(@steady_speed(rated_speed)) }

pub fn Motor.update(edit self, drive: Drive, now: F64) {
  wobble = @faults.wobble_percent * (tau * (@faults.wobble_hz * now).floor_mod(1.0)).sin()
  jitter = @faults.jitter_percent * (2.0 * @noise.float() - 1.0)
  var target = @steady_speed(drive) * (1.0 + (wobble + jitter) / 100.0)
  for drag in @faults.drags {
    if 0.0 <= now - drag.from_seconds < drag.for_seconds { target *= 1.0 - drag.percent / 100.0 }
  }

  @set_speed(@exact_speed + (target - @exact_speed) * @catch_up)
}

fn Motor.steady_speed(self, drive: Drive) -> F64 {
  F64(drive) * (1.0 + @faults.error_percent / 100.0)
}

fn Motor.set_speed(edit self, speed: F64) {
  @exact_speed = speed
  @speed = speed.round().to_int() else panic("the ranges of a motor's faults bound its speed")
}
