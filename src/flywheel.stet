// Chooses the camera's speed for the servo to match. That's the tracker's, unless the wire has been
// losing pulses: the gaps between those that are left say nothing about the camera.
must not panic

import ./standard { line_length, rated_speed }
import ./tracker { MeasuredSpeed, Wander }

// Clipped pulses can't make a steady camera's angle wander by this much in a beat.
pub const most_steady_wander = line_length / 4

// The speed to hold is averaged over about this many beats, so a clipped pulse hardly moves it.
const smoothing = 16

// What one beat showed of the camera.
pub data Sighting {
  speed: MeasuredSpeed?,  // none if the tracker has lost count
  wander: Wander,
  lost_pulse: Bool,
  is_settled: Bool,  // whether a run of good pulses has given that speed
}

// Only a camera that has been steady can be told from a bad wire. A wild one's pulses come at any
// time, and it's followed wherever they lead.
type Mode = following | steady | holding

pub type Flywheel {
  pub readonly speed: MeasuredSpeed = rated_speed,
  speed_to_hold: MeasuredSpeed = rated_speed,
  mode: Mode = :following,
}

pub fn Flywheel.new() -> Flywheel { Flywheel {} }

// Call this when a lock is won, which shows that the camera is steady and the speed is right.
pub fn Flywheel.trust(edit self) { (@mode, @speed_to_hold) = (:steady, @speed) }

pub inline fn Flywheel.update(edit self, seen: Sighting) {
  // Once a steady camera's pulse is lost, nothing moves the speed until the pulses have settled.
  claim if (old @mode != :following and seen.lost_pulse)
      or (old @mode == :holding and not seen.is_settled) {
    @mode == :holding and @speed == @speed_to_hold and @speed_to_hold == old @speed_to_hold
  }

  @mode = match @mode {
    :steady | :holding if seen.lost_pulse => :holding
    :steady if seen.wander > most_steady_wander => :following
    :holding if seen.is_settled => :steady
    else => @mode
  }

  if @mode == :holding {
    @speed = @speed_to_hold
  } else if seen.speed is some(speed) {
    @follow(speed)
  }
}

// Takes a speed that can be believed.
pub inline fn Flywheel.follow(edit self, speed: MeasuredSpeed) {
  @speed = speed
  @speed_to_hold += (speed - @speed_to_hold) / smoothing
}

pub fn Flywheel.is_holding(self) -> Bool { @mode == :holding }
