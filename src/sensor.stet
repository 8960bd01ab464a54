// The sensor beside a disc's timing ring, which gives a pulse as each timing hole arrives.
import ./pulses { Pulses }
import ./rotor { Rotor, Speed }
import ./standard { line_length, step_length, sync_steps, ticks_per_line }

const hole_length = sync_steps * step_length
const last_tick = ticks_per_line - 1

pub type Sensor {
  was_lit: Bool = true,  // A pulse that began before we were switched on can't be timed.
  last_speed: Speed = 0,
}

pub fn Sensor.new() -> Sensor { Sensor {} }

// The pulses of a beat that the disc starts at this place.
pub inline fn Sensor.watch(edit self, rotor: Rotor, speed: Speed) -> Pulses {
  var pulses = Pulses(), line = rotor.line
  (angle, last_speed) = (rotor.angle_in_line, replace(edit @last_speed, speed))
  end = angle + last_tick * speed
  starts_lit = angle < hole_length and not @was_lit and line != 0
  if line_length <= end < 2 * line_length and not starts_lit and line + 1 < rotor.holes {
    @was_lit = end < line_length + hole_length
    return Pulses.one(ticks_to_cover(line_length - angle, speed, last_speed))
  }

  if starts_lit { pulses.add(0) }
  for passed in 1..end / line_length + 1 {
    line = rotor.line_after(line)
    if line != 0 { pulses.add((passed * line_length - angle - 1) / speed + 1) }
  }

  @was_lit = end % line_length < hole_length and line != 0
  pulses
}

// A beat in which nothing gets through.
pub fn Sensor.miss(edit self) -> Pulses {
  @was_lit = false
  Pulses()
}

// Each beat's speed comes from the last beat's pulse, by way of the servo and the motor. Guessing
// from the speed before lets the processor start on this beat while it's still working that out.
inline fn ticks_to_cover(angle: Int, speed: Speed, last_speed: Speed) -> Int {
  require 0 < angle <= line_length, speed > 0

  whole = Int(u32(angle - 1) / u32(last_speed | 1))
  if 0 < angle - whole * speed <= speed { return whole + 1 }

  Int(u32(angle - 1) / u32(speed)) + 1
}
