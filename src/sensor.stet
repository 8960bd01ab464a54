// The sensor beside a disc's timing ring, which gives a pulse as each timing hole arrives.
import ./pulses { Pulses, Signal }
import ./rotor { Rotor, Speed }
import ./standard { Tick, line_length, sync_length, ticks_per_line }

const last_tick = ticks_per_line - 1

pub type Sensor {
  // A pulse that began before we were switched on can't be timed.
  pub readonly was_lit: Bool = true,
  last_speed: Speed = 0,
}

pub fn Sensor.new() -> Sensor { Sensor {} }

// Whether a timing hole is seen at this tick of a beat, and wasn't at the tick before.
pub spec fn hole_arrives(rotor: Rotor, speed: Speed, was_lit: Bool, tick: Int) -> Bool {
  opaque
  rotor.is_lit_after(speed, tick)
    and not (if tick == 0 { was_lit } else { rotor.is_lit_after(speed, tick - 1) })
}

// The pulses of a beat that the disc starts at this place.
pub inline fn Sensor.watch(edit self, rotor: Rotor, speed: Speed) -> Pulses {
  // There's a pulse at each tick at which a timing hole arrives, and at no other.
  claim every tick in 0..ticks_per_line {
    result.has(tick) == hole_arrives(rotor, speed, old @was_lit, tick)
  }

  claim @was_lit == rotor.is_lit_after(speed, last_tick)

  spec was_lit = @was_lit

  var pulses = Pulses(), line = rotor.line
  (angle, last_speed) = (rotor.angle_in_line, replace(edit @last_speed, speed))
  end = angle + last_tick * speed
  starts_lit = angle < sync_length and not @was_lit and line != 0

  if line_length <= end < 2 * line_length and not starts_lit and line + 1 < rotor.holes {
    @was_lit = end < line_length + sync_length
    return Pulses.one(ticks_to_cover(line_length - angle, speed, last_speed))
  }

  if starts_lit { pulses.add(0) }
  for passed in 1..end / line_length + 1 {
    invariant line == (rotor.line + passed - 1) % rotor.holes
    invariant every tick in 0..ticks_per_line {
      pulses.has(tick)
        == (hole_arrives(rotor, speed, was_lit, tick) and lines_passed(rotor, speed, tick) < passed)
    }

    line = rotor.line_after(line)
    if line != 0 { pulses.add((passed * line_length - angle - 1) / speed + 1) }
  }

  @was_lit = end % line_length < sync_length and line != 0
  pulses
}

// Whether a timing hole was seen at the tick before this one, and isn't now.
spec fn hole_leaves(rotor: Rotor, speed: Speed, was_lit: Bool, tick: Int) -> Bool {
  not rotor.is_lit_after(speed, tick)
    and (if tick == 0 { was_lit } else { rotor.is_lit_after(speed, tick - 1) })
}

// The first tick at which a pulse ends, in the beat that it's about to watch.
inline fn Sensor.first_end(self, rotor: Rotor, speed: Speed) -> Tick? {
  claim if result is some(tick) { hole_leaves(rotor, speed, @was_lit, tick) }
  claim every tick in 0..(result else ticks_per_line) {
    not hole_leaves(rotor, speed, @was_lit, tick)
  }

  var to_go = sync_length - rotor.angle_in_line
  if not rotor.is_at_timing_hole() {
    if @was_lit { return 0 }
    to_go += if rotor.line + 1 < rotor.holes { line_length } else { 2 * line_length }
  }

  if to_go > last_tick * speed { return none }
  Int(u32(to_go - 1) / u32(speed)) + 1
}

// The signal that the camera's sensor sends down a live wire in a beat.
pub inline fn Sensor.send(edit self, rotor: Rotor, speed: Speed) -> Signal {
  claim every tick in 0..ticks_per_line {
    result.starts.has(tick) == hole_arrives(rotor, speed, old @was_lit, tick)
  }

  claim @was_lit == rotor.is_lit_after(speed, last_tick)

  first_end = @first_end(rotor, speed)
  Signal { starts: @watch(rotor, speed), first_end }
}

// A beat on a dead wire. That's black, so a pulse that it cuts off seems to end like any other.
pub fn Sensor.miss(edit self) -> Signal {
  claim not @was_lit and every tick in 0..ticks_per_line { not result.starts.has(tick) }

  was_lit = replace(edit @was_lit, false)
  Signal { starts: Pulses(), first_end: if was_lit { 0 } else { none } }
}

// Each beat's speed comes from the last beat's pulse, by way of the servo and the motor. Guessing
// from the speed before lets the processor start on this beat while it's still working that out.
inline fn ticks_to_cover(angle: Int, speed: Speed, last_speed: Speed) -> Int {
  require 0 < angle <= line_length, speed > 0

  claim result == (angle - 1) / speed + 1

  whole = Int(u32(angle - 1) / u32(last_speed | 1))
  if 0 < angle - whole * speed <= speed { return whole + 1 }

  Int(u32(angle - 1) / u32(speed)) + 1
}

spec fn lines_passed(rotor: Rotor, speed: Speed, ticks: Int) -> Int {
  (rotor.angle_in_line + speed * ticks) / line_length
}
