// Judges a set's lock by where its discs really are, which the receiver can't see. It shares no
// reasoning with the receiver, and what it expects holds however suddenly a disc changes speed.
import ./rotor { Rotor }

// When one disc's timing holes really arrived.
type Ring {
  was_lit: Bool = true,
  line: Int = 0,
  arrived: Int = 0,
  line_times: List<Int> = [],  // the ticks that its last few lines took
}

fn Ring.line_time(self) -> Int { @line_times.max() else 0 }

// Returns whether a hole has just arrived.
fn Ring.watch(edit self, tick: Int, line: Int, is_lit: Bool) -> Bool {
  was_lit = replace(edit @was_lit, is_lit)
  if was_lit or not is_lit { return false }

  @line_times.push((tick - @arrived).ceil_div(if line == 1 { 2 } else { 1 }))
  if @line_times.size > 16 { @line_times.remove(0) }
  (@line, @arrived) = (line, tick)
  true
}

pub type Witness {
  camera: Ring = Ring {},
  own: Ring = Ring {},
  holes_in_step: Int = 0,  // those in a row that both discs reached within a sixteenth of a line
}

pub fn Witness.new() -> Witness { Witness {} }

// Takes the discs as a tick starts.
pub fn Witness.watch(edit self, tick: Int, camera: Rotor, own: Rotor, is_wire_dead: Bool) {
  in_signal = @camera.watch(tick, camera.line, camera.is_at_timing_hole() and not is_wire_dead)
  in_sensor = @own.watch(tick, own.line, own.is_at_timing_hole())
  if (in_signal or in_sensor) and @camera.line == @own.line {
    first = if in_signal { @own } else { @camera }
    is_in_step = 16 * (tick - first.arrived) <= first.line_time() + 1
    @holes_in_step = if is_in_step { @holes_in_step + 1 } else { 0 }
  }
}

// Call this if that tick ended with a lock.
pub fn Witness.expect_fair_lock(self, tick: Int, holes: Int) {
  expect @holes_in_step > 5 * (holes - 1)  // It takes one more hole to end the fifth picture.
  expect 2 * (tick - @camera.arrived) <= 5 * (@camera.line_time() + 1)
  expect 2 * (tick - @own.arrived) <= 5 * (@own.line_time() + 1)
}
