import ./rotor { Rotor }
import ./standard { step_length }

// Two discs of 8 holes, which the tests turn by hand. A picture takes 1,024 ticks.
data Bench { receiver: Receiver, camera: Rotor, own: Rotor }

fn Bench.new(steps_behind: Int) -> Bench {
  Bench {
    receiver: Receiver(8, 50.0),
    camera: Rotor(8),
    own: Rotor(8, -steps_behind * step_length),
  }
}

type Fault = nothing | no_signal | stuck_in_sync | no_sensor | stalled

// Returns how many of the ticks ended with a lock.
fn Bench.run(edit self, ticks: Int, fault: Fault = :nothing) -> Int {
  var locked_ticks = 0
  for _ in 0..ticks {
    is_sync = fault == :stuck_in_sync or (@camera.is_at_timing_hole() and fault != :no_signal)
    @receiver.step(if is_sync { 0 } else { 63 }, @own.is_at_timing_hole() and fault != :no_sensor)
    locked_ticks += Int(@receiver.is_locked())
    _ = @camera.advance(rated_speed)
    if fault != :stalled { _ = @own.advance(rated_speed) }
  }

  locked_ticks
}

test "it locks just after the fifth whole picture that it could judge" {
  // It first sees a pulse go missing at the start of the second picture.
  var bench = Bench(steps_behind: 0)
  expect bench.run(6 * 1024 + 128) == 0
  expect bench.run(3000) == 3000
}

test "it locks within a sixteenth of a line, and not beyond, nor a whole line out" {
  steps_behind = each(-512, -128, -9, -8, 8, 9, 128)
  var bench = Bench(steps_behind)
  expect (bench.run(12 * 1024) > 0) == (steps_behind.abs() <= 8)
}

test "any fault ends the lock within two and a half lines, and it has to be earned again" {
  fault = each(Fault.no_signal, :stuck_in_sync, :no_sensor, :stalled)
  var bench = Bench(steps_behind: 0)
  expect bench.run(8 * 1024 + 65 * each(0..16)) > 0
  _ = bench.run(320, fault)
  expect bench.run(1024 - 320, fault) == 0
  expect bench.run(5 * 1024) == 0
  expect bench.run(3 * 1024) > 0
}
