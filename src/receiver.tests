import random
import sim
import ./plain_receiver
import ./rotor { Rotor }
import ./standard { rated_speed, step_length }

// Collects a beat's pulses, a tick at a time.
data Wire { beat: Signal = Signal {}, was_on: Bool = true }

fn Wire.carry(edit self, tick: Tick, is_on: Bool) {
  if is_on and not @was_on { @beat.starts.add(tick) }
  if @was_on and not is_on and @beat.first_end is none { @beat.first_end = tick }
  @was_on = is_on
}

fn LockChanges.is_locked_after(self, tick: Tick, was_locked: Bool) -> Bool {
  (was_locked or (@won else 128) <= tick) and tick < (@lost else 128)
}

// Two discs of 8 holes, which the tests turn by hand. A picture takes 1,024 ticks.
data Bench {
  receiver: Receiver,
  camera: Rotor,
  own: Rotor,
  signal: Wire = Wire {},
  sensor: Wire = Wire {},
  tick: Tick = 0,
}

fn Bench.new(steps_behind: Int) -> Bench {
  Bench {
    receiver: Receiver(8, 50.0),
    camera: Rotor(8),
    own: Rotor(8, -steps_behind * step_length),
  }
}

// Returns whether there's a lock after this tick, by trying the beat so far on a copy.
fn Bench.take_tick(edit self, is_sync: Bool, sensor_is_lit: Bool) -> Bool {
  @signal.carry(@tick, is_sync)
  @sensor.carry(@tick, sensor_is_lit)
  var trial = @receiver
  changes = trial.step(@signal.beat, @sensor.beat.starts)
  is_locked = changes.is_locked_after(@tick, @receiver.is_locked())
  @tick = (@tick + 1) % 128
  if @tick == 0 {
    (@receiver, @signal.beat, @sensor.beat) = (trial, Signal {}, Signal {})
  }

  is_locked
}

type Fault = nothing | no_signal | stuck_in_sync | no_sensor | stalled | half_pulses

// Returns how many of the ticks ended with a lock.
fn Bench.run(edit self, ticks: Int, fault: Fault = :nothing) -> Int {
  var locked_ticks = 0
  for _ in 0..ticks {
    is_cut = fault == :no_signal or (fault == :half_pulses and @camera.step() >= 4)
    is_sync = fault == :stuck_in_sync or (@camera.is_at_timing_hole() and not is_cut)
    locked_ticks += Int(@take_tick(is_sync, @own.is_at_timing_hole() and fault != :no_sensor))
    _ = @camera.advance(rated_speed)
    if fault != :stalled { _ = @own.advance(rated_speed) }
  }

  locked_ticks
}

test "it locks just after the fifth whole picture that it could judge" {
  // It first sees a pulse go missing at the start of the second picture.
  var bench = Bench(steps_behind: 0)
  expect bench.run(6 * 1024 + 128) == 0
  expect bench.run(3000) == 3000
}

test "it locks within a sixteenth of a line, and not beyond, nor a whole line out" {
  steps_behind = each(-512, -128, -9, -8, 8, 9, 128)
  var bench = Bench(steps_behind)
  expect (bench.run(12 * 1024) > 0) == (steps_behind.abs() <= 8)
}

test "no fault that comes before the last pulse of the fifth picture is followed by a lock" {
  (fault, steps_behind) =
    (each(Fault.no_signal, :stuck_in_sync, :no_sensor, :stalled), each(-8, 0, 8))
  var bench = Bench(steps_behind)
  expect bench.run(6 * 1024 + 128 - each(20, 100, 200, 300)) == 0
  expect bench.run(1024, fault) == 0
}

test "a last pulse that has lost its start wins the lock only if ours begins before it ends" {
  // Our disc was 5 steps behind, and slips. The signal's pulse comes 3 ticks late, which hides
  // that.
  slip = each(2, 3, 4, 5)
  var bench = Bench(steps_behind: 5)
  bench.tick = 125  // The wire comes back as a beat starts.
  expect bench.run(7 * 1024 + 100) + bench.run(slip, :stalled) + bench.run(31 - slip, :no_signal)
    == 0
  expect (bench.run(20) > 0) == (5 + slip <= 8)
}

test "a pulse of half the length ends the lock as it ends, though it began on time" {
  var bench = Bench(steps_behind: 0)
  expect bench.run(8 * 1024 + 256) > 0
  expect bench.run(8 * 1024, :half_pulses) == 4
  expect bench.run(6 * 1024 - 128) == 0 and bench.run(1) == 1
}

test "any fault ends the lock within two and a half lines, and it has to be earned again" {
  fault = each(Fault.no_signal, :stuck_in_sync, :no_sensor, :stalled)
  var bench = Bench(steps_behind: 0)
  expect bench.run(8 * 1024 + 65 * each(0..16)) > 0
  _ = bench.run(320, fault)
  expect bench.run(1024 - 320, fault) == 0
  expect bench.run(5 * 1024) == 0
  expect bench.run(3 * 1024) > 0
}

test "at the edge of the tolerance, each tick's lock is the plain receiver's" (seed: u32) {
  (holes, period) = (sim.one_of([3, 5]), sim.one_of([20, 50, 127, 128, 200, 400]))
  (offset, rarity) = (Sim.below(period / 16 + 2), sim.one_of([1, 10, 40]))
  var rng = random.new(seed), levels = List.filled(2, List.filled(80 * period, false))
  for side in 0..2 {
    for line in 1..79 {
      if line % holes == 0 or rng.below(150) == 0 { continue }
      stray = if rng.below(rarity) == 0 { rng.below(period / 30 + 2) } else { 0 }
      start = line * period + stray + offset * Int(side == seed % 2)
      whole = period.ceil_div(16)
      length = if rng.below(40) == 0 { 1 + rng.below(whole) } else { whole }
      levels[side][start..start + length].fill(true)
    }
  }

  var receiver = Receiver(holes, 50.0), plain = plain_receiver.Receiver(holes, 50.0)
  var wires = [Wire {}; 2]
  for beat in 0..80 * period / 128 {
    for edit wire in wires { wire = Wire { was_on: wire.was_on } }
    var expected = List<Bool>()
    for tick in 0..128 {
      at = beat * 128 + tick
      for side in 0..2 { wires[side].carry(tick, levels[side][at]) }

      plain.step(if levels[0][at] { 0 } else { 63 }, levels[1][at])
      expected.push(plain.is_locked())
    }

    was_locked = receiver.is_locked()
    changes = receiver.step(wires[0].beat, wires[1].beat.starts)
    expect List.filled_by(128, tick => changes.is_locked_after(tick, was_locked)) == expected
    expect receiver.drive == plain.drive and receiver.is_locked() == plain.is_locked()
  }
}
