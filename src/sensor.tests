import sim
import ./standard { rated_speed }

test "a beat's pulses, and the first end of one, are those seen by looking at every tick" (
  start: u32,
  any_speed: Speed,
) {
  var rotor = Rotor(sim.one_of([3, 20]), sim.one_of([Int(start), 0, line_length]))
  var sensor = Sensor(), was_lit = true
  for _ in 0..40 {
    speed = sim.one_of([any_speed, 0, rated_speed, rated_speed + Sim.below(999), 8 * rated_speed])
    is_dead = Sim.below(8) == 0
    signal = if is_dead { sensor.miss() } else { sensor.send(rotor, speed) }
    var expected = Pulses(), ends = List<Tick>()
    for tick in 0..128 {
      is_lit = rotor.is_at_timing_hole() and not is_dead
      if is_lit and not was_lit { expected.add(tick) }
      if was_lit and not is_lit { ends.push(tick) }
      was_lit = is_lit
      _ = rotor.advance(speed)
    }

    expect signal == Signal { starts: expected, first_end: ends.first() }
  }
}
