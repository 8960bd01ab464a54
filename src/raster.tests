import ./standard { rated_speed, step_length }

type Speeds = List<Speed> where it.size <= 6

test "each step shows the lamp as it was when the hole left that step" (speeds: Speeds) {
  (pattern, longest) = (speeds + [rated_speed], each(1, 128))
  var raster = Raster(Rotor(3)), seen = List<u8>(), expected = List<u8>(), angle = 0, tick = 0
  var sweeps = 0, lamps = strip.dark
  while seen.size < 2 * 3 * 128 {
    (speed, first) = (pattern[sweeps % pattern.size], sweeps * 37 % 128)
    count = raster.rotor.ticks_in_line(speed, min(longest, 128 - first))
    for at in first..first + count {
      lamps[at] = u8.wrap(tick)
      (angle, tick) = (angle + speed, tick + 1)
      expected.grow_to(angle / step_length, lamps[at])
    }

    if raster.sweep(speed, lamps, first, count, tick) is some(turn) {
      expect turn.map(line => line.hole) == [0, 1, 2] and turn[2].finished_tick == tick
      for line in turn { seen.extend(line.light) }
    }

    sweeps += 1
  }

  expect seen == expected[..seen.size]
}

test "a step that's left at the very start or end of a tick gets that tick's light" (speed: Speed) {
  var lamps = strip.dark, light = strip.dark
  for tick in 0..128 { lamps[tick] = u8(tick) }
  for tick in 1..128 {
    angle = (-speed * tick - tick % 2).floor_mod(step_length)
    count = Rotor(3, angle).ticks_in_line(speed, 128)
    spread(angle, speed, lamps, 0, count, edit light)
    for step in 0..(angle + speed * count) / step_length {
      expect light[step] == ((step + 1) * step_length - 1 - angle) / speed
    }
  }
}
