import ./standard { rated_speed, step_length }

type Speeds = List<Speed> where it.size <= 6

test "each step shows the lamp as it was when the hole left that step" (speeds: Speeds) {
  pattern = speeds + [rated_speed]
  var raster = Raster(3), seen = List<u8>(), expected = List<u8>(), angle = 0, tick = 0
  while seen.size < 2 * 3 * 128 {
    (speed, lamp) = (pattern[tick % pattern.size], u8.wrap(tick))
    angle += speed
    expected.grow_to(angle / step_length, lamp)
    if raster.sweep(speed, lamp, tick) is some(turn) {
      expect turn.map(line => line.hole) == [0, 1, 2] and turn[2].finished_tick == tick
      for line in turn { seen.extend(line.light) }
    }

    tick += 1
  }

  expect seen == expected[..seen.size]
}
