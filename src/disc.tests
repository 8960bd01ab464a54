import ./samples { listed_disc, spiral_disc, spiral_plan, uneven_disc }

test "a spiral is evenly spaced from its first radius to its last" {
  expect spiral_disc(4).holes.map(hole => (hole.degrees, hole.radius_mm))
    == [(0.0, 130.0), (90.0, 120.0), (180.0, 110.0), (270.0, 100.0)]
}

test "a disc that can't be made or can't scan is refused" {
  expect listed_disc([(0.0, 90.0), (120.0, 99.0), (240.0, 70.0)]) fails :past_rim(2)
  expect listed_disc([(0.0, 90.0), (151.0, 80.0), (240.0, 70.0)]) fails :out_of_turn(2)
  expect listed_disc([(0.0, 90.0), (240.0, 80.0), (120.0, 70.0)]) fails :out_of_turn(2)
  expect listed_disc([(0.0, 90.0), (120.0, 80.0), (240.0, 89.1)]) fails :same_line(1, 3)
  expect listed_disc([(0.0, 90.0), (120.0, 80.0), (240.0, 5.0)]) fails :no_room_for_timing_ring

  crowded = Spiral { count: 200, first_radius_mm: 10.0, last_radius_mm: 130.0 }
  expect Disc(Plan { ..spiral_plan(200), hole_mm: 1.0, holes: :spiral(crowded) }) fails :touching(
    1,
    2,
  )
}

test "a disc that's exactly at the limits is accepted" {
  expect listed_disc([(-30.0, 90.0), (150.0, 89.0), (240.0, 88.0)]) succeeds
  expect Disc(Plan { ..spiral_plan(32), hole_mm: 60.0 / 31.0 }) succeeds
}

test "only the hole whose line it is can be in the window, and never during sync" {
  disc = if each(true, false) { spiral_disc(5) } else { uneven_disc() }
  window = disc.window()
  for hole in 0..disc.holes.size {
    for step in -steps_per_line..2 * steps_per_line {
      if window.spans(disc.angle_at(hole, step)) { expect sync_steps <= step < steps_per_line }
    }
  }
}

test "a step can be found again from its angle" {
  (disc, hole, step) = (uneven_disc(), each(0..4), each(0, 50, 127))
  expect disc.step_at(hole, disc.angle_at(hole, step)) == step
}

test "evenly spaced holes show all of a line but its sync pulse" {
  disc = spiral_disc(32)
  expect disc.window().spans(disc.angle_at(each(0, 31), each(8, 127)))
}

test "the picture's frame holds every hole's path" {
  disc = if each(true, false) { spiral_disc(3) } else { uneven_disc() }
  window = disc.window()
  frame = window.bounds()
  for index, hole in disc.holes {
    for step in 0..steps_per_line {
      angle = disc.angle_at(index, step)
      if not window.spans(angle) { continue }
      point = polar(hole.radius_mm, angle)
      expect 0.0 < point.x - frame.left < frame.width and 0.0 < point.y - frame.top < frame.height
    }
  }
}
