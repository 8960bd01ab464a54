import sim
import ./samples {
  any_between, any_sized_plan, planned_holes, listed_disc, spiral_disc, spiral_plan, uneven_disc,
}

test "a spiral is evenly spaced from its first radius to its last" {
  expect spiral_disc(4).holes.map(hole => (hole.degrees, hole.radius_mm))
    == [(0.0, 130.0), (90.0, 120.0), (180.0, 110.0), (270.0, 100.0)]
}

test "a disc that can't be made or can't scan is refused" {
  expect listed_disc([(0.0, 90.0), (120.0, 99.0), (240.0, 70.0)]) fails :past_rim(2)
  expect listed_disc([(0.0, 90.0), (151.0, 80.0), (240.0, 70.0)]) fails :out_of_turn(2)
  expect listed_disc([(0.0, 90.0), (240.0, 80.0), (120.0, 70.0)]) fails :out_of_turn(2)
  expect listed_disc([(0.0, 90.0), (120.0, 80.0), (240.0, 89.1)]) fails :same_line(1, 3)
  expect listed_disc([(0.0, 90.0), (120.0, 80.0), (240.0, 5.0)]) fails :no_room_for_timing_ring

  crowded = Spiral { count: 200, first_radius_mm: 10.0, last_radius_mm: 130.0 }
  expect Disc(Plan { ..spiral_plan(200), hole_mm: 1.0, holes: :spiral(crowded) }) fails :touching(
    1,
    2,
  )
}

test "a disc whose timing holes would be 0 mm on its template is refused" {
  tiny = Spiral { count: 100, first_radius_mm: 0.1, last_radius_mm: 90.0 }
  plan = Plan { diameter_mm: 200.0, spindle_mm: 0.1, hole_mm: 0.01, holes: :spiral(tiny) }
  expect refusal(plan) is not none
}

test "a disc that's exactly at the limits is accepted" {
  expect listed_disc([(-30.0, 90.0), (150.0, 89.0), (240.0, 88.0)]) succeeds
  expect Disc(Plan { ..spiral_plan(32), hole_mm: 60.0 / 31.0 }) succeeds
}

// All of a plan's flaws, by the rules in NOTES.md and with none of the Disc's helpers. A flaw
// counts if it's more than `margin` past its limit.
fn plain_flaws(plan: Plan, margin: F64) -> List<Flaw> {
  (holes, width) = (planned_holes(plan), plan.hole_mm)
  var flaws = List<Flaw>(), window_edge = F64.infinity()
  for index, hole in holes {
    (number, radius) = (index + 1, hole.radius_mm)
    window_edge = min(window_edge, radius - width / 2.0)
    if radius + width / 2.0 > plan.diameter_mm / 2.0 + margin { flaws.push(:past_rim(number)) }

    late = (hole.degrees - F64(360 * index) / F64(holes.size) + 180.0).floor_mod(360.0) - 180.0
    if late.abs() > 90.0 / F64(holes.size) + margin { flaws.push(:out_of_turn(number)) }

    for earlier, other in holes[..index] {
      if (radius - other.radius_mm).abs() + margin < width / 2.0 {
        flaws.push(:same_line(earlier + 1, number))
      }

      angle = (hole.degrees - other.degrees).to_radians()
      apart = (radius * angle.cos() - other.radius_mm).hypot(radius * angle.sin())
      if apart + margin < width { flaws.push(:touching(earlier + 1, number)) }
    }
  }

  // A timing hole is halfway from the spindle to the window, and spans a sixteenth of a line.
  ring = (plan.spindle_mm / 2.0 + window_edge) / 2.0
  reach = ring * tau / F64(holes.size) / 32.0
  if ring - reach + margin < plan.spindle_mm / 2.0 { flaws.push(:no_room_for_timing_ring) }
  if 2.0 * reach + margin < 0.001 { flaws.push(:timing_holes_too_small) }
  flaws
}

fn refusal(plan: Plan) -> Flaw? {
  _ = Disc(plan) catch flaw { return flaw }
  none
}

type Spoiler = rim | spindle | drill | angle | radius | crowding

// Moves one measurement of a good plan, by an amount from 0 to 1 that ends with a bad one.
fn spoiled(take plan: Plan, spoiler: Spoiler, hole: Int, other: Int, amount: F64) -> Plan {
  var holes = planned_holes(plan)
  nearest = holes.min_by(each => each.radius_mm)?.radius_mm else panic("a disc has holes")
  match spoiler {
    :rim => plan.diameter_mm *= 1.0 - amount / 2.0
    :spindle => plan.spindle_mm += 2.0 * nearest * amount
    :drill => plan.hole_mm += 1.1 * nearest * amount
    :angle => holes[hole].degrees = (
      holes[hole].degrees + (200.0 * amount / F64(holes.size)).copysign(F64(other - hole))
    ).floor_mod(360.0)
    :radius => holes[hole].radius_mm += (holes[other].radius_mm - holes[hole].radius_mm) * amount
    :crowding => {
      plan.spindle_mm = 0.001
      for edit each in holes { each.radius_mm -= (nearest - 0.0011) * amount }
    }
  }

  Plan { ..plan, holes: :listed(holes) }
}

test "a disc is refused just where one of its measurements passes a limit" (_run: u8) {
  plan = any_sized_plan()
  count = planned_holes(plan).size
  hole = Sim.below(count)
  other = (hole + 1 + Sim.below(count - 1)) % count
  expect refusal(plan) is none
  for spoiler in Spoiler.all {
    var good = 0.0, bad = 1.0
    for _ in 0..24 {
      amount = (good + bad) / 2.0
      if refusal(spoiled(plan, spoiler, hole, other, amount)) is none {
        good = amount
      } else {
        bad = amount
      }
    }

    expect plain_flaws(spoiled(plan, spoiler, hole, other, good), 1e-6) == []
    refused = spoiled(plan, spoiler, hole, other, bad)
    expect refusal(refused) is some(flaw) and plain_flaws(refused, -1e-6).has(flaw)
  }
}

test "a hole's center is only in the window during its own line, and never during sync" {
  disc = if each(true, false) { spiral_disc(5) } else { uneven_disc() }
  window = disc.window()
  for hole in 0..disc.holes.size {
    for step in -steps_per_line..2 * steps_per_line {
      if window.spans(disc.angle_at(hole, step)) { expect sync_steps <= step < steps_per_line }
    }
  }
}

test "a step can be found again from its angle" {
  (disc, hole, step) = (uneven_disc(), each(0..4), each(0, 50, 127))
  expect disc.step_at(hole, disc.angle_at(hole, step)) == step
}

test "evenly spaced holes show all of a line but its sync pulse" {
  disc = spiral_disc(32)
  expect disc.window().spans(disc.angle_at(each(0, 31), each(8, 127)))
}

test "the picture's frame holds every hole's path" {
  disc = if each(true, false) { spiral_disc(3) } else { uneven_disc() }
  window = disc.window()
  frame = window.bounds()
  for index, hole in disc.holes {
    for step in 0..steps_per_line {
      angle = disc.angle_at(index, step)
      if not window.spans(angle) { continue }
      point = polar(hole.radius_mm, angle)
      expect 0.0 < point.x - frame.left < frame.width and 0.0 < point.y - frame.top < frame.height
    }
  }
}
