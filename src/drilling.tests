import sim
import ./disc { Plan, Spiral }
import ./samples { any_between, any_sized_plan, four_hole_disc, planned_holes, spiral_disc }

fn refusal(disc: Disc, misses: [Miss]) -> Flaw? {
  _ = Drilled(disc, Drilling { misses: copy misses }, :camera) catch bad { return bad.flaw }
  none
}

fn four_hole_refusal(misses: [Miss]) -> Flaw? { refusal(four_hole_disc(), misses) }

test "a miss moves its own hole, and keeps the planned diameter unless it has one" {
  misses = [Miss { hole: 4, late_mm: -1.0, hole_mm: 0.0 }, Miss { hole: 2, out_mm: 0.5 }]
  expect Drilled(four_hole_disc(), Drilling { misses }, :camera).holes == [
    RealHole { hole_mm: 4.0 },
    RealHole { out_mm: 0.5, hole_mm: 4.0 },
    RealHole { hole_mm: 4.0 },
    RealHole { late_mm: -1.0, hole_mm: 0.0 },
  ]
}

test "a hole has to be on the disc, and listed once" {
  hole = each(Int.min_value(), -1, 0, 5, Int.max_value())
  expect four_hole_refusal([Miss { hole }]) == :not_on_disc(hole)
  expect four_hole_refusal([Miss { hole: 2 }, Miss { hole: 1 }, Miss { hole: 2 }])
    == :listed_twice(2)
}

test "a diameter is from 0 to twice the planned one" {
  expect four_hole_refusal([Miss { hole: 2, hole_mm: each(0.0, 8.0) }]) is none
  expect four_hole_refusal([
    Miss { hole: 1, out_mm: 1.0 },
    Miss { hole: 2, hole_mm: each(-0.001, 8.001, 500.0) },
  ]) == :bad_diameter(2)
}

test "a hole may be a sixteenth of a line early or late, at its planned radius" {
  // That's 3.927 mm for the last hole.
  (sign, out_mm, hole_mm) = (each(-1.0, 1.0), each(-5.0, 0.0, 5.0), each(0.0, 4.0))
  expect four_hole_refusal([Miss { hole: 4, out_mm, late_mm: sign * 3.92, hole_mm }]) is none
  expect four_hole_refusal([Miss { hole: 4, out_mm, late_mm: sign * 3.93, hole_mm }])
    == :out_of_turn(4)
}

test "an open hole mustn't even touch the rim or the timing ring, but a plugged one may" {
  for tenths in 1..80 {
    (out_mm, hole_mm) = (F64(160 - tenths) / 20.0, F64(tenths) / 10.0)
    expect four_hole_refusal([Miss { hole: 1, out_mm, hole_mm }]) == :at_rim(1)
    expect four_hole_refusal([Miss { hole: 1, out_mm: out_mm - 0.001, hole_mm }]) is none
  }

  // The timing holes' outer edges are at 22.031 mm.
  expect four_hole_refusal([Miss { hole: 4, out_mm: -15.96 }]) is none
  expect four_hole_refusal([Miss { hole: 4, out_mm: each(-15.97, -35.0, -90.0) }])
    == :at_timing_ring(4)
  expect four_hole_refusal([Miss { hole: 4, out_mm: each(-1e308, -40.0, 1e308), hole_mm: 0.0 }])
    is none
}

fn scattered(count: Int, drilling: Drilling) -> List<RealHole> {
  Drilled(spiral_disc(count), drilling, :camera).holes
}

fn places(holes: [RealHole]) -> List<(F64, F64)> { holes.map(hole => (hole.out_mm, hole.late_mm)) }

test "scatter is even, and separate for the two directions" {
  holes = scattered(1000, Drilling { scatter_mm: 0.02, seed: each(0, 1, 2, 1_000_000) })
  var squares = [0; 16]
  for hole in holes {
    expect hole.out_mm.abs() <= 0.02 and hole.late_mm.abs() <= 0.02 and hole.hole_mm == 30.0 / 999.0
    [row, column] = [hole.out_mm, hole.late_mm].map(mm => (mm * 100.0 + 2.0).to_int_clamped(0, 3))
      else panic("there are two")
    squares[4 * row + column] += 1
  }

  expect squares.all(count => 35 < count < 90)
}

test "a hole's draws depend only on the seed and its number, and scale" (seed: Seed) {
  drilling = Drilling { scatter_mm: 0.25, seed }
  drawn = places(scattered(12, drilling))
  expect places(scattered(5, drilling)) == drawn[..5]
  expect places(scattered(12, Drilling { scatter_mm: 0.5, seed }))
    == drawn.map(((out, late)) => (2.0 * out, 2.0 * late))
  expect places(scattered(12, Drilling { ..drilling, misses: [Miss { hole: 3 }] }))
    == drawn[..2] + [(0.0, 0.0)] + drawn[3..]
}

test "the discs' seeds are 1 and 2 by default, and equal seeds drill them in one stack" {
  (disc, drilling) = (four_hole_disc(), Drilling { scatter_mm: 0.5 })
  apart = Discs(disc, drilling, drilling)
  expect apart.camera != apart.receiver
  expect Discs(disc, drilling, Drilling { ..drilling, seed: 1 }).receiver == apart.camera
  expect Discs(disc, Drilling { ..drilling, seed: 2 }, drilling).camera == apart.receiver
}

test "a scattered hole has the same limits as a listed one" {
  drilling = Drilling { scatter_mm: each(100.0, 1e308), misses: [Miss { hole: 1 }] }
  expect Drilled(four_hole_disc(), drilling, :receiver) fails BadDrilling {
    side: :receiver,
    flaw: :out_of_turn(2),
  }
}

// Its holes are 2 mm across, and about 3.5 mm apart.
fn crowded_plan() -> Plan {
  spiral = Spiral { count: 100, first_radius_mm: 160.0, last_radius_mm: 50.0 }
  Plan { diameter_mm: 400.0, spindle_mm: 8.0, hole_mm: 2.0, holes: :spiral(spiral) }
}

test "open holes mustn't touch, though their paths may be the same" {
  disc = Disc(crowded_plan())
  (wide, plugged) = (Miss { hole: 99, hole_mm: 4.0 }, Miss { hole: 100, hole_mm: 0.0 })
  expect refusal(disc, [wide, Miss { hole: 100, hole_mm: 4.0 }]) == :touching(100, 99)
  expect refusal(disc, [Miss { ..wide, out_mm: -1.1, late_mm: 0.19 }]) == :touching(99, 100)
  expect refusal(disc, [Miss { ..wide, out_mm: -1.1, late_mm: 0.19 }, plugged]) is none
  expect four_hole_refusal([Miss { hole: 2, out_mm: 4.0 }, Miss { hole: 3, out_mm: 8.0 }]) is none
}

// All of a drilling's flaws, by the rules in NOTES.md and with none of the discs' helpers. It has
// one miss for each hole, in order. A flaw counts if it's more than `margin` past its limit.
fn plain_flaws(plan: Plan, misses: [Miss], margin: F64) -> List<Flaw> {
  planned = planned_holes(plan)
  nearest = planned.map(hole => hole.radius_mm).min() else panic("a disc has holes")
  ring = (plan.spindle_mm / 2.0 + nearest - plan.hole_mm / 2.0) / 2.0
  ring_edge = ring + ring * tau / F64(planned.size) / 32.0
  real = misses.map(miss => {
    hole = planned[miss.hole - 1]
    angle = hole.degrees.to_radians() + miss.late_mm / hole.radius_mm
    (hole.radius_mm + miss.out_mm, angle, miss.hole_mm else plan.hole_mm)
  })

  var flaws = List<Flaw>()
  for index, (radius, angle, width) in real {
    number = index + 1
    if width > 2.0 * plan.hole_mm + margin { flaws.push(:bad_diameter(number)) }
    sixteenth = planned[index].radius_mm * tau / F64(16 * planned.size)
    if misses[index].late_mm.abs() > sixteenth + margin { flaws.push(:out_of_turn(number)) }
    if width == 0.0 { continue }
    if radius + width / 2.0 > plan.diameter_mm / 2.0 + margin { flaws.push(:at_rim(number)) }
    if radius - width / 2.0 + margin < ring_edge { flaws.push(:at_timing_ring(number)) }
    for other, (other_radius, other_angle, other_width) in real {
      between = angle - other_angle
      apart = (radius * between.cos() - other_radius).hypot(radius * between.sin())
      if other != index and other_width > 0.0 and apart + margin < (width + other_width) / 2.0 {
        flaws.push(:touching(number, other + 1))
      }
    }
  }

  flaws
}

test "a drilling is refused just where growing misses pass a limit" (_run: u8) {
  plan = if Sim.below(3) == 0 { crowded_plan() } else { any_sized_plan() }
  disc = Disc(plan)
  (out, late, wider) = (sim.one_of([0.0, 0.1, 1.0]), sim.one_of([0.0, 0.1]), sim.one_of([0.0, 9.0]))
  trends = disc.holes.map(_ => match Sim.below(4) {
    0 => (0.0, 0.0, 0.0)
    else => (any_between(-out, out), any_between(-late, late), any_between(-wider, wider))
  })

  var good = 0.0, bad = 1.0
  for _ in 0..16 {
    amount = (good + bad) / 2.0
    if refusal(disc, grown(disc, trends, amount)) is none { good = amount } else { bad = amount }
  }

  expect plain_flaws(plan, grown(disc, trends, good), 1e-6) == []
  if refusal(disc, grown(disc, trends, bad)) is some(flaw) {
    expect plain_flaws(plan, grown(disc, trends, bad), -1e-6).has(flaw)
  }
}

// Each hole's trend is how fast it moves out, moves on and widens. One that narrows ends up
// plugged.
fn grown(disc: Disc, trends: [(F64, F64, F64)], amount: F64) -> List<Miss> {
  List.filled_by(trends.size, index => {
    ((out, late, wider), radius) = (trends[index], disc.holes[index].radius_mm)
    Miss {
      hole: index + 1,
      out_mm: amount * out * radius,
      late_mm: amount * late * radius,
      hole_mm: max(1.0 + amount * wider, 0.0) * disc.hole_mm,
    }
  })
}
