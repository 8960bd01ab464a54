import sim
import ./disc { Disc, Plan }
import ./drilling { Drilling, Miss }
import ./samples {
  any_discs, any_drilling, any_plan, any_sized_plan, four_hole_disc, signal_of_turn, spiral_plan,
}
import ./standard { black_level, steps_per_line }

fn rows(camera: List<Miss>, receiver: List<Miss>) -> List<Text> {
  discs = Discs(four_hole_disc(), Drilling { misses: camera }, Drilling { misses: receiver })
  describe(discs).lines().map(row => "{row}")
}

test "a line is poor by its shift as it's printed" {
  expect rows([], [Miss { hole: 2, out_mm: 1.0004 }])[5] == "poor lines: none"
  expect rows([], [Miss { hole: 2, out_mm: 1.0006 }])[5] == "poor lines: 2"
}

test "a line is poor by its light as it's printed" {
  (area, printed, poor) =
    each((0.7449, 74, "3"), (0.7451, 75, "none"), (1.2549, 125, "none"), (1.2551, 126, "3"))
  report = rows([Miss { hole: 3, hole_mm: 4.0 * area.sqrt() }], [])
  expect report[2].ends_with("light {printed}%") and report[5] == "poor lines: {poor}"
}

test "a large hole makes up for a small one" {
  expect rows([Miss { hole: 1, hole_mm: 8.0 }], [Miss { hole: 1, hole_mm: 2.0 }])[0]
    .ends_with("light 100%")
}

test "a plugged hole has a shift, wherever it is" {
  expect rows([Miss { hole: 4, out_mm: -100.0, hole_mm: 0.0 }], [])[3]
    == "4: camera -100.000 out 0.000 late, receiver 0.000 out 0.000 late, shift 100.000, light 0%"
  far = Miss { hole: 4, out_mm: 1e308, hole_mm: 0.0 }
  expect rows([far], [far])[3].ends_with("shift 0.000, light 0%")
}

test "a stripe ends at the window's edges" {
  expect rows(List.filled_by(4, hole => Miss { hole: hole + 1, hole_mm: 0.0 }), [])[4]
    == "widest dark stripe: 16.000 mm"
  stray = each(Miss { hole: 1, out_mm: 5.5 }, Miss { hole: 4, out_mm: -10.0 })
  expect rows([], [stray])[4] == "widest dark stripe: 4.000 mm"
}

test "each shift is the distance between the two centers" (_run: u8) {
  discs = any_discs(Disc(any_sized_plan()))
  for line, planned in discs.plan().holes {
    centers = [discs.camera.holes[line], discs.receiver.holes[line]].map(hole => {
      (radius, angle) = (planned.radius_mm + hole.out_mm, hole.late_mm / planned.radius_mm)
      (radius * angle.cos(), radius * angle.sin())
    })

    apart = (centers[0].0 - centers[1].0).hypot(centers[0].1 - centers[1].1)
    expect (discs.shift_mm(line) - apart).abs() < 1e-9
  }
}

test "discs that are drilled in one stack have no shift" (_run: u8) {
  disc = Disc(any_sized_plan())
  drilling = any_drilling(disc)
  expect describe(Discs(disc, drilling, drilling)).count("shift 0.000,") == disc.holes.size
}

test "the stripe is the longest run of unlit radii, among a thousand" (_run: u8) {
  discs = any_discs(Disc(any_sized_plan()))
  window = discs.plan().window()
  spacing = (window.outer_mm - window.inner_mm) / 1000.0
  var lit = List<(F64, F64)>()
  for line, hole in discs.receiver.holes {
    if hole.hole_mm * discs.camera.holes[line].hole_mm == 0.0 { continue }
    lit.push((discs.plan().holes[line].radius_mm + hole.out_mm, hole.hole_mm / 2.0))
  }

  // Each sample is lit if a path enters its thousandth of the window.
  var run = 0, longest = 0
  for sample in 0..1000 {
    radius = window.inner_mm + (F64(sample) + 0.5) * spacing
    is_lit = lit.any(((center, half)) => (radius - center).abs() < half + spacing / 2.0)
    run = if is_lit { 0 } else { run + 1 }
    longest = max(longest, run)
  }

  expect -1e-6 < widest_stripe_mm(discs) / spacing - F64(longest) < 2.0 + 1e-6
}

fn is_poor(report: Str, line: Int) -> Bool {
  listed = report.cut_text("poor lines: ").1 else panic("the report has no verdict")
  listed.trim().split_text(", ").has("{line + 1}")
}

test "a line is poor if its hole on either disc sees nothing through the mask" (_run: u8) {
  disc = Disc(sim.one_of([any_plan(), any_sized_plan()]))
  camera = any_drilling(disc)
  receiver = sim.one_of([camera, any_drilling(disc)])
  report = describe(Discs(disc, camera, receiver))
  for drilling in [camera, receiver] {
    signal = signal_of_turn(disc, [], drilling)
    for line in 0..disc.holes.size {
      is_seen = signal.chunk(line, steps_per_line).any(level => level > black_level)
      expect is_seen or is_poor(report, line)
    }
  }
}

test "a line is masked from the first micron past a quarter of a hole, whatever its size" {
  (hole_microns, past) = (each(1, 2, 3, 4, 30, 700, 1100, 1996, 4000), each(0, 1))
  (line, sign) = each((0, 1.0), (3, -1.0))
  disc = Disc(Plan { ..spiral_plan(4), hole_mm: F64(hole_microns) / 1000.0 })
  out_mm = sign * (F64(hole_microns / 4 + past) + each(-0.4, 0.0, 0.4)) / 1000.0
  drilling = Drilling { misses: [Miss { hole: line + 1, out_mm }] }
  report = describe(Discs(disc, drilling, drilling))
  expect report.count(", masked\n") == past and is_poor(report, line) == (past == 1)
}
