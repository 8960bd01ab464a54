import random
import sim
import ./disc { Plan, Spiral }
import ./drilling { Drilling, Miss, RealHole }
import ./samples {
  any_between, any_discs, any_plan, four_hole_disc, listed_disc, perfect, signal_of_turn,
  spiral_disc, still, uneven_disc,
}
import ./standard { black_level }

// What the lamp would show in one turn, if the receiver's disc were this far behind the camera's.
fn picture_of_f(disc: Disc, steps_behind: Int) -> List<Text> {
  signal = signal_of_turn(disc, [still([".....", ".###.", ".#...", ".##..", ".#...", "....."])])
  delayed = signal[steps_behind..] + signal[..steps_behind]
  light = delayed.map(level => level.saturating_sub(black_level))
  Screen(perfect(disc), 32, 32, pixel_height: 2.0).draw_rows(Afterimage { light })
}

test "discs in step show the silhouette as it was drawn" {
  expect picture_of_f(spiral_disc(24), steps_behind: 0) == [
    "                 .............",
    " .............................",
    "  ......+##############+......",
    "  ......+##############+......",
    "  ......-%####***%****%-......",
    "  ......+%###*.................",
    "  ......-%##%+.................",
    "  ......-%########+............",
    "  ......+%########+............",
    "  ......-%###*++++-...........",
    "  ......+####+................",
    "  ......+####*................",
    " .............................",
    "                 .............",
  ]
}

test "half a line out, the picture has rolled halfway around" {
  expect picture_of_f(spiral_disc(24), steps_behind: 64) == [
    "                 #%-..........",
    " .......-*#########+..........",
    "  ......-+#####%***-..........",
    "  .......-%###*...............",
    "  ........*####-..............",
    "  ........---..................",
    "  .............................",
    "  .............................",
    "  .......---...................",
    "  .......%############%+......",
    "  ......+##############+......",
    "  .....-*####+--***%###+......",
    " ......-%####+................",
    "                 .............",
  ]
}

test "uneven holes in another order show the same silhouette" {
  expect picture_of_f(shuffled_disc(), steps_behind: 0) == [
    "                       .......",
    "         .....................",
    "  .......+%##########*+.......",
    "  .......+*##########*-.......",
    "  .......+%##%+...............",
    "  .......+*##%+................",
    "  .......+*#######-............",
    "  .......+%#######............",
    "  .......+*###+...............",
    "  .......+%###+...............",
    "         .....................",
    "                       .......",
  ]
}

// It scans the even lines and then the odd ones, and its holes are early and late by turns.
fn shuffled_disc() -> Disc {
  listed_disc(List.filled_by(16, hole => {
    (22.5 * F64(hole) + F64(hole % 3 - 1) * 2.0, 90.0 - 2.0 * F64(hole % 8 * 2 + hole / 8))
  }))
}

test "a screen fits its space, and uses only its own shades" (width: u8, height: u8, lamp: u8) {
  screen = Screen(perfect(spiral_disc(each(3, 200))), Int(width) / 4 + 1, Int(height) / 4 + 1)
  expect screen.width <= width / 4 + 1 and screen.height <= height / 4 + 1
  shades =
    screen.draw(Afterimage { light: List.filled(200 * 128, lamp.saturating_sub(black_level)) })
  expect shades.size == screen.width * screen.height and shades.all(shade => shade <= 29)
}

// A generated disc, whose window is anything from a thin upright arc to a long, low wedge.
fn any_shaped_disc() -> Disc {
  count = sim.one_of([3 + Sim.below(10), 3 + Sim.below(398)])
  depth = F64.pow(100.0, any_between(0.0, 1.0))
  spiral = Spiral { count, first_radius_mm: 130.0, last_radius_mm: 130.0 - depth }
  Disc(Plan {
    diameter_mm: 300.0,
    spindle_mm: 8.0,
    hole_mm: depth / F64(count),
    holes: :spiral(spiral),
  })
}

test "a lit window of any shape shows all the way along its longer side" (_run: u8) {
  disc = any_shaped_disc()
  screen = Screen(perfect(disc), 20 + Sim.below(100), 20 + Sim.below(40), sim.one_of([1.0, 2.0]))
  frame = disc.window().bounds()
  is_wide = frame.width > frame.height
  var is_lit = List.filled(if is_wide { screen.width } else { screen.height }, false)
  for pixel, shade in screen.draw(Afterimage {
    light: List.filled(disc.holes.size * 128, u8(192)),
  }) {
    is_lit[if is_wide { pixel % screen.width } else { pixel / screen.width }] |= shade
      > darkest_shade
  }

  border = is_lit.size / 20 + 1
  expect not is_lit[border..is_lit.size - border].has(false)
}

fn plain_glow(total: Int) -> Int { (total * 28 + 255 * 192 / 2) / (255 * 192) }

test "every amount of light gets the plain version's shade" {
  for total in 0..=255 * 192 { expect glow(u16(total)) == plain_glow(total) }
}

// The plain version draws one picture, a pixel at a time.
fn plain_draw(pixels: [Pixel], light: [u8]) -> List<u8> {
  pixels.map(pixel => {
    [a, b] = pixel.taps
    total = Int(light[a.step]) * Int(a.weight) + Int(light[b.step]) * Int(b.weight)
    pixel.unlit_shade + u8(plain_glow(total))
  })
}

test "bands have the plain version's pixels" (width: u8, height: u8, seed: u32) {
  disc =
    sim.one_of([spiral_disc(3), spiral_disc(32), spiral_disc(120), shuffled_disc(), uneven_disc()])
  var rng = random.new(seed)
  lights = List.filled_by(1 + Sim.below(4), _ => {
    List.filled_by(disc.holes.size * 128, _ => u8(rng.below(193)))
  })

  var drawn = lights.map(_ => List<u8>())
  Screen(perfect(disc), Int(width) + 1, Int(height) + 1)
    .draw_bands(lights.map(light => Afterimage { light }), (edit band, start, size) => {
      expect start == drawn[0].size
      for picture in 0..lights.size {
        for shade in band[picture][..size] { drawn[picture].push(shade) }
      }
    })

  grid = Grid(disc, Int(width) + 1, Int(height) + 1, 1.0)
  pixels = List.filled_by(grid.width * grid.height, index => grid.pixel(disc, index))
  expect drawn == lights.map(light => plain_draw(pixels, light))
}

fn with_receiver_misses(disc: Disc, take misses: List<Miss>) -> Discs {
  Discs(disc, Drilling {}, Drilling { misses })
}

// The glow, from 0 to 28, at each radius along the middle of the window, if each line is evenly
// lit.
fn glows_at(discs: Discs, lamps: [u8], radii: [F64]) -> List<Int> {
  shades = Screen(discs, 400, 400)
    .draw(Afterimage { light: lamps.flat_map(lamp => List.filled(128, lamp)) })
  grid = Grid(discs.plan(), 400, 400, 1.0)
  radii.map(radius => {
    across = (radius - grid.frame.left - grid.frame.width / 2.0) / grid.pixel_mm
    column = (across + F64(grid.width) / 2.0).to_int() else panic("it's on the screen")
    Int(shades[grid.height / 2 * grid.width + column]) - 1
  })
}

test "a line is drawn at its hole's real radius and width, as bright as its area" {
  discs = with_receiver_misses(four_hole_disc(), [
    Miss { hole: 1, out_mm: -1.0, hole_mm: 2.0 },
    Miss { hole: 2, hole_mm: 0.0 },
    Miss { hole: 4, out_mm: 3.0, hole_mm: 8.0 },
  ])

  expect glows_at(discs, [192, 192, 0, 0], [52.3, 51.0, 49.7, 48.0]) == [0, 7, 0, 0]
  expect glows_at(discs, [0, 0, 0, 24], [47.3, 46.2, 43.0, 39.8, 38.7]) == [0, 9, 14, 9, 0]
}

test "light adds where any number of paths overlap, up to the brightest" {
  // The first lines are all moved onto the one at 115 mm.
  count = each(1, 2, 3, 7, 14, 15)
  misses = List.filled_by(count, hole => Miss { hole: hole + 1, out_mm: F64(hole - 15) })
  lamps = List.filled_by(31, hole => if hole < count { u8(14) } else { 0 })
  expect glows_at(with_receiver_misses(spiral_disc(31), misses), lamps, [115.0])
    == [min(plain_glow(count * 14 * 255), 28)]
}

test "once a hole misses, paths that were planned to overlap add too" {
  disc = listed_disc([(0.0, 90.0), (120.0, 89.0), (240.0, 70.0)])
  discs = Discs(disc, Drilling { misses: [Miss { hole: 3, out_mm: 1.0 }] }, Drilling {})
  expect glows_at(perfect(disc), [48, 48, 0], [89.5]) == [7]
  expect glows_at(discs, [48, 48, 0], [89.5]) == [12]
}

test "a hole that's behind the mask shows nothing, however coarse the screen" {
  // It's only just outside the window, which ends at 54 mm.
  discs = with_receiver_misses(four_hole_disc(), [Miss { hole: 1, out_mm: 4.01 }])
  light = List.filled_by(4 * 128, step => if step < 128 { u8(192) } else { 0 })
  side = each(1, 5, 12, 33, 200)
  expect Screen(discs, side, side).draw(Afterimage { light }).all(shade => shade <= darkest_shade)
}

test "an early or late hole shows only its own line's picture" {
  discs = with_receiver_misses(four_hole_disc(), [Miss { hole: 4, late_mm: each(-3.9, 3.9) }])
  light = List.filled_by(4 * 128, step => if step % 128 < 8 { u8(192) } else { 0 })
  expect Screen(discs, 200, 200).draw(Afterimage { light }).max() == darkest_shade
}

test "a line that's moved onto the seam between two others keeps its brightness" {
  discs = with_receiver_misses(spiral_disc(121), [Miss { hole: 1, out_mm: -10.125 }])
  lamps = List.filled_by(121, hole => if hole == 0 { u8(192) } else { 0 })
  expect glows_at(discs, lamps, [119.875]) == [28]
}

test "a coarse screen averages the lines that are side by side in a pixel" {
  discs = with_receiver_misses(spiral_disc(1000), [Miss { hole: 1, late_mm: 0.001 }])
  light = List.filled_by(1000 * 128, step => if step / 128 % 4 == 0 { u8(192) } else { 0 })
  expect Screen(discs, each(4, 20), 20).draw(Afterimage { light }).all(shade => shade is 0 | 8)
}

test "a miss changes no pixel that's clear of its two paths" (seed: u32) {
  disc = sim.one_of([spiral_disc(8), spiral_disc(32), shuffled_disc(), uneven_disc()])
  (hole, out_mm) = (Sim.below(disc.holes.size), any_between(-5.0, 5.0))
  miss = Miss {
    hole: hole + 1,
    out_mm,
    late_mm: 1.0,
    hole_mm: disc.hole_mm * any_between(0.0, 2.0),
  }

  var rng = random.new(seed)
  light = List.filled_by(disc.holes.size * 128, _ => u8(rng.below(193)))
  (before, grid) =
    (Screen(perfect(disc), 90, 90).draw(Afterimage { light }), Grid(disc, 90, 90, 1.0))
  for pixel, shade in Screen(with_receiver_misses(disc, [miss]), 90, 90)
      .draw(Afterimage { light }) {
    off_path = (grid.in_window(pixel)?.0 else 0.0) - disc.holes[hole].radius_mm
    is_near = min(off_path.abs(), (off_path - out_mm).abs()) < disc.hole_mm + grid.pixel_mm
    expect is_near or shade == before[pixel]
  }
}

// The plain version tries every hole at a pixel, and turns the disc until that hole is there. It
// gives the least and the most shade before rounding, which differ if that's just between two
// steps.
fn plain_drilled_shades(disc: Drilled, grid: Grid, pixel: Int, light: [u8]) -> [F64; 2] {
  (radius, angle) = grid.in_window(pixel) else return [0.0, 0.0]
  low = max(radius - grid.pixel_mm / 2.0, grid.window.inner_mm)
  high = min(radius + grid.pixel_mm / 2.0, grid.window.outer_mm)
  var least = 0.0, most = 0.0
  lines_here = plain_lines_averaged(disc.plan, low, radius, high)
  for index, planned in disc.plan.holes {
    RealHole { out_mm, late_mm, hole_mm } = disc.holes[index]
    degrees = planned.degrees + (angle + late_mm / planned.radius_mm).to_degrees()
    sides = [-1e-9, 1e-9].map(hair => {
      step = (degrees / 360.0 * F64(light.size) + 68.0 + hair).floor()
        .to_int_clamped()
        .floor_mod(light.size)
      if step / 128 == index and step % 128 >= 8 { F64(light[step]) / 192.0 } else { 0.0 }
    })

    moved = if lines_here > 2.0 { 0.0 } else { out_mm }
    lines = plain_lines_averaged(disc.plan, low - moved, radius - moved, high - moved)
    area = hole_mm * hole_mm / (disc.plan.hole_mm * disc.plan.hole_mm)
    weight = area * chord(planned.radius_mm + out_mm, hole_mm, low, high) / lines
    least += weight * min(sides[0], sides[1])
    most += weight * max(sides[0], sides[1])
  }

  [1.0 + 28.0 * min(least, 1.0), 1.0 + 28.0 * min(most, 1.0)]
}

fn plain_lines_averaged(plan: Disc, low: F64, center: F64, high: F64) -> F64 {
  in_pixel = plan.holes.sum(hole => chord(hole.radius_mm, plan.hole_mm, low, high))
  at_center = plan.holes.sum(hole => chord(hole.radius_mm, plan.hole_mm, center, center))
  max(in_pixel / max(at_center, 1.0), 1.0)
}

// A hole's longest chord between two radii, over its diameter.
fn chord(center: F64, width: F64, low: F64, high: F64) -> F64 {
  off = 2.0 * (center.clamp(low, high) - center).abs()
  if off < width { (width * width - off * off).sqrt() / width } else { 0.0 }
}

test "drilled bands have the plain version's pixels" (width: u8, height: u8, seed: u32) {
  discs = any_discs(Disc(any_plan()))
  if discs.are_perfect() { return }
  var rng = random.new(seed)
  lights = List.filled_by(1 + Sim.below(4), _ => {
    List.filled_by(discs.plan().holes.size * 128, _ => u8(rng.below(193)))
  })

  (wide, high) = (Int(width) / 2 + 1, Int(height) / 2 + 1)
  grid = Grid(discs.plan(), wide, high, 1.0)
  var drawn = 0
  Screen(discs, wide, high)
    .draw_bands(lights.map(light => Afterimage { light }), (edit band, start, size) => {
      expect start == drawn
      drawn += size
      for picture, light in lights {
        for at, shade in band[picture][..size] {
          [least, most] = plain_drilled_shades(discs.receiver, grid, start + at, light)
          expect least - 1.0 < F64(shade) < most + 1.0
        }
      }
    })

  expect drawn == grid.width * grid.height
}
