import random
import sim
import ./disc { Plan, Spiral }
import ./samples { any_between, listed_disc, signal_of_turn, spiral_disc, still, uneven_disc }
import ./standard { black_level }

// What the lamp would show in one turn, if the receiver's disc were this far behind the camera's.
fn picture_of_f(disc: Disc, steps_behind: Int) -> List<Text> {
  signal = signal_of_turn(disc, [still([".....", ".###.", ".#...", ".##..", ".#...", "....."])])
  delayed = signal[steps_behind..] + signal[..steps_behind]
  light = delayed.map(level => level.saturating_sub(black_level))
  text = Screen(disc, 32, 32, pixel_height: 2.0).draw_text(light)
  text.lines().map(row => "{row}")
}

test "discs in step show the silhouette as it was drawn" {
  expect picture_of_f(spiral_disc(24), steps_behind: 0) == [
    "                 .............",
    " .............................",
    "  ......+##############+......",
    "  ......+##############+......",
    "  ......-%####***%****%-......",
    "  ......+%###*.................",
    "  ......-%##%+.................",
    "  ......-%########+............",
    "  ......+%########+............",
    "  ......-%###*++++-...........",
    "  ......+####+................",
    "  ......+####*................",
    " .............................",
    "                 .............",
  ]
}

test "half a line out, the picture has rolled halfway around" {
  expect picture_of_f(spiral_disc(24), steps_behind: 64) == [
    "                 #%-..........",
    " .......-*#########+..........",
    "  ......-+#####%***-..........",
    "  .......-%###*...............",
    "  ........*####-..............",
    "  ........---..................",
    "  .............................",
    "  .............................",
    "  .......---...................",
    "  .......%############%+......",
    "  ......+##############+......",
    "  .....-*####+--***%###+......",
    " ......-%####+................",
    "                 .............",
  ]
}

test "uneven holes in another order show the same silhouette" {
  expect picture_of_f(shuffled_disc(), steps_behind: 0) == [
    "                       .......",
    "         .....................",
    "  .......+%##########*+.......",
    "  .......+*##########*-.......",
    "  .......+%##%+...............",
    "  .......+*##%+................",
    "  .......+*#######-............",
    "  .......+%#######............",
    "  .......+*###+...............",
    "  .......+%###+...............",
    "         .....................",
    "                       .......",
  ]
}

// It scans the even lines and then the odd ones, and its holes are early and late by turns.
fn shuffled_disc() -> Disc {
  listed_disc(List.filled_by(16, hole => {
    (22.5 * F64(hole) + F64(hole % 3 - 1) * 2.0, 90.0 - 2.0 * F64(hole % 8 * 2 + hole / 8))
  }))
}

test "a screen fits its space, and uses only its own shades" (width: u8, height: u8, lamp: u8) {
  screen = Screen(spiral_disc(each(3, 200)), Int(width) / 4 + 1, Int(height) / 4 + 1)
  expect screen.width <= width / 4 + 1 and screen.height <= height / 4 + 1
  shades = screen.draw(List.filled(200 * 128, lamp.saturating_sub(black_level)))
  expect shades.size == screen.width * screen.height and shades.all(shade => shade <= 29)
}

// A generated disc, whose window is anything from a thin upright arc to a long, low wedge.
fn any_shaped_disc() -> Disc {
  count = sim.one_of([3 + Sim.below(10), 3 + Sim.below(398)])
  depth = F64.pow(100.0, any_between(0.0, 1.0))
  spiral = Spiral { count, first_radius_mm: 130.0, last_radius_mm: 130.0 - depth }
  Disc(Plan {
    diameter_mm: 300.0,
    spindle_mm: 8.0,
    hole_mm: depth / F64(count),
    holes: :spiral(spiral),
  })
}

test "a lit window of any shape shows all the way along its longer side" (_run: u8) {
  disc = any_shaped_disc()
  screen = Screen(disc, 20 + Sim.below(100), 20 + Sim.below(40), sim.one_of([1.0, 2.0]))
  frame = disc.window().bounds()
  is_wide = frame.width > frame.height
  var is_lit = List.filled(if is_wide { screen.width } else { screen.height }, false)
  for pixel, shade in screen.draw(List.filled(disc.holes.size * 128, u8(192))) {
    is_lit[if is_wide { pixel % screen.width } else { pixel / screen.width }] |= shade
      > darkest_shade
  }

  border = is_lit.size / 20 + 1
  expect not is_lit[border..is_lit.size - border].has(false)
}

fn plain_glow(total: Int) -> Int { (total * 28 + 255 * 192 / 2) / (255 * 192) }

test "every amount of light gets the plain version's shade" {
  for total in 0..=255 * 192 { expect glow(u16(total)) == plain_glow(total) }
}

// The plain version draws one picture, a pixel at a time.
fn plain_draw(pixels: [Pixel], light: [u8]) -> List<u8> {
  pixels.map(pixel => {
    [a, b] = pixel.taps
    total = Int(light[a.step]) * Int(a.weight) + Int(light[b.step]) * Int(b.weight)
    pixel.unlit_shade + u8(plain_glow(total))
  })
}

test "bands have the plain version's pixels" (width: u8, height: u8, seed: u32) {
  disc =
    sim.one_of([spiral_disc(3), spiral_disc(32), spiral_disc(120), shuffled_disc(), uneven_disc()])
  var rng = random.new(seed)
  lights = List.filled_by(1 + Sim.below(4), _ => {
    List.filled_by(disc.holes.size * 128, _ => u8(rng.below(193)))
  })

  var drawn = lights.map(_ => List<u8>())
  Screen(disc, Int(width) + 1, Int(height) + 1).draw_bands(lights, (edit band, start, size) => {
    expect start == drawn[0].size
    for picture in 0..lights.size {
      for shade in band[picture][..size] { drawn[picture].push(shade) }
    }
  })

  grid = Grid(disc, Int(width) + 1, Int(height) + 1, 1.0)
  pixels = List.filled_by(grid.width * grid.height, index => grid.pixel(disc, index))
  expect drawn == lights.map(light => plain_draw(pixels, light))
}
