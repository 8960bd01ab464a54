import ./samples { listed_disc, signal_of_turn, spiral_disc, still }

// What the lamp would show in one turn, if the receiver's disc were this far behind the camera's.
fn picture_of_f(disc: Disc, steps_behind: Int) -> List<Text> {
  signal = signal_of_turn(disc, [still([".....", ".###.", ".#...", ".##..", ".#...", "....."])])
  delayed = signal[steps_behind..] + signal[..steps_behind]
  light = delayed.map(level => level.saturating_sub(black_level))
  text = Screen(disc, 32, 32, pixel_height: 2.0).draw_text(light)
  text.lines().map(row => "{row}")
}

test "discs in step show the silhouette as it was drawn" {
  expect picture_of_f(spiral_disc(24), steps_behind: 0) == [
    "                 .............",
    " .............................",
    "  ......+##############+......",
    "  ......+##############+......",
    "  ......-%####***%****%-......",
    "  ......+%###*.................",
    "  ......-%##%+.................",
    "  ......-%########+............",
    "  ......+%########+............",
    "  ......-%###*++++-...........",
    "  ......+####+................",
    "  ......+####*................",
    " .............................",
    "                 .............",
  ]
}

test "half a line out, the picture has rolled halfway around" {
  expect picture_of_f(spiral_disc(24), steps_behind: 64) == [
    "                 #%-..........",
    " .......-*#########+..........",
    "  ......-+#####%***-..........",
    "  .......-%###*...............",
    "  ........*####-..............",
    "  ........---..................",
    "  .............................",
    "  .............................",
    "  .......---...................",
    "  .......%############%+......",
    "  ......+##############+......",
    "  .....-*####+--***%###+......",
    " ......-%####+................",
    "                 .............",
  ]
}

test "uneven holes in another order show the same silhouette" {
  expect picture_of_f(shuffled_disc(), steps_behind: 0) == [
    "                       .......",
    "         .....................",
    "  .......+%##########*+.......",
    "  .......+*##########*-.......",
    "  .......+%##%+...............",
    "  .......+*##%+................",
    "  .......+*#######-............",
    "  .......+%#######............",
    "  .......+*###+...............",
    "  .......+%###+...............",
    "         .....................",
    "                       .......",
  ]
}

// It scans the even lines and then the odd ones, and its holes are early and late by turns.
fn shuffled_disc() -> Disc {
  listed_disc(List.filled_by(16, hole => {
    (22.5 * F64(hole) + F64(hole % 3 - 1) * 2.0, 90.0 - 2.0 * F64(hole % 8 * 2 + hole / 8))
  }))
}

test "a screen fits its space, and uses only its own shades" (width: u8, height: u8, lamp: u8) {
  screen = Screen(spiral_disc(each(3, 200)), Int(width) / 4 + 1, Int(height) / 4 + 1)
  expect screen.width <= width / 4 + 1 and screen.height <= height / 4 + 1
  shades = screen.draw(List.filled(200 * 128, lamp.saturating_sub(black_level)))
  expect shades.size == screen.width * screen.height and shades.all(shade => shade <= 29)
}
