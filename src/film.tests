import ./kit { Kit }
import ./plain_lzw
import ./samples { spiral_plan }
import ./television { run_until }

// Films the set as it is now, and reads the frame's pixels back.
fn Film.picture(self, set: Television) -> List<u8> {
  var compressor = Compressor()
  frame = @develop([Shot(set, 2)], edit compressor)
  plain_lzw.expand(frame[19..frame.size - 1].chunks(256).map(block => copy block[1..]).flatten())
}

test "a film lasts as long as the run, and has no frame that's too short to play" {
  var set = Television(Kit { disc: spiral_plan(8), pictures_per_second: each(0.1, 7.0, 300.0) })
  film = Film { camera: set.camera, screen: Screen(set.discs, 8, 8) }
  var shutter = Shutter(), compressor = Compressor(), delays = List<u16>()
  while set.next_frame(2.0) is not none {
    shot = shutter.shoot(set) else continue
    if film.develop([shot], edit compressor).le16(4) is some(delay) { delays.push(delay) }
  }

  expect delays.sum() == 200 and delays.all(delay => delay >= 2)
  expect shutter.last_shot(set) is none
}

test "a film of no time still has a frame" {
  set = Television(Kit { disc: spiral_plan(8) })
  var shutter = Shutter(), compressor = Compressor()
  shot = shutter.last_shot(set) else panic("there's no shot")
  expect Film(set).develop([shot], edit compressor).starts_with([0x21, 0xf9])
}

test "the indicator shows the lock" {
  var set = Television(Kit { disc: spiral_plan(8) })
  film = Film(set)
  before = film.picture(set)
  _ = run_until(edit set, 6.0)
  after = film.picture(set)
  expect before.has(palette.searching_shade) and not before.has(palette.locked_shade)
  expect after.has(palette.locked_shade) and not after.has(palette.searching_shade)
}

test "the indicator is whole, wherever the bands cut it" {
  set = Television(Kit { disc: spiral_plan(24) })
  side = each(8, 15, 50, 58, 70, 77, 120)
  film = Film { camera: set.camera, screen: Screen(set.discs, side, side) }
  (width, height) = (film.screen.width, film.screen.height)
  var expected = film.screen.draw(set.afterimage())
  for pixel in 0..expected.size {
    (x, y) = (pixel % width - (width - 11), pixel / width - (height - 11))
    if x * x + y * y < 25 { expected[pixel] = palette.searching_shade }
  }

  expect film.picture(set) == expected
}
