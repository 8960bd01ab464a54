import ./kit { Kit }
import ./samples { spiral_plan }

test "a film lasts as long as the run, and has no frame that's too short to play" {
  var set = Television(Kit { disc: spiral_plan(8), pictures_per_second: each(0.1, 7.0, 300.0) })
  var film = Film { screen: Screen(set.disc, 8, 8) }, delays = List<u16>()
  while set.next_frame(2.0) is not none {
    if film.shoot(set).le16(4) is some(delay) { delays.push(delay) }
  }

  expect delays.sum() == 200 and delays.all(delay => delay >= 2)
  expect film.ending(set) == [0x3b]
}

test "a film of no time still has a frame" {
  set = Television(Kit { disc: spiral_plan(8) })
  expect Film(set).ending(set).starts_with([0x21, 0xf9])
}

test "the indicator shows the lock" {
  var set = Television(Kit { disc: spiral_plan(8) })
  film = Film(set)
  before = film.picture(set)
  while set.next_frame(6.0) is not none {}
  after = film.picture(set)
  expect before.has(palette.searching_shade) and not before.has(palette.locked_shade)
  expect after.has(palette.locked_shade) and not after.has(palette.searching_shade)
}
