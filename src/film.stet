// Films what the viewer sees, as a GIF that plays in real time.
import ./gif
import ./palette
import ./screen { Screen }
import ./television { Television }

const usual_side = 400
const fewest_pixels_per_line = 2

// Browsers slow down any frame that's shorter, so frames are dropped from a very fast set.
const shortest_hundredths = 2

// The lock indicator is a dot in the bottom right corner.
const indicator_radius = 5
const indicator_inset = 10

pub type Film { screen: Screen, hundredths_filmed: Int = 0 }

pub fn Film.new(set: Television) -> Film {
  side = max(usual_side, fewest_pixels_per_line * set.disc.holes.size)
  Film { screen: Screen(set.disc, side, side) }
}

pub fn Film.beginning(self) -> List<u8> {
  gif.header(u16(@screen.width), u16(@screen.height), palette.colors)
}

// The bytes for the time since the last shot. There are none if that was only a moment ago.
pub fn Film.shoot(edit self, set: Television) -> List<u8> {
  now = (set.seconds() * 100.0).round().to_int() else panic("a run's length has a range")
  hundredths = now - @hundredths_filmed
  if hundredths < shortest_hundredths { return [] }
  @hundredths_filmed = now
  @frame(set, u16(hundredths))
}

// A GIF needs at least one frame, however short the run was.
pub fn Film.ending(self, set: Television) -> List<u8> {
  if @hundredths_filmed > 0 { return gif.trailer }
  @frame(set, shortest_hundredths) + gif.trailer
}

fn Film.frame(self, set: Television, hundredths: u16) -> List<u8> {
  gif.frame(u16(@screen.width), u16(@screen.height), @picture(set), hundredths)
}

fn Film.picture(self, set: Television) -> List<u8> {
  var pixels = @screen.draw(set.afterimage())
  shade = if set.is_locked() { palette.locked_shade } else { palette.searching_shade }
  for up in 0..min(2 * indicator_inset, @screen.height) {
    for back in 0..min(2 * indicator_inset, @screen.width) {
      (x, y) = (back - indicator_inset, up - indicator_inset)
      if x * x + y * y < indicator_radius * indicator_radius {
        pixels[pixels.size - 1 - up * @screen.width - back] = shade
      }
    }
  }

  pixels
}
