// Films what the viewer sees, as a GIF that plays in real time.
import ./camera { Camera }
import ./exposure { Exposure }
import ./gif
import ./lzw { Band, Compressor, band_size, pictures_at_once }
import ./palette
import ./screen { Screen }
import ./television { Television }

const usual_side = 400
const fewest_pixels_per_line = 2

// Browsers slow down any frame that's shorter, so frames are dropped from a very fast set.
const shortest_hundredths = 2

// The lock indicator is a dot in the bottom right corner.
const indicator_radius = 5
const indicator_inset = 10

// What the viewer saw at one moment, and how long the film shows it for.
pub type Shot { exposure: Exposure, is_locked: Bool, hundredths: u16 }

fn Shot.new(set: Television, hundredths: u16) -> Shot {
  Shot { exposure: set.viewer.exposure(), is_locked: set.is_locked(), hundredths }
}

// Decides which frames are filmed.
pub type Shutter { hundredths_filmed: Int = 0 }

pub fn Shutter.new() -> Shutter { Shutter {} }

// A shot for the time since the last one. There's none if that was only a moment ago.
pub fn Shutter.shoot(edit self, set: Television) -> Shot? {
  now = (set.seconds() * 100.0).round().to_int() else panic("a run's length has a range")
  hundredths = now - @hundredths_filmed
  if hundredths < shortest_hundredths { return none }
  @hundredths_filmed = now
  Shot(set, u16(hundredths))
}

// A GIF needs at least one frame, however short the run was.
pub fn Shutter.last_shot(edit self, set: Television) -> Shot? {
  if @hundredths_filmed > 0 { return none }
  @hundredths_filmed = shortest_hundredths
  Shot(set, shortest_hundredths)
}

pub type Film { camera: Frozen<Camera>, screen: Screen }

pub fn Film.new(set: Television) -> Film {
  side = max(usual_side, fewest_pixels_per_line * set.viewer.holes)
  Film { camera: set.camera, screen: Screen(set.discs, side, side) }
}

pub fn Film.beginning(self) -> List<u8> {
  gif.header(u16(@screen.width), u16(@screen.height), palette.colors)
}

// Turns a few shots into the GIF's frames, which it adds to `frames`.
pub fn Film.develop(
  self,
  shots: [Shot],
  edit compressor: Compressor,
  take frames: List<u8> = [],
) -> List<u8> {
  require 1 <= shots.size <= pictures_at_once

  @screen.draw_bands(
    shots.map(shot => shot.exposure.afterimage(@camera.value)),
    (edit band, start, size) => {
      @draw_indicators(shots, start, edit band)
      compressor.add(band, size)
    },
  )

  compressor.finish((picture, compressed) => {
    shot = shots.get(picture) else return
    if picture == 0 { frames.reserve(compressed.size * shots.size * 9 / 8) }
    gif.add_frame(edit frames, u16(@screen.width), u16(@screen.height), compressed, shot.hundredths)
  })

  frames
}

// Draws the part of each shot's indicator that's in the band which starts at this pixel.
fn Film.draw_indicators(self, shots: [Shot], start: Int, edit band: Band) {
  last_pixel = @screen.width * @screen.height - 1 - start
  for up in 0..min(2 * indicator_inset, @screen.height) {
    row_end = last_pixel - up * @screen.width
    backs = min(2 * indicator_inset, @screen.width)
    for back in max(row_end - (band_size - 1), 0)..min(backs, row_end + 1) {
      (x, y) = (back - indicator_inset, up - indicator_inset)
      if x * x + y * y >= indicator_radius * indicator_radius { continue }
      for picture, shot in shots {
        band[picture][row_end - back] = if shot.is_locked {
          palette.locked_shade
        } else {
          palette.searching_shade
        }
      }
    }
  }
}
