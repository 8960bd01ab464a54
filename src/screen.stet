// The viewer's side of the window, as pixels. Which holes pass each pixel, and at which step, is
// worked out once, so drawing a pixel takes two lookups.
import ./disc { Disc }
import ./standard { black_level, steps_per_line, white_level }

// Shade 0 is the mask around the window. Inside it, shades run from an unlit lamp to a full one.
pub const mask_shade: u8 = 0
pub const darkest_shade: u8 = 1
pub const brightest_shade: u8 = 29

// The blank space around the window, as a fraction of its longer side.
const margin = 0.05

const full_weight = 255
const full_light = full_weight * Int(white_level - black_level)

// One step of one hole's path, and how much of its light falls on a pixel.
type Tap { step: u32 = 0, weight: u8 = 0 }

// A Disc's paths overlap by half at most, so no point is on more than two.
type Pixel { unlit_shade: u8 = mask_shade, taps: [Tap; 2] = [Tap {}; 2] }

pub type Screen { pub readonly width: Int, pub readonly height: Int, pixels: List<Pixel> }

// The largest screen that fits. `pixel_height` is 1 for square pixels, and 2 for characters.
pub fn Screen.new(disc: Disc, max_width: Int, max_height: Int, pixel_height: F64 = 1.0) -> Screen {
  require max_width >= 1, max_height >= 1

  window = disc.window()
  frame = window.bounds()
  border = 2.0 * margin * max(frame.width, frame.height)
  (across, down) = (frame.width + border, (frame.height + border) / pixel_height)
  pixel_mm = max(across / F64(max_width), down / F64(max_height))
  width = (across / pixel_mm).round().to_int_clamped(1, max_width)
  height = (down / pixel_mm).round().to_int_clamped(1, max_height)

  by_radius =
    List.filled_by(disc.holes.size, hole => hole).sorted_by(hole => disc.holes[hole].radius_mm)
  pixels = List.filled_by(width * height, index => {
    x = frame.left + frame.width / 2.0 + from_middle(index % width, width) * pixel_mm
    y = frame.top
      + frame.height / 2.0
      + from_middle(index / width, height) * pixel_mm * pixel_height
    (radius, angle) = (x.hypot(y), (-y).atan2(x))
    if not (window.inner_mm <= radius <= window.outer_mm and window.spans(angle)) {
      return Pixel {}
    }

    Pixel { unlit_shade: darkest_shade, taps: taps_at(disc, by_radius, radius, angle, pixel_mm) }
  })

  Screen { width, height, pixels }
}

fn from_middle(pixel: Int, count: Int) -> F64 { F64(2 * pixel + 1 - count) / 2.0 }

// Finds the paths on each side of a pixel in the window.
fn taps_at(disc: Disc, by_radius: [Int], radius: F64, angle: F64, pixel_mm: F64) -> [Tap; 2] {
  first_outside = by_radius.partition_point(hole => disc.holes[hole].radius_mm < radius)
  var taps = [Tap {}; 2], shares = [0.0, 0.0]
  for side in 0..2 {
    hole = by_radius.get(first_outside - side) else continue
    taps[side].step = u32(hole * steps_per_line + disc.step_at(hole, angle))

    // A round hole gives less light toward its path's edges, which is what makes the lines show.
    // Measuring from the pixel's nearest side keeps that from speckling a coarse screen.
    distance = max((radius - disc.holes[hole].radius_mm).abs() - pixel_mm / 2.0, 0.0)
    off_center = distance / (disc.hole_mm / 2.0)
    if off_center < 1.0 { shares[side] = (1.0 - off_center * off_center).sqrt() }
  }

  scale = F64(full_weight) / max(shares[0] + shares[1], 1.0)
  for side in 0..2 {
    taps[side].weight = u8((shares[side] * scale).to_int_clamped(0, full_weight))
  }

  taps
}

// Takes the light at each step of a turn, and returns each pixel's shade, row by row.
pub fn Screen.draw(self, light: [u8]) -> List<u8> {
  @pixels.map(pixel => {
    [a, b] = pixel.taps
    total = Int(light[a.step]) * Int(a.weight) + Int(light[b.step]) * Int(b.weight)
    shade = (total * Int(brightest_shade - darkest_shade) + full_light / 2) / full_light
    pixel.unlit_shade + u8(shade)
  })
}

pub fn Screen.draw_text(self, light: [u8]) -> Text {
  var text = ""
  for row in @draw(light).chunks(@width) {
    var line = ""
    for shade in row { line.push_char(ink(shade)) }
    if not line.is_blank() { text.add("{line.trim_end()}\n") }
  }

  text
}

// A darker shadow gets a heavier character.
fn ink(shade: u8) -> Char {
  if shade == mask_shade { return ' ' }
  inks = "#%*+-."
  Char(inks[Int(shade - darkest_shade) * inks.size / Int(brightest_shade)])
}
