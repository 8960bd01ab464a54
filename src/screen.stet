// The viewer's side of the window, as pixels. Which holes pass each pixel, and at which step, is
// worked out once, and laid out so that vectors can draw 32 pixels together.
part drilled_screen

import parallel
import cpu/simd
import cpu/simd512
import ./disc { Bounds, Disc, Window }
import ./drilling { Discs, Drilled }
import ./exposure { Afterimage }
import ./lzw { Band, BandSize, band_size, color_count, pictures_at_once }
import ./standard { black_level, steps_per_line, white_level }

// Shade 0 is the mask around the window. Inside it, shades run from an unlit lamp to a full one.
pub const mask_shade: u8 = 0
pub const darkest_shade: u8 = 1
pub const brightest_shade: u8 = 29

// The blank space around the window, as a fraction of its longer side.
const margin = 0.05

// A window that's no thicker than a pixel could fall between two, so it's drawn at least this
// thick.
const thinnest_window_pixels = 1.25

const full_weight = 255

const fewest_bands_for_threads = 8

// One step of one hole's path, and how much of its light falls on a pixel.
type Tap { step: u32 = 0, weight: u8 = 0 }

// A perfect disc's paths overlap by half at most, so no point is on more than two.
type Pixel { unlit_shade: u8 = mask_shade, taps: [Tap; 2] = [Tap {}; 2] }

// Where the pixels are on the disc's plane.
type Grid {
  width: Int,
  height: Int,
  pixel_mm: F64,
  pixel_height: F64,
  window: Window,
  frame: Bounds,
  by_radius: List<Int>,
}

fn Grid.new(disc: Disc, max_width: Int, max_height: Int, pixel_height: F64) -> Grid {
  require max_width >= 1, max_height >= 1

  window = disc.window()
  frame = window.bounds()
  border = 2.0 * margin * max(frame.width, frame.height)
  (across, down) = (frame.width + border, (frame.height + border) / pixel_height)
  pixel_mm = max(across / F64(max_width), down / F64(max_height))
  width = (across / pixel_mm).round().to_int_clamped(1, max_width)
  height = (down / pixel_mm).round().to_int_clamped(1, max_height)

  by_radius =
    List.filled_by(disc.holes.size, hole => hole).sorted_by(hole => disc.holes[hole].radius_mm)
  Grid { width, height, pixel_mm, pixel_height, window, frame, by_radius }
}

// A pixel's radius and angle, unless the mask hides it.
inline fn Grid.in_window(self, index: Int) -> (F64, F64)? {
  x = @frame.left + @frame.width / 2.0 + from_middle(index % @width, @width) * @pixel_mm
  y = @frame.top
    + @frame.height / 2.0
    + from_middle(index / @width, @height) * @pixel_mm * @pixel_height
  radius = toward_window(x.hypot(y), @window.inner_mm, @window.outer_mm, @pixel_mm)
  pixel_angle = @pixel_mm * @pixel_height / radius
  angle = toward_window((-y).atan2(x), @window.bottom_angle, @window.top_angle, pixel_angle)
  if not (@window.inner_mm <= radius <= @window.outer_mm and @window.spans(angle)) { return none }
  (radius, angle)
}

inline fn Grid.pixel(self, disc: Disc, index: Int) -> Pixel {
  (radius, angle) = @in_window(index) else return Pixel {}
  Pixel { unlit_shade: darkest_shade, taps: taps_at(disc, @by_radius, radius, angle, @pixel_mm) }
}

// Stretches a window that's too thin, by moving a pixel's place toward its middle.
inline fn toward_window(place: F64, low: F64, high: F64, pixel_size: F64) -> F64 {
  thinnest = thinnest_window_pixels * pixel_size
  if high - low >= thinnest { return place }
  middle = (low + high) / 2.0
  middle + (place - middle) * (high - low) / thinnest
}

const block_size = 32

// One tap of each pixel in a block. Neighbors mostly share a step, so the steps are listed apart,
// and each pixel has an offset into that list, from `first_step`.
type Taps { first_step: u16, offsets: [u8; block_size], weights: [u8; block_size] }

// Pixels in a row, of which at least one is in the window. Each one's unlit shade is kept in the
// spare bits of its first offset.
type Block { first_pixel: u16, sides: [Taps; 2] }

// How to draw one band of pixels.
type BandPlan { turn_steps: Int, steps: List<u32>, blocks: List<Block> }
  where every step in steps { step < turn_steps }

fn BandPlan.new(grid: Grid, disc: Disc, first_pixel: Int) -> BandPlan {
  size = min(band_size, grid.width * grid.height - first_pixel)
  var steps: List<u32> = [0], blocks = List<Block>(), pixels = [Pixel {}; block_size], at = 0
  while at < size {
    pixels[0] = grid.pixel(disc, first_pixel + at)
    if pixels[0].unlit_shade == mask_shade {
      at += 1
      continue
    }

    // A block mustn't pass the band's end, so the last one may overlap the one before it.
    start = min(at, band_size - block_size)
    for k in Int(start == at)..block_size { pixels[k] = grid.pixel(disc, first_pixel + start + k) }
    var sides = [Taps(pixels, 0, edit steps), Taps(pixels, 1, edit steps)]
    for k, pixel in pixels { sides[0].offsets[k] += pixel.unlit_shade * block_size }
    blocks.push(Block { first_pixel: u16(start), sides })
    at += block_size
  }

  steps.grow_to(steps.size.round_up(block_size), 0)
  steps.shrink_to_fit()
  blocks.shrink_to_fit()
  BandPlan { turn_steps: disc.holes.size * steps_per_line, steps, blocks }
}

fn Taps.new(pixels: [Pixel; block_size], side: Int, edit steps: List<u32>) -> Taps {
  var first_step: Int? = none, offsets = [u8(0); block_size], weights = [u8(0); block_size]
  for k, pixel in pixels {
    tap = pixel.taps[side]
    if tap.weight == 0 { continue }
    if steps.last() != tap.step { steps.push(tap.step) }
    first = first_step else steps.size - 1
    (first_step, offsets[k], weights[k]) = (first, u8(steps.size - 1 - first), tap.weight)
  }

  Taps { first_step: u16(first_step else 0), offsets, weights }
}

type Bands = perfect(List<BandPlan>) | drilled(List<DrilledBand>)

pub type Screen { pub readonly width: Int, pub readonly height: Int, bands: Bands }

// The largest screen that fits. `pixel_height` is 1 for square pixels, and 2 for characters.
pub fn Screen.new(
  discs: Discs,
  max_width: Int,
  max_height: Int,
  pixel_height: F64 = 1.0,
) -> Screen {
  require max_width >= 1, max_height >= 1

  disc = discs.plan()
  grid = Grid(disc, max_width, max_height, pixel_height)
  bands: Bands = if discs.are_perfect() {
    :perfect(grid.plan_bands(first_pixel => BandPlan(grid, disc, first_pixel)))
  } else {
    sweep = Sweep(discs.receiver)
    :drilled(grid.plan_bands(first_pixel => DrilledBand(grid, sweep, first_pixel)))
  }

  Screen { width: grid.width, height: grid.height, bands }
}

inline fn Grid.plan_bands<T: Owned>(self, plan_from: pure fn(Int) -> T) -> List<T> {
  count = (@width * @height).ceil_div(band_size)
  if count < fewest_bands_for_threads {
    List.filled_by(count, band => plan_from(band * band_size))
  } else {
    parallel.filled_by(count, band => plan_from(band * band_size))
  }
}

fn from_middle(pixel: Int, count: Int) -> F64 { F64(2 * pixel + 1 - count) / 2.0 }

// A round hole gives less light toward its path's edges, which is what makes the lines show.
inline fn round_hole_share(distance: F64, half_width: F64) -> F64 {
  off_center = distance / half_width
  if off_center < 1.0 { (1.0 - off_center * off_center).sqrt() } else { 0.0 }
}

// Finds the paths on each side of a pixel in the window.
fn taps_at(disc: Disc, by_radius: [Int], radius: F64, angle: F64, pixel_mm: F64) -> [Tap; 2] {
  first_outside = by_radius.partition_point(hole => disc.holes[hole].radius_mm < radius)
  var taps = [Tap {}; 2], shares = [0.0, 0.0]
  for side in 0..2 {
    hole = by_radius.get(first_outside - side) else continue
    taps[side].step = u32(hole * steps_per_line + disc.step_at(hole, angle))

    // Measuring from the pixel's nearest side keeps the lines from speckling a coarse screen.
    distance = max((radius - disc.holes[hole].radius_mm).abs() - pixel_mm / 2.0, 0.0)
    shares[side] = round_hole_share(distance, disc.hole_mm / 2.0)
  }

  scale = F64(full_weight) / max(shares[0] + shares[1], 1.0)
  for side in 0..2 {
    taps[side].weight = u8((shares[side] * scale).to_int_clamped(0, full_weight))
  }

  taps
}

// Rounds the weighted light on a pixel, from 0 to 255 * 192, to a shade from 0 to 28. That's
// `(total * 7 / 8 + 765) / 1530`, worked out in 16 bits.
inline fn glow(total: u16) -> u16 {
  seven_eighths = u16((u32(total) * (7 << 13)) >> 16)
  (seven_eighths + 765) / 1530
}

// The light at each of a band's steps, in each picture.
type Lit = [[u8; 2 * band_size + 4 * block_size]; pictures_at_once]

simd fn BandPlan.look_up(self, lights: [u32], edit lit: Lit) {
  require @turn_steps <= lights.size

  simd512.enable()
  simd.enable_gathers()
  for at in 0..@steps.size by 16 {
    steps = @steps[at..at + 16]
    var found = [u32(0); 16]
    for k in 0..16 { found[k] = lights[Int(steps[k])] }
    for picture in 0..pictures_at_once {
      edit out = lit[picture][at..at + 16]
      for k in 0..16 { out[k] = u8.wrap(found[k] >> (8 * picture)) }
    }
  }
}

inline fn Taps.weigh(self, lit: [u8]) -> [u16; block_size] {
  source = lit[@first_step..Int(@first_step) + block_size]
  var near = [u8(0); block_size], picked = [u8(0); block_size], weighed = [u16(0); block_size]
  for k in 0..block_size { near[k] = source[k] }
  for k in 0..block_size { picked[k] = near[Int(@offsets[k] % block_size)] }
  for k in 0..block_size { weighed[k] = u16(picked[k]) * u16(@weights[k]) }
  weighed
}

simd fn BandPlan.draw(self, lit: Lit, edit band: Band) {
  simd512.enable()
  for edit pixels in band { pixels.fill(mask_shade) }
  var used_bits = [u8(0); block_size]
  for block in @blocks {
    for picture in 0..pictures_at_once {
      (a, b) = (block.sides[0].weigh(lit[picture]), block.sides[1].weigh(lit[picture]))
      var shades = [u8(0); block_size]
      for k in 0..block_size {
        shades[k] = u8(glow(a[k] + b[k])) + block.sides[0].offsets[k] / block_size
      }

      edit out = band[picture][block.first_pixel..Int(block.first_pixel) + block_size]
      for k in 0..block_size { out[k] = shades[k] % color_count }
      for k in 0..block_size { used_bits[k] |= shades[k] }
    }
  }

  // A guard on each shade would keep the loop above out of vectors.
  if used_bits.any(bits => bits >= color_count) { panic("a lamp has a limit, and so has its glow") }
}

// Takes the light at each step of a turn, for each of a few pictures. Passes on their shades row by
// row, in bands, each with the number of its first pixel and its size.
pub fn Screen.draw_bands(self, images: [Afterimage], on_band: fn(edit Band, Int, BandSize)) {
  require 1 <= images.size <= pictures_at_once

  var band: Band = [[mask_shade; band_size]; pictures_at_once]
  match @bands {
    :perfect(plans) => {
      merged = merge(images)
      var lit: Lit = [[0; 2 * band_size + 4 * block_size]; pictures_at_once]
      for index, plan in plans {
        plan.look_up(merged, edit lit)
        plan.draw(lit, edit band)
        on_band(edit band, index * band_size, @size_of_band(index))
      }
    }
    :drilled(plans) => {
      levels = interleave(images)
      for index, plan in plans {
        plan.draw(levels, edit band)
        on_band(edit band, index * band_size, @size_of_band(index))
      }
    }
  }
}

fn Screen.size_of_band(self, index: Int) -> BandSize {
  min(band_size, @width * @height - index * band_size)
}

// Gives each picture a byte of each number, so that one lookup serves them all.
simd fn merge(images: [Afterimage]) -> List<u32> {
  require 1 <= images.size <= pictures_at_once

  simd512.enable()
  var merged = List.filled(images[0].light.size, u32(0))
  for picture, image in images {
    light = image.light[..merged.size]
    for step in 0..light.size { merged[step] |= u32(light[step]) << (8 * picture) }
  }

  merged
}

// Takes the light at each step of a turn, and returns each pixel's shade, row by row.
pub fn Screen.draw(self, image: Afterimage) -> List<u8> {
  var shades = List<u8>()
  @draw_bands([image], (edit band, _, size) => {
    for shade in band[0][..size] { shades.push(shade) }
  })

  shades
}

// The picture in plain characters, without its blank rows.
pub fn Screen.draw_rows(self, image: Afterimage) -> List<Text> {
  var rows = List<Text>()
  for shades in @draw(image).chunks(@width) {
    var row = ""
    for shade in shades { row.push_char(ink(shade)) }
    if not row.is_blank() { rows.push(row.trim_end()) }
  }

  rows
}

// A darker shadow gets a heavier character.
fn ink(shade: u8) -> Char {
  if shade == mask_shade { return ' ' }
  inks = "#%*+-."
  Char(inks[Int(shade - darkest_shade) * inks.size / Int(brightest_shade)])
}
