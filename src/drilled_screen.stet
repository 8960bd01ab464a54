// The pixels of a set whose holes miss. Any number of paths can cross one, and a line can be
// brighter than the screen, so these are drawn a pixel at a time, in all the pictures together.
part of screen

// The ring that one of the receiver's open holes sweeps.
type Track { hole: Int, radius_mm: F64, half_width: F64 }

// How bright it is at its brightest between two radii.
fn Track.share(self, low: F64, high: F64) -> F64 {
  round_hole_share(max(max(low - @radius_mm, @radius_mm - high), 0.0), @half_width)
}

// A disc's tracks, from the spindle outward.
type Tracks { tracks: List<Track>, widest_half: F64 }

fn Tracks.new(disc: Drilled) -> Tracks {
  var tracks = List<Track>(), widest_half = 0.0
  for hole, real in disc.holes {
    if not real.is_open() { continue }
    tracks.push(Track { hole, radius_mm: disc.radius_mm(hole), half_width: real.hole_mm / 2.0 })
    widest_half = max(widest_half, real.hole_mm / 2.0)
  }

  Tracks { tracks: tracks.sorted_by(track => track.radius_mm), widest_half }
}

// Has each track that has a share between two radii, and perhaps a few more.
fn Tracks.near(self, low: F64, high: F64) -> [Track] {
  first = @tracks.partition_point(track => track.radius_mm < low - @widest_half)
  @tracks[first..@tracks.partition_point(track => track.radius_mm <= high + @widest_half)]
}

fn Tracks.total_share(self, low: F64, high: F64) -> F64 {
  @near(low, high).sum(track => track.share(low, high))
}

// How many lines a pixel averages. Those that overlap at its center are added, and count as one.
fn Tracks.side_by_side(self, low: F64, center: F64, high: F64) -> F64 {
  in_pixel = @total_share(low, high)
  if in_pixel <= 1.0 { 1.0 } else { in_pixel / max(@total_share(center, center), 1.0) }
}

// The receiver's disc, and its tracks as they were planned and as they are.
type Sweep { disc: Drilled, planned: Tracks, real: Tracks }

fn Sweep.new(disc: Drilled) -> Sweep {
  Sweep { disc, planned: Tracks(Drilled.perfect(disc.plan)), real: Tracks(disc) }
}

// A Tap whose weight may be over the full one.
type DrilledTap { slot: u32, weight: F32 }

// Adds the taps of a pixel in the window.
fn Sweep.add_taps(self, grid: Grid, radius: F64, angle: F64, edit taps: List<DrilledTap>) {
  low = max(radius - grid.pixel_mm / 2.0, grid.window.inner_mm)
  high = min(radius + grid.pixel_mm / 2.0, grid.window.outer_mm)

  // Counting lines on the plan keeps a miss from changing any other line's brightness.
  lines_here = @planned.side_by_side(low, radius, high)
  for track in @real.near(low, high) {
    share = track.share(low, high)
    if share == 0.0 { continue }
    step = @disc.step_at(track.hole, angle) else continue
    weight = if lines_here > 2.0 {
      share * F64(full_weight) / lines_here
    } else if @disc.is_as_planned(track.hole) {
      // Rounding as a perfect disc's taps do gives this line just the pixels that it has there.
      (share * (F64(full_weight) / lines_here)).floor()
    } else {
      // A line looks as it would in its planned place, so the seams that it crosses don't dim it.
      out = @disc.holes[track.hole].out_mm
      share * F64(full_weight) / @planned.side_by_side(low - out, radius - out, high - out)
    }

    taps.push(DrilledTap {
      slot: u32(slot_of(track.hole, step, @disc.holes.size)),
      weight: F32(weight * @disc.area(track.hole)),
    })
  }
}

// A pixel in the window, and how many of its band's taps are its own.
type DrilledPixel { place: u16, tap_count: u16 }

type DrilledBand { pixels: List<DrilledPixel>, taps: List<DrilledTap> }

fn DrilledBand.new(grid: Grid, sweep: Sweep, first_pixel: Int) -> DrilledBand {
  var pixels = List<DrilledPixel>(), taps = List<DrilledTap>()
  for place in 0..min(band_size, grid.width * grid.height - first_pixel) {
    (radius, angle) = grid.in_window(first_pixel + place) else continue
    earlier = taps.size
    sweep.add_taps(grid, radius, angle, edit taps)
    pixels.push(DrilledPixel { place: u16(place), tap_count: u16(taps.size - earlier) })
  }

  pixels.shrink_to_fit()
  taps.shrink_to_fit()
  DrilledBand { pixels, taps }
}

// The light at one step of a turn, in each picture.
type Levels = [F32; pictures_at_once]

// A row of pixels crosses the lines at about the same step, so keeping those together suits the
// cache.
inline fn slot_of(hole: Int, step: Int, holes: Int) -> Int { step * holes + hole }

fn interleave(images: [Afterimage]) -> List<Levels> {
  require 1 <= images.size <= pictures_at_once

  holes = images[0].light.size / steps_per_line
  var levels = List<Levels>.filled(holes * steps_per_line, [0.0; pictures_at_once])
  for picture, image in images {
    for step, level in image.light {
      gain = if image.gains is some(gains) { gains[step] } else { 1.0 }
      slot = slot_of(step / steps_per_line, step % steps_per_line, holes)
      levels[slot][picture] = F32(level) * gain
    }
  }

  levels
}

// The weighted light that gives the brightest shade.
const brightest_total = full_weight * Int(white_level - black_level)

simd fn DrilledBand.draw(self, levels: [Levels], edit band: Band) {
  var sums = [[F32(0.0); band_size]; pictures_at_once], done = 0
  for index, pixel in @pixels {
    var totals: Levels = [0.0; pictures_at_once]
    for tap in @taps[done..done + pixel.tap_count] {
      level = levels[tap.slot]
      for picture in 0..pictures_at_once { totals[picture] += level[picture] * tap.weight }
    }

    done += pixel.tap_count
    for picture in 0..pictures_at_once { sums[picture][index] = totals[picture] }
  }

  for picture, edit shades in band {
    var glows = [u8(0); band_size]
    for index in 0..@pixels.size {
      glows[index] = u8(glow(u16(sums[picture][index].to_int_clamped(0, brightest_total))))
    }

    shades.fill(mask_shade)
    for index, pixel in @pixels { shades[pixel.place] = darkest_shade + glows[index] }
  }
}
