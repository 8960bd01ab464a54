// The camera: a photocell behind a disc, which turns the stage into a signal.
import cpu/simd512
import ./disc { Disc, polar }
import ./rays { HolePath, Shadow, Span, ray_count }
import ./stage { Figure, Silhouette }
import ./standard { black_level, steps_per_line, sync_level, sync_steps, white_level }

const level_per_ray: u8 = (white_level - black_level) / ray_count

// Where one hole goes during its line, and the shadow of everything that never moves, including the
// mask. Working these out once keeps trigonometry out of the lines.
type Scan { path: HolePath, fixed_shadow: Shadow }

pub type Camera { scans: List<Scan>, moving: List<Figure> }

pub fn Camera.new(disc: Disc, silhouettes: [Silhouette]) -> Camera {
  window = disc.window()
  var figures = silhouettes.map(silhouette => Figure(silhouette, window.bounds(), disc.hole_mm))
  scans = List.filled_by(disc.holes.size, hole => {
    var fixed_shadow: Shadow = [u8.max_value(); steps_per_line], first = steps_per_line, last = 0
    for step in 0..steps_per_line {
      if not window.spans(disc.angle_at(hole, step)) { continue }
      (fixed_shadow[step], first, last) = (0, min(first, step), step)
    }

    // Behind the mask a hole might be going down, so its path waits at the window's edge.
    path = HolePath(
      step => polar(disc.holes[hole].radius_mm, disc.angle_at(hole, step.clamp(first, last)))
    )
    for figure in figures {
      if figure.is_still() { figure.block(0.0, path, edit fixed_shadow) }
    }

    Scan { path, fixed_shadow }
  })

  figures.retain(figure => not figure.is_still())
  Camera { scans, moving: figures }
}

// Where each moving silhouette can be between two times. Most lines are far from most of them.
pub type Reaches { spans: List<Span> }

pub fn Camera.reaches(self, first: F64, last: F64) -> Reaches {
  Reaches { spans: @moving.map(figure => figure.reach(first, last)) }
}

// The signal at each step of a line that begins at `now`, which has to be a time that `reaches`
// covers. The silhouettes hold still while a hole crosses the window.
pub simd fn Camera.scan(self, hole: Size, now: F64, reaches: Reaches) -> [u8; steps_per_line] {
  // Only a timing hole makes a sync pulse, however dark the stage is.
  claim every step, level in result {
    if step < sync_steps and hole != 0 { level == sync_level } else { level >= black_level }
  }

  simd512.enable()
  scan = @scans[hole]
  var shadow = scan.fixed_shadow, signal = [black_level; steps_per_line]
  for index, figure in @moving {
    if scan.path.enters(reaches.spans[index]) { figure.block(now, scan.path, edit shadow) }
  }

  for step in 0..steps_per_line {
    signal[step] = black_level + u8(ray_count - shadow[step].count_ones()) * level_per_ray
  }

  if hole != 0 { signal[..sync_steps].fill(sync_level) }
  signal
}
