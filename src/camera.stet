// The camera: a photocell behind a disc, which turns the stage into a signal.
import cpu/simd512
import ./disc { Point, Window, polar }
import ./drilling { Drilled }
import ./rays { HolePath, Shadow, Span, ray_count }
import ./stage { Figure, Silhouette }
import ./standard { black_level, steps_per_line, sync_level, sync_steps, white_level }

const level_per_ray: u8 = (white_level - black_level) / ray_count

// Where one hole goes during its line, and the shadow of everything that never moves, including the
// mask. Working these out once keeps trigonometry out of the lines.
type Scan { path: HolePath, hole_mm: F64, fixed_shadow: Shadow }

const all_rays = u8.max_value()

// The scan of an empty stage.
fn Scan.new(disc: Drilled, window: Window, hole: Int) -> Scan {
  (radius, hole_mm) = (disc.radius_mm(hole), disc.holes[hole].hole_mm)
  var fixed_shadow: Shadow = [all_rays; steps_per_line], first = steps_per_line, last = 0

  // A plugged hole sees nothing, and needn't even be on the disc.
  if not disc.holes[hole].is_open() {
    return Scan { path: HolePath(_ => Point { x: 0.0, y: 0.0 }), hole_mm, fixed_shadow }
  }

  // An early hole is in the window too soon, when there's no picture in the signal.
  for step in sync_steps..steps_per_line {
    if not window.spans(disc.angle_at(hole, step)) { continue }
    (fixed_shadow[step], first, last) = (0, min(first, step), step)
  }

  // Behind the mask a hole might be going down, so its path waits at the window's edge.
  path = HolePath(step => polar(radius, disc.angle_at(hole, step.clamp(first, last))))
  if radius - hole_mm / 2.0 < window.inner_mm or radius + hole_mm / 2.0 > window.outer_mm {
    path.block_outside(window.inner_mm, window.outer_mm, hole_mm, edit fixed_shadow)
  }

  Scan { path, hole_mm, fixed_shadow }
}

// The signal's levels are those of a hole with the planned area. `gains` has what to multiply each
// hole's light by, unless that's 1 for them all.
pub type Camera { scans: List<Scan>, moving: List<Figure>, pub readonly gains: List<F32>? }

pub fn Camera.new(disc: Drilled, silhouettes: [Silhouette]) -> Camera {
  window = disc.plan.window()
  widest_mm = disc.holes.map(hole => hole.hole_mm).max() else panic("a disc has holes")
  var figures = silhouettes.map(silhouette => Figure(silhouette, window.bounds(), widest_mm))
  scans = List.filled_by(disc.holes.size, hole => {
    var scan = Scan(disc, window, hole)
    for figure in figures {
      if figure.is_still() {
        figure.block(0.0, scan.path, scan.hole_mm, edit scan.fixed_shadow)
      }
    }

    scan
  })

  figures.retain(figure => not figure.is_still())
  gains = List.filled_by(disc.holes.size, hole => F32(disc.area(hole)))
  Camera {
    scans,
    moving: figures,
    gains: if gains.all(gain => gain == 1.0) { none } else { gains },
  }
}

// Where each moving silhouette can be between two times. Most lines are far from most of them.
pub type Reaches { spans: List<Span> }

pub fn Camera.reaches(self, first: F64, last: F64) -> Reaches {
  Reaches { spans: @moving.map(figure => figure.reach(first, last)) }
}

// The signal at each step of a line that begins at `now`, which has to be a time that `reaches`
// covers. The silhouettes hold still while a hole crosses the window.
pub simd fn Camera.scan(self, hole: Size, now: F64, reaches: Reaches) -> [u8; steps_per_line] {
  // Only a timing hole makes a sync pulse, however dark the stage is.
  claim every step, level in result {
    if step < sync_steps and hole != 0 { level == sync_level } else { level >= black_level }
  }

  simd512.enable()
  scan = @scans[hole]
  var shadow = scan.fixed_shadow, signal = [black_level; steps_per_line]
  for index, figure in @moving {
    if scan.path.enters(reaches.spans[index]) {
      figure.block(now, scan.path, scan.hole_mm, edit shadow)
    }
  }

  for step in 0..steps_per_line {
    signal[step] = black_level + u8(ray_count - shadow[step].count_ones()) * level_per_ray
  }

  if hole != 0 { signal[..sync_steps].fill(sync_level) }
  signal
}
