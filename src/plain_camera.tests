// The plain camera, which traces each line as its disc reaches it.
import ./disc { Point, Window, polar }
import ./drilling { Drilled }
import ./rotor { Rotor }
import ./plain_stage { Run, Stage, run_steps }
import ./rays { ray_count, ray_x, ray_y }
import ./stage { Silhouette }
import ./standard { black_level, steps_per_line, sync_level, sync_steps, white_level }

const level_per_ray: u8 = (white_level - black_level) / ray_count

// Where one hole goes during its line. Working this out once keeps trigonometry out of the ticks.
type HolePath { runs: List<Run>, hole_mm: F64, open_rays: List<u8> }

pub type Camera {
  stage: Stage,
  hole_paths: List<HolePath>,
  light: [u8; steps_per_line] = [0; steps_per_line],  // at each step of the current line
}

pub fn Camera.new(disc: Drilled, silhouettes: [Silhouette]) -> Camera {
  window = disc.plan.window()
  hole_paths = List.filled_by(disc.holes.size, hole => {
    (planned, real) = (disc.plan.holes[hole], disc.holes[hole])
    late = real.late_mm / planned.radius_mm
    angles = List.filled_by(steps_per_line, step => disc.plan.angle_at(hole, step) - late)
    centers = angles.map(angle => polar(planned.radius_mm + real.out_mm, angle))
    HolePath {
      runs: centers.chunks(run_steps).map(run => Run(run, real.hole_mm)),
      hole_mm: real.hole_mm,
      open_rays: List.filled_by(steps_per_line, step => {
        is_seen = real.hole_mm > 0.0 and step >= sync_steps and window.spans(angles[step])
        if is_seen { rays_in(window, centers[step], real.hole_mm) } else { 0 }
      }),
    }
  })

  Camera { stage: Stage(silhouettes, window.bounds()), hole_paths }
}

// A bit for each ray that's between the window's inner and outer edges.
fn rays_in(window: Window, center: Point, hole_mm: F64) -> u8 {
  var rays: u8 = 0
  for ray in 0..ray_count {
    (x, y) = (center.x + ray_x[ray] * hole_mm, center.y + ray_y[ray] * hole_mm)
    rays |= u8(window.inner_mm <= (x * x + y * y).sqrt() <= window.outer_mm) << ray
  }

  rays
}

// The silhouettes hold still while a hole crosses the window, so its whole line is traced at once.
pub fn Camera.begin_line(edit self, hole: Int, now: F64) {
  @stage.move_to(now)
  path = @hole_paths[hole]
  for index, run in path.runs {
    for offset, rays in @stage.clear_rays(run, path.hole_mm) {
      step = index * run_steps + offset
      @light[step] = u8((rays & path.open_rays[step]).count_ones()) * level_per_ray
    }
  }
}

// The signal that it sends while its disc is at this place in the current line.
pub inline fn Camera.signal(self, rotor: Rotor) -> u8 {
  if rotor.is_at_timing_hole() { sync_level } else { black_level + @light[rotor.step()] }
}
