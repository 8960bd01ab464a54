// The plain camera, which traces each line as its disc reaches it.
import ./disc { Disc, polar }
import ./rotor { Rotor }
import ./plain_stage { Run, Stage, run_steps }
import ./rays { ray_count }
import ./stage { Silhouette }
import ./standard { black_level, steps_per_line, sync_level, white_level }

const level_per_ray: u8 = (white_level - black_level) / ray_count

// Where one hole goes during its line. Working this out once keeps trigonometry out of the ticks.
type HolePath { runs: List<Run>, is_in_window: List<Bool> }

pub type Camera {
  stage: Stage,
  hole_mm: F64,
  hole_paths: List<HolePath>,
  light: [u8; steps_per_line] = [0; steps_per_line],  // at each step of the current line
}

pub fn Camera.new(disc: Disc, silhouettes: [Silhouette]) -> Camera {
  window = disc.window()
  hole_paths = List.filled_by(disc.holes.size, hole => {
    angles = List.filled_by(steps_per_line, step => disc.angle_at(hole, step))
    centers = angles.map(angle => polar(disc.holes[hole].radius_mm, angle))
    HolePath {
      runs: centers.chunks(run_steps).map(run => Run(run, disc.hole_mm)),
      is_in_window: angles.map(angle => window.spans(angle)),
    }
  })

  Camera { stage: Stage(silhouettes, window.bounds()), hole_mm: disc.hole_mm, hole_paths }
}

// The silhouettes hold still while a hole crosses the window, so its whole line is traced at once.
pub fn Camera.begin_line(edit self, hole: Int, now: F64) {
  @stage.move_to(now)
  path = @hole_paths[hole]
  for index, run in path.runs {
    for offset, rays in @stage.clear_rays(run, @hole_mm) {
      step = index * run_steps + offset
      @light[step] = if path.is_in_window[step] { rays * level_per_ray } else { 0 }
    }
  }
}

// The signal that it sends while its disc is at this place in the current line.
pub inline fn Camera.signal(self, rotor: Rotor) -> u8 {
  if rotor.is_at_timing_hole() { sync_level } else { black_level + @light[rotor.step()] }
}
