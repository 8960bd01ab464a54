// The camera: a photocell behind a disc, which turns the stage into a signal.
import ./disc { Disc, Point, polar }
import ./rotor { Rotor }
import ./stage { Silhouette, Stage, ray_count }
import ./standard { black_level, steps_per_line, sync_level, white_level }

const level_per_ray = Int(white_level - black_level) / ray_count

pub type Camera {
  stage: Stage,
  hole_mm: F64,
  // Where the scanning hole is at each step of a turn, or none while the mask hides it. Working
  // these out once keeps trigonometry out of the ticks.
  hole_paths: List<Point?>,
}

pub fn Camera.new(disc: Disc, silhouettes: [Silhouette]) -> Camera {
  window = disc.window()
  var hole_paths = List<Point?>()
  for index, hole in disc.holes {
    for step in 0..steps_per_line {
      angle = disc.angle_at(index, step)
      hole_paths.push(if window.spans(angle) { polar(hole.radius_mm, angle) } else { none })
    }
  }

  Camera { stage: Stage(silhouettes, window.bounds()), hole_mm: disc.hole_mm, hole_paths }
}

pub fn Camera.move_silhouettes(edit self, now: F64) { @stage.move_to(now) }

// The signal that it sends while its disc is at this place.
pub inline fn Camera.signal(self, rotor: Rotor) -> u8 {
  // Only a timing hole makes a sync pulse, however dark the stage is.
  claim if rotor.is_at_timing_hole() { result == sync_level } else { result >= black_level }

  if rotor.is_at_timing_hole() { return sync_level }
  center = @hole_paths[rotor.line * steps_per_line + rotor.step()] else return black_level
  black_level + u8(level_per_ray * @stage.clear_rays(center, @hole_mm))
}
