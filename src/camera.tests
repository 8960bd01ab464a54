import sim
import ./plain_camera
import ./rotor { Rotor }
import ./standard { step_length }
import ./samples {
  any_between, any_plan, any_silhouettes, signal_of_turn, spiral_disc, still, uneven_disc,
}
import ./rays { ray_x, ray_y }
import ./stage { Waypoint }

test "an empty stage gives white lines, with a sync pulse before all but the first" {
  disc = spiral_disc(3)
  (black, sync, white) = (List.filled(8, u8(63)), List.filled(8, u8(0)), List.filled(120, u8(255)))
  expect signal_of_turn(disc, []) == black + white + sync + white + sync + white
}

test "lines go up the picture, starting from the right" {
  disc = spiral_disc(32)
  signal = signal_of_turn(disc, [still(["..##", "...."])])
  expect [signal[30], signal[100], signal[31 * 128 + 100]] == [255, 63, 255]
}

// Whether a silhouette that stands still covers a point, given in millimeters.
fn covers(silhouette: Silhouette, disc: Disc, x: F64, y: F64) -> Bool {
  (frame, pose, center) = (disc.window().bounds(), silhouette.poses[0], silhouette.route[0])
  cell_mm = silhouette.height * frame.height / F64(pose.size)
  column = (x - frame.left - center.x * frame.width) / cell_mm + F64(pose[0].size) / 2.0
  row = (y - frame.top - center.y * frame.height) / cell_mm + F64(pose.size) / 2.0
  pose.get(row.floor().to_int_clamped())?.get(column.floor().to_int_clamped()) == '#'
}

// The plain version turns the drilled disc by trigonometry at every step, with no tables.
fn plain_signal(disc: Disc, silhouettes: [Silhouette], step: Int) -> u8 {
  if step >= 128 and step % 128 < 8 { return 0 }
  turned = (F64(step) + 0.5 - 68.0) / F64(128 * disc.holes.size) * 360.0
  var level: u8 = 63
  for hole in disc.holes {
    angle = ((turned - hole.degrees + 180.0).floor_mod(360.0) - 180.0).to_radians()
    if not disc.window().spans(angle) { continue }
    for ray in 0..8 {
      x = hole.radius_mm * angle.cos() + ray_x[ray] * disc.hole_mm
      y = -hole.radius_mm * angle.sin() + ray_y[ray] * disc.hole_mm
      if not silhouettes.any(silhouette => covers(silhouette, disc, x, y)) { level += 24 }
    }
  }

  level
}

data Cutout { cells: [[Bool; 3]; 2], x: u8, y: u8, height: u8 }
type Cutouts = List<Cutout> where it.size <= 3

fn Cutout.silhouette(self) -> Silhouette {
  Silhouette {
    poses: [@cells.map(row => row.map(is_dark => if is_dark { "#" } else { "." }).join(""))],
    height: (F64(@height) + 20.0) / 211.0,
    route: [Waypoint { x: F64(@x) / 211.0, y: F64(@y) / 211.0 }],
  }
}

test "the precomputed paths give the plain version's signal" (cutouts: Cutouts, is_even: Bool) {
  disc = if is_even { spiral_disc(12) } else { uneven_disc() }
  silhouettes = cutouts.map(cutout => cutout.silhouette())
  expect signal_of_turn(disc, silhouettes)
    == List.filled_by(disc.holes.size * 128, step => plain_signal(disc, silhouettes, step))
}

test "skipping what's out of reach leaves the plain camera's signal" (_run: u8) {
  (disc, silhouettes) = (Disc(any_plan()), any_silhouettes())
  first = any_between(0.0, sim.one_of([4.0, 1e9]))
  last = first + sim.one_of([0.0, 0.08, 0.5, 3.4])
  camera = Camera(disc, silhouettes)
  reaches = camera.reaches(first, last)
  var plain = plain_camera.Camera(disc, silhouettes)
  for hole in 0..disc.holes.size {
    for now in [first, min(any_between(first, last), last), last] {
      plain.begin_line(hole, now)
      for step, level in camera.scan(hole, now, reaches) {
        expect level == plain.signal(Rotor(disc.holes.size, (hole * 128 + step) * step_length))
      }
    }
  }
}
