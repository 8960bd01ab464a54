import sim
import ./disc { Disc }
import ./drilling { Drilling, Miss }
import ./plain_camera
import ./rotor { Rotor }
import ./standard { step_length }
import ./samples {
  any_between, any_drilling, any_plan, any_silhouettes, four_hole_disc, signal_of_turn, spiral_disc,
  still, uneven_disc,
}
import ./rays { ray_x, ray_y }
import ./stage { Waypoint }

test "an empty stage gives white lines, with a sync pulse before all but the first" {
  disc = spiral_disc(3)
  (black, sync, white) = (List.filled(8, u8(63)), List.filled(8, u8(0)), List.filled(120, u8(255)))
  expect signal_of_turn(disc, []) == black + white + sync + white + sync + white
}

test "lines go up the picture, starting from the right" {
  disc = spiral_disc(32)
  signal = signal_of_turn(disc, [still(["..##", "...."])])
  expect [signal[30], signal[100], signal[31 * 128 + 100]] == [255, 63, 255]
}

// What the first of four holes sends, if it misses.
fn first_line(miss: Miss, silhouettes: [Silhouette] = []) -> List<u8> {
  copy signal_of_turn(four_hole_disc(), silhouettes, Drilling { misses: [miss] })[..128]
}

test "a hole that misses inward sees what's there" {
  stage = [still([".#"])]
  expect first_line(Miss { hole: 1 }, stage)[30] == 63
  expect first_line(Miss { hole: 1, out_mm: -12.0 }, stage)[30] == 255
}

test "an early hole doesn't fill the missing pulse, and a late one starts late" {
  (black, white) = (List.filled(8, u8(63)), List.filled(112, u8(255)))
  expect first_line(Miss { hole: 1, late_mm: -5.1 }) == black + white + black
  expect first_line(Miss { hole: 1, late_mm: 5.1 }) == black + black + white
}

test "the mask hides the part of a hole that strays outside it" {
  expect first_line(Miss { hole: 1, out_mm: 2.0 })[68] == 63 + 4 * 24
  expect first_line(Miss { hole: 1, out_mm: each(4.0, -16.0) }) == List.filled(128, u8(63))
}

test "a plugged hole's line is black, wherever it is" {
  plugged = Miss { hole: 1, out_mm: each(0.0, -60.0, 1e308), hole_mm: 0.0 }
  expect first_line(plugged, [still(["#.", ".#"])]) == List.filled(128, u8(63))
}

// Whether a silhouette that stands still covers a point, given in millimeters.
fn covers(silhouette: Silhouette, disc: Disc, x: F64, y: F64) -> Bool {
  (frame, pose, center) = (disc.window().bounds(), silhouette.poses[0], silhouette.route[0])
  cell_mm = silhouette.height * frame.height / F64(pose.size)
  column = (x - frame.left - center.x * frame.width) / cell_mm + F64(pose[0].size) / 2.0
  row = (y - frame.top - center.y * frame.height) / cell_mm + F64(pose.size) / 2.0
  pose.get(row.floor().to_int_clamped())?.get(column.floor().to_int_clamped()) == '#'
}

// The plain version turns the drilled disc by trigonometry at every step, with no tables.
fn plain_signal(drilled: Drilled, silhouettes: [Silhouette], step: Int) -> u8 {
  if step % 128 < 8 {
    return if step < 128 { 63 } else { 0 }
  }

  (disc, window) = (drilled.plan, drilled.plan.window())
  turned = (F64(step) + 0.5 - 68.0) / F64(128 * disc.holes.size) * 360.0
  var level: u8 = 63
  for index, hole in disc.holes {
    real = drilled.holes[index]
    degrees = hole.degrees + (real.late_mm / hole.radius_mm).to_degrees()
    angle = ((turned - degrees + 180.0).floor_mod(360.0) - 180.0).to_radians()
    if real.hole_mm == 0.0 or not window.spans(angle) { continue }
    for ray in 0..8 {
      x = (hole.radius_mm + real.out_mm) * angle.cos() + ray_x[ray] * real.hole_mm
      y = -(hole.radius_mm + real.out_mm) * angle.sin() + ray_y[ray] * real.hole_mm
      if not window.inner_mm <= x.hypot(y) <= window.outer_mm { continue }
      if not silhouettes.any(silhouette => covers(silhouette, disc, x, y)) { level += 24 }
    }
  }

  level
}

data Cutout { cells: [[Bool; 3]; 2], x: u8, y: u8, height: u8 }
type Cutouts = List<Cutout> where it.size <= 3

fn Cutout.silhouette(self) -> Silhouette {
  Silhouette {
    poses: [@cells.map(row => row.map(is_dark => if is_dark { "#" } else { "." }).join(""))],
    height: (F64(@height) + 20.0) / 211.0,
    route: [Waypoint { x: F64(@x) / 211.0, y: F64(@y) / 211.0 }],
  }
}

test "the precomputed paths give the plain version's signal" (cutouts: Cutouts, is_even: Bool) {
  disc = if is_even { spiral_disc(12) } else { uneven_disc() }
  silhouettes = cutouts.map(cutout => cutout.silhouette())
  for drilling in [Drilling {}, any_drilling(disc)] {
    drilled = Drilled(disc, drilling, :camera)
    expect signal_of_turn(disc, silhouettes, drilling)
      == List.filled_by(disc.holes.size * 128, step => plain_signal(drilled, silhouettes, step))
  }
}

test "skipping what's out of reach leaves the plain camera's signal" (_run: u8) {
  (plan, silhouettes) = (Disc(any_plan()), any_silhouettes())
  disc = Drilled(plan, sim.one_of([Drilling {}, any_drilling(plan)]), :camera)
  first = any_between(0.0, sim.one_of([4.0, 1e9]))
  last = first + sim.one_of([0.0, 0.08, 0.5, 3.4])
  camera = Camera(disc, silhouettes)
  reaches = camera.reaches(first, last)
  var plain = plain_camera.Camera(disc, silhouettes)
  for hole in 0..disc.holes.size {
    for now in [first, min(any_between(first, last), last), last] {
      plain.begin_line(hole, now)
      for step, level in camera.scan(hole, now, reaches) {
        expect level == plain.signal(Rotor(disc.holes.size, (hole * 128 + step) * step_length))
      }
    }
  }
}
