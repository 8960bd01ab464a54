// The plain stage, which moves every silhouette for each line, and traces every ray near it.
import ./disc { Bounds, Point }
import ./rays { ray_count, ray_x, ray_y }
import ./stage { Pose, Silhouette }

// A pose with a clear border one cell wide, which stands for everything outside it.
type Bitmap { columns: Int, rows: Int, cells: List<u8> }

fn Bitmap.new(pose: Pose) -> Bitmap {
  (columns, rows) = (pose[0].size + 2, pose.size + 2)
  var cells = List.filled(columns * rows, u8(0))
  for y, row in pose {
    for x, cell in row.bytes { cells[(y + 1) * columns + x + 1] = u8(cell == '#') }
  }

  Bitmap { columns, rows, cells }
}

// A silhouette, and where its current bitmap is on the disc's plane.
type Figure {
  silhouette: Silhouette,
  bitmaps: List<Bitmap>,
  pose: Int = 0,
  top_left: Point = Point { x: 0.0, y: 0.0 },
  bottom_right: Point = Point { x: 0.0, y: 0.0 },
  cells_per_mm: F64 = 0.0,
}

fn Figure.move_to(edit self, now: F64, frame: Bounds) {
  @pose = @silhouette.pose_at(now)
  (columns, rows) = (@bitmaps[@pose].columns, @bitmaps[@pose].rows)
  (x, y) = @silhouette.center_at(now)
  @cells_per_mm = F64(rows - 2) / (@silhouette.height * frame.height)
  center = Point { x: frame.left + x * frame.width, y: frame.top + y * frame.height }
  (across, down) = (F64(columns) / 2.0 / @cells_per_mm, F64(rows) / 2.0 / @cells_per_mm)
  @top_left = Point { x: center.x - across, y: center.y - down }
  @bottom_right = Point { x: center.x + across, y: center.y + down }
}

// A hole's path is traced in runs of this many steps, side by side.
pub const run_steps = 8

// Where a hole's center is at each step of a run, and a box around everything that it uncovers.
pub type Run { x: [F64; run_steps], y: [F64; run_steps], top_left: Point, bottom_right: Point }

pub fn Run.new(centers: [Point], hole_mm: F64) -> Run {
  require centers.size == run_steps

  var x = [0.0; run_steps], y = [0.0; run_steps], low = centers[0], high = centers[0]
  for step, center in centers {
    (x[step], y[step]) = (center.x, center.y)
    low = Point { x: min(low.x, center.x), y: min(low.y, center.y) }
    high = Point { x: max(high.x, center.x), y: max(high.y, center.y) }
  }

  reach = hole_mm / 2.0
  top_left = Point { x: low.x - reach, y: low.y - reach }
  Run { x, y, top_left, bottom_right: Point { x: high.x + reach, y: high.y + reach } }
}

fn Figure.misses(self, run: Run) -> Bool {
  run.bottom_right.x < @top_left.x
    or run.top_left.x > @bottom_right.x
    or run.bottom_right.y < @top_left.y
    or run.top_left.y > @bottom_right.y
}

// For each step, sets a bit for each ray that this figure stops.
inline fn Figure.block(self, run: Run, hole_mm: F64, edit blocked: [u32; run_steps]) {
  bitmap = @bitmaps[@pose]
  (last_column, last_row) = (F64(bitmap.columns - 1), F64(bitmap.rows - 1))
  for ray in 0..ray_count {
    (left, top) = (@top_left.x - ray_x[ray] * hole_mm, @top_left.y - ray_y[ray] * hole_mm)
    var cells = [i32(0); run_steps]
    for step in 0..run_steps {
      column = ((run.x[step] - left) * @cells_per_mm).clamp(0.0, last_column).floor()
      row = ((run.y[step] - top) * @cells_per_mm).clamp(0.0, last_row).floor()
      cells[step] = i32((row * F64(bitmap.columns) + column).to_int_clamped(0, i32.max_value()))
    }

    for step in 0..run_steps { blocked[step] |= u32(bitmap.cells[cells[step]]) << ray }
  }
}

pub type Stage { figures: List<Figure>, frame: Bounds }

pub fn Stage.new(silhouettes: [Silhouette], frame: Bounds) -> Stage {
  figures = silhouettes.map(silhouette => Figure {
    silhouette,
    bitmaps: silhouette.poses.map(pose => Bitmap(pose)),
  })

  var stage = Stage { figures, frame }
  stage.move_to(0.0)
  stage
}

pub fn Stage.move_to(edit self, now: F64) {
  for edit figure in @figures { figure.move_to(now, @frame) }
}

// A bit for each ray that gets past the silhouettes, at each step of a run.
pub simd fn Stage.clear_rays(self, run: Run, hole_mm: F64) -> [u8; run_steps] {
  var blocked = [u32(0); run_steps], clear = [u8(0); run_steps]
  for figure in @figures {
    if not figure.misses(run) { figure.block(run, hole_mm, edit blocked) }
  }

  for step in 0..run_steps { clear[step] = ~u8(blocked[step]) }
  clear
}
