// The silhouettes that move in front of the camera's bright background.
import json { Json }
import ./disc { Bounds, Point }
import ./motor { Hertz, Seconds }

pub type Row = Text
  where it.size > 0 and it.bytes.all(c => c is '#' | '.'), "must be made of # and ."

pub type Pose = List<Row> where is_rectangle(it), "must have rows that are all the same length"
pub type Poses = List<Pose> where it.size > 0

// These are fractions of the picture's width or height. (0, 0) is its top left corner.
pub type Coordinate = F64 where -1e6 <= it <= 1e6
pub type Height = F64 where 1e-6 <= it <= 1e6

// Where a silhouette's center is at one time.
pub data Waypoint { seconds: Seconds = 0.0, x: Coordinate, y: Coordinate }
pub type Route = List<Waypoint> where is_in_order(it), "must start at 0 seconds, and go forward"

pub data Silhouette { poses: Poses, poses_per_second: Hertz = 4.0, height: Height, route: Route }

pub Silhouette is Json

fn is_rectangle(rows: [Row]) -> Bool { rows.size > 0 and rows.all(row => row.size == rows[0].size) }

fn is_in_order(route: [Waypoint]) -> Bool {
  for i in 1..route.size {
    if route[i].seconds <= route[i - 1].seconds { return false }
  }

  route.size > 0 and route[0].seconds == 0.0
}

// It goes straight from each waypoint to the next, and starts again after the last.
pub fn Silhouette.center_at(self, now: F64) -> (F64, F64) {
  if @route.size == 1 { return (@route[0].x, @route[0].y) }
  time = now.floor_mod(@route[@route.size - 1].seconds)
  next = @route.partition_point(waypoint => waypoint.seconds <= time)
  (from, to) = (@route[next - 1], @route[next])
  along = (time - from.seconds) / (to.seconds - from.seconds)
  (from.x + (to.x - from.x) * along, from.y + (to.y - from.y) * along)
}

pub fn Silhouette.pose_at(self, now: F64) -> Int {
  (now * @poses_per_second).floor().floor_mod(F64(@poses.size)).to_int()
    else panic("the time and the rate are finite")
}

// A hole has width, so an edge that crosses it gives a gray. Its light is traced as these rays,
// given in hole diameters from its center. No two share a row or a column.
pub const ray_count = 8
pub const ray_x = [-0.42, -0.30, -0.18, -0.06, 0.06, 0.18, 0.30, 0.42]
pub const ray_y = [0.06, -0.30, 0.30, -0.06, -0.42, 0.42, -0.18, 0.18]

// A pose with a clear border one cell wide, which stands for everything outside it.
type Bitmap { columns: Int, rows: Int, cells: List<u8> }

fn Bitmap.new(pose: Pose) -> Bitmap {
  (columns, rows) = (pose[0].size + 2, pose.size + 2)
  var cells = List.filled(columns * rows, u8(0))
  for y, row in pose {
    for x, cell in row.bytes { cells[(y + 1) * columns + x + 1] = u8(cell == '#') }
  }

  Bitmap { columns, rows, cells }
}

// A silhouette, and where its current bitmap is on the disc's plane.
type Figure {
  silhouette: Silhouette,
  bitmaps: List<Bitmap>,
  pose: Int = 0,
  top_left: Point = Point { x: 0.0, y: 0.0 },
  bottom_right: Point = Point { x: 0.0, y: 0.0 },
  cells_per_mm: F64 = 0.0,
}

fn Figure.move_to(edit self, now: F64, frame: Bounds) {
  @pose = @silhouette.pose_at(now)
  (columns, rows) = (@bitmaps[@pose].columns, @bitmaps[@pose].rows)
  (x, y) = @silhouette.center_at(now)
  @cells_per_mm = F64(rows - 2) / (@silhouette.height * frame.height)
  center = Point { x: frame.left + x * frame.width, y: frame.top + y * frame.height }
  (across, down) = (F64(columns) / 2.0 / @cells_per_mm, F64(rows) / 2.0 / @cells_per_mm)
  @top_left = Point { x: center.x - across, y: center.y - down }
  @bottom_right = Point { x: center.x + across, y: center.y + down }
}

// A hole's path is traced in runs of this many steps, side by side.
pub const run_steps = 8

// Where a hole's center is at each step of a run, and a box around everything that it uncovers.
pub type Run { x: [F64; run_steps], y: [F64; run_steps], top_left: Point, bottom_right: Point }

pub fn Run.new(centers: [Point], hole_mm: F64) -> Run {
  require centers.size == run_steps

  var x = [0.0; run_steps], y = [0.0; run_steps], low = centers[0], high = centers[0]
  for step, center in centers {
    (x[step], y[step]) = (center.x, center.y)
    low = Point { x: min(low.x, center.x), y: min(low.y, center.y) }
    high = Point { x: max(high.x, center.x), y: max(high.y, center.y) }
  }

  reach = hole_mm / 2.0
  top_left = Point { x: low.x - reach, y: low.y - reach }
  Run { x, y, top_left, bottom_right: Point { x: high.x + reach, y: high.y + reach } }
}

fn Figure.misses(self, run: Run) -> Bool {
  run.bottom_right.x < @top_left.x
    or run.top_left.x > @bottom_right.x
    or run.bottom_right.y < @top_left.y
    or run.top_left.y > @bottom_right.y
}

// For each step, sets a bit for each ray that this figure stops.
inline fn Figure.block(self, run: Run, hole_mm: F64, edit blocked: [u32; run_steps]) {
  bitmap = @bitmaps[@pose]
  (last_column, last_row) = (F64(bitmap.columns - 1), F64(bitmap.rows - 1))
  for ray in 0..ray_count {
    (left, top) = (@top_left.x - ray_x[ray] * hole_mm, @top_left.y - ray_y[ray] * hole_mm)
    var cells = [i32(0); run_steps]
    for step in 0..run_steps {
      column = ((run.x[step] - left) * @cells_per_mm).clamp(0.0, last_column).floor()
      row = ((run.y[step] - top) * @cells_per_mm).clamp(0.0, last_row).floor()
      cells[step] = i32((row * F64(bitmap.columns) + column).to_int_clamped(0, i32.max_value()))
    }

    for step in 0..run_steps { blocked[step] |= u32(bitmap.cells[cells[step]]) << ray }
  }
}

pub type Stage { figures: List<Figure>, frame: Bounds }

pub fn Stage.new(silhouettes: [Silhouette], frame: Bounds) -> Stage {
  figures = silhouettes.map(silhouette => Figure {
    silhouette,
    bitmaps: silhouette.poses.map(pose => Bitmap(pose)),
  })

  var stage = Stage { figures, frame }
  stage.move_to(0.0)
  stage
}

pub fn Stage.move_to(edit self, now: F64) {
  for edit figure in @figures { figure.move_to(now, @frame) }
}

// How many rays get through the hole at each step of a run.
pub simd fn Stage.clear_rays(self, run: Run, hole_mm: F64) -> [u8; run_steps] {
  var blocked = [u32(0); run_steps], clear = [u8(0); run_steps]
  for figure in @figures {
    if not figure.misses(run) { figure.block(run, hole_mm, edit blocked) }
  }

  for step in 0..run_steps { clear[step] = u8(ray_count - blocked[step].count_ones()) }
  clear
}
