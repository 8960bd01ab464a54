// Traces the light that comes through a hole past one silhouette.
import masks
import cpu/simd
import ./disc { Point }
import ./stage { Pose }
import ./standard { steps_per_line }

// A hole has width, so an edge that crosses it gives a gray. Its light is traced as these rays,
// given in hole diameters from its center. No two share a row or a column.
pub const ray_count = 8
pub const ray_x = [-0.42, -0.30, -0.18, -0.06, 0.06, 0.18, 0.30, 0.42]
pub const ray_y = [0.06, -0.30, 0.30, -0.06, -0.42, 0.42, -0.18, 0.18]

const leftmost_ray = 0
const rightmost_ray = 7
const highest_ray = 4
const lowest_ray = 5

// Where a hole's center is at each step of its line. It never goes down, so `y` never grows.
pub type HolePath { x: [F64; steps_per_line], y: [F64; steps_per_line], across: Span }

pub fn HolePath.new(center_at: fn(Int) -> Point) -> HolePath {
  var x = [0.0; steps_per_line], y = [0.0; steps_per_line]
  var left = F64.infinity(), right = -F64.infinity()
  for step in 0..steps_per_line {
    center = center_at(step)
    (x[step], y[step]) = (center.x, center.y)
    (left, right) = (min(left, center.x), max(right, center.x))
  }

  HolePath { x, y, across: Span { left, right } }
}

pub data Span { left: F64, right: F64 }

pub inline fn HolePath.enters(self, span: Span) -> Bool {
  (@across.right >= span.left) & (@across.left <= span.right)
}

// For each step of a line, a bit for each ray that's stopped.
pub type Shadow = [u8; steps_per_line]

// Adds the shadow of a mask that's only open between two radii.
pub fn HolePath.block_outside(
  self,
  inner_mm: F64,
  outer_mm: F64,
  hole_mm: F64,
  edit shadow: Shadow,
) {
  for step in 0..steps_per_line {
    for ray in 0..ray_count {
      radius = (@x[step] + ray_x[ray] * hole_mm).hypot(@y[step] + ray_y[ray] * hole_mm)
      if not inner_mm <= radius <= outer_mm { shadow[step] |= u8(1) << ray }
    }
  }
}

// The rows from a column's first dark cell to just past its last.
type DarkRows { top: Int = Int.max_value(), bottom: Int = 0 }

// A pose with a clear border one cell wide, which stands for everything outside it.
pub type Bitmap {
  columns: Size,
  rows: Size,
  words_per_column: Size,
  cells: List<u32>,  // a bit for each cell, column by column
  dark_rows: List<DarkRows>,
  cells_per_mm: F64,
  pub readonly half_size: Point,
} where columns > 0, 0 < rows <= 32 * words_per_column, cells.size == columns * words_per_column

pub fn Bitmap.new(pose: Pose, height_mm: F64) -> Bitmap {
  (columns, rows) = (pose[0].size + 2, pose.size + 2)
  words_per_column = rows.ceil_div(32)
  var cells = List.filled(columns * words_per_column, u32(0))
  var dark_rows = List.filled(columns, DarkRows {})
  for row in 1..rows - 1 {
    for column in 1..columns - 1 {
      if pose[row - 1][column - 1] != '#' { continue }
      cells[column * words_per_column + row / 32] |= 1 << (row % 32)
      dark_rows[column] = DarkRows { top: min(dark_rows[column].top, row), bottom: row + 1 }
    }
  }

  cells_per_mm = F64(pose.size) / height_mm
  half_size = Point { x: F64(columns) / 2.0 / cells_per_mm, y: F64(rows) / 2.0 / cells_per_mm }
  Bitmap { columns, rows, words_per_column, cells, dark_rows, cells_per_mm, half_size }
}

// Where a bitmap's top left corner is for each ray. Moving it one way stands for moving the ray the
// other.
type Corners { x: [F64; ray_count], y: [F64; ray_count] }

inline fn Bitmap.column_at(self, x: F64, left: F64) -> Int {
  ((x - left) * @cells_per_mm).to_int_clamped(0, @columns - 1)
}

// Adds the shadow that it casts on a path, when its center is at this point.
pub simd fn Bitmap.block(self, center: Point, path: HolePath, hole_mm: F64, edit shadow: Shadow) {
  var corners = Corners { x: [0.0; ray_count], y: [0.0; ray_count] }
  for ray in 0..ray_count {
    corners.x[ray] = center.x - @half_size.x - ray_x[ray] * hole_mm
    corners.y[ray] = center.y - @half_size.y - ray_y[ray] * hole_mm
  }

  // Only trace the steps at which some ray is level with a dark cell of a column that it may cross.
  first_column = @column_at(path.across.left, corners.x[leftmost_ray])
  last_column = @column_at(path.across.right, corners.x[rightmost_ray])
  var dark = DarkRows {}, from = 0, to = 0
  for rows in @dark_rows[first_column..last_column + 1] {
    dark = DarkRows { top: min(dark.top, rows.top), bottom: max(dark.bottom, rows.bottom) }
  }

  if dark.top > dark.bottom { return }
  for y in path.y {
    from += Int((y - corners.y[highest_ray]) * @cells_per_mm >= F64(dark.bottom))
    to += Int((y - corners.y[lowest_ray]) * @cells_per_mm >= F64(dark.top))
  }

  is_coarse = @words_per_column == 1
    and last_column - first_column < coarse_columns
    and hole_mm * @cells_per_mm < F64(coarse_columns)
  if is_coarse {
    from = @trace_coarse(corners, first_column, path, from, to, edit shadow)
  }

  if from < to { @trace(corners, path, from, to, edit shadow) }
}

simd fn Bitmap.trace(
  self,
  corners: Corners,
  path: HolePath,
  from: Int,
  to: Int,
  edit shadow: Shadow,
) {
  require 0 <= from, to <= steps_per_line

  simd.enable_gathers()
  for step in from..to {
    var rows = [0; ray_count], places = [0; ray_count]
    var words = [u32(0); ray_count], stopped: u8 = 0
    for ray in 0..ray_count {
      rows[ray] = ((path.y[step] - corners.y[ray]) * @cells_per_mm).to_int_clamped(0, @rows - 1)
      column = @column_at(path.x[step], corners.x[ray])
      places[ray] = column * @words_per_column + rows[ray] / 32
    }

    for ray in 0..ray_count { words[ray] = @cells[places[ray]] }
    for ray in 0..ray_count {
      stopped |= if (words[ray] >> (rows[ray] & 31)) & 1 != 0 { u8(1) << ray } else { 0 }
    }

    shadow[step] |= stopped
  }
}

const coarse_columns = 8
const coarse_steps = 16

// A coarse trace measures in integers, in which a cell has this size. A place is the sum of two
// numbers that were each rounded by less than 1, so it's within `doubt` of the one `trace` finds.
const cell_bits = 22
const cell_size = 1 << cell_bits
const doubt = 3

// Anything farther off than this is outside a coarse bitmap, whichever ray it's for.
const far_off = 64 * cell_size + cell_size / 2

inline fn to_fixed(cells: F64) -> i32 {
  i32((cells * F64(cell_size)).to_int_clamped(-far_off, far_off))
}

// Does what `trace` does, several times as fast, where few cells are in reach. Returns the step
// that it got to, since it stops if a ray is too near a cell's edge to be sure of the side.
inline fn Bitmap.trace_coarse(
  self,
  corners: Corners,
  first_column: Int,
  path: HolePath,
  from: Int,
  to: Int,
  edit shadow: Shadow,
) -> Int {
  require 0 <= from

  var columns = [u32(0); coarse_columns], across = [i32(0); ray_count], down = [i32(0); ray_count]
  for k in 0..coarse_columns { columns[k] = @cells[min(first_column + k, @columns - 1)] }
  for ray in 0..ray_count {
    across[ray] = to_fixed((corners.x[0] - corners.x[ray]) * @cells_per_mm) + doubt
    down[ray] = to_fixed((corners.y[0] - corners.y[ray]) * @cells_per_mm) + doubt
  }

  for done in from..to by coarse_steps {
    at = min(done, steps_per_line - coarse_steps)
    var x = [i32(0); coarse_steps], y = [i32(0); coarse_steps]
    var stopped = [u32(0); coarse_steps], nearest_edge = [i32(cell_size); coarse_steps]
    for k in 0..coarse_steps {
      x[k] = to_fixed((path.x[at + k] - corners.x[0]) * @cells_per_mm - F64(first_column))
      y[k] = to_fixed((path.y[at + k] - corners.y[0]) * @cells_per_mm)
    }

    for ray in 0..ray_count {
      for k in 0..coarse_steps {
        (column, row) = (x[k] + across[ray], y[k] + down[ray])
        nearest_edge[k] = min(nearest_edge[k], min(column & (cell_size - 1), row & (cell_size - 1)))
        cells = columns[Int((column >> cell_bits).clamp(0, coarse_columns - 1))]
        stopped[k] |= ((cells >> Int((row >> cell_bits).clamp(0, 31))) & 1) << ray
      }
    }

    if masks.bitmask_x16(k => nearest_edge[k] <= 2 * doubt) != 0 { return done }
    for k in 0..coarse_steps { shadow[at + k] |= u8.wrap(stopped[k]) }
  }

  to
}
