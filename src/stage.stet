// The silhouettes that move in front of the camera's bright background.
import json { Json }
import ./disc { Bounds, Point }
import ./motor { Hertz, Seconds }
import ./rays { Bitmap, HolePath, Shadow, Span }

pub type Row = Text
  where it.size > 0 and it.bytes.all(c => c is '#' | '.'), "must be made of # and ."

pub type Pose = List<Row> where is_rectangle(it), "must have rows that are all the same length"
pub type Poses = List<Pose> where it.size > 0

// These are fractions of the picture's width or height. (0, 0) is its top left corner.
pub type Coordinate = F64 where -1e6 <= it <= 1e6
pub type Height = F64 where 1e-6 <= it <= 1e6

// Where a silhouette's center is at one time.
pub data Waypoint { seconds: Seconds = 0.0, x: Coordinate, y: Coordinate }
pub type Route = List<Waypoint> where is_in_order(it), "must start at 0 seconds, and go forward"

pub data Silhouette { poses: Poses, poses_per_second: Hertz = 4.0, height: Height, route: Route }

pub Silhouette is Json

fn is_rectangle(rows: [Row]) -> Bool { rows.size > 0 and rows.all(row => row.size == rows[0].size) }

fn is_in_order(route: [Waypoint]) -> Bool {
  for i in 1..route.size {
    if route[i].seconds <= route[i - 1].seconds { return false }
  }

  route.size > 0 and route[0].seconds == 0.0
}

// The same as `floor_mod`, but quicker. If the count of laps is right, `mul_add` is exact.
inline fn remainder(now: F64, lap: F64) -> F64 {
  left = (-(now / lap).floor()).mul_add(lap, now)
  if 0.0 <= left < lap { left } else { now.floor_mod(lap) }
}

// How far it is into a lap of its route, and which waypoint comes next.
inline fn Silhouette.progress(self, now: F64) -> (F64, Int) {
  time = remainder(now, @route[@route.size - 1].seconds)
  (time, @route.partition_point(waypoint => waypoint.seconds <= time))
}

// If this is true, it passes no waypoint between these times.
fn Silhouette.goes_straight(self, first: F64, last: F64) -> Bool {
  if @route.size == 1 { return true }
  ((start, first_leg), (end, last_leg)) = (@progress(first), @progress(last))
  first_leg == last_leg and start <= end and last - first < @route[@route.size - 1].seconds / 2.0
}

// It goes straight from each waypoint to the next, and starts again after the last.
pub fn Silhouette.center_at(self, now: F64) -> (F64, F64) {
  if @route.size == 1 { return (@route[0].x, @route[0].y) }
  (time, next) = @progress(now)
  (from, to) = (@route[next - 1], @route[next])
  along = (time - from.seconds) / (to.seconds - from.seconds)
  (from.x + (to.x - from.x) * along, from.y + (to.y - from.y) * along)
}

pub fn Silhouette.pose_at(self, now: F64) -> Int {
  remainder((now * @poses_per_second).floor(), F64(@poses.size)).to_int()
    else panic("the time and the rate are finite")
}

// A silhouette on the disc's plane.
pub type Figure {
  silhouette: Silhouette,
  bitmaps: List<Bitmap>,
  frame: Bounds,
  widest_hole_mm: F64,
}

pub fn Figure.new(silhouette: Silhouette, frame: Bounds, widest_hole_mm: F64) -> Figure {
  bitmaps = silhouette.poses.map(pose => Bitmap(pose, silhouette.height * frame.height))
  Figure { silhouette, bitmaps, frame, widest_hole_mm }
}

pub fn Figure.is_still(self) -> Bool { @silhouette.route.size == 1 and @bitmaps.size == 1 }

fn Figure.center_at(self, now: F64) -> Point {
  (x, y) = @silhouette.center_at(now)
  Point { x: @frame.left + x * @frame.width, y: @frame.top + y * @frame.height }
}

// Adds the shadow that it casts on a path at this time.
pub fn Figure.block(self, now: F64, path: HolePath, hole_mm: F64, edit shadow: Shadow) {
  pose = if @bitmaps.size == 1 { 0 } else { @silhouette.pose_at(now) }
  @bitmaps[pose].block(@center_at(now), path, hole_mm, edit shadow)
}

// Between these times, it casts no shadow on a hole whose center is outside the result.
pub fn Figure.reach(self, first: F64, last: F64) -> Span {
  if not @silhouette.goes_straight(first, last) {
    return Span { left: -F64.infinity(), right: F64.infinity() }
  }

  (start, end) = (@center_at(first).x, @center_at(last).x)
  var margin = 0.0
  for bitmap in @bitmaps { margin = max(margin, bitmap.half_size.x) }
  Span {
    left: min(start, end) - margin - @widest_hole_mm,
    right: max(start, end) + margin + @widest_hole_mm,
  }
}
