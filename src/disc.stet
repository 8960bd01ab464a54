// The shape of a scanning disc. The camera's and the receiver's are planned alike.
//
// Seen from the viewer's side, the disc turns counterclockwise behind a window at three o'clock, so
// each hole draws its line from bottom to top. Lengths are in millimeters.
import json { Json }
import math { tau }
import ./standard { HoleCount, max_holes, min_holes, steps_per_line, sync_steps }

const shortest_mm = 0.001

pub type Length = F64 where shortest_mm <= it <= 100_000.0
pub type Degrees = F64 where -360.0 <= it <= 360.0

// The angle runs clockwise, which is the order in which the holes reach the window.
pub data Hole { degrees: Degrees, radius_mm: Length }
pub data Spiral { count: HoleCount, first_radius_mm: Length, last_radius_mm: Length }
pub type Holes = List<Hole> where min_holes <= it.size <= max_holes
pub type Layout = spiral(Spiral) | listed(Holes)

// A disc as the kit maker describes it, which may be impossible to make.
pub data Plan { diameter_mm: Length, spindle_mm: Length, hole_mm: Length, holes: Layout }

pub Plan is Json
pub Layout is Json { tag = :untagged }

// Holes are numbered from 1 here, as they are on the template.
pub type Flaw =
  | past_rim(Int)
  | out_of_turn(Int)
  | same_line(Int, Int)
  | touching(Int, Int)
  | no_room_for_timing_ring
  | timing_holes_too_small

pub Flaw is Shown {
  fn text(self) -> Text {
    match self {
      :past_rim(hole) => "hole {hole} isn't inside the disc's rim"
      :out_of_turn(hole) => "hole {hole} is over a quarter of a line from its evenly spaced angle"
      :same_line(a, b) => "holes {a} and {b} scan the same line: their paths overlap by over half"
      :touching(a, b) => "holes {a} and {b} run into each other"
      :no_room_for_timing_ring => "there's no room for timing holes around the spindle"
      :timing_holes_too_small => "the timing holes would be under {shortest_mm} mm across"
    }
  }
}

// Measured from the spindle, with x to the right and y downward.
pub data Point { x: F64, y: F64 }
pub data Bounds { left: F64, top: F64, width: F64, height: F64 }

// The opening in the mask. Its angles are in radians, counterclockwise from three o'clock.
pub data Window { inner_mm: F64, outer_mm: F64, bottom_angle: F64, top_angle: F64 }

// A disc that can be made, and that scans one line with each hole.
pub type Disc {
  pub readonly diameter_mm: Length,
  pub readonly spindle_mm: Length,
  pub readonly hole_mm: Length,
  pub readonly holes: Holes,
}

// The step of its line at which an evenly spaced hole passes three o'clock.
const middle_step = F64(sync_steps + steps_per_line) / 2.0

// Keeps rounding from refusing a length or an angle that's exactly at its limit.
pub const rounding_slack = 1e-9

pub fn polar(radius: F64, angle: F64) -> Point {
  Point { x: radius * angle.cos(), y: -radius * angle.sin() }
}

fn Spiral.hole(self, index: Int) -> Hole {
  along = F64(index) / F64(@count - 1)
  Hole {
    degrees: 360.0 * F64(index) / F64(@count),
    radius_mm: (@first_radius_mm + (@last_radius_mm - @first_radius_mm) * along).round_to(10),
  }
}

pub fn Disc.new(plan: Plan) -> Disc {
  holes: Holes = match plan.holes {
    :spiral(spiral) => List.filled_by(spiral.count, index => spiral.hole(index))
    :listed(listed) => listed
  }

  Plan { diameter_mm, spindle_mm, hole_mm, .. } = plan
  disc = Disc { diameter_mm, spindle_mm, hole_mm, holes }
  if disc.first_flaw() is some(flaw) { fail flaw }
  disc
}

fn Disc.first_flaw(self) -> Flaw? {
  centers = List.filled_by(@holes.size, index => @hole_center(index))
  for index, hole in @holes {
    if 2.0 * hole.radius_mm + @hole_mm >= @diameter_mm { return :past_rim(index + 1) }
    if @steps_late(index).abs() > F64(steps_per_line) / 4.0 + rounding_slack {
      return :out_of_turn(index + 1)
    }

    for earlier in 0..index {
      if (hole.radius_mm - @holes[earlier].radius_mm).abs() < @hole_mm / 2.0 - rounding_slack {
        return :same_line(earlier + 1, index + 1)
      }

      (a, b) = (centers[earlier], centers[index])
      if (a.x - b.x).hypot(a.y - b.y) <= @hole_mm { return :touching(earlier + 1, index + 1) }
    }
  }

  if @timing_hole_mm() >= @window().inner_mm - @spindle_mm / 2.0 { return :no_room_for_timing_ring }
  if @timing_hole_mm() < shortest_mm { return :timing_holes_too_small }
  none
}

fn Disc.step_angle(self) -> F64 { tau / F64(@holes.size * steps_per_line) }

// How much later this hole reaches the window than an evenly spaced one would.
fn Disc.steps_late(self, hole: Int) -> F64 {
  turns = @holes[hole].degrees / 360.0 - F64(hole) / F64(@holes.size)
  (turns - turns.round()) * F64(@holes.size * steps_per_line)
}

// A hole's angle in the middle of one step of its own line.
pub fn Disc.angle_at(self, hole: Int, step: Int) -> F64 {
  (F64(step) + 0.5 - middle_step - @steps_late(hole)) * @step_angle()
}

// How many steps after its own line begins a hole passes an angle.
pub fn Disc.steps_to(self, hole: Int, angle: F64) -> F64 {
  angle / @step_angle() + middle_step + @steps_late(hole)
}

// The step of its own line at which a hole passes an angle in the window.
pub fn Disc.step_at(self, hole: Int, angle: F64) -> Int {
  @steps_to(hole, angle).to_int_clamped(0, steps_per_line - 1)
}

// The widest window that every hole crosses between its own sync pulse and the next, so that two
// holes' centers are never in it together, though their edges may be. Unevenly spaced holes make it
// shorter.
pub fn Disc.window(self) -> Window {
  var inner = F64.infinity(), outer = 0.0, earliest = F64.infinity(), latest = -F64.infinity()
  for index, hole in @holes {
    (inner, outer) = (min(inner, hole.radius_mm), max(outer, hole.radius_mm))
    (earliest, latest) = (min(earliest, @steps_late(index)), max(latest, @steps_late(index)))
  }

  Window {
    inner_mm: inner - @hole_mm / 2.0,
    outer_mm: outer + @hole_mm / 2.0,
    bottom_angle: (F64(sync_steps) - middle_step - earliest) * @step_angle(),
    top_angle: (F64(steps_per_line) - middle_step - latest) * @step_angle(),
  }
}

pub fn Window.spans(self, angle: F64) -> Bool { @bottom_angle < angle < @top_angle }

// The upright rectangle around the window, which is the picture's frame.
pub fn Window.bounds(self) -> Bounds {
  left = min(polar(@inner_mm, @top_angle).x, polar(@inner_mm, @bottom_angle).x)
  top = polar(@outer_mm, @top_angle).y
  Bounds { left, top, width: @outer_mm - left, height: polar(@outer_mm, @bottom_angle).y - top }
}

// Where a hole is drilled, with the disc's zero mark at three o'clock.
pub fn Disc.hole_center(self, hole: Int) -> Point {
  polar(@holes[hole].radius_mm, -@holes[hole].degrees.to_radians())
}

// The timing holes are halfway between the spindle's edge and the window.
pub fn Disc.timing_radius_mm(self) -> F64 { (@spindle_mm / 2.0 + @window().inner_mm) / 2.0 }

// A timing hole is as wide as a sync pulse is long.
pub fn Disc.timing_hole_mm(self) -> F64 { @timing_radius_mm() * F64(sync_steps) * @step_angle() }

// The angle at which to drill a line's timing hole, for a sensor at three o'clock.
pub fn Disc.timing_angle(self, line: Int) -> F64 {
  (middle_step - F64(line * steps_per_line + sync_steps / 2)) * @step_angle()
}
