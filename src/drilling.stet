// The discs as they were really drilled. Only their picture holes can miss the plan.
import json { Json }
import math { tau }
import random
import ./disc { Disc, Point, polar, rounding_slack }
import ./standard { steps_per_line, sync_steps }

// Holes are numbered from 1 here. A Drilled checks the ranges, so that a refusal can name the hole.
pub data Miss { hole: Int, out_mm: F64 = 0.0, late_mm: F64 = 0.0, hole_mm: F64? = none }

pub type Scatter = F64 where it >= 0.0
pub type Seed = Int where 0 <= it <= 1_000_000

// One disc's drilling as the kit maker describes it, which may be impossible.
pub data Drilling { misses: List<Miss> = [], scatter_mm: Scatter = 0.0, seed: Seed? = none }

pub Miss is Json { null_is_none = false }
pub Drilling is Json { null_is_none = false }

pub table Side | field: Str          | default_seed: Seed {
  camera       | "camera_drilling"   | 1
  receiver     | "receiver_drilling" | 2
}

// Holes are numbered from 1 here too.
pub type Flaw =
  | not_on_disc(Int)
  | listed_twice(Int)
  | bad_diameter(Int)
  | out_of_turn(Int)
  | at_rim(Int)
  | at_timing_ring(Int)
  | touching(Int, Int)

pub data BadDrilling { side: Side, flaw: Flaw }

pub BadDrilling is Shown {
  fn text(self) -> Text {
    reason = match @flaw {
      :not_on_disc(hole) => "hole {hole} isn't on the disc"
      :listed_twice(hole) => "hole {hole} is listed twice"
      :bad_diameter(hole) => "hole {hole} must have a hole_mm from 0 to twice the planned one"
      :out_of_turn(hole) => "hole {hole} is early or late by over a sixteenth of a line"
      :at_rim(hole) => "hole {hole} reaches the disc's rim"
      :at_timing_ring(hole) => "hole {hole} reaches in as far as the timing holes"
      :touching(hole, other) => "hole {hole} touches hole {other}"
    }

    "{@side.field}: {reason}"
  }
}

// How far a hole is from its planned place, and its real diameter.
pub data RealHole { out_mm: F64 = 0.0, late_mm: F64 = 0.0, hole_mm: F64 }

pub fn RealHole.is_open(self) -> Bool { @hole_mm > 0.0 }

// A disc whose drilling is possible. Its holes are counted from 0, as the plan's are.
pub type Drilled { pub readonly plan: Disc, pub readonly holes: List<RealHole> }

// The set's two discs, which have the same plan.
pub type Discs { pub readonly camera: Drilled, pub readonly receiver: Drilled }

pub fn Discs.new(plan: Disc, camera: Drilling, receiver: Drilling) -> Discs {
  Discs { camera: Drilled(plan, camera, :camera), receiver: Drilled(plan, receiver, :receiver) }
}

pub fn Discs.plan(self) -> read Disc { @camera.plan }

pub fn Discs.are_perfect(self) -> Bool {
  perfect = Drilled.perfect(@plan())
  @camera == perfect and @receiver == perfect
}

// The distance between a line's two holes, with one disc laid on the other.
pub fn Discs.shift_mm(self, line: Int) -> F64 {
  // Measuring along and across the radius that's halfway between them keeps equal misses exact.
  half_angle = (@camera.late_angle(line) - @receiver.late_angle(line)) / 2.0
  along = (@camera.holes[line].out_mm - @receiver.holes[line].out_mm) * half_angle.cos()
  sine = half_angle.sin()
  along.hypot(@camera.radius_mm(line) * sine + @receiver.radius_mm(line) * sine)
}

pub fn Drilled.perfect(plan: Disc) -> Drilled {
  Drilled { plan, holes: List.filled(plan.holes.size, RealHole { hole_mm: plan.hole_mm }) }
}

pub fn Drilled.new(plan: Disc, drilling: Drilling, side: Side) -> Drilled {
  var holes = List.filled_by(plan.holes.size, hole => {
    // Each hole has its own draws, which no other hole can affect.
    var draws = random.stream(drilling.seed else side.default_seed, hole)
    out_mm = drilling.scatter_mm * (2.0 * draws.float() - 1.0)
    late_mm = drilling.scatter_mm * (2.0 * draws.float() - 1.0)
    RealHole { out_mm, late_mm, hole_mm: plan.hole_mm }
  })

  var listed = Set<Int>()
  for Miss { hole, out_mm, late_mm, hole_mm } in drilling.misses {
    if not 1 <= hole <= holes.size { fail BadDrilling { side, flaw: :not_on_disc(hole) } }
    if listed.has(hole) { fail BadDrilling { side, flaw: :listed_twice(hole) } }
    listed.add(hole)
    holes[hole - 1] = RealHole { out_mm, late_mm, hole_mm: hole_mm else plan.hole_mm }
  }

  drilled = Drilled { plan, holes }
  if drilled.first_flaw() is some(flaw) { fail BadDrilling { side, flaw } }
  drilled
}

// A hole can be this many lines early or late, and still only cross the window during its own line
// and the sync pulses on each side of it.
const most_lines_late = F64(sync_steps) / F64(steps_per_line)

fn Drilled.first_flaw(self) -> Flaw? {
  centers = List.filled_by(@holes.size, index => @hole_center(index))
  ring_edge = @plan.timing_radius_mm() + @plan.timing_hole_mm() / 2.0
  for index, hole in @holes {
    // The plan's own holes have been checked already.
    if @is_as_planned(index) { continue }
    if not 0.0 <= hole.hole_mm <= 2.0 * @plan.hole_mm { return :bad_diameter(index + 1) }

    line_mm = tau * @plan.holes[index].radius_mm / F64(@holes.size)
    if hole.late_mm.abs() > most_lines_late * line_mm + rounding_slack {
      return :out_of_turn(index + 1)
    }

    if not hole.is_open() { continue }

    // Just touching counts, so here the slack keeps rounding from accepting a hole.
    reach = hole.hole_mm / 2.0 + rounding_slack
    if @radius_mm(index) + reach >= @plan.diameter_mm / 2.0 { return :at_rim(index + 1) }
    if @radius_mm(index) - reach <= ring_edge { return :at_timing_ring(index + 1) }
    for other, neighbor in @holes {
      // Two holes that both miss are compared at the second, once both diameters have been checked.
      is_ready = other < index or @is_as_planned(other)
      if not (is_ready and neighbor.is_open()) { continue }
      (a, b) = (centers[index], centers[other])
      if (a.x - b.x).hypot(a.y - b.y) <= reach + neighbor.hole_mm / 2.0 {
        return :touching(index + 1, other + 1)
      }
    }
  }

  none
}

pub fn Drilled.is_as_planned(self, hole: Int) -> Bool {
  @holes[hole] == RealHole { hole_mm: @plan.hole_mm }
}

pub fn Drilled.radius_mm(self, hole: Int) -> F64 {
  @plan.holes[hole].radius_mm + @holes[hole].out_mm
}

// A hole's area over the planned one, from 0 to 4.
pub fn Drilled.area(self, hole: Int) -> F64 { (@holes[hole].hole_mm / @plan.hole_mm).powi(2) }

// How far clockwise a hole is from its planned place, in radians.
fn Drilled.late_angle(self, hole: Int) -> F64 { @holes[hole].late_mm / @plan.holes[hole].radius_mm }

// A hole's angle in the middle of one step of its own line.
pub fn Drilled.angle_at(self, hole: Int, step: Int) -> F64 {
  @plan.angle_at(hole, step) - @late_angle(hole)
}

// The step of its own line at which a hole passes an angle in the window. There's none in the time
// of a sync pulse, when even a locked set's lamp may be showing the line before or after.
pub fn Drilled.step_at(self, hole: Int, angle: F64) -> Int? {
  @plan.steps_to(hole, angle + @late_angle(hole)).to_int(sync_steps, steps_per_line - 1)
}

fn Drilled.hole_center(self, hole: Int) -> Point {
  polar(@radius_mm(hole), -@plan.holes[hole].degrees.to_radians() - @late_angle(hole))
}
