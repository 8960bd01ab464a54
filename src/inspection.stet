// The report on how well the discs were drilled, with a row for each line.
import ./disc { Disc }
import ./drilling { Discs, Drilled, RealHole }

const dimmest_good_percent = 75.0
const brightest_good_percent = 125.0

pub fn describe(discs: Discs) -> Text {
  lines = measure(discs)
  var text = ""
  for line in lines { text.add("{line.row()}\n") }

  poor = lines.filter(line => line.is_poor(discs.plan().hole_mm)).map(line => "{line.number}")
  listed = if poor.is_empty() { "none" } else { poor.join(", ") }
  text + "widest dark stripe: {mm(widest_stripe_mm(discs))} mm\npoor lines: {listed}\n"
}

// One line's measurements. They're rounded, since a line is judged by what's printed.
data MeasuredLine {
  number: Int,
  camera: RealHole,
  receiver: RealHole,
  shift_mm: F64,
  light_percent: F64,
  is_masked: Bool,
}

fn measure(discs: Discs) -> List<MeasuredLine> {
  radii = planned_radii(discs.plan())
  List.filled_by(discs.plan().holes.size, line => MeasuredLine {
    number: line + 1,
    camera: discs.camera.holes[line],
    receiver: discs.receiver.holes[line],
    shift_mm: discs.shift_mm(line).round_to(3),
    light_percent: (100.0 * discs.camera.area(line) * discs.receiver.area(line)).round(),
    is_masked: is_behind_mask(discs.camera, line, radii)
      or is_behind_mask(discs.receiver, line, radii),
  })
}

data Radii { smallest_mm: F64, largest_mm: F64 }

fn planned_radii(plan: Disc) -> Radii {
  radii = plan.holes.map(hole => hole.radius_mm)
  (some(smallest_mm), some(largest_mm)) = (radii.min(), radii.max()) else panic("a disc has holes")
  Radii { smallest_mm, largest_mm }
}

// Whether an open hole's center is over a quarter of a planned hole outside all the planned radii.
fn is_behind_mask(disc: Drilled, line: Int, radii: Radii) -> Bool {
  (hole, planned_mm) = (disc.holes[line], disc.plan.holes[line].radius_mm)

  // Adding the miss last makes an outermost hole's distance round just as its `out` is printed.
  past_largest = (planned_mm - radii.largest_mm) + hole.out_mm
  short_of_smallest = (radii.smallest_mm - planned_mm) - hole.out_mm
  hole.is_open() and max(past_largest, short_of_smallest).round_to(3) > disc.plan.hole_mm / 4.0
}

fn MeasuredLine.is_poor(self, planned_hole_mm: F64) -> Bool {
  @is_masked
    or @shift_mm > planned_hole_mm / 4.0
    or not dimmest_good_percent <= @light_percent <= brightest_good_percent
}

fn MeasuredLine.row(self) -> Text {
  holes = "camera {place(@camera)}, receiver {place(@receiver)}"
  masked = if @is_masked { ", masked" } else { "" }
  "{@number}: {holes}, shift {mm(@shift_mm)}, light {@light_percent}%{masked}"
}

// Adding zero turns -0 into 0.
fn mm(length: F64) -> Text { (length.round_to(3) + 0.0).to_fixed(3) }

fn place(hole: RealHole) -> Text { "{mm(hole.out_mm)} out {mm(hole.late_mm)} late" }

// The widest range of radii in the window that no line lights.
fn widest_stripe_mm(discs: Discs) -> F64 {
  var paths = List<(F64, F64)>()
  for line, hole in discs.receiver.holes {
    if not (hole.is_open() and discs.camera.holes[line].is_open()) { continue }
    radius = discs.receiver.radius_mm(line)
    paths.push((radius - hole.hole_mm / 2.0, radius + hole.hole_mm / 2.0))
  }

  window = discs.plan().window()
  var widest = 0.0, lit_to = window.inner_mm
  for (inner, outer) in paths.sorted_by(path => path.0) {
    widest = max(widest, min(inner, window.outer_mm) - lit_to)
    lit_to = max(lit_to, outer)
  }

  max(widest, window.outer_mm - lit_to)
}
