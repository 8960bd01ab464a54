// The report on how well the discs were drilled, with a row for each line.
import ./drilling { Discs, Drilled, RealHole }

const dimmest_good_percent = 75.0
const brightest_good_percent = 125.0

pub fn describe(discs: Discs) -> Text {
  var text = "", poor_lines = List<Text>()
  for line, camera in discs.camera.holes {
    holes = "camera {place(camera)}, receiver {place(discs.receiver.holes[line])}"

    // A line is judged by what's printed.
    shift_mm = discs.shift_mm(line).round_to(3)
    percent = (100.0 * discs.camera.area(line) * discs.receiver.area(line)).round()
    is_masked = is_behind_mask(discs.camera, line) or is_behind_mask(discs.receiver, line)
    text.add("{line + 1}: {holes}, shift {mm(shift_mm)}, light {percent}%")
    text.add(if is_masked { ", masked\n" } else { "\n" })
    if is_masked
        or shift_mm > discs.plan().hole_mm / 4.0
        or not dimmest_good_percent <= percent <= brightest_good_percent {
      poor_lines.push("{line + 1}")
    }
  }

  poor = if poor_lines.is_empty() { "none" } else { poor_lines.join(", ") }
  text + "widest dark stripe: {mm(widest_stripe_mm(discs))} mm\npoor lines: {poor}\n"
}

// Whether an open hole's center is over a quarter of a planned hole outside all the planned radii.
fn is_behind_mask(disc: Drilled, line: Int) -> Bool {
  (hole, planned_mm) = (disc.holes[line], disc.plan.holes[line].radius_mm)
  var past_largest = F64.infinity(), short_of_smallest = F64.infinity()
  for other in disc.plan.holes {
    // Adding the miss last makes an outermost hole's distance round just as its `out` is printed.
    past = (planned_mm - other.radius_mm) + hole.out_mm
    (past_largest, short_of_smallest) = (min(past_largest, past), min(short_of_smallest, -past))
  }

  hole.is_open() and max(past_largest, short_of_smallest).round_to(3) > disc.plan.hole_mm / 4.0
}

// Adding zero turns -0 into 0.
fn mm(length: F64) -> Text { (length.round_to(3) + 0.0).to_fixed(3) }

fn place(hole: RealHole) -> Text { "{mm(hole.out_mm)} out {mm(hole.late_mm)} late" }

// The widest range of radii in the window that no line lights.
fn widest_stripe_mm(discs: Discs) -> F64 {
  var paths = List<(F64, F64)>()
  for line, hole in discs.receiver.holes {
    if not (hole.is_open() and discs.camera.holes[line].is_open()) { continue }
    radius = discs.receiver.radius_mm(line)
    paths.push((radius - hole.hole_mm / 2.0, radius + hole.hole_mm / 2.0))
  }

  window = discs.plan().window()
  var widest = 0.0, lit_to = window.inner_mm
  for (inner, outer) in paths.sorted_by(path => path.0) {
    widest = max(widest, min(inner, window.outer_mm) - lit_to)
    lit_to = max(lit_to, outer)
  }

  max(widest, window.outer_mm - lit_to)
}
