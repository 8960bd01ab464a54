// The report on how well the discs were drilled, with a row for each line.
import ./drilling { Discs, RealHole }

const dimmest_good_percent = 75.0
const brightest_good_percent = 125.0

pub fn describe(discs: Discs) -> Text {
  var text = "", poor_lines = List<Text>()
  for line, camera in discs.camera.holes {
    holes = "camera {place(camera)}, receiver {place(discs.receiver.holes[line])}"

    // A line is judged by what's printed.
    shift_mm = discs.shift_mm(line).round_to(3)
    percent = (100.0 * discs.camera.area(line) * discs.receiver.area(line)).round()
    text.add("{line + 1}: {holes}, shift {mm(shift_mm)}, light {percent}%\n")
    if shift_mm > discs.plan().hole_mm / 4.0
        or not dimmest_good_percent <= percent <= brightest_good_percent {
      poor_lines.push("{line + 1}")
    }
  }

  poor = if poor_lines.is_empty() { "none" } else { poor_lines.join(", ") }
  text + "widest dark stripe: {mm(widest_stripe_mm(discs))} mm\npoor lines: {poor}\n"
}

// Adding zero turns -0 into 0.
fn mm(length: F64) -> Text { (length.round_to(3) + 0.0).to_fixed(3) }

fn place(hole: RealHole) -> Text { "{mm(hole.out_mm)} out {mm(hole.late_mm)} late" }

// The widest range of radii in the window that no line lights.
fn widest_stripe_mm(discs: Discs) -> F64 {
  var paths = List<(F64, F64)>()
  for line, hole in discs.receiver.holes {
    if not (hole.is_open() and discs.camera.holes[line].is_open()) { continue }
    radius = discs.receiver.radius_mm(line)
    paths.push((radius - hole.hole_mm / 2.0, radius + hole.hole_mm / 2.0))
  }

  window = discs.plan().window()
  var widest = 0.0, lit_to = window.inner_mm
  for (inner, outer) in paths.sorted_by(path => path.0) {
    widest = max(widest, min(inner, window.outer_mm) - lit_to)
    lit_to = max(lit_to, outer)
  }

  max(widest, window.outer_mm - lit_to)
}
