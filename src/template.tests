import math { tau }
import ./disc { Plan }
import ./samples {
  any_sized_plan, planned_holes, signal_of_turn, spiral_plan, listed_disc, spiral_disc, uneven_disc,
}

// The attributes of each circle in one of the drawing's groups.
fn circles(svg: Str, group: Str) -> List<Text> {
  (_, some(rest)) = svg.cut_text("id=\"{group}\"") else panic("no such group")
  rest.cut_text("</g>").0.lines()[1..].map(line => "{line.trim_prefix("<circle ").cut('/').0}")
}

test "each picture hole is where the kit puts it" {
  svg = draw(listed_disc([(0.0, 90.0), (90.0, 70.0), (180.0, 80.0), (-90.0, 60.0)]))
  expect circles(svg, "picture-holes") == [
    `cx="90" cy="0" r="1"`,
    `cx="0" cy="70" r="1"`,
    `cx="-80" cy="0" r="1"`,
    `cx="0" cy="-60" r="1"`,
  ]
  expect circles(svg, "spindle") == [`cx="0" cy="0" r="4"`]
  expect circles(draw(uneven_disc()), "picture-holes")[1] == `cx="-12.155" cy="68.937" r="1"`
}

test "a timing hole comes half a line before each picture hole but the first" {
  // The ring's radius is 31.5 mm, and these are 45, 135 and 225 degrees around it.
  expect circles(draw(uneven_disc()), "timing-holes") == [
    `cx="22.274" cy="22.274" r="1.546"`,
    `cx="-22.274" cy="22.274" r="1.546"`,
    `cx="-22.274" cy="-22.274" r="1.546"`,
  ]
}

test "one unit of the drawing prints as one millimeter" {
  svg = draw(spiral_disc(32))
  expect svg.contains(`width="310mm" height="334mm"`)
    and svg.contains(`viewBox="-155 -155 310 334"`)
  expect svg.contains(`id="rim" r="150"`)
}

// The tests below read a drawing as a builder would, and hold it against the kit and the camera.

fn between(text: Str, start: Str, end: Str) -> Text {
  (_, some(rest)) = text.cut_text(start) else panic("the drawing has no {start}")
  (found, some(_)) = rest.cut_text(end) else panic("the drawing has no {end}")
  found
}

fn numbers_in(text: Str) -> List<F64> {
  kept = text.bytes.map(byte => if byte is '0'..='9' | '.' | '-' { byte } else { u8(' ') })
  kept.words().filter_map(word => word.to_float())
}

// A length may be rounded twice on its way into the drawing.
fn is_near(drawn: [F64], wanted: [F64]) -> Bool {
  drawn.size == wanted.size
    and every index, length in drawn { (length - wanted[index]).abs() <= 0.0011 }
}

// The x, y and radius of a circle at an angle clockwise from three o'clock.
fn circle_at(distance: F64, angle: F64, diameter: F64) -> List<F64> {
  [distance * angle.cos(), distance * angle.sin(), diameter / 2.0]
}

// How far the set's disc has turned counterclockwise from the drawing, some steps into a picture.
fn turned(steps: F64, count: Int) -> F64 { (steps - 68.0) / F64(128 * count) * tau }

// The least and the greatest distance from the spindle that a picture hole reaches.
fn band(plan: Plan) -> (F64, F64) {
  radii = planned_holes(plan).map(hole => hole.radius_mm).sorted_by(radius => radius)
  (radii[0] - plan.hole_mm / 2.0, radii[radii.size - 1] + plan.hole_mm / 2.0)
}

fn expect_picture_holes(plan: Plan, svg: Str) {
  (holes, drawn) = (planned_holes(plan), circles(svg, "picture-holes"))
  labels = between(svg, `<g text-anchor="middle">`, "</g>").lines()
  expect drawn.size == holes.size
  for index, hole in holes {
    angle = hole.degrees.to_radians()
    expect is_near(numbers_in(drawn[index]), circle_at(hole.radius_mm, angle, plan.hole_mm))
    place = circle_at(hole.radius_mm - plan.hole_mm / 2.0 - 4.5, angle, 0.0)
    expect is_near(numbers_in(labels[index + 1]), [place[0], place[1] + 1.0, F64(index + 1)])
  }

  expect is_near(numbers_in(circles(svg, "spindle").join(" ")), [0.0, 0.0, plan.spindle_mm / 2.0])
}

fn expect_full_size(plan: Plan, svg: Str) {
  rim = plan.diameter_mm / 2.0
  expect is_near(numbers_in(between(svg, `id="rim"`, "stroke")), [rim])
  [left, top, width, height] = numbers_in(between(svg, `viewBox="`, `"`)) else panic("a bad box")
  expect svg.contains("width=\"{width}mm\" height=\"{height}mm\"")
  expect max(left, top) < -rim and min(left + width, top + height) > rim
  expect svg.contains("M0 15v2h50v-2") and svg.contains(">50 mm when printed at full size<")
}

// Turned as the caption says, each timing hole covers the sensor during its line's sync pulse.
fn expect_timing_ring(plan: Plan, svg: Str) {
  (count, drawn) = (planned_holes(plan).size, circles(svg, "timing-holes"))
  ring = (plan.spindle_mm / 2.0 + band(plan).0) / 2.0
  width = ring * (turned(8.0, count) - turned(0.0, count))
  expect between(svg, "Make two. Seen from this side, they turn ", ".") == "counterclockwise"
  expect is_near(
    numbers_in(between(svg, "Fix the sensor ", " mm to the right of the spindle's center.")),
    [ring],
  )
  expect drawn.size == count - 1
  for line in 1..count {
    expect is_near(
      numbers_in(drawn[line - 1]),
      circle_at(ring, turned(F64(128 * line + 4), count), width),
    )
  }

  expect is_near(numbers_in(between(svg, "Drill ", " mm.<")), [
    F64(count),
    plan.hole_mm,
    F64(count - 1),
    width,
    plan.spindle_mm,
  ])
}

// The window is just as wide as the holes' paths, and passes light just when the camera gets some.
fn expect_window(plan: Plan, svg: Str) {
  outline = between(svg, `id="window" d="`, `"`)
  (drawn, (inner, outer), holes) = (numbers_in(outline), band(plan), planned_holes(plan))
  var bottom = -tau, top = tau, starts = List<F64>()
  for index, hole in holes {
    start = (
      turned(F64(128 * index), holes.size) - hole.degrees.to_radians() + tau / 2.0
    ).floor_mod(tau) - tau / 2.0
    bottom = max(bottom, start + tau / F64(holes.size) / 16.0)
    top = min(top, start + tau / F64(holes.size))
    starts.push(start)
  }

  expect outline.bytes.filter(byte => byte.is_letter()) == "MALAZ".bytes and drawn.size == 18
  expect is_near(drawn[2..7], [outer, outer, 0.0, 0.0, 0.0])
  expect is_near(drawn[11..16], [inner, inner, 0.0, 0.0, 1.0])
  for (at, radius, angle) in [
    (0, outer, bottom),
    (7, outer, top),
    (9, inner, top),
    (16, inner, bottom),
  ] {
    expect is_near(drawn[at..at + 2], [radius * angle.cos(), -radius * angle.sin()])
  }

  for step, level in signal_of_turn(Disc(plan), []) {
    angle = starts[step / 128] + (F64(step % 128) + 0.5) / F64(128 * holes.size) * tau
    expect (level > 63) == (bottom < angle < top)
  }
}

fn expect_true_template(plan: Plan) {
  svg = draw(Disc(plan))
  expect_picture_holes(plan, svg)
  expect_full_size(plan, svg)
  expect_timing_ring(plan, svg)
  expect_window(plan, svg)
}

test "a disc that's built from its template is the one that the set simulates" (_run: u8) {
  expect_true_template(any_sized_plan())
}

test "the template of the disc with the most holes is true too" {
  expect_true_template(spiral_plan(1000))
}
