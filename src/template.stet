// The drilling template: an SVG drawing of a disc at full size, with the spindle at (0, 0).
import markup
import ./disc { Disc, Point, polar }

const margin_mm = 5.0
const caption_height_mm = 24.0
const caption_width_mm = 150.0
const ruler_mm = 50.0

pub fn draw(disc: Disc) -> Text {
  radius = disc.diameter_mm / 2.0
  width = max(disc.diameter_mm, caption_width_mm) + 2.0 * margin_mm
  height = disc.diameter_mm + caption_height_mm + 2.0 * margin_mm
  center = Point { x: 0.0, y: 0.0 }
  count = disc.holes.size

  picture_holes = List.filled_by(count, hole => drill_mark(disc.hole_center(hole), disc.hole_mm))
  timing_holes = List.filled_by(count - 1, index => timing_mark(disc, line: index + 1))
  numbers = List.filled_by(count, hole => hole_number(disc, hole))
  gap = label(polar(disc.timing_radius_mm(), disc.timing_angle(0)), "no hole")

  svg: Html = """
    <svg xmlns="http://www.w3.org/2000/svg" width="{mm(width)}mm" height="{mm(height)}mm"
      viewBox="{mm(-width / 2.0)} {mm(-radius - margin_mm)} {mm(width)} {mm(height)}"
      font-family="sans-serif" font-size="3" stroke-width="0.1">
    {window_outline(disc)}
    <g fill="none" stroke="black">
    <circle id="rim" r="{mm(radius)}" stroke-width="0.3"/>
    <g id="spindle">{drill_mark(center, disc.spindle_mm)}</g>
    <g id="picture-holes">{picture_holes}</g>
    <g id="timing-holes" stroke="blue">{timing_holes}</g>
    </g>
    <g text-anchor="middle">{numbers}{gap}</g>
    {caption(disc, Point { x: margin_mm - width / 2.0, y: radius + margin_mm })}
    </svg>
    """
  svg.xml() + "\n"
}

// Rounds to a micrometer. Adding zero turns -0 into 0.
fn mm(length: F64) -> F64 { length.round_to(3) + 0.0 }

// A circle with crosshairs for the center punch.
fn drill_mark(center: Point, diameter: F64) -> Html {
  Point { x, y } = center
  arm = diameter / 2.0 + 1.5
  cross = "M{mm(x - arm)} {mm(y)}H{mm(x + arm)}M{mm(x)} {mm(y - arm)}V{mm(y + arm)}"
  "\n<circle cx=\"{mm(x)}\" cy=\"{mm(y)}\" r=\"{mm(diameter / 2.0)}\"/><path d=\"{cross}\"/>"
}

fn timing_mark(disc: Disc, line: Int) -> Html {
  drill_mark(polar(disc.timing_radius_mm(), disc.timing_angle(line)), disc.timing_hole_mm())
}

fn label(center: Point, text: Str) -> Html {
  "\n<text x=\"{mm(center.x)}\" y=\"{mm(center.y + 1.0)}\">{text}</text>"
}

fn hole_number(disc: Disc, index: Int) -> Html {
  hole = disc.holes[index]
  place = polar(hole.radius_mm - disc.hole_mm / 2.0 - 4.5, -hole.degrees.to_radians())
  label(place, "{index + 1}")
}

fn window_outline(disc: Disc) -> Html {
  window = disc.window()
  (inner, outer) = (mm(window.inner_mm), mm(window.outer_mm))
  outline = "M{corner(outer, window.bottom_angle)}"
    + "A{outer} {outer} 0 0 0 {corner(outer, window.top_angle)}"
    + "L{corner(inner, window.top_angle)}"
    + "A{inner} {inner} 0 0 1 {corner(inner, window.bottom_angle)}Z"
  "<path id=\"window\" d=\"{outline}\" fill=\"moccasin\"/>"
}

fn corner(radius: F64, angle: F64) -> Text {
  point = polar(radius, angle)
  "{mm(point.x)} {mm(point.y)}"
}

fn caption(disc: Disc, top_left: Point) -> Html {
  count = disc.holes.size
  """
    <g transform="translate({mm(top_left.x)} {mm(top_left.y)})">
    <text y="0">Make two. Seen from this side, they turn counterclockwise.</text>
    <text y="4">Drill {count} picture holes of {mm(disc.hole_mm)} mm,
      {count - 1} blue timing holes of {mm(disc.timing_hole_mm())} mm
      and a spindle hole of {mm(disc.spindle_mm)} mm.</text>
    <text y="8">Cut the shaded window in the mask, not in the disc.</text>
    <text y="12">Fix the sensor {mm(disc.timing_radius_mm())} mm to the right of the spindle's center.</text>
    <path d="M0 15v2h{ruler_mm}v-2" fill="none" stroke="black" stroke-width="0.3"/>
    <text x="{ruler_mm + 2.0}" y="17">{ruler_mm} mm when printed at full size</text>
    </g>
    """
}
