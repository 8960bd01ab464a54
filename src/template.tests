import ./samples { listed_disc, spiral_disc, uneven_disc }

// The attributes of each circle in one of the drawing's groups.
fn circles(svg: Str, group: Str) -> List<Text> {
  (_, some(rest)) = svg.cut_text("id=\"{group}\"") else panic("no such group")
  rest.cut_text("</g>").0.lines()[1..].map(line => "{line.trim_prefix("<circle ").cut('/').0}")
}

test "each picture hole is where the kit puts it" {
  svg = draw(listed_disc([(0.0, 90.0), (90.0, 70.0), (180.0, 80.0), (-90.0, 60.0)]))
  expect circles(svg, "picture-holes") == [
    `cx="90" cy="0" r="1"`,
    `cx="0" cy="70" r="1"`,
    `cx="-80" cy="0" r="1"`,
    `cx="0" cy="-60" r="1"`,
  ]
  expect circles(svg, "spindle") == [`cx="0" cy="0" r="4"`]
  expect circles(draw(uneven_disc()), "picture-holes")[1] == `cx="-12.155" cy="68.937" r="1"`
}

test "a timing hole comes half a line before each picture hole but the first" {
  // The ring's radius is 31.5 mm, and these are 45, 135 and 225 degrees around it.
  expect circles(draw(uneven_disc()), "timing-holes") == [
    `cx="22.274" cy="22.274" r="1.546"`,
    `cx="-22.274" cy="22.274" r="1.546"`,
    `cx="-22.274" cy="-22.274" r="1.546"`,
  ]
}

test "one unit of the drawing prints as one millimeter" {
  svg = draw(spiral_disc(32))
  expect svg.contains(`width="310mm" height="334mm"`)
    and svg.contains(`viewBox="-155 -155 310 334"`)
  expect svg.contains(`id="rim" r="150"`)
}
