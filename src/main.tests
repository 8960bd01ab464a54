// The commands' options, files and refusals. What they show is tested in watch_command.tests,
// inspect_command.tests and printed_pictures.tests.
import server/scenarios {
  CommandResult, check_all_or_nothing, read_file, read_file_bytes, run_command, write_file,
}
import ./commands {
  eight_holes, expect_rows, four_holes, kit_of, listed, news, run_on, small_kit, starting_at,
  wide_disc, with_tool,
}
import ./film { Shutter }
import ./lzw { Compressor }

// What `run` prints and films.

test "a run prints the lock's changes, and then the last picture" with scenarios {
  with_tool(() => {
    outcome = run_command("run kit.json --seconds 8")
    expect outcome.exit_code == 0
      and outcome.stdout.contains("....-")
      and outcome.stdout.contains("####")

    // The camera makes 101 turns, and the receiver misses two as it spins up.
    expect news(outcome.stdout) == ["locked", "lock lost", "locked", "99 turns, locked"]
  })
}

test "a run prints a picture that's much wider than it's high" with scenarios {
  with_tool(() => {
    expect run_on("run --seconds 3", [wide_disc(240, hole_mm: 0.3)]).stdout.contains("........")
  })
}

test "--turns lists each completed turn" with scenarios {
  with_tool(() => {
    lines = news(run_command("run kit.json --seconds 0.5 --turns").stdout)
    expect lines.map(line => line.cut(',').0)
      == ["turn 1: 8 lines", "turn 2: 8 lines", "turn 3: 8 lines", "turn 4: 8 lines", "4 turns"]
    expect news(run_command("run kit.json --seconds 0 --turns").stdout) == ["0 turns, searching"]
    expect run_command("run kit.json --seconds {each("-1", "nan", "inf")}").exit_code == 2
  })
}

test "the part of a turn before the zero mark isn't listed or counted" with scenarios {
  with_tool(() => {
    lines = news(run_on("run --seconds 0.4 --turns", [eight_holes, starting_at("90")]).stdout)
    expect lines.map(line => line.cut(',').0) == ["turn 1: 8 lines", "turn 2: 8 lines", "2 turns"]
  })
}

test "a turn's line has its time, its offset and the drive" with scenarios {
  var set = Television(kit.parse(small_kit)), expected = List<Text>()
  while set.next_frame(5.0) is some(frame) {
    if not frame.completed_turn { continue }
    behind = set.viewer.lines_behind()
    offset = "{behind.abs().to_fixed(2)} lines {if behind < 0.0 { "ahead" } else { "behind" }}"
    (time, drive) = (set.seconds().to_fixed(2).pad_start(7), set.viewer.drive_percent().to_fixed(0))
    expected.push("{time} s  turn {set.viewer.turns}: 8 lines, {offset}, drive {drive}%")
  }

  with_tool(() => {
    printed = run_command("run kit.json --seconds 5 --turns").stdout
    expect printed.lines().filter(line => line.ends_with("%") and line.contains("drive")).join("\n")
      == expected.join("\n")
  })
}

test "--gif saves a film, and changes nothing that's printed" with scenarios {
  with_tool(() => {
    expect run_command("run kit.json --seconds 0.3 --gif seen.gif")
      == run_command("run kit.json --seconds 0.3")
    saved = read_file_bytes("seen.gif") else panic("there's no film")
    expect saved.starts_with("GIF89a") and saved.ends_with([0, 0x3b])
  })
}

test "a film that several cores make has its frames and its news in order" with scenarios {
  wide_kit = kit_of([wide_disc(80)])
  var set = Television(kit.parse(wide_kit)), shutter = Shutter(), compressor = Compressor()
  film = Film(set)
  var expected = film.beginning()
  while set.next_frame(2.0) is not none {
    expected.extend(film.develop([shutter.shoot(set) else continue], edit compressor))
  }

  with_tool(() => {
    write_file("wide.json", wide_kit)
    expect run_command("run wide.json --seconds 2 --turns --gif seen.gif")
      == run_command("run wide.json --seconds 2 --turns")
    expect read_file_bytes("seen.gif") == expected + gif.trailer
  })
}

// The template.

test "the template is printed or saved" with scenarios {
  with_tool(() => {
    printed = run_command("template kit.json")
    expect printed.exit_code == 0 and printed.stdout.contains("Drill 8 picture holes of 6 mm")
    expect run_command("template kit.json -o disc.svg") == CommandResult {}
    expect read_file("disc.svg") == printed.stdout
  })
}

test "the template of an uneven disc has its holes, its narrower window and its caption"
    with scenarios {
  disc = listed(4.0, [(0, 52.0), (100, 44.0), (180, 48.0), (265, 40.0)])
  rows = [
    `<svg xmlns="http://www.w3.org/2000/svg" width="160mm" height="154mm"`,
    `  viewBox="-80 -65 160 154"`,
    `  font-family="sans-serif" font-size="3" stroke-width="0.1">`,
    `<path id="window" d="M43.02 32.639A54 54 0 0 0 45.701 -28.765L32.16 -20.242A38 38 0 0 1 30.273 22.968Z" fill="moccasin"/>`,
    `<g fill="none" stroke="black">`,
    `<circle id="rim" r="60" stroke-width="0.3"/>`,
    `<g id="spindle">`,
    `<circle cx="0" cy="0" r="4"/><path d="M-5.5 0H5.5M0 -5.5V5.5"/></g>`,
    `<g id="picture-holes">`,
    `<circle cx="52" cy="0" r="2"/><path d="M48.5 0H55.5M52 -3.5V3.5"/>`,
    `<circle cx="-7.641" cy="43.332" r="2"/><path d="M-11.141 43.332H-4.141M-7.641 39.832V46.832"/>`,
    `<circle cx="-48" cy="0" r="2"/><path d="M-51.5 0H-44.5M-48 -3.5V3.5"/>`,
    `<circle cx="-3.486" cy="-39.848" r="2"/><path d="M-6.986 -39.848H0.014M-3.486 -43.348V-36.348"/></g>`,
    `<g id="timing-holes" stroke="blue">`,
    `<circle cx="14.849" cy="14.849" r="1.031"/><path d="M12.318 14.849H17.38M14.849 12.318V17.38"/>`,
    `<circle cx="-14.849" cy="14.849" r="1.031"/><path d="M-17.38 14.849H-12.318M-14.849 12.318V17.38"/>`,
    `<circle cx="-14.849" cy="-14.849" r="1.031"/><path d="M-17.38 -14.849H-12.318M-14.849 -17.38V-12.318"/></g>`,
    "</g>",
    `<g text-anchor="middle">`,
    `<text x="45.5" y="1">1</text>`,
    `<text x="-6.512" y="37.93">2</text>`,
    `<text x="-41.5" y="1">3</text>`,
    `<text x="-2.92" y="-32.373">4</text>`,
    `<text x="14.849" y="-13.849">no hole</text></g>`,
    `<g transform="translate(-75 65)">`,
    `<text y="0">Make two. Seen from this side, they turn counterclockwise.</text>`,
    `<text y="4">Drill 4 picture holes of 4 mm,`,
    "  3 blue timing holes of 2.062 mm",
    "  and a spindle hole of 8 mm.</text>",
    `<text y="8">Cut the shaded window in the mask, not in the disc.</text>`,
    `<text y="12">Fix the sensor 21 mm to the right of the spindle's center.</text>`,
    `<path d="M0 15v2h50v-2" fill="none" stroke="black" stroke-width="0.3"/>`,
    `<text x="52" y="17">50 mm when printed at full size</text>`,
    "</g>",
    "</svg>",
  ]

  expect_rows("template", [disc], rows)
}

test "a saved template is whole or absent, whatever fails" with scenarios {
  with_tool(() => check_all_or_nothing("template kit.json -o disc.svg"))
}

test "a drilling doesn't change the template" with scenarios {
  drilling = `"camera_drilling": {"misses": [{"hole": 1, "out_mm": 3, "late_mm": 1, "hole_mm": 5}]}`
  with_tool(() => {
    expect run_on("template", [four_holes, drilling]) == run_on("template", [four_holes])
  })
}

test "the receiver's start doesn't change the template" with scenarios {
  drilling = `"receiver_drilling": {"misses": [{"hole": 3, "out_mm": 0.6}]}`
  with_tool(() => {
    expect run_on("template", [eight_holes, starting_at("123.4"), drilling])
      == run_on("template", [eight_holes])
  })
}

// What every way of seeing the picture has to show.

test "run, its film and watch all show a miss, and none shows a drilling without one"
    with scenarios {
  command = each("run --seconds 0.5 --gif seen.gif", "watch --seconds 0.5")
  with_tool(() => {
    shown = [
      `"dropouts": []`,
      `"camera_drilling": {"seed": 7}, "receiver_drilling": {"misses": [{"hole": 2, "hole_mm": 4}]}`,
      `"camera_drilling": {"misses": [{"hole": 2, "hole_mm": 2}]}`,
      `"receiver_drilling": {"misses": [{"hole": 2, "out_mm": 3}]}`,
    ].map(field => (run_on(command, [four_holes, field]).stdout, read_file_bytes("seen.gif")))

    expect shown[1] == shown[0]
    for (text, film) in shown[2..] {
      expect text != shown[0].0 and (film is none or film != shown[0].1)
    }
  })
}

test "run, its film and watch all show where the receiver's disc starts" with scenarios {
  command = each("run --seconds 0.14 --gif seen.gif", "watch --seconds 0.14")
  with_tool(() => {
    shown = [`"dropouts": []`, starting_at("0"), starting_at("90"), starting_at("-270")].map(
      field => (run_on(command, [eight_holes, field]).stdout, read_file_bytes("seen.gif"))
    )

    expect shown[1] == shown[0] and shown[3] == shown[2]
    (text, film) = shown[2]
    expect text != shown[0].0 and (film is none or film != shown[0].1)
  })
}

// Refusals.

// Returns what the tool says about the small kit, with one part of it spoiled.
fn complaint(good: Str, bad: Str) -> Text {
  write_file("bad.json", small_kit.replace(good, bad))
  outcome = run_command("template bad.json")
  expect outcome.exit_code == 1 and outcome.stdout == ""
  outcome.stderr.trim_prefix("televisor: bad kit: ").trim()
}

test "a bad kit is refused, with the reason" with scenarios {
  with_tool(() => {
    expect complaint("200", "180") == "hole 1 isn't inside the disc's rim"
    expect complaint(`"count": 8`, `"count": 2`) == `"disc.holes.count": must be 3 to 1000`
    expect complaint("hole_mm", "hole_cm").contains("hole_cm")
    expect complaint(`"hole_mm": 6`, `"hole_mm": 0`) == `"disc.hole_mm": must be 0.001 to 100000.0`
  })
}

test "an evenly spaced disc is refused if its first hole isn't near 0 degrees" with scenarios {
  disc = listed(4.0, [(90, 52.0), (180, 48.0), (270, 44.0), (360, 40.0)])
  reason = "hole 1 is over a quarter of a line from its evenly spaced angle"
  with_tool(() => {
    expect run_on("template", [disc])
      == CommandResult { exit_code: 1, stderr: "televisor: bad kit: {reason}\n" }
  })
}

test "a missing kit is reported, and a kit is never overwritten" with scenarios {
  with_tool(() => {
    expect run_command("template x")
      == CommandResult { exit_code: 2, stderr: "televisor: \"x\": no such file or folder\n" }
    expect run_command("template kit.json -o ./kit.json")
      == CommandResult { exit_code: 2, stderr: "televisor: the output would overwrite the kit\n" }
    expect run_command("run kit.json --gif kit.json")
      == CommandResult { exit_code: 2, stderr: "televisor: the output would overwrite the kit\n" }
    expect read_file("kit.json") == small_kit
  })
}

test "every command refuses a bad drilling, and names its field and the hole" with scenarios {
  command = each("run", "watch", "template", "inspect")
  (drilling, reason) = each(
    (
      `"receiver_drilling": {"misses": [{"hole": 4, "late_mm": -3.93}]}`,
      "receiver_drilling: hole 4 is early or late by over a sixteenth of a line",
    ),
    (
      `"camera_drilling": {"misses": [{"hole": 1, "out_mm": 5, "hole_mm": 6}]}`,
      "camera_drilling: hole 1 reaches the disc's rim",
    ),
    (
      `"camera_drilling": {"misses": [{"hole": 2, "out_mm": 0.1}, {"hole": 2, "late_mm": 0.1}]}`,
      "camera_drilling: hole 2 is listed twice",
    ),
    (
      `"receiver_drilling": {"misses": [{"hole": 3, "hole_mm": -1}]}`,
      "receiver_drilling: hole 3 must have a hole_mm from 0 to twice the planned one",
    ),
    (`"camera_drilling": {"misses": [{"hole": 0}]}`, "camera_drilling: hole 0 isn't on the disc"),
  )

  with_tool(() => {
    expect run_on(command, [four_holes, drilling])
      == CommandResult { exit_code: 1, stderr: "televisor: bad kit: {reason}\n" }
  })
}

test "a drilling's scatter and seed have ranges" with scenarios {
  (field, value) =
    each(("scatter_mm", "-0.1"), ("seed", "-1"), ("seed", "1000001"), ("seed", "null"))
  with_tool(() => {
    outcome = run_on("run", [four_holes, "\"camera_drilling\": \{\"{field}\": {value}}"])
    expect outcome.exit_code == 1 and outcome.stderr.contains("camera_drilling.{field}")
  })
}

test "every command refuses a bad start, and names the field" with scenarios {
  command = each("run", "watch", "template", "inspect")
  with_tool(() => {
    for degrees in ["360.5", "-360.5", "1e999", `"90"`, `"NaN"`, "null", "true", "[90]"] {
      outcome = run_on(command, [eight_holes, starting_at(degrees)])
      expect outcome.exit_code == 1 and outcome.stdout == ""
      expect outcome.stderr.starts_with(`televisor: bad kit: "receiver_start_degrees"`)
    }
  })
}
