// What the tests of whole commands share. They run the real main on a simulated machine, and write
// their kits as JSON, as a kit maker would.
import server/scenarios { CommandResult, run_command, write_file }
import ./main

pub const small_kit = `
  {
    "disc": {
      "diameter_mm": 200, "spindle_mm": 8, "hole_mm": 6,
      "holes": {"count": 8, "first_radius_mm": 90, "last_radius_mm": 48}
    },
    "camera_motor": {"error_percent": 1},
    "receiver_motor": {"drags": [{"from_seconds": 4, "for_seconds": 0.1, "percent": 50}]},
    "dropouts": [{"from_seconds": 4, "for_seconds": 0.5}],
    "silhouettes": [{"poses": [["#.", "##"]], "height": 0.5, "route": [{"x": 0.5, "y": 0.5}]}]
  }
  `

// A kit that has these fields.
pub fn kit_of(fields: [Str]) -> Text { "\{{fields.join(", ")}}" }

fn disc_field(diameter_mm: F64, hole_mm: F64, holes: Str) -> Text {
  sizes = "\"diameter_mm\": {diameter_mm}, \"spindle_mm\": 8, \"hole_mm\": {hole_mm}"
  "\"disc\": \{{sizes}, \"holes\": {holes}}"
}

// The field for a spiral, which runs from the first radius to the last.
pub fn spiral(count: Int, hole_mm: F64, radii_mm: (F64, F64), diameter_mm: F64) -> Text {
  ends = "\"first_radius_mm\": {radii_mm.0}, \"last_radius_mm\": {radii_mm.1}"
  disc_field(diameter_mm, hole_mm, "\{\"count\": {count}, {ends}}")
}

// The field for a disc of 120 mm, with a hole at each (degrees, radius).
pub fn listed(hole_mm: F64, places: [(Int, F64)]) -> Text {
  holes = places.map(((degrees, radius)) => "\{\"degrees\": {degrees}, \"radius_mm\": {radius}}")
  disc_field(120.0, hole_mm, "[{holes.join(", ")}]")
}

pub const four_holes = spiral(4, hole_mm: 4.0, radii_mm: (52.0, 40.0), diameter_mm: 120.0)
pub const eight_holes = spiral(8, hole_mm: 2.0, radii_mm: (52.0, 38.0), diameter_mm: 120.0)

// With many holes, its film is only a few rows high, so it's quick to make.
pub fn wide_disc(count: Int, hole_mm: F64 = 1.0) -> Text {
  spiral(count, hole_mm, radii_mm: (95.0, 16.0), diameter_mm: 200.0)
}

pub fn starting_at(degrees: Str) -> Text { "\"receiver_start_degrees\": {degrees}" }

// Runs a scene on a machine that has the tool, and the small kit as kit.json.
pub fn with_tool(scene: fn()) {
  scenarios.run(main.main, autostart: false, files: [("kit.json", small_kit)], scene)
}

// What each timed line says, without its time.
pub fn news(output: Str) -> List<Text> {
  output.lines().filter_map(line => line.cut_text(" s  ").1).map(line => "{line}")
}

// Runs a command on a kit that has these fields.
pub fn run_on(command: Str, fields: [Str]) -> CommandResult {
  write_file("given.json", kit_of(fields))
  run_command("{command} given.json")
}

// The command has to print just these rows for such a kit.
pub fn expect_rows(command: Str, fields: [Str], rows: [Str]) {
  with_tool(() => {
    expect run_on(command, fields) == CommandResult { stdout: rows.join("\n") + "\n" }
  })
}
