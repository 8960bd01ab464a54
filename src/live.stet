// Plays the set in the terminal, slowed to real time. It changes none of the terminal's modes, so
// there's nothing to restore after Ctrl-C.
import colors { ColorSupport }
import io
import tasks
import terminal
import ./gif { Color }
import ./motor { Seconds }
import ./palette
import ./report
import ./screen { Screen }
import ./television { Television }

const rest_between_frames = 20ms
const most_rows = 48

const clear_screen = "\u{1b}[2J"
const clear_below = "\u{1b}[J"
const go_to_top = "\u{1b}[H"
const end_row = "\u{1b}[0m\u{1b}[K\n"

pub fn play(edit set: Television, until: Seconds) {
  support = terminal.palette(:output)
  var display = Display(set, current_output(), support)
  io.write_stdout(clear_screen)

  start = Clock.monotonic()
  var ready = start, is_last = false
  while not is_last {
    _ = set.next_frame(until)
    is_last = set.has_run_for(until)
    ms = (set.seconds() * 1000.0).to_int() else panic("a run's length has a range")
    (now, due) = (Clock.monotonic(), start + Duration.from_ms(ms))

    // Dropping frames keeps a fast set on time, even on a slow terminal.
    if max(now, due) < ready and not is_last { continue }
    if now < due and tasks.sleep(due - now) != :woke { return }

    output = current_output()
    if output != display.output { display = Display(set, output, support) }
    io.write_stdout(display.frame(set))
    ready = Clock.monotonic() + rest_between_frames
  }
}

// Where the frames go. A stream is a pipe or a file.
type Output = terminal(columns: Int, rows: Int) | stream

fn current_output() -> Output {
  if Terminal.size(:output) is :ok(columns, rows) { :terminal(columns, rows) } else { :stream }
}

// `color_codes` has the escape code's parameters for each shade, if the terminal has enough colors.
type Display { output: Output, screen: Screen, color_codes: List<Text>? }

fn Display.new(set: Television, output: Output, support: ColorSupport) -> Display {
  (columns, rows) = match output {
    :terminal(across, down) => (across, down)
    :stream => (80, 24)
  }

  // Two rows are left for the status and the cursor.
  (width, height) = (max(columns - 1, 1), (rows - 2).clamp(1, most_rows))
  color_codes = match support {
    :true_color => palette.colors.map(color => "2;{color.red};{color.green};{color.blue}")
    :ansi256 => palette.colors.map(color => "5;{nearest_of_256(color)}")
    :plain | :no_color | :ansi16 => {
      return Display {
        output,
        screen: Screen(set.discs, width, height, pixel_height: 2.0),
        color_codes: none,
      }
    }
  }

  Display { output, screen: Screen(set.discs, width, 2 * height), color_codes }
}

// Colors 16 to 231 are a cube, whose levels are 0, 95, 135, 175, 215 and 255.
fn nearest_of_256(color: Color) -> Int {
  16 + 36 * cube_level(color.red) + 6 * cube_level(color.green) + cube_level(color.blue)
}

fn cube_level(channel: Int) -> Int {
  if channel < 48 { 0 } else { max((channel - 35) / 40, 1) }
}

fn Display.frame(self, set: Television) -> Text {
  image = set.afterimage()
  rows = match @color_codes {
    some(codes) => half_blocks(@screen.draw(image), @screen.width, codes)
    none => @screen.draw_rows(image)
  }

  @layout(rows, report.status(set))
}

fn Display.layout(self, rows: [Text], status: Str) -> Text {
  (row_end, last_row) = match @output {
    // A resize can leave anything on the screen, even if it's undone before the next frame. So each
    // frame erases all that it doesn't cover, and no row may wrap.
    :terminal(columns, _) =>
      (end_row, "{status.last_bytes(max(columns - 1, 1))}{end_row}{clear_below}")

    // There's nothing to erase here, but a row's colors still have to be ended.
    :stream => (if @color_codes is none { "\n" } else { end_row }, "{status}{end_row}")
  }

  var text: Text = go_to_top
  for row in rows {
    text.add(row)
    text.add(row_end)
  }

  text + last_row
}

// Each character shows two pixels, as the ink and the background of a half block.
fn half_blocks(shades: [u8], width: Int, color_codes: [Text]) -> List<Text> {
  var rows = List<Text>()
  for row_start in 0..shades.size - width by 2 * width {
    var row = "", current: (u8, u8)? = none
    for at in row_start..row_start + width {
      (upper, lower) = (shades[at], shades[at + width])
      if current != (upper, lower) {
        row.add("\u{1b}[38;{color_codes[upper]};48;{color_codes[lower]}m")
        current = (upper, lower)
      }

      row.add("▀")
    }

    rows.push(row)
  }

  rows
}

expect nearest_of_256(Color { red: 255, green: 135, blue: 0 }) == 208

expect half_blocks([0, 0, 1, 1, 1, 1], 3, ["a", "b"]) == ["\u{1b}[38;a;48;bm▀▀\u{1b}[38;b;48;bm▀"]
