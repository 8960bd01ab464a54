// Plays the set in the terminal, slowed to real time. It changes none of the terminal's modes, so
// there's nothing to restore after Ctrl-C.
import colors { ColorSupport }
import io
import tasks
import terminal
import ./gif { Color }
import ./motor { Seconds }
import ./palette
import ./report
import ./screen { Screen }
import ./television { Television }

const rest_between_frames = 20ms
const most_rows = 48

const clear_screen = "\u{1b}[2J"
const clear_below = "\u{1b}[J"
const go_to_top = "\u{1b}[H"
const end_row = "\u{1b}[0m\u{1b}[K\n"

pub fn play(edit set: Television, until: Seconds) {
  support = terminal.palette(:output)
  var display = Display(set, terminal_size(), support)
  io.write_stdout(clear_screen)

  start = Clock.monotonic()
  var ready = start, is_last = false
  while not is_last {
    _ = set.next_frame(until)
    is_last = set.has_run_for(until)
    ms = (set.seconds() * 1000.0).to_int() else panic("a run's length has a range")
    (now, due) = (Clock.monotonic(), start + Duration.from_ms(ms))

    // Dropping frames keeps a fast set on time, even on a slow terminal.
    if max(now, due) < ready and not is_last { continue }
    if now < due and tasks.sleep(due - now) != :woke { return }

    size = terminal_size()
    if size != display.size { display = Display(set, size, support) }
    io.write_stdout(display.frame(set))
    ready = Clock.monotonic() + rest_between_frames
  }
}

// Its columns and rows. A pipe or a file has none.
fn terminal_size() -> (Int, Int)? {
  if Terminal.size(:output) is :ok(columns, rows) { (columns, rows) } else { none }
}

// `color_codes` has the escape code's parameters for each shade, if the terminal has enough colors.
type Display { size: (Int, Int)?, screen: Screen, color_codes: List<Text>? }

fn Display.new(set: Television, size: (Int, Int)?, support: ColorSupport) -> Display {
  (columns, rows) = size else (80, 24)

  // Two rows are left for the status and the cursor.
  (width, height) = (max(columns - 1, 1), (rows - 2).clamp(1, most_rows))
  color_codes = match support {
    :true_color => palette.colors.map(color => "2;{color.red};{color.green};{color.blue}")
    :ansi256 => palette.colors.map(color => "5;{nearest_of_256(color)}")
    :plain | :no_color | :ansi16 => {
      return Display {
        size,
        screen: Screen(set.discs, width, height, pixel_height: 2.0),
        color_codes: none,
      }
    }
  }

  Display { size, screen: Screen(set.discs, width, 2 * height), color_codes }
}

// Colors 16 to 231 are a cube, whose levels are 0, 95, 135, 175, 215 and 255.
fn nearest_of_256(color: Color) -> Int {
  16 + 36 * cube_level(color.red) + 6 * cube_level(color.green) + cube_level(color.blue)
}

fn cube_level(channel: Int) -> Int {
  if channel < 48 { 0 } else { max((channel - 35) / 40, 1) }
}

fn Display.frame(self, set: Television) -> Text {
  image = set.afterimage()
  picture = match @color_codes {
    some(codes) => half_blocks(@screen.draw(image), @screen.width, codes)
    none => @screen.draw_text(image)
  }

  status = report.status(set)
  (columns, _) = @size else return go_to_top + picture + status + end_row

  // A resize can leave anything on the screen, even if it's undone before the next frame. So each
  // frame erases all that it doesn't cover, and no row may wrap.
  rows = if @color_codes is none { picture.replace("\n", end_row) } else { picture }
  go_to_top + rows + status.last_bytes(max(columns - 1, 1)) + end_row + clear_below
}

// Each character shows two pixels, as the ink and the background of a half block.
fn half_blocks(shades: [u8], width: Int, color_codes: [Text]) -> Text {
  var text = ""
  for row_start in 0..shades.size - width by 2 * width {
    var current: (u8, u8)? = none
    for at in row_start..row_start + width {
      (upper, lower) = (shades[at], shades[at + width])
      if current != (upper, lower) {
        text.add("\u{1b}[38;{color_codes[upper]};48;{color_codes[lower]}m")
        current = (upper, lower)
      }

      text.add("▀")
    }

    text.add(end_row)
  }

  text
}

expect nearest_of_256(Color { red: 255, green: 135, blue: 0 }) == 208

expect half_blocks([0, 0, 1, 1, 1, 1], 3, ["a", "b"])
  == "\u{1b}[38;a;48;bm▀▀\u{1b}[38;b;48;bm▀\u{1b}[0m\u{1b}[K\n"
