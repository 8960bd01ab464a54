// The text that a run prints.
import ./screen { Screen }
import ./television { Television }
import ./viewer { LockChange, Viewer }

const picture_columns = 72
const picture_rows = 32

fn timed(seconds: F64, news: Str) -> Text { "{seconds.to_fixed(2).pad_start(7)} s  {news}" }

pub fn lock_change(change: LockChange) -> Text {
  timed(change.seconds, if change.is_locked { "locked" } else { "lock lost" })
}

// Describes the turn that has just been completed.
pub fn turn(viewer: Viewer) -> Text {
  behind = viewer.lines_behind()
  offset = "{behind.abs().to_fixed(2)} lines {if behind < 0.0 { "ahead" } else { "behind" }}"
  drive = "drive {viewer.drive_percent().to_fixed(0)}%"
  timed(viewer.seconds(), "turn {viewer.turns}: {viewer.holes} lines, {offset}, {drive}")
}

pub fn status(set: Television) -> Text {
  state = if set.is_locked() { "locked" } else { "searching" }
  timed(set.seconds(), "{set.viewer.turns.with_noun("turn", "turns")}, {state}")
}

pub fn ending(set: Television) -> Text {
  screen = Screen(set.disc, picture_columns, picture_rows, pixel_height: 2.0)
  screen.draw_text(set.afterimage()) + status(set)
}
