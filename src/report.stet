// The text that a run prints.
import ./screen { Screen }
import ./television { Television }
import ./viewer { Frame, LockChange, Viewer }

const picture_columns = 72
const picture_rows = 32

fn timed(seconds: F64, news: Str) -> Text { "{seconds.to_fixed(2).pad_start(7)} s  {news}" }

fn lock_change(change: LockChange) -> Text {
  timed(change.seconds, if change.is_locked { "locked" } else { "lock lost" })
}

// Describes the turn that has just been completed.
fn turn(viewer: Viewer) -> Text {
  behind = viewer.lines_behind()
  offset = "{behind.abs().to_fixed(2)} lines {if behind < 0.0 { "ahead" } else { "behind" }}"
  drive = "drive {viewer.drive_percent().to_fixed(0)}%"
  timed(viewer.seconds(), "turn {viewer.turns}: {viewer.holes} lines, {offset}, {drive}")
}

// Adds the lines that a run prints for the frame that has just ended.
pub fn add_news(edit news: Text, frame: Frame, viewer: Viewer, lists_turns: Bool) {
  for change in frame.lock_changes { news.add("{lock_change(change)}\n") }
  if lists_turns and frame.completed_turn { news.add("{turn(viewer)}\n") }
}

pub fn status(set: Television) -> Text {
  state = if set.is_locked() { "locked" } else { "searching" }
  timed(set.seconds(), "{set.viewer.turns.with_noun("turn", "turns")}, {state}")
}

pub fn ending(set: Television) -> Text {
  screen = Screen(set.disc, picture_columns, picture_rows, pixel_height: 2.0)
  screen.draw_text(set.afterimage()) + status(set)
}
