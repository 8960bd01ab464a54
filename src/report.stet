// The text that a run prints.
import ./screen { Screen }
import ./television { Television }
import ./viewer { Frame, LockChange, Mark, Viewer }

const picture_columns = 72
const picture_rows = 32

// Rounds as `to_fixed(2)` does. The product may round up to a tie, but `mul_add` has the exact
// sign.
inline fn to_hundredths(number: F64) -> Size {
  guess = (number * 100.0 + 0.5).to_int(0, 1 << 50) else panic("times and offsets have ranges")
  guess - Int(number.mul_add(100.0, 0.5 - F64(guess)) < 0.0)
}

inline fn add_hundredths(edit text: Text, hundredths: Size) {
  text.add_int(hundredths / 100)
  text.push('.')
  text.push('0' + u8(hundredths / 10 % 10))
  text.push('0' + u8(hundredths % 10))
}

// Starts a line, with the time in seven columns.
fn add_time(edit text: Text, seconds: F64) {
  hundredths = to_hundredths(seconds)
  for wider in [1000, 10_000, 100_000] {
    if hundredths < wider { text.push(' ') }
  }

  add_hundredths(edit text, hundredths)
  text.add(" s  ")
}

fn add_lock_change(edit text: Text, change: LockChange, viewer: Viewer) {
  add_time(edit text, viewer.seconds_at(change.tick))
  text.add(if change.is_locked { "locked\n" } else { "lock lost\n" })
}

// Describes the turn that has just been completed.
fn add_turn(edit text: Text, viewer: Viewer) {
  // A turn is only listed at the tick that completes it, and has one line for each hole.
  proved require viewer.history.has(:turn, viewer.tick)
    and viewer.lines_in_last_turn == viewer.holes

  behind = viewer.lines_behind()
  drive = viewer.drive_percent().round().to_int() else panic("a drive has a range")
  add_time(edit text, viewer.seconds())
  text.add("turn {viewer.turns}: {viewer.lines_in_last_turn} lines, ")
  add_hundredths(edit text, to_hundredths(behind.abs()))
  text.add(if behind < 0.0 { " lines ahead" } else { " lines behind" })
  text.add(", drive {drive}%\n")
}

// Writes a run's news, a frame at a time.
pub type Reporter { lists_turns: Bool, pub readonly told: ProofOnly<Mark> }

pub fn Reporter.new(viewer: Viewer, lists_turns: Bool) -> Reporter {
  Reporter { lists_turns, told: proof_only(viewer.mark()) }
}

// Adds the lines that a run prints for the frame that has just ended.
pub fn Reporter.add_news(edit self, edit news: Text, frame: Frame, viewer: Viewer) {
  // No frame is left out or told twice, so neither is a turn or a change of the lock.
  proved require viewer.is_frame_since(@told, frame)
  claim @told == viewer.mark()
  claim add_lock_change.calls.size == frame.lock_changes.size
  claim add_turn.calls.size == Int(old @lists_turns and frame.completed_turn)

  @told = proof_only(viewer.mark())
  for change in frame.lock_changes { add_lock_change(edit news, change, viewer) }
  if @lists_turns and frame.completed_turn { add_turn(edit news, viewer) }
}

pub fn status(set: Television) -> Text {
  state = if set.is_locked() { "locked" } else { "searching" }
  var text = ""
  add_time(edit text, set.seconds())
  text + "{set.viewer.turns.with_noun("turn", "turns")}, {state}"
}

pub fn ending(set: Television) -> Text {
  screen = Screen(set.discs, picture_columns, picture_rows, pixel_height: 2.0)
  (screen.draw_rows(set.afterimage()) + [status(set)]).join("\n")
}
