// Plays `watch` into a simulated terminal, to find what a user would see there.
import sim
import tasks
import extra/tui
import server/scenarios { start_command }

pub type TerminalSize = (tui.Dimension, tui.Dimension)

// Watches in a terminal that has each size for a while, and keeps the last. Returns what it shows
// after each frame at that size.
pub fn screens_of_watch(setting: Str, sizes: [(TerminalSize, Duration)]) -> List<tui.Frame> {
  app = start_command("{setting} watch kit.json --seconds 1", has_terminal: true)
  var pane = tui.Pane.new(80, 24, 100), screens = List<tui.Frame>(), done = 0
  for index, ((columns, rows), time) in sizes {
    app.resize(columns, rows)
    pane.resize(columns, rows)
    _ = tasks.sleep(time)
    is_last = index == sizes.size - 1
    if is_last { expect app.wait_for_exit(2s) == 0 }

    output = app.terminal_output()
    pieces = output[done..].split_text("\u{1b}[H").list()
    done = output.size
    _ = pane.push(pieces[0])
    for frame in pieces[1..] {
      _ = pane.push("\u{1b}[H" + frame.replace("\n", "\r\n"))
      if is_last { screens.push(pane.frame(0)) }
    }
  }

  screens
}

pub fn any_terminal_size() -> TerminalSize {
  (sim.one_of([80, 1 + Sim.below(40), 1 + Sim.below(140)]), sim.one_of([24, 1 + Sim.below(60)]))
}
