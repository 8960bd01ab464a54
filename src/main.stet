// The command line. Only this module touches files.
import cli
import file_changes
import io
import json
import sockets
import system
import tasks
import ./darkroom { Filming }
import ./disc { Flaw }
import ./drilling { BadDrilling }
import ./film { Film }
import ./gif
import ./inspection
import ./kit
import ./live
import ./motor { Seconds }
import ./report { Reporter }
import ./television { Television }
import ./template

// Simulates a spinning disc television set, from a kit file.
type Command =
  | run(kit: cli.File, RunOptions)  // run at full speed, and print the last picture
  | watch(kit: cli.File, WatchOptions)  // play in the terminal, in real time
  | template(kit: cli.File, TemplateOptions)  // draw the discs' drilling template, as SVG
  | inspect(kit: cli.File)  // list how far each line's holes miss, and the poor lines

data WatchOptions {
  seconds: Seconds = 15.0,  // how long the set is on for
}

data RunOptions {
  seconds: Seconds = 15.0,  // how long the set is on for
  gif: cli.File?,           // save what the viewer sees, as an animated GIF
  turns: Bool,              // print a line for each turn of the receiver's disc
}

data TemplateOptions {
  out: cli.File?,  // save it here instead of printing it
}

Command is cli.Cli
TemplateOptions is cli.Cli { out as "-o --out" }

const news_per_write = 4096

type OutputIsKit {}

fn check_output(kit_file: cli.File, out: cli.File?) {
  if out is some(file) and io.is_same_file(kit_file.path(), file.path()) { fail OutputIsKit {} }
}

fn read_kit(file: cli.File) -> kit.Kit { kit.parse(io.read(file.path())) }

fn run(kit_file: cli.File, options: RunOptions) {
  var set = Television(read_kit(kit_file))
  check_output(kit_file, options.gif)
  if options.gif is some(out) {
    set = save_film(set, options, out.path())
  } else {
    var reporter = Reporter(set.viewer, options.turns)
    print_news(edit set, edit reporter, options.seconds)
  }

  Console.print(report.ending(set))
}

fn print_news(edit set: Television, edit reporter: Reporter, until: Seconds) {
  proved require reporter.told == set.viewer.mark()

  // Every frame is told, up to the last.
  claim reporter.told == set.viewer.mark() and set.has_run_for(until)

  var news = ""
  set.play(until, (frame, viewer) => {
    reporter.add_news(edit news, frame, viewer)
    if news.size >= news_per_write or not frame.lock_changes.is_empty() {
      Stdout.write(news)
      news.clear()
    }
  })

  Stdout.write(news)
}

// Ctrl-C or a closed pipe still ends the program, but only once the unfinished file is removed.
fn save_unless_stopped(path: Path, write: fn(edit file_changes.Writer) fails io.Error) {
  (_, received) = sockets.until_signal([:int, :term, :hup], 5s, () => {
    file_changes.save_by_writer(path, write)
  })

  if received is some(signal) { Signals.exit_with_signal(signal) }
}

// Returns the set as it ended.
fn save_film(take set: Television, options: RunOptions, path: Path) -> Television {
  film = Film(set)
  filming = Filming(set, options.seconds, options.turns)
  var is_open = false
  save_unless_stopped(path, (edit out) => {
    is_open = true
    out.add(film.beginning())
    (out, set) = filming.record(film, out.take(), (edit writer, frames) => {
      if not tasks.yield_now() { fail io.error(path, :canceled) }
      writer.add(frames)
    })

    out.add(gif.trailer)
  }) catch e {
    if is_open or e.reason is not :invalid { fail e }

    // Only a Writer can move between cores, but it refuses /dev/null, which `save_with` accepts.
    io.save_with(path, _ => {
      set = filming.record(film, 0, (edit _, _) => {}).1
    })
  }

  set
}

fn watch(kit_file: cli.File, options: WatchOptions) {
  var set = Television(read_kit(kit_file))
  live.play(edit set, options.seconds)
}

fn write_template(kit_file: cli.File, options: TemplateOptions) {
  svg = template.draw(read_kit(kit_file).discs().plan())
  check_output(kit_file, options.out)
  io.save_or_print(options.out?.path(), add => add(svg))
}

fn inspect(kit_file: cli.File) {
  io.write_stdout(inspection.describe(read_kit(kit_file).discs()))
}

fn perform(command: Command) {
  match command {
    :run(kit_file, options) => run(kit_file, options)
    :watch(kit_file, options) => watch(kit_file, options)
    :template(kit_file, options) => write_template(kit_file, options)
    :inspect(kit_file) => inspect(kit_file)
  }
}

fn report_error(exit_code: u8, message: Str) -> u8 {
  io.report(exit_code, "televisor: {system.unquoted_line(message)}")
}

fn main() -> u8 {
  command = cli.read<Command>("televisor") catch e { return cli.report(e) }
  perform(command) catch failure {
    return match failure {
      json.Error(e) => report_error(1, "bad kit: {e}")
      Flaw(flaw) => report_error(1, "bad kit: {flaw}")
      BadDrilling(bad) => report_error(1, "bad kit: {bad}")
      OutputIsKit(_) => report_error(2, "the output would overwrite the kit")
      io.Error(e) if e.reason is :canceled => 2  // The signal that stopped it replaces this code.
      io.Error(e) => report_error(2, "{e}")
    }
  }

  0
}
