// The command line. Only this module touches files.
import cli
import io
import json
import system
import ./disc { Disc, Flaw }
import ./film { Film, Shot, Shutter }
import ./gif
import ./kit
import ./live
import ./lzw { Compressor, pictures_at_once }
import ./motor { Seconds }
import ./report
import ./television { Television }
import ./template

// Simulates a spinning disc television set, from a kit file.
type Command =
  | run(kit: cli.File, RunOptions)            // run at full speed, and print the last picture
  | watch(kit: cli.File, WatchOptions)        // play in the terminal, in real time
  | template(kit: cli.File, TemplateOptions)  // draw the discs' drilling template, as SVG

data WatchOptions {
  seconds: Seconds = 15.0,  // how long the set is on for
}

data RunOptions {
  seconds: Seconds = 15.0,  // how long the set is on for
  gif: cli.File?,           // save what the viewer sees, as an animated GIF
  turns: Bool,              // print a line for each turn of the receiver's disc
}

data TemplateOptions {
  out: cli.File?,  // save it here instead of printing it
}

Command is cli.Cli
TemplateOptions is cli.Cli { out as "-o --out" }

type OutputIsKit {}

fn check_output(kit_file: cli.File, out: cli.File?) {
  if out is some(file) and io.is_same_file(kit_file.path(), file.path()) { fail OutputIsKit {} }
}

fn read_kit(file: cli.File) -> kit.Kit { kit.parse(io.read(file.path())) }

fn run(kit_file: cli.File, options: RunOptions) {
  var set = Television(read_kit(kit_file))
  check_output(kit_file, options.gif)
  out = options.gif else return run_and_report(edit set, options, _ => {})

  film = Film(set)
  var shutter = Shutter(), shots = List<Shot>(), compressor = Compressor()
  io.save_with(out.path(), add => {
    add(film.beginning())
    run_and_report(edit set, options, now => {
      shots.push(shutter.shoot(now) else return)
      if shots.size == pictures_at_once {
        add(film.develop(replace(edit shots, []), edit compressor))
      }
    })

    if shutter.last_shot(set) is some(shot) { shots.push(shot) }
    if not shots.is_empty() { add(film.develop(shots, edit compressor)) }
    add(gif.trailer)
  })
}

fn run_and_report<E>(edit set: Television, options: RunOptions, on_frame: fn(Television) fails E) {
  while set.next_frame(options.seconds) is some(frame) {
    for change in frame.lock_changes { Console.print(report.lock_change(change)) }
    if options.turns and frame.completed_turn { Console.print(report.turn(set.viewer)) }
    on_frame(set)
  }

  Console.print(report.ending(set))
}

fn watch(kit_file: cli.File, options: WatchOptions) {
  var set = Television(read_kit(kit_file))
  live.play(edit set, options.seconds)
}

fn write_template(kit_file: cli.File, options: TemplateOptions) {
  svg = template.draw(Disc(read_kit(kit_file).disc))
  check_output(kit_file, options.out)
  io.save_or_print(options.out?.path(), add => add(svg))
}

fn perform(command: Command) {
  match command {
    :run(kit_file, options) => run(kit_file, options)
    :watch(kit_file, options) => watch(kit_file, options)
    :template(kit_file, options) => write_template(kit_file, options)
  }
}

fn report_error(exit_code: u8, message: Str) -> u8 {
  io.report(exit_code, "televisor: {system.unquoted_line(message)}")
}

fn main() -> u8 {
  command = cli.read<Command>("televisor") catch e { return cli.report(e) }
  perform(command) catch failure {
    return match failure {
      json.Error(e) => report_error(1, "bad kit: {e}")
      Flaw(flaw) => report_error(1, "bad kit: {flaw}")
      OutputIsKit(_) => report_error(2, "the output would overwrite the kit")
      io.Error(e) => report_error(2, "{e}")
    }
  }

  0
}
