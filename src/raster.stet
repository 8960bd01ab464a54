// The receiver's disc, which spreads the lamp's light into lines. It knows nothing of the signal,
// so when it's out of step with the camera, the picture rolls.
must not panic

import ./rotor { Rotor, Speed }
import ./standard { Ticks, line_length, step_length, steps_per_line, sync_steps, ticks_per_line }
import ./strip { Strip, item_length }

// The light that came through one hole at each step across the window.
pub data Line { hole: Size, finished_tick: Int, light: [u8; steps_per_line] }

pub type Raster {
  pub readonly rotor: Rotor,
  pub readonly lines: List<Line> = [],  // those of this turn that are finished
  light: Strip = strip.dark,
}
  claim @lines.size == @rotor.line
  claim every index, line in @lines { line.hole == index }

// A disc that has been dark until it got here.
pub fn Raster.new(rotor: Rotor) -> Raster {
  lines =
    List.filled_by(rotor.line, hole => Line { hole, finished_tick: 0, light: [0; steps_per_line] })
  Raster { rotor, lines }
}

pub fn Raster.into_lines(take self) -> List<Line> { @lines }

// Turns the disc in front of the lamp for `count` of a beat's ticks, up to `end_tick`. They must
// all start in one line. `lamps` has the brightness at each tick of the beat. If that completes a
// turn, returns its lines.
pub inline fn Raster.sweep(
  edit self,
  speed: Speed,
  lamps: Strip,
  first: Ticks,
  count: Ticks,
  end_tick: Int,
) -> List<Line>? {
  // The plain `require` takes the guards out of the body, which a proved one doesn't. The proved
  // one makes each caller show that it can't fail.
  require @rotor.angle_in_line + speed * count < line_length + speed
  proved require @rotor.angle_in_line + speed * count < line_length + speed
  proved require first + count <= ticks_per_line

  // No turn is skipped or made up.
  claim (result is not none) == (old @rotor.angle() + speed * count >= @rotor.turn_length())

  // Each completed turn has exactly one line for each hole.
  claim if result is some(turn) {
    turn.size == old @rotor.holes and every index, line in turn { line.hole == index }
  }

  hole = @rotor.line
  spread(@rotor.angle_in_line, speed, lamps, first, count, edit @light)
  if not @rotor.advance(speed, count) { return none }

  var line = Line { hole, finished_tick: end_tick, light: [0; steps_per_line] }
  line.light.copy_from(@light[..steps_per_line])
  @lines.push(line)

  // The last tick may have gone a few steps into the next line.
  for step in 0..sync_steps { @light[step] = @light[steps_per_line + step] }
  if @rotor.line == 0 { replace(edit @lines, []) } else { none }
}

// Gives each step that a hole leaves the brightness of the tick in which it left. Such a time is a
// fraction over the speed, so rounding it up by less than 2^-20 can't take it into the next tick.
inline fn spread(
  angle: Int,
  speed: Speed,
  lamps: Strip,
  first: Ticks,
  count: Ticks,
  edit light: Strip,
) {
  proved require 0 <= angle < line_length and angle + speed * count < line_length + speed
  proved require first + count <= ticks_per_line
  claim never panics

  (from, to) = (angle / step_length, (angle + speed * count) / step_length)
  if from == to { return }
  left = step_length - 1 - angle % step_length
  start = first * item_length + (left * item_length).ceil_div(speed)
  stride = (step_length * item_length).ceil_div(speed)
  prove left + (to - from - 1) * step_length < speed * count
  prove (to - from - 1) * (stride * speed) <= (to - from - 1) * (step_length * item_length + speed)
  prove (start + (to - from - 1) * stride) * speed < (first + count + 1) * item_length * speed
  strip.resample(lamps, start, stride, edit light, from, to - from)
}
