// The receiver's disc, which spreads the lamp's light into lines. It knows nothing of the signal,
// so when it's out of step with the camera, the picture rolls.
must not panic

import ./rotor { Rotor, Speed }
import ./standard { HoleCount, steps_per_line }

// The light that came through one hole at each step across the window.
pub data Line { hole: Size, finished_tick: Int, light: [u8; steps_per_line] }

pub type Raster {
  pub readonly rotor: Rotor,
  pub readonly lines: List<Line> = [],  // those of this turn that are finished
  light: [u8; steps_per_line] = [0; steps_per_line],
}
  claim @lines.size == @rotor.line
  claim every index, line in @lines { line.hole == index }

pub fn Raster.new(holes: HoleCount) -> Raster { Raster { rotor: Rotor(holes) } }

// Turns the disc for one tick in front of the lamp. If that completes a turn, returns its lines.
pub inline fn Raster.sweep(edit self, speed: Speed, lamp: u8, tick: Int) -> List<Line>? {
  // No turn is skipped or made up.
  claim (result is not none) == (old @rotor.angle() + speed >= @rotor.turn_length())

  // Each completed turn has exactly one line for each hole.
  claim if result is some(turn) {
    turn.size == old @rotor.holes and every index, line in turn { line.hole == index }
  }

  (hole, from) = (@rotor.line, @rotor.step())
  if not @rotor.advance(speed) {
    for step in from..@rotor.step() { @light[step] = lamp }
    return none
  }

  @light[from..].fill(lamp)
  @lines.push(Line { hole, finished_tick: tick, light: @light })
  @light[..@rotor.step()].fill(lamp)
  if @rotor.line == 0 { replace(edit @lines, []) } else { none }
}
