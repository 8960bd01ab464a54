// Where a spinning disc has got to, and what the sensor beside its timing ring sees.
must not panic

import ./standard {
  HoleCount, Ticks, line_bits, line_length, rated_speed, step_length, steps_per_line, sync_steps,
}

// At this speed a timing hole passes in a single tick. No motor can reach it.
pub const max_speed = sync_steps * rated_speed

pub type Speed = Int where 0 <= it <= max_speed

pub type Step = Int where 0 <= it < steps_per_line
pub type AngleInLine = Int where 0 <= it < line_length

pub type Rotor {
  pub readonly holes: HoleCount,
  pub readonly line: Size,
  pub readonly angle_in_line: AngleInLine,
} where line < holes

pub fn Rotor.new(holes: HoleCount, angle: Int = 0) -> Rotor {
  Rotor {
    holes,
    line: angle.floor_div(line_length).floor_mod(holes),
    angle_in_line: angle.floor_mod(line_length),
  }
}

pub fn Rotor.angle(self) -> Int { @line * line_length + @angle_in_line }
pub fn Rotor.turn_length(self) -> Int { @holes * line_length }
pub fn Rotor.step(self) -> Step { @angle_in_line / step_length }
pub fn Rotor.is_at_timing_hole(self) -> Bool { @step() < sync_steps and @line != 0 }

pub fn Rotor.line_after(self, line: Size) -> Size {
  if line + 1 < @holes { line + 1 } else { 0 }
}

// Whether the sensor will see a timing hole after some ticks at this speed.
pub spec fn Rotor.is_lit_after(self, speed: Speed, ticks: Int) -> Bool {
  reached = @angle_in_line + speed * ticks
  reached % line_length < sync_steps * step_length and (@line + reached / line_length) % @holes != 0
}

// Moves on, and returns whether that finished a line.
pub inline fn Rotor.advance(edit self, speed: Speed, ticks: Ticks = 1) -> Bool {
  // The disc moves by exactly its speed, and starts again after a whole turn.
  spec reached = old @angle_in_line + speed * ticks
  claim @angle_in_line == reached % line_length
  claim @line == (old @line + reached / line_length) % @holes
  claim @holes == old @holes
  claim result == (reached >= line_length)

  moved = @angle_in_line + speed * ticks
  line = @line + (moved >> line_bits)
  @angle_in_line = moved & (line_length - 1)
  @line = if line < @holes { line } else { line % @holes }
  moved >= line_length
}

pub spec fn Rotor.after(self, speed: Speed, ticks: Ticks) -> Rotor {
  var later = self
  _ = later.advance(speed, ticks)
  later
}

// How many lines it would finish in these ticks.
pub inline fn Rotor.lines_finished(self, speed: Speed, ticks: Ticks) -> Int {
  (@angle_in_line + speed * ticks) / line_length
}

// How many of these ticks start in the current line.
pub inline fn Rotor.ticks_in_line(self, speed: Speed, ticks: Ticks) -> Ticks {
  left = line_length - @angle_in_line
  if speed * ticks < left { ticks } else { (left - 1) / speed + 1 }
}

// A disc's place and speed, packed small for a log.
pub type Spin { pub readonly line: u32, angle_in_line: PackedAngle, per_tick: PackedSpeed }

type PackedAngle = u32 where it < line_length
type PackedSpeed = u32 where it <= max_speed

pub inline fn Spin.new(rotor: Rotor, speed: Speed) -> Spin {
  Spin { line: u32(rotor.line), angle_in_line: u32(rotor.angle_in_line), per_tick: u32(speed) }
}

pub inline fn Spin.speed(self) -> Speed { @per_tick }

pub inline fn Spin.rotor(self, holes: HoleCount) -> Rotor {
  require @line < holes

  Rotor { holes, line: @line, angle_in_line: @angle_in_line }
}

test "the sensor sees a timing hole at the start of every line but the first" {
  var rotor = Rotor(3), lit_ticks = List<Int>()
  for tick in 0..3 * 128 {
    if rotor.is_at_timing_hole() { lit_ticks.push(tick) }
    expect rotor.advance(rated_speed) == (tick % 128 == 127)
  }

  expect lit_ticks == List.filled_by(8, i => 128 + i) + List.filled_by(8, i => 256 + i)
  expect rotor == Rotor(3)
}

expect Rotor(4, angle: -1).angle() == 4 * line_length - 1
