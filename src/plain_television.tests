// The plain set, which steps both discs, the signal and the lamp together at every tick.
import math { tau }
import random
import ./disc { Disc }
import ./drilling { Drilled }
import ./kit { Dropout, Kit }
import ./motor { Faults, Seconds }
import ./plain_camera { Camera }
import ./plain_receiver { Receiver }
import ./raster { Line }
import ./rotor { Rotor, Speed }
import ./standard {
  Drive, HoleCount, black_level, line_length, rated_speed, steps_per_line, ticks_per_line,
}
import ./viewer { Frame, LockChange }

pub type Television {
  pub readonly disc: Disc,
  camera: Camera,
  camera_areas: List<F32>,
  camera_rotor: Rotor,
  camera_motor: Motor,
  dropouts: List<Dropout>,
  is_wire_dead: Bool = false,
  receiver: Receiver,
  receiver_motor: Motor,
  raster: Raster,
  pub readonly last_turn: List<Line> = [],
  pub readonly turns: Int = 0,
  ticks_per_second: F64,
  tick: Int = 0,
}

// The camera is already on the air, and the receiver has just been switched on.
pub fn Television.new(kit: Kit) -> Television {
  disc = Disc(kit.disc)
  holes = disc.holes.size
  lines_per_second = kit.pictures_per_second * F64(holes)
  camera_start = (kit.camera_start_degrees / 360.0 * F64(holes * line_length)).to_int()
    else panic("the start is within a turn")

  own_start = (kit.receiver_start_degrees * F64(holes * line_length) / 360.0).round().to_int()
    else panic("the start is within a turn")

  camera_rotor = Rotor(holes, camera_start)
  drilled = Drilled(disc, kit.camera_drilling, :camera)
  var camera = Camera(drilled, kit.silhouettes)
  camera.begin_line(camera_rotor.line, now: 0.0)
  var camera_motor = Motor(kit.camera_motor, 1.0 / lines_per_second, seed: 1)
  camera_motor.warm_up()
  Television {
    disc,
    camera,
    camera_areas: drilled.holes.map(hole => F32((hole.hole_mm / disc.hole_mm).powi(2))),
    camera_rotor,
    camera_motor,
    dropouts: kit.dropouts,
    receiver: Receiver(holes, kit.receiver_motor.lag_seconds * lines_per_second),
    receiver_motor: Motor(kit.receiver_motor, 1.0 / lines_per_second, seed: 2),
    raster: Raster(Rotor(holes, own_start)),
    ticks_per_second: lines_per_second * F64(ticks_per_line),
  }
}

pub fn Television.seconds(self) -> F64 { F64(@tick) / @ticks_per_second }
pub fn Television.is_locked(self) -> Bool { @receiver.is_locked() }
pub fn Television.drive_percent(self) -> F64 { 100.0 * F64(@receiver.drive) / F64(rated_speed) }

// How far the receiver's disc really is behind the camera's. The receiver isn't told this.
pub fn Television.lines_behind(self) -> F64 {
  turn = @camera_rotor.turn_length()
  behind = (@camera_rotor.angle() - @raster.rotor.angle() + turn / 2).floor_mod(turn) - turn / 2
  F64(behind) / F64(line_length)
}

// The light that lingers in the viewer's eye, for each step of a turn. It lasts a little over one
// picture's time and then fades, so a slow disc shows only a band of lines.
pub fn Television.afterimage(self) -> List<F32> {
  picture_ticks = @disc.holes.size * ticks_per_line
  (gone_after, fade_ticks) = (picture_ticks * 3, picture_ticks * 3 / 2)
  var light = List.filled(@disc.holes.size * steps_per_line, F32(0.0))
  for hole in 0..@disc.holes.size {
    line = @raster.last_lines.get(hole) else continue
    ticks_left = line.finished_tick + gone_after - @tick
    strength = (ticks_left * 256 / fade_ticks).clamp(0, 256)
    for step, lamp in line.light {
      light[hole * steps_per_line + step] =
        F32(Int(lamp) * strength / 256) * @raster.line_areas[hole][step]
    }
  }

  light
}

// Runs to the end of the next frame. Returns none once the set has been on for `until` seconds.
pub fn Television.next_frame(edit self, until: Seconds) -> Frame? {
  last_tick = (until * @ticks_per_second).ceil().to_int() else panic("both numbers have ranges")
  if @tick >= last_tick { return none }

  longest_frame = @disc.holes.size * ticks_per_line * 3 / 2
  end = min(last_tick, @tick + longest_frame)
  var frame = Frame {}
  while @tick < end and not frame.completed_turn {
    was_locked = @is_locked()
    frame.completed_turn = @step()
    if @is_locked() != was_locked {
      frame.lock_changes.push(LockChange { tick: @tick, is_locked: @is_locked() })
    }
  }

  frame
}

// Runs one tick, and returns whether the receiver's disc completed a turn.
inline fn Television.step(edit self) -> Bool {
  if @tick % ticks_per_line == 0 { @update_slow_parts() }

  signal = if @is_wire_dead { black_level } else { @camera.signal(@camera_rotor) }
  @receiver.step(signal, @raster.rotor.is_at_timing_hole())
  lamp = signal.saturating_sub(black_level)  // A sync pulse leaves it dark.
  area = @camera_areas[@camera_rotor.line]

  @tick += 1
  if @camera_rotor.advance(@camera_motor.speed) {
    @camera.begin_line(@camera_rotor.line, @seconds())
  }

  @last_turn = @raster.sweep(@receiver_motor.speed, lamp, area, @tick) else return false
  @turns += 1
  true
}

// Motors hardly change in a line's time, so they're only updated that often.
fn Television.update_slow_parts(edit self) {
  now = @seconds()
  @camera_motor.update(rated_speed, now)
  @receiver_motor.update(@receiver.drive, now)
  @is_wire_dead = @dropouts.any(dropout => 0.0 <= now - dropout.from_seconds < dropout.for_seconds)
}

type Motor {
  faults: Faults,
  catch_up: F64,  // the part of the gap to its target speed that it closes in each update
  noise: random.Rng,
  exact_speed: F64 = 0.0,
  speed: Speed = 0,
}

// A motor at rest, which is to be updated every `interval` seconds.
fn Motor.new(faults: Faults, interval: F64, seed: Int) -> Motor {
  catch_up = if faults.lag_seconds == 0.0 { 1.0 } else { -(-interval / faults.lag_seconds).expm1() }
  Motor { faults, catch_up, noise: random.new(seed) }
}

// Puts it at the speed that it would have after a long time at its rated drive.
fn Motor.warm_up(edit self) { @set_speed(@steady_speed(rated_speed)) }

fn Motor.update(edit self, drive: Drive, now: F64) {
  wobble = @faults.wobble_percent * (tau * (@faults.wobble_hz * now).floor_mod(1.0)).sin()
  jitter = @faults.jitter_percent * (2.0 * @noise.float() - 1.0)
  var target = @steady_speed(drive) * (1.0 + (wobble + jitter) / 100.0)
  for drag in @faults.drags {
    if 0.0 <= now - drag.from_seconds < drag.for_seconds { target *= 1.0 - drag.percent / 100.0 }
  }

  @set_speed(@exact_speed + (target - @exact_speed) * @catch_up)
}

fn Motor.steady_speed(self, drive: Drive) -> F64 {
  F64(drive) * (1.0 + @faults.error_percent / 100.0)
}

fn Motor.set_speed(edit self, speed: F64) {
  @exact_speed = speed
  @speed = speed.round().to_int() else panic("the ranges of a motor's faults bound its speed")
}

type Raster {
  rotor: Rotor,
  has_been_at_mark: Bool,
  lines: List<Line> = [],  // those that are finished since it started, or was last at its mark
  last_lines: Map<Int, Line> = Map(),  // for each hole that has finished one
  light: [u8; steps_per_line] = [0; steps_per_line],
  // of the camera's hole that gave that light
  areas: [F32; steps_per_line] = [0.0; steps_per_line],
  line_areas: List<[F32; steps_per_line]>,  // the same, for each hole's last finished line
}

fn Raster.new(rotor: Rotor) -> Raster {
  Raster {
    rotor,
    has_been_at_mark: rotor.angle() == 0,
    line_areas: List.filled(rotor.holes, [F32(0.0); steps_per_line]),
  }
}

// Turns the disc for one tick in front of the lamp. If that completes a turn, returns its lines.
inline fn Raster.sweep(edit self, speed: Speed, lamp: u8, area: F32, tick: Int) -> List<Line>? {
  (hole, from) = (@rotor.line, @rotor.step())
  if not @rotor.advance(speed) {
    for step in from..@rotor.step() { (@light[step], @areas[step]) = (lamp, area) }
    return none
  }

  @light[from..].fill(lamp)
  @areas[from..].fill(area)
  @line_areas[hole] = @areas
  line = Line { hole, finished_tick: tick, light: @light }
  @lines.push(line)
  @last_lines[hole] = line
  @light[..@rotor.step()].fill(lamp)
  @areas[..@rotor.step()].fill(area)
  if @rotor.line != 0 { return none }

  // A turn runs from the zero mark to the zero mark.
  lines = replace(edit @lines, [])
  if replace(edit @has_been_at_mark, true) { lines } else { none }
}
