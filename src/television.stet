// The whole set. It steps the camera's disc, the signal, the lamp and the second disc together.
import ./camera { Camera }
import ./disc { Disc }
import ./kit { Dropout, Kit }
import ./motor { Motor, Seconds }
import ./raster { Line, Raster }
import ./receiver { LockChanges, Receiver }
import ./rotor { Rotor }
import ./sensor { Sensor }
import ./standard { black_level, line_length, rated_speed, steps_per_line, ticks_per_line }

// A stretch of time that the viewer takes in as one picture. It ends when the receiver's disc
// completes a turn, or sooner if that disc is very slow or the time is up.
pub data Frame { completed_turn: Bool = false, lock_changes: List<LockChange> = [] }

pub data LockChange { seconds: F64, is_locked: Bool }

pub type Television {
  pub readonly disc: Disc,
  camera: Camera,
  camera_rotor: Rotor,
  camera_line: [u8; steps_per_line],
  camera_motor: Motor,
  dropouts: List<Dropout>,
  is_wire_dead: Bool = false,
  camera_sensor: Sensor = Sensor(),
  own_sensor: Sensor = Sensor(),
  receiver: Receiver,  // It's already at the end of this beat.
  changes: LockChanges = LockChanges {},
  has_lock: Bool = false,
  drive: Int = 0,
  receiver_motor: Motor,
  raster: Raster,
  pub readonly last_turn: List<Line> = [],
  pub readonly turns: Int = 0,
  ticks_per_second: F64,
  tick: Int = 0,
}

// The camera is already on the air, and the receiver has just been switched on.
pub fn Television.new(kit: Kit) -> Television {
  disc = Disc(kit.disc)
  holes = disc.holes.size
  lines_per_second = kit.pictures_per_second * F64(holes)
  camera_start = (kit.camera_start_degrees / 360.0 * F64(holes * line_length)).to_int()
    else panic("the start is within a turn")

  camera_rotor = Rotor(holes, camera_start)
  camera = Camera(disc, kit.silhouettes)
  camera_line = camera.scan(camera_rotor.line, 0.0, camera.reaches(0.0, 0.0))
  var camera_motor = Motor(kit.camera_motor, 1.0 / lines_per_second, seed: 1)
  camera_motor.warm_up()
  Television {
    disc,
    camera,
    camera_rotor,
    camera_line,
    camera_motor,
    dropouts: kit.dropouts,
    receiver: Receiver(holes, kit.receiver_motor.lag_seconds * lines_per_second),
    receiver_motor: Motor(kit.receiver_motor, 1.0 / lines_per_second, seed: 2),
    raster: Raster(holes),
    ticks_per_second: lines_per_second * F64(ticks_per_line),
  }
}

pub fn Television.seconds(self) -> F64 { F64(@tick) / @ticks_per_second }
pub fn Television.is_locked(self) -> Bool { @has_lock }
pub fn Television.drive_percent(self) -> F64 { 100.0 * F64(@drive) / F64(rated_speed) }

// How far the receiver's disc really is behind the camera's. The receiver isn't told this.
pub fn Television.lines_behind(self) -> F64 {
  turn = @camera_rotor.turn_length()
  behind = (@camera_rotor.angle() - @raster.rotor.angle() + turn / 2).floor_mod(turn) - turn / 2
  F64(behind) / F64(line_length)
}

// The light that lingers in the viewer's eye, for each step of a turn. It lasts a little over one
// picture's time and then fades, so a slow disc shows only a band of lines.
pub fn Television.afterimage(self) -> List<u8> {
  picture_ticks = @disc.holes.size * ticks_per_line
  (gone_after, fade_ticks) = (picture_ticks * 3, picture_ticks * 3 / 2)
  var light = List.filled(@disc.holes.size * steps_per_line, u8(0))
  for hole in 0..@disc.holes.size {
    line = @raster.lines.get(hole) else @last_turn.get(hole) else continue
    ticks_left = line.finished_tick + gone_after - @tick
    strength = (ticks_left * 256 / fade_ticks).clamp(0, 256)
    for step, lamp in line.light {
      light[hole * steps_per_line + step] = u8(Int(lamp) * strength / 256)
    }
  }

  light
}

// Runs to the end of the next frame. Returns none once the set has been on for `until` seconds.
pub fn Television.next_frame(edit self, until: Seconds) -> Frame? {
  last_tick = (until * @ticks_per_second).ceil().to_int() else panic("both numbers have ranges")
  if @tick >= last_tick { return none }

  longest_frame = @disc.holes.size * ticks_per_line * 3 / 2
  end = min(last_tick, @tick + longest_frame)
  var frame = Frame {}
  while @tick < end and not frame.completed_turn {
    was_locked = @is_locked()
    frame.completed_turn = @step()
    if @is_locked() != was_locked {
      frame.lock_changes.push(LockChange { seconds: @seconds(), is_locked: @is_locked() })
    }
  }

  frame
}

// Runs one tick, and returns whether the receiver's disc completed a turn.
inline fn Television.step(edit self) -> Bool {
  if @tick % ticks_per_line == 0 { @update_slow_parts() }

  signal = if @is_wire_dead { black_level } else { @camera_line[@camera_rotor.step()] }
  if @changes.won == @tick % ticks_per_line { @has_lock = true }
  if @changes.lost == @tick % ticks_per_line { @has_lock = false }
  lamp = signal.saturating_sub(black_level)  // A sync pulse leaves it dark.

  @tick += 1
  if @tick % ticks_per_line == 0 { @drive = @receiver.drive }
  if @camera_rotor.advance(@camera_motor.speed) {
    now = @seconds()
    @camera_line = @camera.scan(@camera_rotor.line, now, @camera.reaches(now, now))
  }

  @last_turn = @raster.sweep(@receiver_motor.speed, lamp, @tick) else return false
  @turns += 1
  true
}

// Motors hardly change in a line's time, so they're only updated that often.
fn Television.update_slow_parts(edit self) {
  now = @seconds()
  @camera_motor.update(rated_speed, now)
  @receiver_motor.update(@receiver.drive, now)
  @is_wire_dead = @dropouts.any(dropout => 0.0 <= now - dropout.from_seconds < dropout.for_seconds)
  signal = if @is_wire_dead {
    @camera_sensor.miss()
  } else {
    @camera_sensor.watch(@camera_rotor, @camera_motor.speed)
  }

  @changes = @receiver.step(signal, @own_sensor.watch(@raster.rotor, @receiver_motor.speed))
}
