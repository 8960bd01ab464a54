// The set's moving parts. Nothing goes back along the wire, so each end can run for many beats at a
// time, and they leave a log of what they did.
part proofs/machinery

import ./drilling { Drilling }
import ./exposure { CameraBeat }
import ./heard_beat { HeardBeat }
import ./history { History, during_beat, list_goes_on, lists_join, past_is_kept }
import ./judge { judge_after }
import ./kit { Dropout, Kit }
import ./motor { Motor, Unsteadiness, is_during, may_be_during }
import ./pulses { Pulses, Signal }
import ./receiver { LockChanges, Receiver, reports }
import ./rotor { Rotor, Speed, Spin }
import ./sensor { Sensor, hole_arrives }
import ./standard { HoleCount, Ticks, line_length, rated_speed, ticks_per_line }

// The receiver's end of the wire, as a beat starts.
pub data OwnBeat { spin: Spin, drive: u32 }

// The end of a turn, and how many lines the disc had finished by then since its first turn began.
pub data Turn { tick: Int, lines: Int }

// A stretch of beats. `camera` and `own` have an extra item, for where the last beat left the disc.
// An event's tick is the number of ticks that had run once it had happened.
pub data Logbook {
  first_tick: Int = 0,

  // These are filled in at the camera's end.
  times: List<F64> = [],
  camera: List<CameraBeat> = [],
  signal: List<Signal> = [],
  own_pulls: List<F64> = [],

  // These are filled in at the receiver's end.
  own: List<OwnBeat> = [],
  turns: List<Turn> = [],
  lock_ticks: List<Int> = [],  // when the lock was won or lost
}

pub fn Logbook.end_tick(self) -> Int { @first_tick + @times.size * ticks_per_line }

// Whether it has just the events that took the receiver's end from one history to the other.
pub spec fn Logbook.tells(self, earlier: History, later: History) -> Bool {
  later.extends(earlier)
    and @first_tick == earlier.end()
    and @first_tick + @times.size * ticks_per_line == later.end()
    and are_turns_since(@first_tick, later, @turns)
    and later.lists(:lock_change, @lock_ticks, @first_tick, later.end())
}

pub spec fn times_of(turns: [Turn]) -> [Int] { turns.map(turn => turn.tick) }

pub spec fn are_turns_since(time: Int, history: History, turns: [Turn]) -> Bool {
  history.lists(:turn, times_of(turns), time, history.end())
    and every turn in turns { turn.lines == history.lines_by(turn.tick) }
}

// The camera's start is truncated, and the receiver's is rounded. The difference is meant: making
// them alike would move one disc by a hair, which is enough to change a kit's run.
fn camera_start(kit: Kit, holes: HoleCount) -> Rotor {
  angle = kit.camera_start_degrees / 360.0 * F64(holes * line_length)
  Rotor(holes, angle.to_int() else panic("the start is within a turn"))
}

// Rounding gives the same place for -350.1 degrees as for 9.9, though their floats disagree.
fn receiver_start(kit: Kit, holes: HoleCount) -> Rotor {
  angle = kit.receiver_start_degrees.floor_mod(360.0) / 360.0 * F64(holes * line_length)
  Rotor(holes, angle.round().to_int() else panic("the start is within a turn"))
}

// Everything that doesn't depend on the servo. That includes the unsteadiness of the receiver's
// motor, which is worked out here to even out the load.
pub type CameraEnd {
  rotor: Rotor,
  motor: Motor,
  sensor: Sensor = Sensor(),
  unsteadiness: Unsteadiness,
  own_unsteadiness: Unsteadiness,
  pulls: List<F64> = [],
  dropouts: List<Dropout>,
  ticks_per_second: F64,
  pub readonly tick: Int = 0,
  line_began: Int = 0,
}

// The camera is already on the air.
pub fn CameraEnd.new(kit: Kit, holes: HoleCount) -> CameraEnd {
  var motor = Motor(kit.camera_motor, 1.0 / kit.lines_per_second(holes))
  motor.warm_up()
  CameraEnd {
    rotor: camera_start(kit, holes),
    motor,
    unsteadiness: Unsteadiness(kit.camera_motor, seed: 1),
    own_unsteadiness: Unsteadiness(kit.receiver_motor, seed: 2),
    dropouts: kit.dropouts,
    ticks_per_second: kit.ticks_per_second(holes),
  }
}

simd fn time_beats(first_tick: Int, ticks_per_second: F64, edit times: [F64]) {
  for beat in 0..times.size {
    times[beat] = (F64(first_tick) + F64(beat) * F64(ticks_per_line)) / ticks_per_second
  }
}

// Whether there's a pulse at each tick at which the wire falls to the sync level, and at no other.
spec fn are_pulses_of(pulses: Pulses, beat: CameraBeat, holes: HoleCount, was_sync: Bool) -> Bool {
  opaque
  every tick in 0..ticks_per_line {
    was_sync_before = if tick == 0 { was_sync } else { beat.is_sync(holes, tick - 1) }
    pulses.has(tick) == (beat.is_sync(holes, tick) and not was_sync_before)
  }
}

// Whether the wire was at the sync level just before one of the beats that this end goes on to log.
spec fn CameraEnd.was_sync(self, beats: [CameraBeat], beat: Int) -> Bool {
  before = beats.get(beat - 1) else return @sensor.was_lit
  before.is_sync(@rotor.holes, ticks_per_line - 1)
}

// Starts the log afresh, with the next beats.
pub simd fn CameraEnd.run(edit self, beats: Size, edit log: Logbook) {
  spec holes = old @rotor.holes
  claim log.times.size == beats and log.signal.size == beats and log.camera.size == beats + 1
  claim log.first_tick == old @tick and @tick == old @tick + beats * ticks_per_line

  // The pulses that are sent to the receiver are exactly the signal's, even where two logs join.
  claim every beat in 0..beats {
    are_pulses_of(
      log.signal[beat].starts,
      log.camera[beat],
      holes,
      (old self).was_sync(log.camera, beat),
    )
  }

  claim @rotor.holes == holes and @sensor.was_lit == (old self).was_sync(log.camera, beats)

  log.first_tick = @tick
  resize(edit log.times, beats, 0.0)
  resize(edit log.own_pulls, beats, 0.0)
  resize(edit log.signal, beats, Signal {})
  resize(edit log.camera, beats + 1, CameraBeat {
    spin: Spin(@rotor, 0),
    is_wire_dead: false,
    line_began: 0,
  })

  resize(edit @pulls, beats, 0.0)
  time_beats(@tick, @ticks_per_second, edit log.times)
  @unsteadiness.pull_at(log.times, edit @pulls)
  @own_unsteadiness.pull_at(log.times, edit log.own_pulls)

  (times, pulls) = (log.times[..beats], @pulls[..beats])
  drags = @motor.drags_near(times)
  dropouts =
    @dropouts.filter(dropout => may_be_during(times, dropout.from_seconds, dropout.for_seconds))
  edit camera = log.camera[..beats + 1]
  edit signal = log.signal[..beats]
  var rotor = @rotor, sensor = @sensor, line_began = @line_began, tick = @tick
  for beat in 0..beats {
    invariant rotor.holes == holes and sensor.was_lit == (old self).was_sync(camera, beat)

    speed = @motor.update(rated_speed, pulls[beat], drags, () => times[beat])
    is_wire_dead =
      dropouts.any(dropout => is_during(times[beat], dropout.from_seconds, dropout.for_seconds))
    camera[beat] = CameraBeat { spin: Spin(rotor, speed), is_wire_dead, line_began }

    spec was_sync = sensor.was_lit
    signal[beat] = if is_wire_dead { sensor.miss() } else { sensor.send(rotor, speed) }
    prove are_pulses_of(signal[beat].starts, camera[beat], holes, was_sync)

    tick += ticks_per_line
    if rotor.advance(speed, ticks_per_line) { line_began = tick - rotor.angle_in_line / speed }
  }

  camera[beats] = CameraBeat { spin: Spin(rotor, 0), is_wire_dead: false, line_began }
  (@rotor, @sensor, @line_began, @tick) = (rotor, sensor, line_began, tick)
}

// Counts the lines that the receiver's disc finishes. Its way to its first zero mark is the
// lead-in, which doesn't have a whole line for each hole, and so is no part of a turn.
type Odometer {
  lead_in_lines: Int,
  lines: Int = 0,  // since it was switched on
  turn_end: Int,   // what `lines` will be when the next turn is complete
}

fn Odometer.new(rotor: Rotor) -> Odometer {
  lead_in_lines = if rotor.angle() == 0 { 0 } else { rotor.holes - rotor.line }
  Odometer { lead_in_lines, turn_end: lead_in_lines + rotor.holes }
}

pub type ReceiverEnd {
  rotor: Rotor,
  motor: Motor,
  sensor: Sensor = Sensor(),
  receiver: Receiver,
  odometer: Odometer,
  pub readonly history: ProofOnly<History>,
}
  claim @receiver.holes == @history.holes and @receiver.heard == @history.heard
  claim is_disc_at(@history, @rotor, @history.end())
    and @odometer.is_true_at(@history, @history.end())
  // The receiver's sensor watches its own disc, and nothing else.
  claim @history.has_true_sensor() and @sensor.was_lit == @history.was_lit_before(@history.end())

// The receiver has just been switched on.
pub fn ReceiverEnd.new(kit: Kit, holes: HoleCount) -> ReceiverEnd {
  claim result.history.holes == holes and result.history.end() == 0

  (rotor, lines_per_second) = (receiver_start(kit, holes), kit.lines_per_second(holes))
  ReceiverEnd {
    rotor,
    motor: Motor(kit.receiver_motor, 1.0 / lines_per_second),
    receiver: Receiver(holes, kit.receiver_motor.lag_seconds * lines_per_second),
    odometer: Odometer(rotor),
    history: proof_only(
      History {
        holes,
        lead_in: if rotor.angle() == 0 { 0 } else { rotor.turn_length() - rotor.angle() },
      }
    ),
  }
}

// Drilling changes only the picture. These two ends make all of the lock's changes and the turns,
// and they're the same whatever the drilling is.
pub proof fn drilling_cannot_steer(
  kit: Kit,
  camera: Drilling,
  receiver: Drilling,
  holes: HoleCount,
) {
  spec drilled = Kit { ..kit, camera_drilling: camera, receiver_drilling: receiver }
  claim identical(CameraEnd(drilled, holes), CameraEnd(kit, holes))
  claim identical(ReceiverEnd(drilled, holes), ReceiverEnd(kit, holes))
}

// Completes a log that the camera's end has started.
pub simd fn ReceiverEnd.run(edit self, edit log: Logbook) {
  spec first = old log.first_tick
  proved require first == @history.end()

  // It logs each turn and each change of the lock, and no others.
  claim log.tells(old @history, @history)

  // The receiver hears just the pulses that the camera's end logged.
  claim every time in first..@history.end() {
    (old log.signal).get((time - first) / ticks_per_line) is some(sent)
      and @history.heard[time].signal == sent.starts.has((time - first) % ticks_per_line)
  }

  beats = log.times.size
  log.turns.clear()
  log.lock_ticks.clear()
  resize(edit log.own, beats + 1, OwnBeat { spin: Spin(@rotor, 0), drive: 0 })

  (times, pulls, signal) = (log.times[..beats], log.own_pulls[..beats], log.signal[..beats])
  drags = @motor.drags_near(times)
  edit own = log.own[..beats + 1]
  var rotor = @rotor, sensor = @sensor, odometer = @odometer
  for beat in 0..beats {
    invariant @history.extends(old @history) and @history.end() == first + beat * ticks_per_line
    invariant @receiver.holes == @history.holes and @receiver.heard == @history.heard
    invariant @history.has_true_sensor()
      and sensor.was_lit == @history.was_lit_before(@history.end())

    speed = @motor.update(@receiver.drive, pulls[beat], drags, () => times[beat])
    own[beat] = OwnBeat { spin: Spin(rotor, speed), drive: u32(@receiver.drive) }
    sensed = sensor.watch(rotor, speed)
    spec heard = @receiver.next_beat(signal[beat], sensed)
    changes = @receiver.step(signal[beat], sensed)
    start = log.first_tick + beat * ticks_per_line
    spec earlier: History = @history
    spec earlier_turns = log.turns
    @history = proof_only(earlier.with_beat(heard, speed))
    proof {
      logs_lock_changes(earlier, heard, speed, changes)
      lists_join(
        earlier,
        @history,
        :lock_change,
        first,
        log.lock_ticks,
        times_of_changes(changes, start),
      )
      beat_moves_disc(earlier, heard, speed, rotor)
      sensor_stays_true(earlier, heard, speed, rotor)
    }

    if changes.won is some(tick) { log.lock_ticks.push(start + tick + 1) }
    if changes.lost is some(tick) { log.lock_ticks.push(start + tick + 1) }
    add_turns(edit log.turns, edit odometer, rotor, speed, start, @history)
    proof turns_join(earlier, @history, first, earlier_turns, log.turns[earlier_turns.size..])
    prove log.turns == earlier_turns + log.turns[earlier_turns.size..]
    _ = rotor.advance(speed, ticks_per_line)
  }

  own[beats] = OwnBeat { spin: Spin(rotor, 0), drive: u32(@receiver.drive) }
  (@rotor, @sensor, @odometer) = (rotor, sensor, odometer)
}

// Counts the beat from `start`, which is the history's last, and adds each turn that it completes.
inline fn add_turns(
  edit turns: List<Turn>,
  edit odometer: Odometer,
  rotor: Rotor,
  speed: Speed,
  start: Int,
  history: ProofOnly<History>,
) {
  proved require ends_with_beat(history, rotor, speed, start), odometer.is_true_at(history, start)

  // No turn is skipped or made up, even if a beat has several. The lead-in isn't one.
  claim turns.size - old turns.size == history.turns_by(history.end()) - history.turns_by(start)
  claim (old turns).is_prefix_of(turns) and are_turns_since(start, history, turns[old turns.size..])
  claim odometer.is_true_at(history, history.end())

  var to_go = (odometer.turn_end - odometer.lines) * line_length - rotor.angle_in_line
  spec var last = start
  spec var added: [Turn] = []
  while to_go <= speed * ticks_per_line {
    invariant turns == old turns + added
    invariant history.turns_by(last) == history.turns_by(start) + added.size
    invariant odometer.turn_end - odometer.lead_in_lines
      == (history.turns_by(last) + 1) * history.holes
    invariant history.position(start) + to_go == next_turn_end(history, last)

    ticks = to_go.ceil_div(speed)
    lines = odometer.lines + rotor.lines_finished(speed, ticks)
    turn = Turn { tick: start + ticks, lines: lines - odometer.lead_in_lines }
    proof lists_next_turn(history, rotor, speed, start, times_of(added), last, turn.tick)
    spec last = turn.tick
    spec added = added + [turn]
    turns.push(turn)
    odometer.turn_end += rotor.holes
    to_go += rotor.turn_length()
  }

  proof lists_next_turn(history, rotor, speed, start, times_of(added), last, history.end())
  odometer.lines += rotor.lines_finished(speed, ticks_per_line)
}

fn resize<T: Plain>(edit items: List<T>, size: Size, filler: T) {
  items.truncate(size)
  items.grow_to(size, filler)
}
