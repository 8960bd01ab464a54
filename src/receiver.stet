// The receiver's electronics. All that they ever learn comes through `step`: the pulses in the
// signal, and those from the sensor on their own disc. They can't see the camera, the motors or
// either disc's true angle.
must not panic

part proofs/receiver

import ./gauge { Gauge, Verdict }
import ./heard_beat { HeardBeat }
import ./judge {
  Input, Judge, are_lined_up, count_stays, inputs, judge_after, refutes, run_goes_on, stays_lost,
}
import ./lock { Lock, Observation }
import ./pulses { Pulses, Signal }
import ./standard { Drive, HoleCount, Tick, Ticks, line_length, ticks_per_line }
import ./steering { Steering }
import ./tracker { Track, Tracker }

// The discs line up while they're no further apart than this.
const tolerance = line_length / 16

// When the lock changed during a beat. That's too short a time to lose it and then win it back.
pub data LockChanges { won: Tick? = none, lost: Tick? = none }

// How many of them came in the beat's first ticks.
pub spec fn LockChanges.count(self, ticks: Int) -> Int {
  Int(@won is some(won) and won < ticks) + Int(@lost is some(lost) and lost < ticks)
}

pub spec fn LockChanges.is_in_order(self) -> Bool { (@won else -1) < (@lost else ticks_per_line) }

pub type Receiver {
  pub readonly holes: HoleCount,
  camera_disc: Tracker,
  own_disc: Tracker,
  gauge: Gauge = Gauge(),
  steering: Steering,
  lock: Lock,
  pub readonly drive: Drive = 0,
  pub readonly heard: ProofOnly<List<Input>> = proof_only([]),  // at each tick so far
}
  // Its lock and its angles are those that judging every tick would give.
  claim agree(judge_after(@holes, @heard), @camera_disc, @own_disc, @lock)
  // Whenever it claims a lock, both trains of pulses are in count, and agree on the angle.
  claim if @lock.is_claimed() {
    are_lined_up(@camera_disc.angle(), @own_disc.angle(), @holes)
  }

// Whether these are just as they'd be if every tick had been judged.
spec fn agree(judge: Judge, camera_disc: Tracker, own_disc: Tracker, lock: Lock) -> Bool {
  camera_disc == judge.camera
    and own_disc == judge.own
    and lock.starts == min(judge.starts, 6)
    and lock.is_claimed() == judge.is_locked()
}

pub fn Receiver.new(holes: HoleCount, motor_lag_lines: F64) -> Receiver {
  Receiver {
    holes,
    camera_disc: Tracker(holes),
    own_disc: Tracker(holes),
    steering: Steering(holes, motor_lag_lines),
    lock: Lock(),
  }
}

pub fn Receiver.is_locked(self) -> Bool {
  claim result == judge_after(@holes, @heard).is_locked()

  @lock.is_claimed()
}

// Whether the changes give the judge's lock after each of a beat's first ticks.
pub spec fn reports(changes: LockChanges, judge: Judge, beat: HeardBeat, ticks: Int) -> Bool {
  every done in 0..=ticks {
    (changes.count(done) == 1) == (judge.run(beat, done).is_locked() != judge.is_locked())
  }
}

// What it would make of these pulses, if they came next.
pub spec fn Receiver.next_beat(self, signal: Signal, sensor: Pulses) -> HeardBeat {
  opaque

  claim result.signal == signal.starts and result.sensor == sensor

  var gauge = @gauge
  doubt = gauge.read(@camera_disc, signal)
  HeardBeat { signal: signal.starts, sensor, doubt }
}

// Takes one beat.
pub inline fn Receiver.step(edit self, signal: Signal, sensor: Pulses) -> LockChanges uses nothing {
  // No signal, however garbled, can crash it, and it needs no heap.
  claim never panics
  claim never allocates

  spec next = (old self).next_beat(signal, sensor)
  claim @heard == old @heard + inputs(next) and @holes == old @holes

  // It reports each change of the lock, at its very tick, and no other.
  spec judge = judge_after(old @holes, old @heard)
  claim reports(result, judge, next, ticks_per_line) and result.is_in_order()

  beat = HeardBeat { signal: signal.starts, sensor, doubt: @gauge.read(@camera_disc, signal) }
  proof run_goes_on(@holes, @heard, beat, ticks_per_line)
  @heard = proof_only(@heard + inputs(beat))

  // Taking our own disc first is a little faster.
  own = @own_disc.track(sensor)
  camera = @camera_disc.track(signal.starts)
  behind = angle_behind(@camera_disc, @own_disc, @holes)
  @drive = @steering.steer(camera, own, behind, @gauge)

  // Few beats can matter to the lock, and only those are gone through again for it.
  stayed_in_line = beat.doubt is none and was_in_line_throughout(camera, own, behind)
  proof if stayed_in_line { stays_in_line(judge, beat) }
  proof quiet_beat(judge, beat)
  if not @lock.could_change(stayed_in_line, camera.course.picture_began) { return LockChanges {} }

  var replay = Replay {
    holes: @holes,
    camera_disc: camera.before,
    own_disc: own.before,
    lock: @lock,
  }

  replay.run(beat, proof_only(judge))
  (@camera_disc, @own_disc, @lock) = (replay.camera_disc, replay.own_disc, replay.lock)
  if replay.changes.won is not none { @steering.trust_camera() }
  replay.changes
}

// Whether the discs ended a beat in line, with so much to spare that they can't have parted in it.
inline fn was_in_line_throughout(camera: Track, own: Track, behind: Int?) -> Bool {
  drift = (camera.after.average_speed - own.after.average_speed).abs() * ticks_per_line
  behind is some(angle)
    and angle.abs() + drift + camera.course.wander + own.course.wander <= tolerance
}

// Goes through a beat again, to show the lock each tick that could matter to it.
type Replay {
  holes: HoleCount,
  camera_disc: Tracker,
  own_disc: Tracker,
  lock: Lock,
  changes: LockChanges = LockChanges {},
}
  claim if @lock.is_claimed() {
    are_lined_up(@camera_disc.angle(), @own_disc.angle(), @holes)
  }

fn Replay.run(edit self, beat: HeardBeat, judge: ProofOnly<Judge>) {
  proved require @has_reached(judge, beat, 0)
  claim @has_reached(judge, beat, ticks_per_line)

  var done: Ticks = 0
  while done < ticks_per_line {
    // The lock is as if it had been shown each tick so far, and its changes have all been noted.
    invariant @has_reached(judge, beat, done)

    spec before = self
    (in_signal, in_sensor) = (beat.signal.next_from(done), beat.sensor.next_from(done))
    (in_doubt, verdict) = match beat.doubt {
      some(doubt) if doubt.tick >= done => (doubt.tick, doubt.verdict)
      else => (ticks_per_line, Verdict.sound)
    }

    next = min(min(in_signal, in_sensor), in_doubt)
    if next > done and @skip(next - done) {
      proof skips_rightly(before, self, judge, beat, done, next)
      done = next
    } else {
      @take_tick(
        done,
        in_signal == done,
        in_sensor == done,
        if in_doubt == done { verdict } else { :sound },
      )
      proof takes_tick_rightly(before, self, judge, beat, done)
      done += 1
    }
  }
}

// Takes ticks that have no pulse all at once, unless the lock would change during them. The discs
// drift steadily, so if they're in line before and after, they are all along.
inline fn Replay.skip(edit self, ticks: Ticks) -> Bool {
  claim if result { @is_skip_of(old self, ticks) } else { self == old self }

  var camera_disc = @camera_disc, own_disc = @own_disc
  camera_disc.wait(ticks)
  own_disc.wait(ticks)
  if @lock.is_counting() and not is_in_line(camera_disc, own_disc, @holes) { return false }
  (@camera_disc, @own_disc) = (camera_disc, own_disc)
  true
}

inline fn Replay.take_tick(
  edit self,
  tick: Tick,
  signal_pulses: Bool,
  sensor_pulses: Bool,
  verdict: Verdict,
) {
  claim @is_tick_of(old self, tick, signal_pulses, sensor_pulses, verdict)

  var picture_began = false
  if signal_pulses {
    picture_began = @camera_disc.hear().picture_began
  } else {
    @camera_disc.wait(1)
  }

  if sensor_pulses { _ = @own_disc.hear() } else { @own_disc.wait(1) }

  // A pulse lasts for just the tolerance, so a clipped one still shows whether ours came in time.
  pulses_match = @camera_disc.line == @own_disc.line
  is_believed = match verdict {
    :sound => true
    :clipped => pulses_match
    :misfit => false
  }

  was_claimed = @lock.is_claimed()
  @lock.observe(Observation {
    is_lined_up: is_believed and is_in_line(@camera_disc, @own_disc, @holes),
    picture_began,
    pulses_match,
  })

  if @lock.is_claimed() and not was_claimed { @changes.won = tick }
  if was_claimed and not @lock.is_claimed() { @changes.lost = tick }
}

inline fn is_in_line(camera_disc: Tracker, own_disc: Tracker, holes: HoleCount) -> Bool {
  claim if result { are_lined_up(camera_disc.angle(), own_disc.angle(), holes) }

  angle_behind(camera_disc, own_disc, holes) is some(angle) and angle.abs() <= tolerance
}

// How far our disc is behind the camera's, by the shorter way around.
inline fn angle_behind(camera_disc: Tracker, own_disc: Tracker, holes: HoleCount) -> Int? {
  (turn, half_turn) = (holes * line_length, holes * (line_length / 2))
  apart = (try camera_disc.angle()) - (try own_disc.angle())
  if -half_turn <= apart <= half_turn { return apart }
  if apart > 0 { apart - turn } else { apart + turn }
}
