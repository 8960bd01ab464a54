// What the lock has to say at each tick, worked out from the pulses with no shortcuts. It's only
// for proofs: the receiver, the logs and the viewer are each proved to agree with it.
import ./gauge { Verdict }
import ./heard_beat { HeardBeat }
import ./pulses
import ./standard { HoleCount, Ticks, line_length, ticks_per_line }
import ./tracker { Tracker }

// Whether a pulse began at one tick, in the signal and from the receiver's own sensor, and the
// gauge's verdict on one that ended.
pub data Input { signal: Bool, sensor: Bool, verdict: Verdict }

// Whether the end of a pulse shows that the discs are out of line, whatever their angles say. A
// pulse lasts for just the tolerance, so the sensor's has to begin before a clipped one ends.
pub spec fn refutes(verdict: Verdict, camera: Tracker, own: Tracker) -> Bool {
  verdict == :misfit or (verdict == :clipped and camera.line != own.line)
}

pub spec type Judge {
  pub readonly camera: Tracker,
  pub readonly own: Tracker,
  pub readonly starts: Int = 0,  // pictures begun since the discs were last out of line
  pulses: Int = 0,               // the signal's, from the first of those starts on
  is_won: Bool = false,
}
  claim if @is_won { @starts >= 6 } else { @starts < 6 or @camera.line != @own.line }
  claim @camera.holes == @own.holes and @starts >= 0
  claim if @starts > 0 { are_lined_up(@camera.angle(), @own.angle(), @camera.holes) }
  // Each picture that it counts had a pulse for every line but the first.
  claim if @starts == 0 {
    @pulses == 0
  } else {
    @camera.line is some(line) and @pulses == (@starts - 1) * (@camera.holes - 1) + line
  }

// Whether two angles are known, and are within a sixteenth of a line either way around the disc.
pub spec fn are_lined_up(first: Int?, second: Int?, holes: HoleCount) -> Bool {
  opaque

  claim if result { first is not none and second is not none }

  (some(a), some(b)) = (first, second) else return false
  turn = holes * line_length
  apart = (a - b).floor_mod(turn)
  16 * min(apart, turn - apart) <= line_length
}

pub spec fn Judge.is_lined_up(self) -> Bool {
  are_lined_up(@camera.angle(), @own.angle(), @camera.holes)
}

pub spec fn Judge.is_locked(self) -> Bool { @is_won }

pub spec fn Judge.next(self, input: Input) -> Judge {
  (camera, own) = (@camera.next(input.signal), @own.next(input.sensor))
  starts = @starts + Int(camera.is_at_start())
  if starts == 0
      or not are_lined_up(camera.angle(), own.angle(), camera.holes)
      or refutes(input.verdict, camera, own) {
    return Judge { camera, own }
  }

  tracker.counts_each_pulse(@camera, input.signal)

  // Five whole pictures take six starts, and the sensor has to give the last one's pulse too.
  is_won = @is_won or (starts >= 6 and camera.line == own.line)
  Judge { camera, own, starts, pulses: @pulses + Int(input.signal), is_won }
}

// The judge of a receiver that has heard this since it was switched on.
pub spec fn judge_after(holes: HoleCount, heard: [Input]) -> Judge {
  claim result.camera.holes == holes

  last = heard.last() else return Judge { camera: Tracker(holes), own: Tracker(holes) }
  judge_after(holes, heard[..heard.size - 1]).next(last)
}

// A lock never comes early, and never hides a slip. Since any tick at which the discs were out of
// line, or since the start, the signal has had all the pulses of five pictures, and one more.
pub proof fn lock_is_earned(holes: HoleCount, heard: [Input], slip: Int) {
  require 0 <= slip <= heard.size
  claim if judge_after(holes, heard).is_locked()
      and not judge_after(holes, heard[..slip]).is_lined_up() {
    heard[slip..].count(input => input.signal) > 5 * (holes - 1)
  }

  // The same goes for any tick at which a pulse turned out to be the wrong length.
  claim if judge_after(holes, heard).is_locked()
      and slip > 0
      and heard[slip - 1].verdict == :misfit {
    heard[slip..].count(input => input.signal) > 5 * (holes - 1)
  }

  claim not judge_after(holes, []).is_lined_up()

  pulses_were_heard(holes, heard, slip)
}

// A lock is never won on a guess at where a disc has got to. It's won as a pulse arrives, and only
// if the signal's last pulse and the sensor's were for the same line.
pub proof fn lock_is_measured(judge: Judge, input: Input) {
  spec next = judge.next(input)
  claim if next.is_locked() and not judge.is_locked() {
    (input.signal or input.sensor) and next.camera.line is some(line) and next.own.line == line
  }
}

proof fn pulses_were_heard(holes: HoleCount, heard: [Input], slip: Int) {
  require 0 <= slip <= heard.size
  decreases heard.size
  claim if judge_after(holes, heard[..slip]).starts == 0 {
    judge_after(holes, heard).pulses <= heard[slip..].count(input => input.signal)
  }

  if slip < heard.size {
    spec earlier = heard[..heard.size - 1]
    pulses_were_heard(holes, earlier, slip)
  }
}

pub spec fn inputs(beat: HeardBeat) -> [Input] {
  opaque

  claim result.size == ticks_per_line
  claim every tick, input in result {
    input.signal == beat.signal.has(tick)
      and input.sensor == beat.sensor.has(tick)
      and input.verdict == beat.verdict_at(tick)
  }

  range_list(0, ticks_per_line).map(tick => Input {
    signal: beat.signal.has(tick),
    sensor: beat.sensor.has(tick),
    verdict: beat.verdict_at(tick),
  })
}

// Goes on through a beat's first ticks.
pub spec fn Judge.run(self, beat: HeardBeat, ticks: Int) -> Judge {
  claim result.camera == @camera.run(beat.signal, ticks).tracker
  claim result.own == @own.run(beat.sensor, ticks).tracker

  if ticks <= 0 { return self }
  input = Input {
    signal: beat.signal.has(ticks - 1),
    sensor: beat.sensor.has(ticks - 1),
    verdict: beat.verdict_at(ticks - 1),
  }

  @run(beat, ticks - 1).next(input)
}

pub proof fn run_goes_on(holes: HoleCount, heard: [Input], beat: HeardBeat, ticks: Ticks) {
  decreases ticks

  spec all = heard + inputs(beat)
  claim judge_after(holes, all[..heard.size + ticks]) == judge_after(holes, heard).run(beat, ticks)

  if ticks > 0 { run_goes_on(holes, heard, beat, ticks - 1) }
}

// The count and the lock only change if the discs part or a pulse isn't sound, or if a picture
// begins or the sensor gives the last pulse that's needed before there's a lock.
pub proof fn count_stays(judge: Judge, beat: HeardBeat, from: Ticks, to: Ticks) {
  spec before = judge.run(beat, from)

  require from <= to
  require every ticks in from + 1..=to {
    now = judge.run(beat, ticks)
    ((now.is_lined_up() and beat.verdict_at(ticks - 1) == :sound) or before.starts == 0)
      and (before.is_locked() or not now.camera.is_at_start())
      and (before.is_locked() or before.starts < 6 or now.camera.line != now.own.line)
  }

  decreases to

  claim every ticks in from..=to {
    now = judge.run(beat, ticks)
    min(now.starts, 6) == min(before.starts, 6) and now.is_locked() == before.is_locked()
  }

  if from < to { count_stays(judge, beat, from, to - 1) }
}

// A beat has too few pulses for a lock that's lost in it to be won back.
pub proof fn stays_lost(judge: Judge, beat: HeardBeat, from: Ticks, to: Ticks) {
  require from <= to, judge.run(beat, from).starts == 0
  decreases to
  claim judge.run(beat, to).pulses <= beat.signal.count_before(to)
  claim not judge.run(beat, to).is_locked()

  if from < to {
    stays_lost(judge, beat, from, to - 1)
    pulses.counts_each(beat.signal, to - 1)
  }
}
