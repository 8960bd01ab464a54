// Why the ticks that the receiver keeps from its lock can't matter to it.
part of receiver

// Whether two angles are this close, allowing for one of them having started a new turn.
spec fn are_within(first: Int?, second: Int?, holes: HoleCount, limit: Int) -> Bool {
  (some(a), some(b)) = (first, second) else return false
  (a - b).abs() <= limit or ((a - b).abs() - holes * line_length).abs() <= limit
}

proof fn lined_up_means(camera: Tracker, own: Tracker, holes: HoleCount) {
  spec are_close = are_within(camera.angle(), own.angle(), holes, tolerance)
  claim if are_close or (camera.holes == holes and own.holes == holes) {
    are_lined_up(camera.angle(), own.angle(), holes) == are_close
  }

  if (camera.angle(), own.angle()) is (some(a), some(b)) {
    spec turn = holes * line_length
    turns_are_ignored(
      a,
      b,
      holes,
      if 2 * (a - b) > turn { -1 } else if 2 * (b - a) > turn { 1 } else { 0 },
    )
  }
}

proof fn turns_are_ignored(a: Int, b: Int, holes: HoleCount, turns: Int) {
  spec apart = a - b + turns * holes * line_length
  claim if 2 * apart.abs() <= holes * line_length {
    are_lined_up(a, b, holes) == (apart.abs() <= tolerance)
  }
}

// Discs that end a beat in line, with room to spare for their drift and wander, were so all along.
proof fn stays_in_line(judge: Judge, beat: HeardBeat) {
  require ends_well_in_line(judge, beat)
  claim every ticks in 0..=ticks_per_line { judge.run(beat, ticks).is_lined_up() } by {
    was_in_line(judge, beat, ticks)
  }
}

spec fn ends_well_in_line(judge: Judge, beat: HeardBeat) -> Bool {
  (camera, own) =
    (judge.camera.run(beat.signal, ticks_per_line), judge.own.run(beat.sensor, ticks_per_line))
  drift = (camera.tracker.average_speed - own.tracker.average_speed).abs() * ticks_per_line
  spare = tolerance - drift - camera.wander - own.wander
  are_within(camera.tracker.angle(), own.tracker.angle(), judge.camera.holes, spare)
}

proof fn was_in_line(judge: Judge, beat: HeardBeat, ticks: Ticks) {
  require ends_well_in_line(judge, beat)
  claim judge.run(beat, ticks).is_lined_up()

  spec holes = judge.camera.holes
  spec (camera, own) = (judge.camera.run(beat.signal, ticks), judge.own.run(beat.sensor, ticks))
  spec camera_end = judge.camera.run(beat.signal, ticks_per_line)
  spec own_end = judge.own.run(beat.sensor, ticks_per_line)
  tracker.wander_is_a_bound(judge.camera, beat.signal, ticks, ticks_per_line)
  tracker.wander_is_a_bound(judge.own, beat.sensor, ticks, ticks_per_line)

  spec gain = camera_end.tracker.average_speed - own_end.tracker.average_speed
  prove ((ticks_per_line - ticks) * gain).abs() <= ticks_per_line * gain.abs()

  spec apart = (camera_end.tracker.angle() else 0) - (own_end.tracker.angle() else 0)
  spec wrap = if apart > tolerance { -1 } else if apart < -tolerance { 1 } else { 0 }
  spec turns = wrap + camera.starts - camera_end.starts - own.starts + own_end.starts
  spec (a, b) = (camera.tracker.angle() else 0, own.tracker.angle() else 0)
  prove (a - b + turns * holes * line_length).abs() <= tolerance
  turns_are_ignored(a, b, holes, turns)
}

// The two kinds of beat that `Receiver.step` doesn't replay.
proof fn quiet_beat(judge: Judge, beat: HeardBeat) {
  spec stayed_in_line = every ticks in 0..=ticks_per_line { judge.run(beat, ticks).is_lined_up() }

  spec picture_began = judge.camera.run(beat.signal, ticks_per_line).starts > 0
  spec is_quiet = ((stayed_in_line and beat.doubt is none) or judge.starts == 0)
    and (judge.is_locked() or (judge.starts < 6 and not picture_began))
  claim if is_quiet {
    reports(LockChanges {}, judge, beat, ticks_per_line)
      and min(judge.run(beat, ticks_per_line).starts, 6) == min(judge.starts, 6)
  }

  if is_quiet {
    prove every ticks in 1..=ticks_per_line {
      picture_began or not judge.run(beat, ticks).camera.is_at_start()
    } by {
      tracker.wander_is_a_bound(judge.camera, beat.signal, ticks, ticks_per_line)
    }

    count_stays(judge, beat, 0, ticks_per_line)
  }
}

spec fn Replay.has_reached(self, judge: Judge, beat: HeardBeat, ticks: Int) -> Bool {
  @holes == judge.camera.holes
    and agree(judge.run(beat, ticks), @camera_disc, @own_disc, @lock)
    and reports(@changes, judge, beat, ticks)
    and @changes.is_in_order()
    and (if @changes.won is some(won) { won < ticks and not judge.is_locked() })
    and (if @changes.lost is some(lost) { lost < ticks and judge.run(beat, lost + 1).starts == 0 })
}

spec fn Replay.is_skip_of(self, before: Replay, ticks: Ticks) -> Bool {
  @camera_disc == before.camera_disc.after_wait(ticks)
    and @own_disc == before.own_disc.after_wait(ticks)
    and (@holes, @lock.starts, @changes) == (before.holes, before.lock.starts, before.changes)
    and @lock.is_claimed() == before.lock.is_claimed()
    and (@lock.starts == 0 or are_lined_up(@camera_disc.angle(), @own_disc.angle(), @holes))
}

spec fn Replay.is_tick_of(
  self,
  before: Replay,
  tick: Tick,
  signal: Bool,
  sensor: Bool,
  verdict: Verdict,
) -> Bool {
  (was_claimed, is_claimed) = (before.lock.is_claimed(), @lock.is_claimed())
  starts = min(before.lock.starts + Int(@camera_disc.is_at_start()), 6)
  @holes == before.holes
    and @camera_disc == before.camera_disc.next(signal)
    and @own_disc == before.own_disc.next(sensor)
    and @lock.starts
      == (if are_within(@camera_disc.angle(), @own_disc.angle(), @holes, tolerance)
          and not refutes(verdict, @camera_disc, @own_disc) {
            starts
          } else {
            0
          })
    and is_claimed == (@lock.starts == 6 and (was_claimed or @camera_disc.line == @own_disc.line))
    and @changes.won == (if is_claimed and not was_claimed { tick } else { before.changes.won })
    and @changes.lost == (if was_claimed and not is_claimed { tick } else { before.changes.lost })
}

// Without pulses, neither angle can gain a whole turn on the other before its count is lost.
proof fn drifts_steadily(camera: Tracker, own: Tracker, ticks: Ticks, all: Ticks) {
  require camera.holes == own.holes, ticks <= all
  require are_lined_up(camera.angle(), own.angle(), camera.holes)
  require are_lined_up(camera.after_wait(all).angle(), own.after_wait(all).angle(), camera.holes)
  claim are_lined_up(camera.after_wait(ticks).angle(), own.after_wait(ticks).angle(), camera.holes)

  lined_up_means(camera, own, camera.holes)
  lined_up_means(camera.after_wait(ticks), own.after_wait(ticks), camera.holes)
  lined_up_means(camera.after_wait(all), own.after_wait(all), camera.holes)
  tracker.runs_steadily(camera, ticks, all)
  tracker.runs_steadily(own, ticks, all)
  spec gain = camera.average_speed - own.average_speed
  prove 0 <= ticks * gain <= all * gain or all * gain <= ticks * gain <= 0
}

proof fn skips_rightly(
  before: Replay,
  after: Replay,
  judge: Judge,
  beat: HeardBeat,
  from: Ticks,
  to: Ticks,
) {
  require from < to,
    every tick in from..to { not beat.signal.has(tick) and not beat.sensor.has(tick) }
  require every tick in from..to { beat.verdict_at(tick) == :sound }
  require before.has_reached(judge, beat, from), after.is_skip_of(before, to - from)
  claim after.has_reached(judge, beat, to)

  prove every ticks in from + 1..=to {
    now = judge.run(beat, ticks)
    has_same_lines =
      now.camera.line == before.camera_disc.line and now.own.line == before.own_disc.line
    ((now.is_lined_up() and has_same_lines) or before.lock.starts == 0)
      and not now.camera.is_at_start()
  } by {
    tracker.quiet_ticks(judge.camera, beat.signal, from, ticks)
    tracker.quiet_ticks(judge.own, beat.sensor, from, ticks)
    if before.lock.starts > 0 {
      drifts_steadily(before.camera_disc, before.own_disc, ticks - from, to - from)
    }
  }

  tracker.quiet_ticks(judge.camera, beat.signal, from, to)
  tracker.quiet_ticks(judge.own, beat.sensor, from, to)
  count_stays(judge, beat, from, to)
}

proof fn takes_tick_rightly(
  before: Replay,
  after: Replay,
  judge: Judge,
  beat: HeardBeat,
  tick: Tick,
) {
  require before.has_reached(judge, beat, tick)
  require after.is_tick_of(
    before,
    tick,
    beat.signal.has(tick),
    beat.sensor.has(tick),
    beat.verdict_at(tick),
  )
  claim after.has_reached(judge, beat, tick + 1)

  lined_up_means(after.camera_disc, after.own_disc, after.holes)
  prove agree(judge.run(beat, tick + 1), after.camera_disc, after.own_disc, after.lock)
  if before.changes.lost is some(lost) { stays_lost(judge, beat, lost + 1, tick + 1) }
}
