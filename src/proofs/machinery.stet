// Why each beat logs just the events that happened in it.
part of machinery

// Whether a disc that has finished this many lines is where its history has taken it.
spec fn is_at_end_of(history: History, rotor: Rotor, lines: Int) -> Bool {
  history.holes == rotor.holes
    and history.position(history.end()) == lines * line_length + rotor.angle_in_line
    and rotor.line == lines.floor_mod(rotor.holes)
}

// The times at which a beat from `start` changed the lock.
spec fn times_of_changes(changes: LockChanges, start: Int) -> [Int] {
  won: [Int] = if changes.won is some(tick) { [start + tick + 1] } else { [] }
  if changes.lost is some(tick) { won + [start + tick + 1] } else { won }
}

proof fn logs_lock_changes(history: History, beat: HeardBeat, speed: Speed, changes: LockChanges) {
  require reports(changes, judge_after(history.holes, history.heard), beat, ticks_per_line)
  require changes.is_in_order()

  spec later = history.with_beat(beat, speed)
  spec times = times_of_changes(changes, history.end())
  claim later.lists(:lock_change, times, history.end(), later.end())

  prove every time in history.end() + 1..=later.end() {
    tick = time - history.end() - 1
    later.has(:lock_change, time) == (changes.count(tick) != changes.count(tick + 1))
  } by {
    during_beat(history, beat, speed, time - history.end() - 1)
  }
}

// Whether the history's last beat is one that the disc began at this place and speed.
spec fn ends_with_beat(
  history: History,
  rotor: Rotor,
  lines: Int,
  speed: Speed,
  start: Int,
) -> Bool {
  history.holes == rotor.holes
    and history.end() == start + ticks_per_line
    and lines >= -rotor.holes
    and rotor.line == lines.floor_mod(rotor.holes)
    and every time in start..=history.end() {
      history.position(time) == lines * line_length + rotor.angle_in_line + speed * (time - start)
    }
}

// Such a beat has completed a number of turns from the first tick that takes the disc that far.
proof fn turn_ends(
  history: History,
  rotor: Rotor,
  lines: Int,
  speed: Speed,
  start: Int,
  turns: Int,
  time: Int,
) {
  require ends_with_beat(history, rotor, lines, speed, start), start <= time <= history.end()

  require turns > 0

  spec to_go = (turns + Int(lines < 0)) * rotor.turn_length() - rotor.angle()
  claim (history.turns_by(time) >= max(lines, 0) / rotor.holes + turns)
    == (speed * (time - start) >= to_go)
}

// After one turn, there's none until the disc has gone all the way around again.
proof fn next_turn(
  history: History,
  rotor: Rotor,
  lines: Int,
  speed: Speed,
  start: Int,
  turns: Int,
  from: Int,
  time: Int,
) {
  require ends_with_beat(history, rotor, lines, speed, start), start <= from < time <= history.end()

  spec to_go = (turns + 1 + Int(lines < 0)) * rotor.turn_length() - rotor.angle()

  require turns == 0 or (turns > 0 and speed * (from - start) >= to_go - rotor.turn_length())
  require speed * (time - 1 - start) < to_go

  claim history.has(:turn, time) == (speed * (time - start) >= to_go)

  if turns > 0 {
    turn_ends(history, rotor, lines, speed, start, turns, time - 1)
  }

  turn_ends(history, rotor, lines, speed, start, turns + 1, time - 1)
  turn_ends(history, rotor, lines, speed, start, turns + 1, time)
}

proof fn lists_next_turn(
  history: History,
  rotor: Rotor,
  lines: Int,
  speed: Speed,
  start: Int,
  times: [Int],
  from: Int,
  to: Int,
) {
  require ends_with_beat(history, rotor, lines, speed, start), start <= from <= to <= history.end()
  require history.lists(:turn, times, start, from)

  spec to_go = (times.size + 1 + Int(lines < 0)) * rotor.turn_length() - rotor.angle()

  require times.is_empty() or to_go - rotor.turn_length() <= speed * (from - start)
  require speed * (from - start) < to_go, speed * (to - 1 - start) < to_go

  claim history.lists(
    :turn,
    if speed * (to - start) >= to_go { times + [to] } else { times },
    start,
    to,
  )

  prove every time in from + 1..to { not history.has(:turn, time) } by {
    next_turn(history, rotor, lines, speed, start, times.size, from, time)
  }

  if from < to {
    next_turn(history, rotor, lines, speed, start, times.size, from, to)
  }
}

proof fn beat_moves_disc(
  history: History,
  beat: HeardBeat,
  speed: Speed,
  rotor: Rotor,
  lines: Int,
) {
  require is_at_end_of(history, rotor, lines)

  spec later = history.with_beat(beat, speed)
  claim ends_with_beat(later, rotor, lines, speed, history.end())
  claim is_at_end_of(
    later,
    rotor.after(speed, ticks_per_line),
    lines + rotor.lines_finished(speed, ticks_per_line),
  )

  prove every time in history.end()..=later.end() {
    later.distance(time) == history.distance(history.end()) + speed * (time - history.end())
  } by {
    during_beat(history, beat, speed, time - history.end())
  }
}

pub proof fn turns_join(
  earlier: History,
  later: History,
  from: Int,
  first: [Turn],
  second: [Turn],
) {
  require later.extends(earlier), from <= earlier.end()
  require are_turns_since(from, earlier, first), are_turns_since(earlier.end(), later, second)
  claim are_turns_since(from, later, first + second)

  lists_join(earlier, later, :turn, from, times_of(first), times_of(second))
}

proof fn lit_during_beat(
  history: History,
  rotor: Rotor,
  lines: Int,
  speed: Speed,
  start: Int,
  ticks: Ticks,
) {
  require ends_with_beat(history, rotor, lines, speed, start)
  claim history.is_lit_at(start + ticks) == rotor.is_lit_after(speed, ticks)

  prove history.lines_by(start + ticks) == lines + rotor.lines_finished(speed, ticks)
}

proof fn lit_is_kept(earlier: History, later: History, time: Int) {
  require later.extends(earlier), time <= earlier.end()
  claim later.is_lit_at(time) == earlier.is_lit_at(time)
}

proof fn sensor_stays_true(
  history: History,
  beat: HeardBeat,
  speed: Speed,
  rotor: Rotor,
  lines: Int,
) {
  require is_at_end_of(history, rotor, lines), history.has_true_sensor()
  require every tick in 0..ticks_per_line {
    beat.sensor.has(tick) == hole_arrives(rotor, speed, history.was_lit_before(history.end()), tick)
  }

  spec later = history.with_beat(beat, speed)
  claim later.has_true_sensor()
  claim later.was_lit_before(later.end()) == rotor.is_lit_after(speed, ticks_per_line - 1)

  beat_moves_disc(history, beat, speed, rotor, lines)
  prove every time in 0..later.end() {
    later.heard[time].sensor == (later.is_lit_at(time) and not later.was_lit_before(time))
  } by {
    spec tick = time - history.end()
    if tick < 0 {
      lit_is_kept(history, later, time)
    } else {
      lit_during_beat(later, rotor, lines, speed, history.end(), tick)
    }

    if tick <= 0 {
      lit_is_kept(history, later, time - 1)
    } else {
      lit_during_beat(later, rotor, lines, speed, history.end(), tick - 1)
    }
  }
}
