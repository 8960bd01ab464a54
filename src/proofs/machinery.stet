// Why each beat logs just the events that happened in it.
part of machinery

// Whether the disc is where its history had taken it by this time.
spec fn is_disc_at(history: History, rotor: Rotor, time: Int) -> Bool {
  history.holes == rotor.holes
    and history.position(time) == history.lines_by(time) * line_length + rotor.angle_in_line
    and rotor.line == history.lines_by(time).floor_mod(rotor.holes)
}

// Whether it has counted just the lines and the turns that the history had by this time.
spec fn Odometer.is_true_at(self, history: History, time: Int) -> Bool {
  @lines - @lead_in_lines == history.lines_by(time)
    and @turn_end - @lead_in_lines == (history.turns_by(time) + 1) * history.holes
}

// The times at which a beat from `start` changed the lock.
spec fn times_of_changes(changes: LockChanges, start: Int) -> [Int] {
  won: [Int] = if changes.won is some(tick) { [start + tick + 1] } else { [] }
  if changes.lost is some(tick) { won + [start + tick + 1] } else { won }
}

proof fn logs_lock_changes(history: History, beat: HeardBeat, speed: Speed, changes: LockChanges) {
  require reports(changes, judge_after(history.holes, history.heard), beat, ticks_per_line)
  require changes.is_in_order()

  spec later = history.with_beat(beat, speed)
  spec times = times_of_changes(changes, history.end())
  claim later.lists(:lock_change, times, history.end(), later.end())

  prove every time in history.end() + 1..=later.end() {
    tick = time - history.end() - 1
    later.has(:lock_change, time) == (changes.count(tick) != changes.count(tick + 1))
  } by {
    during_beat(history, beat, speed, time - history.end() - 1)
  }
}

// Whether the history's last beat is one that the disc began at this place and speed.
spec fn ends_with_beat(history: History, rotor: Rotor, speed: Speed, start: Int) -> Bool {
  is_disc_at(history, rotor, start)
    and history.end() == start + ticks_per_line
    and every time in start..=history.end() {
      history.position(time) == history.position(start) + speed * (time - start)
    }
}

// The position at which the disc will complete its next turn after this time.
spec fn next_turn_end(history: History, time: Int) -> Int {
  (history.turns_by(time) + 1) * history.holes * line_length
}

// The disc has completed a number of turns from the first tick that takes it that far.
proof fn turn_ends(history: History, turns: Int, time: Int) {
  require turns > 0
  claim (history.turns_by(time) >= turns)
    == (history.position(time) >= turns * history.holes * line_length)
}

// After one turn, there's none until the disc has gone all the way around again.
proof fn next_turn(history: History, rotor: Rotor, speed: Speed, start: Int, from: Int, time: Int) {
  require ends_with_beat(history, rotor, speed, start), start <= from <= time <= history.end()
  require time == from or history.position(time - 1) < next_turn_end(history, from)

  claim history.turns_by(time)
    == history.turns_by(from) + Int(history.position(time) >= next_turn_end(history, from))

  // No disc is fast enough to complete a second turn in the same tick.
  turn_ends(history, history.turns_by(from) + 2, time)
}

proof fn lists_next_turn(
  history: History,
  rotor: Rotor,
  speed: Speed,
  start: Int,
  times: [Int],
  from: Int,
  to: Int,
) {
  require ends_with_beat(history, rotor, speed, start), start <= from <= to <= history.end()
  require history.lists(:turn, times, start, from)

  spec to_go = next_turn_end(history, from) - history.position(start)

  require speed * (to - 1 - start) < to_go

  spec is_complete = speed * (to - start) >= to_go
  claim history.lists(:turn, if is_complete { times + [to] } else { times }, start, to)
  claim history.turns_by(to) == history.turns_by(from) + Int(is_complete)

  prove every time in from..to { history.turns_by(time) == history.turns_by(from) } by {
    prove speed * (time - start) <= speed * (to - 1 - start)
  }

  next_turn(history, rotor, speed, start, from, to)
}

proof fn beat_moves_disc(history: History, beat: HeardBeat, speed: Speed, rotor: Rotor) {
  require is_disc_at(history, rotor, history.end())

  spec later = history.with_beat(beat, speed)
  claim later.position(history.end()) == history.position(history.end())
  claim ends_with_beat(later, rotor, speed, history.end())
  claim is_disc_at(later, rotor.after(speed, ticks_per_line), later.end())

  prove every time in history.end()..=later.end() {
    later.distance(time) == history.distance(history.end()) + speed * (time - history.end())
  } by {
    during_beat(history, beat, speed, time - history.end())
  }

  prove later.lines_by(later.end())
    == history.lines_by(history.end()) + rotor.lines_finished(speed, ticks_per_line)
}

pub proof fn turns_join(
  earlier: History,
  later: History,
  from: Int,
  first: [Turn],
  second: [Turn],
) {
  require later.extends(earlier), from <= earlier.end()
  require are_turns_since(from, earlier, first), are_turns_since(earlier.end(), later, second)
  claim are_turns_since(from, later, first + second)

  lists_join(earlier, later, :turn, from, times_of(first), times_of(second))
}

proof fn lit_during_beat(history: History, rotor: Rotor, speed: Speed, start: Int, ticks: Ticks) {
  require ends_with_beat(history, rotor, speed, start)
  claim history.is_lit_at(start + ticks) == rotor.is_lit_after(speed, ticks)

  prove history.lines_by(start + ticks)
    == history.lines_by(start) + rotor.lines_finished(speed, ticks)
}

proof fn lit_is_kept(earlier: History, later: History, time: Int) {
  require later.extends(earlier), time <= earlier.end()
  claim later.is_lit_at(time) == earlier.is_lit_at(time)
}

proof fn sensor_stays_true(history: History, beat: HeardBeat, speed: Speed, rotor: Rotor) {
  require is_disc_at(history, rotor, history.end()), history.has_true_sensor()
  require every tick in 0..ticks_per_line {
    beat.sensor.has(tick) == hole_arrives(rotor, speed, history.was_lit_before(history.end()), tick)
  }

  spec later = history.with_beat(beat, speed)
  claim later.has_true_sensor()
  claim later.was_lit_before(later.end()) == rotor.is_lit_after(speed, ticks_per_line - 1)

  beat_moves_disc(history, beat, speed, rotor)
  prove every time in 0..later.end() {
    later.heard[time].sensor == (later.is_lit_at(time) and not later.was_lit_before(time))
  } by {
    spec tick = time - history.end()
    if tick < 0 {
      lit_is_kept(history, later, time)
    } else {
      lit_during_beat(later, rotor, speed, history.end(), tick)
    }

    if tick <= 0 {
      lit_is_kept(history, later, time - 1)
    } else {
      lit_during_beat(later, rotor, speed, history.end(), tick - 1)
    }
  }
}
