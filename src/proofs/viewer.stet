// Why taking the logged events in order keeps the viewer in step with the history.
part of viewer

// Nothing happens before a list's first time, and what's left of the list is still complete.
proof fn takes_first(history: History, event: Event, times: [Int], from: Int, to: Int) {
  require history.lists(event, times, from, history.end())

  spec is_first = times.first() == to

  require to <= (times.first() else to), to <= history.end(), is_first or from <= to

  claim from <= to and is_first == (from < to and history.has(event, to))
  claim every time in from + 1..to { not history.has(event, time) }
  claim history.lists(event, if is_first { times[1..] } else { times }, to, history.end())
}

proof fn nothing_changes(history: History, event: Event, from: Int, to: Int) {
  require from <= to, every time in from + 1..=to { not history.has(event, time) }
  decreases to - from
  claim match event {
    :turn => history.turns_by(to) == history.turns_by(from)
    :lock_change => history.is_locked_at(to) == history.is_locked_at(from)
  }

  if from < to { nothing_changes(history, event, from, to - 1) }
}

proof fn takes_lock_change(
  history: History,
  changes: [LockChange],
  ticks: [Int],
  from: Int,
  now: Int,
  to: Int,
) {
  require from <= now, are_lock_changes(changes, history, from, now)
  require history.lists(:lock_change, ticks, now, history.end())

  spec is_change = ticks.first() == to

  require to <= (ticks.first() else to), to <= history.end(), is_change or now <= to
  require Int.min_value() <= to <= Int.max_value()

  spec change = LockChange { tick: to, is_locked: history.is_locked_at(to) }
  claim now <= to and is_change == (change.is_locked != history.is_locked_at(now))
  claim are_lock_changes(if is_change { changes + [change] } else { changes }, history, from, to)
  claim history.lists(:lock_change, if is_change { ticks[1..] } else { ticks }, to, history.end())

  spec taken = changes.map(each => each.tick)
  takes_first(history, :lock_change, ticks, now, to)
  list_goes_on(history, :lock_change, taken, from, now, to)
  if now < to { nothing_changes(history, :lock_change, now, to - 1) }
}

proof fn takes_turn(history: History, turns: [Turn], from: Int, to: Int) {
  require from >= 0, are_turns_since(from, history, turns)

  spec is_turn = turns.size > 0 and turns[0].tick == to

  require turns.size == 0 or to <= turns[0].tick, to <= history.end(), is_turn or from <= to

  claim from <= to and history.turns_by(to) == history.turns_by(from) + Int(is_turn)
  claim if is_turn {
    history.has(:turn, to) and turns[0].lines == history.turns_by(to) * history.holes
  }

  claim are_turns_since(to, history, if is_turn { turns[1..] } else { turns })

  takes_first(history, :turn, times_of(turns), from, to)
  if from < to {
    nothing_changes(history, :turn, from, to - 1)
    turn_ends_with_a_line(history, to)
  }
}

// No disc is fast enough to finish two lines in a tick.
proof fn turn_ends_with_a_line(history: History, time: Int) {
  require 0 < time <= history.end()

  spec turns = history.turns_by(time)
  claim if turns != history.turns_by(time - 1) {
    turns == history.turns_by(time - 1) + 1 and history.lines_by(time) == turns * history.holes
  }
}
