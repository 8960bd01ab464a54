// How a tracker changes over several ticks.
part of tracker

// While it stays in count, each pulse is one line, and the one after the last line starts a
// picture.
pub proof fn counts_each_pulse(tracker: Tracker, has_pulse: Bool) {
  spec next = tracker.next(has_pulse)
  claim if next.is_at_start() { has_pulse and next.line == 1 }
  claim if (tracker.line, next.line) is (some(was), some(line)) {
    if next.is_at_start() { was == tracker.holes - 1 } else { line == was + Int(has_pulse) }
  }
}

pub proof fn quiet_ticks(tracker: Tracker, pulses: Pulses, from: Ticks, to: Ticks) {
  require from <= to, every tick in from..to { not pulses.has(tick) }
  decreases to

  spec before = tracker.run(pulses, from)
  claim tracker.run(pulses, to) == Run { ..before, tracker: before.tracker.after_wait(to - from) }

  if from < to {
    quiet_ticks(tracker, pulses, from, to - 1)
    waits_add_up(before.tracker, to - 1 - from)
  }
}

proof fn usual_speed_is_right(gap: Int) {
  require 0 < gap < 256
  claim usual_speeds[gap] == line_length / gap
}

proof fn one_pulse(tracker: Tracker, pulses: Pulses, tick: Tick) {
  require every other in 0..ticks_per_line { pulses.has(other) == (other == tick) }

  spec waited = tracker.after_wait(tick)
  claim tracker.run(pulses, ticks_per_line) == Run {
    tracker: waited.next(true).after_wait(ticks_per_line - 1 - tick),
    starts: Int(waited.next(true).is_at_start()),
    wander: waited.next_wander(true),
  }

  quiet_ticks(tracker, pulses, 0, tick)
  quiet_ticks(tracker, pulses, tick + 1, ticks_per_line)
}

// If a wait leaves it in count, so does a shorter one.
pub proof fn runs_steadily(tracker: Tracker, ticks: Ticks, all: Ticks) {
  require ticks <= all, tracker.after_wait(all).angle() is not none
  claim 0 <= all * tracker.average_speed <= longest_double_gap
  claim tracker.angle() is some(angle)
    and tracker.after_wait(ticks).angle() == angle + ticks * tracker.average_speed
    and tracker.after_wait(all).angle() == angle + all * tracker.average_speed
}

proof fn waits_add_up(tracker: Tracker, ticks: Ticks) {
  require ticks < ticks_per_line

  spec waited = tracker.after_wait(ticks)
  claim waited.next(false) == tracker.after_wait(ticks + 1)
  claim waited.next_wander(false) == 0 and not waited.next(false).is_at_start()
}

// What a Course's `wander` promises, for any two ticks of a beat.
pub proof fn wander_is_a_bound(tracker: Tracker, pulses: Pulses, from: Ticks, to: Ticks) {
  require from <= to
  decreases to

  spec before = tracker.run(pulses, from)
  spec after = tracker.run(pulses, to)
  claim before.starts <= after.starts
  claim if after.wander < wild and after.tracker.angle() is not none {
    before.tracker.angle() is not none
      and (before.distance() + (to - from) * after.tracker.average_speed - after.distance()).abs()
        <= after.wander
  }

  if from < to {
    spec last = tracker.run(pulses, to - 1)
    wander_is_a_bound(tracker, pulses, from, to - 1)
    wander_of_tick(last.tracker, pulses.has(to - 1), to - from)
  }
}

proof fn wander_of_tick(tracker: Tracker, has_pulse: Bool, ticks: Ticks) {
  spec next = tracker.next(has_pulse)
  spec wander = tracker.next_wander(has_pulse)
  spec turn = if next.is_at_start() { tracker.holes * line_length } else { 0 }
  claim if wander < wild and next.angle() is some(angle) {
    tracker.angle() is some(was)
      and (
        was
          + tracker.average_speed
          - angle
          - turn
          + ticks * (next.average_speed - tracker.average_speed)
      ).abs() <= wander
  }
}
