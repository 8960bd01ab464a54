// All that has happened at the receiver's end since it was switched on. It's only for proofs, which
// measure the logs and the viewer against it. A time is the number of ticks that had run.
import ./heard_beat { HeardBeat }
import ./judge { Input, inputs, judge_after, run_goes_on }
import ./rotor { Speed }
import ./standard { HoleCount, Ticks, line_length, ticks_per_line }

// What the receiver heard at each tick, and how far its disc moved.
pub spec data History {
  holes: HoleCount,
  lead_in: Size,  // how far the disc started short of its zero mark
  heard: List<Input> = [],
  speeds: List<Speed> = [],
} where heard.size == speeds.size and lead_in < holes * line_length

pub type Event = turn | lock_change

pub spec fn History.end(self) -> Int { @heard.size }

pub spec fn History.is_locked_at(self, time: Int) -> Bool {
  opaque
  judge_after(@holes, @heard[..min(max(time, 0), @end())]).is_locked()
}

pub spec fn History.distance(self, time: Int) -> Int {
  opaque

  claim result >= 0

  @speeds[..min(max(time, 0), @end())].sum()
}

// How far the disc has gone since it was first at its zero mark. Before that, it's negative.
pub spec fn History.position(self, time: Int) -> Int { @distance(time) - @lead_in }

pub spec fn History.lines_by(self, time: Int) -> Int { @position(time).floor_div(line_length) }
pub spec fn History.turns_by(self, time: Int) -> Int { max(@lines_by(time), 0) / @holes }

// Whether a timing hole is at the sensor. There's one at the start of every line but the first.
pub spec fn History.is_lit_at(self, time: Int) -> Bool {
  opaque
  16 * @position(time).floor_mod(line_length) < line_length
    and @lines_by(time).floor_mod(@holes) != 0
}

// A hole that's there as the set is switched on can't be timed.
pub spec fn History.was_lit_before(self, time: Int) -> Bool { time == 0 or @is_lit_at(time - 1) }

// Whether the sensor gave a pulse as each of the disc's timing holes arrived, and at no other tick.
pub spec fn History.has_true_sensor(self) -> Bool {
  opaque
  every time, input in @heard {
    input.sensor == (@is_lit_at(time) and not @was_lit_before(time))
  }
}

pub spec fn History.has(self, event: Event, time: Int) -> Bool {
  opaque
  match event {
    :turn => @turns_by(time) != @turns_by(time - 1)
    :lock_change => @is_locked_at(time) != @is_locked_at(time - 1)
  }
}

// Whether these are the times of all such events after `from` and up to `to`, each once and in
// order.
pub spec fn History.lists(self, event: Event, times: [Int], from: Int, to: Int) -> Bool {
  opaque
  is_in_order = every later in 0..times.size {
    every earlier in 0..later { times[earlier] < times[later] }
  }

  is_true = every time in times { from < time <= to and @has(event, time) }
  is_complete = every time in from + 1..=to { times.has(time) or not @has(event, time) }
  is_in_order and is_true and is_complete
}

pub spec fn History.extends(self, earlier: History) -> Bool {
  @holes == earlier.holes
    and @lead_in == earlier.lead_in
    and earlier.heard.is_prefix_of(@heard)
    and earlier.speeds.is_prefix_of(@speeds)
}

pub spec fn History.with_beat(self, beat: HeardBeat, speed: Speed) -> History {
  opaque

  claim result.extends(self) and result.heard == @heard + inputs(beat)

  History {
    holes: @holes,
    lead_in: @lead_in,
    heard: @heard + inputs(beat),
    speeds: @speeds + steady(speed, ticks_per_line),
  }
}

spec fn steady(speed: Speed, ticks: Int) -> [Speed] {
  claim result.size == max(ticks, 0)
  claim every done in 0..=result.size { result[..done].sum() == speed * done }

  if ticks <= 0 { [] } else { steady(speed, ticks - 1) + [speed] }
}

pub proof fn during_beat(history: History, beat: HeardBeat, speed: Speed, ticks: Ticks) {
  spec later = history.with_beat(beat, speed)
  spec judge = judge_after(history.holes, history.heard)
  claim later.distance(history.end() + ticks) == history.distance(history.end()) + speed * ticks
  claim later.is_locked_at(history.end() + ticks) == judge.run(beat, ticks).is_locked()

  run_goes_on(history.holes, history.heard, beat, ticks)
  prove later.speeds[..history.end() + ticks]
    == history.speeds + steady(speed, ticks_per_line)[..ticks]
}

// Wherever the disc starts, it has really gone all the way around for each turn that's counted.
// What's left over is less than a turn, and the lead-in.
pub proof fn turns_are_whole(history: History, time: Int) {
  spec turn = history.holes * line_length
  spec left_over = history.distance(time) - history.turns_by(time) * turn
  claim 0 <= left_over < turn + history.lead_in
}

pub proof fn past_is_kept(earlier: History, later: History, time: Int) {
  require later.extends(earlier), time <= earlier.end()
  claim later.distance(time) == earlier.distance(time)
  claim later.is_locked_at(time) == earlier.is_locked_at(time)
}

pub proof fn lists_join(
  earlier: History,
  later: History,
  event: Event,
  from: Int,
  first: [Int],
  second: [Int],
) {
  require later.extends(earlier), from <= earlier.end()
  require earlier.lists(event, first, from, earlier.end())
  require later.lists(event, second, earlier.end(), later.end())
  claim later.lists(event, first + second, from, later.end())

  prove every time in from + 1..=earlier.end() {
    later.has(event, time) == earlier.has(event, time)
  } by {
    past_is_kept(earlier, later, time - 1)
    past_is_kept(earlier, later, time)
  }
}

pub proof fn list_goes_on(
  history: History,
  event: Event,
  times: [Int],
  start: Int,
  from: Int,
  to: Int,
) {
  require start <= from <= to, history.lists(event, times, start, from)
  require every time in from + 1..to { not history.has(event, time) }

  spec longer = if from < to and history.has(event, to) { times + [to] } else { times }
  claim history.lists(event, longer, start, to)
}
