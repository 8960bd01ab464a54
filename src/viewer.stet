// Goes through the machinery's logs, a frame at a time.
part proofs/viewer

import ./exposure { Beat, Exposure }
import ./history { Event, History, list_goes_on, lists_join, past_is_kept }
import ./machinery { Logbook, Turn, are_turns_since, times_of, turns_join }
import ./rotor { Rotor, Spin }
import ./standard {
  HoleCount, line_length, rated_speed, step_length, steps_per_line, ticks_per_line,
}

// A stretch of time that the viewer takes in as one picture. It ends when the receiver's disc
// completes a turn, or sooner if that disc is very slow or the time is up.
pub data Frame { completed_turn: Bool = false, lock_changes: List<LockChange> = [] }

pub data LockChange { tick: Int, is_locked: Bool }

pub type Viewer {
  pub readonly holes: HoleCount,
  pub readonly ticks_per_second: F64,
  pub readonly tick: Int = 0,  // where the last frame ended
  pub readonly turns: Int = 0,
  pub readonly lines_in_last_turn: Int = 0,
  pub readonly is_locked: Bool = false,
  lines: Int = 0,  // in all of those turns
  log: Logbook,
  coming_turns: Deque<Turn> = Deque(),
  coming_lock_ticks: Deque<Int> = Deque(),
  earlier: List<Beat> = [],  // what can still be seen of earlier logs
  pub readonly history: ProofOnly<History>,
}
  claim @holes == @history.holes and 0 <= @tick <= @history.end()
  claim @log.first_tick + @log.times.size * ticks_per_line <= @history.end()
  // The lock that a user sees is the receiver's own, as it was at this tick.
  claim @is_locked == @history.is_locked_at(@tick)
  // Each turn that the disc has completed is counted once, and had one line for each hole.
  claim @turns == @history.turns_by(@tick) and @lines == @turns * @holes
  claim @turns == 0 or @lines_in_last_turn == @holes
  // No event that has been logged is lost or repeated, even where two logs join.
  claim are_turns_since(@tick, @history, @coming_turns.items())
  claim @history.lists(:lock_change, @coming_lock_ticks.items(), @tick, @history.end())

// Takes a log with no beats, which says where the discs start.
pub fn Viewer.new(
  holes: HoleCount,
  ticks_per_second: F64,
  take log: Logbook,
  history: ProofOnly<History>,
) -> Viewer {
  proved require log.first_tick == 0 and log.times.is_empty()
  proved require history.holes == holes and history.end() == 0
  claim result.history == history and result.turns == 0

  Viewer { holes, ticks_per_second, log, history }
}

// How far the viewer has got.
pub data Mark { tick: Int, turns: Int }

pub spec fn Viewer.mark(self) -> Mark { Mark { tick: @tick, turns: @turns } }

// Whether a frame has all that's happened since a mark. That's each change of the lock, and at most
// one turn, which the frame's last tick completed.
pub spec fn Viewer.is_frame_since(self, mark: Mark, frame: Frame) -> Bool {
  are_lock_changes(frame.lock_changes, @history, mark.tick, @tick)
    and @turns == mark.turns + Int(frame.completed_turn)
    and (not frame.completed_turn or (@turns > 0 and @history.has(:turn, @tick)))
}

// Goes on to the end of the next frame. Returns none if that needs the next log.
pub fn Viewer.next_frame(edit self, last_tick: Int) -> Frame? {
  require @tick <= last_tick

  claim @history == old @history
  claim match result {
    some(frame) => @is_frame_since(old @mark(), frame)
    none => @mark() == old @mark()
  }

  longest_frame = @holes * ticks_per_line * 3 / 2
  var end = min(last_tick, @tick + longest_frame)
  if @coming_turns.first() is some(turn) { end = min(end, turn.tick) }
  if end > @log.end_tick() { return none }

  proof takes_turn(@history, @coming_turns.items(), @tick, end)
  lock_changes = take_lock_changes(edit @coming_lock_ticks, edit @is_locked, @tick, end, @history)
  @tick = end
  if @coming_turns.first()?.tick != end { return Frame { lock_changes } }

  turn = @coming_turns.remove(0)
  @turns += 1
  @lines_in_last_turn = turn.lines - @lines
  @lines = turn.lines
  Frame { completed_turn: true, lock_changes }
}

// Brings the lock up to date, from one tick to a later one.
fn take_lock_changes(
  edit ticks: Deque<Int>,
  edit is_locked: Bool,
  from: Int,
  to: Int,
  history: ProofOnly<History>,
) -> List<LockChange> {
  proved require from <= to <= history.end() and is_locked == history.is_locked_at(from)
  proved require history.lists(:lock_change, ticks.items(), from, history.end())
  claim is_locked == history.is_locked_at(to) and are_lock_changes(result, history, from, to)
  claim history.lists(:lock_change, ticks.items(), to, history.end())

  var changes = List<LockChange>()
  spec var now = from
  while ticks.first() is some(next) and next <= to {
    invariant from <= now <= to and is_locked == history.is_locked_at(now)

    proof takes_lock_change(history, changes, ticks.items(), from, now, next)
    spec now = next
    is_locked = not is_locked
    changes.push(LockChange { tick: ticks.remove(0), is_locked })
  }

  proof takes_lock_change(history, changes, ticks.items(), from, now, to)
  changes
}

spec fn are_lock_changes(changes: [LockChange], history: History, from: Int, to: Int) -> Bool {
  history.lists(:lock_change, changes.map(change => change.tick), from, to)
    and every change in changes { change.is_locked == history.is_locked_at(change.tick) }
}

// Gives up a log that has no more frames, so that it can be filled again. Call `open` next.
pub fn Viewer.close(edit self) -> Logbook {
  claim @history == old @history and @mark() == old @mark()

  @earlier = @visible_beats(@log.end_tick())
  replace(edit @log, Logbook {})
}

pub fn Viewer.open(edit self, take log: Logbook, history: ProofOnly<History>) {
  // It's given each log once, and in order.
  proved require log.tells(@history, history)
  claim @history == history and @mark() == old @mark()

  proof {
    past_is_kept(@history, history, @tick)
    turns_join(@history, history, @tick, @coming_turns.items(), log.turns)
    lists_join(@history, history, :lock_change, @tick, @coming_lock_ticks.items(), log.lock_ticks)
  }

  push_all(edit @coming_turns, log.turns)
  push_all(edit @coming_lock_ticks, log.lock_ticks)
  (@log, @history) = (log, history)
}

fn push_all<T: Plain>(edit queue: Deque<T>, items: [T]) {
  claim identical(queue.items(), old queue.items() + items)

  for item in items { queue.push_back(item) }
}

// The tick at which its log ends.
pub fn Viewer.log_end_tick(self) -> Int { @log.end_tick() }

fn Viewer.beat(self) -> Int { (@tick - @log.first_tick) / ticks_per_line }

pub fn Viewer.seconds_at(self, tick: Int) -> F64 { F64(tick) / @ticks_per_second }
pub fn Viewer.seconds(self) -> F64 { @seconds_at(@tick) }
pub fn Viewer.drive_percent(self) -> F64 { 100.0 * F64(@log.own[@beat()].drive) / F64(rated_speed) }

pub fn Viewer.camera_rotor(self) -> Rotor { @rotor_now(@log.camera[@beat()].spin) }
pub fn Viewer.own_rotor(self) -> Rotor { @rotor_now(@log.own[@beat()].spin) }

fn Viewer.rotor_now(self, spin: Spin) -> Rotor {
  var rotor = spin.rotor(@holes)
  _ = rotor.advance(spin.speed(), @tick % ticks_per_line)
  rotor
}

// How far the receiver's disc really is behind the camera's. The receiver isn't told this.
pub fn Viewer.lines_behind(self) -> F64 {
  apart = @camera_rotor().angle() - @own_rotor().angle()
  turn = @holes * line_length
  F64((apart + turn / 2).floor_mod(turn) - turn / 2) / F64(line_length)
}

pub fn Viewer.exposure(self) -> Exposure {
  Exposure {
    holes: @holes,
    ticks_per_second: @ticks_per_second,
    tick: @tick,
    beats: @visible_beats(@tick),
  }
}

// Goes back from a tick until each hole has had a whole line. A line has faded after three
// pictures, and has one beat at most for each of its steps, which limits the beats however slow the
// disc is.
fn Viewer.visible_beats(self, tick: Int) -> List<Beat> {
  most = 3 * @holes + 1 + steps_per_line
  var beats = List<Beat>(), lines = 0
  beats.reserve(@holes + 4)
  for index in reverse -@earlier.size..(tick - @log.first_tick).ceil_div(ticks_per_line) {
    beat = if index < 0 {
      @earlier[@earlier.size + index]
    } else {
      Beat {
        tick: @log.first_tick + index * ticks_per_line,
        camera: @log.camera[index],
        own: @log.own[index].spin,
      }
    }

    start = beat.own.rotor(@holes).angle_in_line
    end = start + beat.own.speed() * min(tick - beat.tick, ticks_per_line)
    if start / step_length == end / step_length { continue }
    beats.push(beat)
    lines += end / line_length
    if lines > @holes or beats.size == most { break }
  }

  beats.reverse()
  beats
}
