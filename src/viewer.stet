// Goes through the machinery's logs, a frame at a time.
import ./exposure { Beat, Exposure }
import ./machinery { Logbook }
import ./rotor { Rotor, Spin }
import ./standard {
  HoleCount, line_length, rated_speed, step_length, steps_per_line, ticks_per_line,
}

// A stretch of time that the viewer takes in as one picture. It ends when the receiver's disc
// completes a turn, or sooner if that disc is very slow or the time is up.
pub data Frame { completed_turn: Bool = false, lock_changes: List<LockChange> = [] }

pub data LockChange { seconds: F64, is_locked: Bool }

pub type Viewer {
  pub readonly holes: HoleCount,
  pub readonly ticks_per_second: F64,
  pub readonly tick: Int = 0,  // where the last frame ended
  pub readonly turns: Int = 0,
  pub readonly is_locked: Bool = false,
  log: Logbook,
  turns_read: Size = 0,
  lock_changes_read: Size = 0,
  lock_changes: List<LockChange> = [],  // those of the frame that's under way
  earlier: List<Beat> = [],             // what can still be seen of earlier logs
}

pub fn Viewer.new(holes: HoleCount, ticks_per_second: F64, take log: Logbook) -> Viewer {
  Viewer { holes, ticks_per_second, log }
}

// Goes on to the end of the next frame. Returns none if that needs the next log.
pub fn Viewer.next_frame(edit self, last_tick: Int) -> Frame? {
  longest_frame = @holes * ticks_per_line * 3 / 2
  turn_tick = @log.turns.get(@turns_read)?.tick else Int.max_value()
  end = min(min(last_tick, @tick + longest_frame), turn_tick)
  while @log.lock_ticks.get(@lock_changes_read) is some(tick) and tick <= end {
    @is_locked = not @is_locked
    @lock_changes.push(LockChange { seconds: F64(tick) / @ticks_per_second, is_locked: @is_locked })
    @lock_changes_read += 1
  }

  if end > @log.end_tick() { return none }
  completed_turn = end == turn_tick
  @tick = end
  @turns += Int(completed_turn)
  @turns_read += Int(completed_turn)
  Frame { completed_turn, lock_changes: replace(edit @lock_changes, []) }
}

// Gives up a log that has no more frames, so that it can be filled again. Call `open` next.
pub fn Viewer.close(edit self) -> Logbook {
  @earlier = @visible_beats(@log.end_tick())
  replace(edit @log, Logbook {})
}

pub fn Viewer.open(edit self, take log: Logbook) {
  (@log, @turns_read, @lock_changes_read) = (log, 0, 0)
}

pub fn Viewer.logged_ticks(self) -> Int { @log.end_tick() }

fn Viewer.beat(self) -> Int { (@tick - @log.first_tick) / ticks_per_line }

pub fn Viewer.seconds(self) -> F64 { F64(@tick) / @ticks_per_second }
pub fn Viewer.drive_percent(self) -> F64 { 100.0 * F64(@log.own[@beat()].drive) / F64(rated_speed) }

pub fn Viewer.camera_rotor(self) -> Rotor { @rotor_now(@log.camera[@beat()].spin) }
pub fn Viewer.own_rotor(self) -> Rotor { @rotor_now(@log.own[@beat()].spin) }

fn Viewer.rotor_now(self, spin: Spin) -> Rotor {
  var rotor = spin.rotor(@holes)
  _ = rotor.advance(spin.speed(), @tick % ticks_per_line)
  rotor
}

// How far the receiver's disc really is behind the camera's. The receiver isn't told this.
pub fn Viewer.lines_behind(self) -> F64 {
  apart = @camera_rotor().angle() - @own_rotor().angle()
  turn = @holes * line_length
  F64((apart + turn / 2).floor_mod(turn) - turn / 2) / F64(line_length)
}

pub fn Viewer.exposure(self) -> Exposure {
  Exposure {
    holes: @holes,
    ticks_per_second: @ticks_per_second,
    tick: @tick,
    beats: @visible_beats(@tick),
  }
}

// Goes back from a tick until each hole has had a whole line. A line has faded after three
// pictures, and has one beat at most for each of its steps, which limits the beats however slow the
// disc is.
fn Viewer.visible_beats(self, tick: Int) -> List<Beat> {
  most = 3 * @holes + 1 + steps_per_line
  var beats = List<Beat>(), lines = 0
  beats.reserve(@holes + 4)
  for index in reverse -@earlier.size..(tick - @log.first_tick).ceil_div(ticks_per_line) {
    beat = if index < 0 {
      @earlier[@earlier.size + index]
    } else {
      Beat {
        tick: @log.first_tick + index * ticks_per_line,
        camera: @log.camera[index],
        own: @log.own[index].spin,
      }
    }

    start = beat.own.rotor(@holes).angle_in_line
    end = start + beat.own.speed() * min(tick - beat.tick, ticks_per_line)
    if start / step_length == end / step_length { continue }
    beats.push(beat)
    lines += end / line_length
    if lines > @holes or beats.size == most { break }
  }

  beats.reverse()
  beats
}
