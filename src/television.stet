// The whole set. Its machinery runs a little ahead of the viewer, who then reads what it did.
import parallel
import ./camera { Camera }
import ./drilling { Discs }
import ./exposure { Afterimage }
import ./judge { judge_after }
import ./kit { Kit }
import ./machinery { CameraEnd, Logbook, ReceiverEnd }
import ./motor { Seconds }
import ./standard { ticks_per_line }
import ./viewer { Frame, Viewer }

pub const usual_beats_per_log = 2048

// A shorter run would be over by the time that threads had started.
const fewest_logs_for_threads = 8

pub type Television {
  pub readonly discs: Discs,
  pub readonly camera: Frozen<Camera>,
  pub readonly viewer: Viewer,
  camera_end: CameraEnd,
  receiver_end: ReceiverEnd,
  beats_per_log: Size,
}
  claim @camera_end.tick == @receiver_end.history.end()
  // The viewer has been given all that the receiver's end has done.
  claim @viewer.history == @receiver_end.history

pub fn Television.new(kit: Kit, beats_per_log: Size = usual_beats_per_log) -> Television {
  require beats_per_log > 0

  discs = kit.discs()
  holes = discs.plan().holes.size
  var camera_end = CameraEnd(kit, holes), receiver_end = ReceiverEnd(kit, holes), log = Logbook {}
  camera_end.run(0, edit log)
  receiver_end.run(edit log)
  camera = Frozen.of(Camera(discs.camera, kit.silhouettes))
  viewer = Viewer(holes, kit.ticks_per_second(holes), log, receiver_end.history)
  Television { discs, camera, viewer, camera_end, receiver_end, beats_per_log }
}

pub fn Television.seconds(self) -> F64 { @viewer.seconds() }

pub fn Television.is_locked(self) -> Bool {
  // It's the judge's verdict on all that the receiver had heard when the last frame ended.
  spec history = @receiver_end.history
  claim result == judge_after(history.holes, history.heard[..@viewer.tick]).is_locked()

  @viewer.is_locked
}

// The light that lingers in the viewer's eye, for each step of a turn.
pub fn Television.afterimage(self) -> Afterimage { @viewer.exposure().afterimage(@camera.value) }

fn Television.tick_at(self, seconds: Seconds) -> Int {
  (seconds * @viewer.ticks_per_second).ceil().to_int() else panic("both numbers have ranges")
}

pub fn Television.has_run_for(self, seconds: Seconds) -> Bool { @viewer.tick >= @tick_at(seconds) }

// Runs to the end of the next frame. Returns none once the set has been on for `until` seconds.
pub fn Television.next_frame(edit self, until: Seconds) -> Frame? {
  @next_frame_by(@tick_at(until))
}

fn Television.next_frame_by(edit self, last_tick: Int) -> Frame? {
  claim match result {
    some(frame) => @viewer.is_frame_since(old @viewer.mark(), frame)
    none => @viewer.mark() == old @viewer.mark() and @viewer.tick >= last_tick
  }

  if @viewer.tick >= last_tick { return none }
  loop {
    if @viewer.next_frame(last_tick) is some(frame) { return frame }
    var log = @viewer.close()
    @camera_end.run(@beats_per_log, edit log)
    @receiver_end.run(edit log)
    @viewer.open(log, @receiver_end.history)
  }
}

// Shows the viewer each frame that `next_frame` would give. The two ends of the wire run on cores
// of their own, with the camera's one log ahead.
pub inline fn Television.play(edit self, until: Seconds, on_frame: nonblocking fn(Frame, Viewer)) {
  last_tick = @tick_at(until)
  logs = (last_tick - @viewer.log_end_tick() - 1) / (@beats_per_log * ticks_per_line)
  if logs >= fewest_logs_for_threads {
    var ahead = Logbook {}
    beats = @beats_per_log
    edit viewer = @viewer
    edit camera_end = @camera_end
    edit receiver_end = @receiver_end
    camera_end.run(beats, edit ahead)
    for left in reverse 0..logs {
      // The viewer has had each log that's complete, and `ahead` is the next, unless none is left.
      invariant viewer.history == receiver_end.history
      invariant if left > 0 {
        ahead.first_tick == receiver_end.history.end()
          and camera_end.tick == ahead.first_tick + ahead.times.size * ticks_per_line
      } else {
        camera_end.tick == receiver_end.history.end()
      }

      (started, _) = parallel.both_complete(
        () => {
          while viewer.next_frame(last_tick) is some(frame) { on_frame(frame, viewer) }
          var log = viewer.close()
          if left > 0 { camera_end.run(beats, edit log) }
          log
        },
        () => receiver_end.run(edit ahead),
      )

      viewer.open(replace(edit ahead, started), receiver_end.history)
    }
  }

  while @next_frame_by(last_tick) is some(frame) { on_frame(frame, @viewer) }
}
