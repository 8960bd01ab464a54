// The helpers that run a set in any test, and the tests of what reaches its picture and its
// steering. The others on whole sets are in honest_lock, pull_in, crackle, turns, drilled_set and
// plain_comparison.tests.
import ./drilling { Drilling }
import ./kit { Dropout, parse }
import ./motor { Drag, Faults }
import ./raster { Line }
import ./sample_kits { Mishap, any_kit, harbor, kit_with, rough_kit }
import ./samples { still }
import ./stage { Silhouette, Waypoint }
import ./viewer { LockChange }

// Runs until the set has been on for this long, and returns the lock's changes on the way.
pub fn run_until(edit set: Television, until: Seconds) -> List<LockChange> {
  var changes = List<LockChange>()
  while set.next_frame(until) is some(frame) { changes.extend(frame.lock_changes) }
  changes
}

// The same, with just whether each change left it locked.
pub fn locks_until(edit set: Television, until: Seconds) -> List<Bool> {
  run_until(edit set, until).map(change => change.is_locked)
}

// Runs to the end of the next frame, but for no more than these ticks.
pub fn next_frame_within(edit set: Television, ticks: Int) -> Frame? {
  set.next_frame_by(set.viewer.tick + ticks)
}

// Runs one tick, and returns whether the receiver's disc completed a turn.
pub fn run_tick(edit set: Television) -> Bool {
  next_frame_within(edit set, 1)?.completed_turn == true
}

// The last line that each hole finished.
pub fn last_turn(set: Television) -> List<Line> {
  (this_turn, turn_before) = set.viewer.exposure().lines(set.camera.value)
  this_turn + turn_before[this_turn.size..]
}

test "a drag or a dropout counts for each beat that starts during it, and no other" {
  // The harbor's beats start every 0.0025 seconds, and its second log starts at 5.12.
  (from_seconds, for_seconds, beats) = each(
    (5.0, 1e-6, 1),
    (5.0001, 0.0023, 0),
    (5.1174, 0.0002, 1),
    (5.1199, 0.0002, 1),
    (5.1174, 0.005, 2),
  )
  var kit = parse(harbor)
  kit.dropouts = [Dropout { from_seconds, for_seconds }]
  kit.camera_motor = Faults {
    lag_seconds: 0.0,
    drags: [Drag { from_seconds, for_seconds, percent: 100.0 }],
  }

  var end = CameraEnd(kit, 32), log = Logbook {}, dead_beats = 0
  for _ in 0..2 {
    end.run(usual_beats_per_log, edit log)
    for index, beat in log.camera[..usual_beats_per_log] {
      start = F64(log.first_tick / ticks_per_line + index) / 400.0
      expect beat.is_wire_dead == (from_seconds <= start < from_seconds + for_seconds)
      expect beat.is_wire_dead == (beat.spin.speed() == 0)
      dead_beats += Int(beat.is_wire_dead)
    }
  }

  expect dead_beats == beats
}

test "a locked set shows the silhouette the right way up" {
  var set = Television(Kit {
    ..rough_kit(),
    receiver_start_degrees: each(0.0, 100.0, 180.0, -20.0),
    silhouettes: [still(["..##", "...."])],
  })

  _ = run_until(edit set, 8.0)
  (right, left) = (last_turn(set)[0].light, last_turn(set)[7].light)
  expect [left[100], right[100], left[30], right[30]] == [192, 0, 192, 192]
}

test "a moving silhouette moves on the screen" {
  route = [Waypoint { x: 0.0, y: 0.5 }, Waypoint { seconds: 5.0, x: 1.0, y: 0.5 }]
  bar = Silhouette { poses: [["#", "#", "#", "#", "#"]], height: 0.6, route }
  var set = Television(Kit { ..rough_kit(), silhouettes: [bar] })
  dark_lines = [6.75, 9.5].map(seconds => {
    _ = run_until(edit set, seconds)
    last_turn(set).filter(line => line.light[68] == 0).map(line => line.hole)
  })

  // The bar is 11.4 mm wide. Its center is 105.6 mm from the spindle, and later 128.1 mm.
  expect dark_lines == [[5, 6], [0, 1]]
}

test "the viewer sees a completed turn whole, and nothing once the disc has stopped" {
  var kit = Kit { ..rough_kit(), silhouettes: [still(["..##", "...."])] }
  kit.receiver_motor.lag_seconds = 0.05
  kit.receiver_motor.drags = [Drag { from_seconds: 6.0, for_seconds: 9.0, percent: 100.0 }]
  var set = Television(kit)
  _ = run_until(edit set, 5.0)
  expect set.next_frame(6.0)?.completed_turn == true
  expect set.afterimage().light == last_turn(set).flat_map(line => copy line.light[..])
  _ = run_until(edit set, 8.0)
  expect set.afterimage().light == List.filled(8 * 128, u8(0))
}

test "what's on the stage makes no difference to the steering" {
  var bright = Television(rough_kit())
  var dark = Television(Kit { ..rough_kit(), silhouettes: [still(["####"])] })
  expect run_until(edit bright, 7.0) == run_until(edit dark, 7.0)
    and bright.viewer.lines_behind() == dark.viewer.lines_behind()
}

test "the drilling makes no difference to the lock or the turns" (_run: u8) {
  (kit, seconds) = any_kit()
  var drilled = Television(kit)
  var perfect =
    Television(Kit { ..kit, camera_drilling: Drilling {}, receiver_drilling: Drilling {} })
  while perfect.next_frame(seconds) is some(frame) {
    expect drilled.next_frame(seconds) == frame and drilled.seconds() == perfect.seconds()
    expect drilled.viewer.lines_in_last_turn == perfect.viewer.lines_in_last_turn
    expect drilled.viewer.lines_behind() == perfect.viewer.lines_behind()
  }
}

test "with the wire cut, nothing about the camera reaches the receiver" {
  kit = Kit { ..rough_kit(), dropouts: [Dropout { from_seconds: 0.0, for_seconds: 9.0 }] }
  other = Kit { ..kit, camera_motor: Faults { error_percent: -9.0 }, camera_start_degrees: 77.0 }
  var first = Television(kit), second = Television(other)
  expect run_until(edit first, 5.0).is_empty() and run_until(edit second, 5.0).is_empty()
  expect first.viewer.turns == second.viewer.turns
  expect first.viewer.own_rotor() == second.viewer.own_rotor()
}

test "playing on several cores gives the same frames, and leaves the set able to go on" {
  kit = kit_with([Mishap { part: :receiver, start: 0, length: 200, strength: 200 }])
  (until, beats) = (each(0.0, 0.5, 9.0, 9.001), each(1, 16, 50))
  var set = Television(kit, beats), stepped = Television(kit), played = List<(Frame, F64)>()
  set.play(until, (frame, viewer) => played.push((frame, viewer.lines_behind())))
  for (frame, behind) in played {
    expect stepped.next_frame(until) == frame and stepped.viewer.lines_behind() == behind
  }

  expect stepped.next_frame(until) is none and set.afterimage() == stepped.afterimage()
  expect run_until(edit set, 13.0) == run_until(edit stepped, 13.0)
    and set.viewer.lines_behind() == stepped.viewer.lines_behind()
}
