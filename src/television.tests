import sim
import ./drilling { Drilling }
import ./kit { Dropout, parse }
import ./motor { Drag, Faults }
import ./plain_television
import ./raster { Line }
import ./viewer { LockChange }
import ./sample_kits { Mishap, any_kit, any_start, harbor, kit_with, rough_kit, walker }
import ./samples { any_between, spiral_plan, still }
import ./standard { line_length }
import ./stage { Silhouette, Waypoint }

// Runs until the set has been on for this long, and returns the lock's changes on the way.
pub fn run_until(edit set: Television, until: Seconds) -> List<LockChange> {
  var changes = List<LockChange>()
  while set.next_frame(until) is some(frame) { changes.extend(frame.lock_changes) }
  changes
}

// The same, with just whether each change left it locked.
pub fn locks_until(edit set: Television, until: Seconds) -> List<Bool> {
  run_until(edit set, until).map(change => change.is_locked)
}

// Runs to the end of the next frame, but for no more than these ticks.
pub fn next_frame_within(edit set: Television, ticks: Int) -> Frame? {
  set.next_frame_by(set.viewer.tick + ticks)
}

// Runs one tick, and returns whether the receiver's disc completed a turn.
pub fn run_tick(edit set: Television) -> Bool {
  next_frame_within(edit set, 1)?.completed_turn == true
}

// The afterimage's light, with the camera's gains.
fn Television.light_seen(self) -> List<F32> {
  Afterimage { light, gains } = @afterimage()
  List.filled_by(light.size, step => F32(light[step]) * (gains?.get(step) else 1.0))
}

// The last line that each hole finished.
pub fn last_turn(set: Television) -> List<Line> {
  (this_turn, turn_before) = set.viewer.exposure().lines(set.camera.value)
  this_turn + turn_before[this_turn.size..]
}

test "a drag or a dropout counts for each beat that starts during it, and no other" {
  // The harbor's beats start every 0.0025 seconds, and its second log starts at 5.12.
  (from_seconds, for_seconds, beats) = each(
    (5.0, 1e-6, 1),
    (5.0001, 0.0023, 0),
    (5.1174, 0.0002, 1),
    (5.1199, 0.0002, 1),
    (5.1174, 0.005, 2),
  )
  var kit = parse(harbor)
  kit.dropouts = [Dropout { from_seconds, for_seconds }]
  kit.camera_motor = Faults {
    lag_seconds: 0.0,
    drags: [Drag { from_seconds, for_seconds, percent: 100.0 }],
  }

  var end = CameraEnd(kit, 32), log = Logbook {}, dead_beats = 0
  for _ in 0..2 {
    end.run(usual_beats_per_log, edit log)
    for index, beat in log.camera[..usual_beats_per_log] {
      start = F64(log.first_tick / ticks_per_line + index) / 400.0
      expect beat.is_wire_dead == (from_seconds <= start < from_seconds + for_seconds)
      expect beat.is_wire_dead == (beat.spin.speed() == 0)
      dead_beats += Int(beat.is_wire_dead)
    }
  }

  expect dead_beats == beats
}

test "a locked set shows the silhouette the right way up" {
  var set = Television(Kit {
    ..rough_kit(),
    receiver_start_degrees: each(0.0, 100.0, 180.0, -20.0),
    silhouettes: [still(["..##", "...."])],
  })

  _ = run_until(edit set, 8.0)
  (right, left) = (last_turn(set)[0].light, last_turn(set)[7].light)
  expect [left[100], right[100], left[30], right[30]] == [192, 0, 192, 192]
}

test "a moving silhouette moves on the screen" {
  route = [Waypoint { x: 0.0, y: 0.5 }, Waypoint { seconds: 5.0, x: 1.0, y: 0.5 }]
  bar = Silhouette { poses: [["#", "#", "#", "#", "#"]], height: 0.6, route }
  var set = Television(Kit { ..rough_kit(), silhouettes: [bar] })
  dark_lines = [6.75, 9.5].map(seconds => {
    _ = run_until(edit set, seconds)
    last_turn(set).filter(line => line.light[68] == 0).map(line => line.hole)
  })

  // The bar is 11.4 mm wide. Its center is 105.6 mm from the spindle, and later 128.1 mm.
  expect dark_lines == [[5, 6], [0, 1]]
}

test "the viewer sees a completed turn whole, and nothing once the disc has stopped" {
  var kit = Kit { ..rough_kit(), silhouettes: [still(["..##", "...."])] }
  kit.receiver_motor.lag_seconds = 0.05
  kit.receiver_motor.drags = [Drag { from_seconds: 6.0, for_seconds: 9.0, percent: 100.0 }]
  var set = Television(kit)
  _ = run_until(edit set, 5.0)
  expect set.next_frame(6.0)?.completed_turn == true
  expect set.afterimage().light == last_turn(set).flat_map(line => copy line.light[..])
  _ = run_until(edit set, 8.0)
  expect set.afterimage().light == List.filled(8 * 128, u8(0))
}

test "what's on the stage makes no difference to the steering" {
  var bright = Television(rough_kit())
  var dark = Television(Kit { ..rough_kit(), silhouettes: [still(["####"])] })
  expect run_until(edit bright, 7.0) == run_until(edit dark, 7.0)
    and bright.viewer.lines_behind() == dark.viewer.lines_behind()
}

test "nor does the drilling, to the lock or the turns" (_run: u8) {
  (kit, seconds) = any_kit()
  var drilled = Television(kit)
  var perfect =
    Television(Kit { ..kit, camera_drilling: Drilling {}, receiver_drilling: Drilling {} })
  while perfect.next_frame(seconds) is some(frame) {
    expect drilled.next_frame(seconds) == frame and drilled.seconds() == perfect.seconds()
    expect drilled.viewer.lines_in_last_turn == perfect.viewer.lines_in_last_turn
    expect drilled.viewer.lines_behind() == perfect.viewer.lines_behind()
  }
}

test "with the wire cut, nothing about the camera reaches the receiver" {
  kit = Kit { ..rough_kit(), dropouts: [Dropout { from_seconds: 0.0, for_seconds: 9.0 }] }
  other = Kit { ..kit, camera_motor: Faults { error_percent: -9.0 }, camera_start_degrees: 77.0 }
  var first = Television(kit), second = Television(other)
  expect run_until(edit first, 5.0).is_empty() and run_until(edit second, 5.0).is_empty()
  expect first.viewer.turns == second.viewer.turns
  expect first.viewer.own_rotor() == second.viewer.own_rotor()
}

// A drawn turn is traced from only so far back. Any line from before that has to have faded.
fn expect_no_filler(set: Television, true_lines: [Line]) {
  drawn = last_turn(set)
  faded_by = set.viewer.tick - 3 * true_lines.size * ticks_per_line
  expect drawn.size == true_lines.size
  for hole, line in true_lines { expect drawn[hole] == line or line.finished_tick <= faded_by }
}

fn expect_plain_frames(kit: Kit, beats_per_log: Size, stops: [F64]) {
  var set = Television(kit, beats_per_log), plain = plain_television.Television(kit)
  for until in stops {
    while plain.next_frame(until) is some(frame) {
      expect set.next_frame(until) == frame
      expect set.seconds() == plain.seconds() and set.is_locked() == plain.is_locked()
      expect set.viewer.turns == plain.turns and set.viewer.lines_behind() == plain.lines_behind()
      expect set.viewer.lines_in_last_turn == plain.last_turn.size
      expect set.viewer.drive_percent() == plain.drive_percent()
      expect set.light_seen() == plain.afterimage()
      if frame.completed_turn { expect_no_filler(set, plain.last_turn) }
    }

    expect set.next_frame(until) is none
  }
}

test "every frame is the plain set's" (_run: u8) {
  (kit, seconds) = any_kit()
  expect_plain_frames(kit, sim.one_of([1, 7, 300]), [any_between(0.0, seconds), seconds])
}

test "the examples' frames are the plain set's, as each locks, slips and locks again" {
  set_time_limit(120s)
  expect_plain_frames(parse(each(harbor, walker)), usual_beats_per_log, [11.0])
}

test "the disc starts at rest where the kit says, with nothing drawn" {
  (degrees, lines) = each((90.0, 2.0), (-270.0, 2.0), (22.5, 0.5), (-45.0, 7.0), (360.0, 0.0))
  var kit = Kit { ..rough_kit(), receiver_start_degrees: degrees, camera_start_degrees: degrees }
  kit.receiver_motor.drags = [Drag { from_seconds: 0.0, for_seconds: 9.0, percent: 100.0 }]
  var set = Television(kit)
  expect set.viewer.lines_behind() == 0.0
  for until in [0.0, 0.05, 1.0] {
    expect run_until(edit set, until).is_empty() and set.viewer.turns == 0
    expect F64(set.viewer.own_rotor().angle()) == lines * F64(line_length)
    expect set.afterimage().light == List.filled(8 * 128, u8(0))
  }
}

test "starts that are a whole turn apart are the same" {
  (kit, holes) = (rough_kit(), each(3, 7, 9, 1000))
  for tenths in 0..=3600 {
    rotors = [tenths, tenths - 3600].map(start => {
      var end = ReceiverEnd(Kit { ..kit, receiver_start_degrees: F64(start) / 10.0 }, holes)
      var log = Logbook {}
      end.run(edit log)
      log.own[0].spin.rotor(holes)
    })

    expect rotors[0] == rotors[1]
  }
}

test "the first turn is the first from the zero mark to the zero mark" {
  (degrees, lines) = each((0.0, 8), (0.001, 16), (44.0, 16), (90.0, 14), (-0.001, 9))
  var set = Television(Kit { ..rough_kit(), receiver_start_degrees: degrees }), finished = 0
  while set.viewer.turns == 0 {
    line = set.viewer.own_rotor().line
    _ = run_tick(edit set)
    finished += Int(set.viewer.own_rotor().line != line)
  }

  expect finished == lines and set.viewer.lines_in_last_turn == 8
}

test "a disc that makes two turns in one beat has both of them counted" {
  drag = Drag { from_seconds: 0.0, for_seconds: 1.0, percent: 99.0 }
  racing = Faults { error_percent: 90.0, jitter_percent: 50.0, lag_seconds: 0.0, drags: [drag] }
  kit = Kit {
    disc: spiral_plan(3),
    camera_motor: Faults { error_percent: 90.0 },
    receiver_motor: racing,
  }

  expect_plain_frames(kit, 300, [5.0])
}

test "a disc that ends its lead-in and its first turn in one beat has just the turn counted" {
  drag = Drag { from_seconds: 0.0, for_seconds: 1.0, percent: 100.0 }
  kit = Kit {
    disc: spiral_plan(3),
    camera_motor: Faults { error_percent: 90.0 },
    receiver_motor: Faults { error_percent: 90.0, lag_seconds: 0.0, drags: [drag] },
    receiver_start_degrees: 359.0,
  }

  var set = Television(kit)
  _ = run_until(edit set, 38.0 / 37.5)
  expect set.viewer.turns == 0
  _ = run_until(edit set, 39.0 / 37.5)
  expect set.viewer.turns == 1
  expect_plain_frames(kit, each(1, 300), [2.0])
}

test "playing on several cores gives the same frames, and leaves the set able to go on" {
  kit = kit_with([Mishap { part: :receiver, start: 0, length: 200, strength: 200 }])
  (until, beats) = (each(0.0, 0.5, 9.0, 9.001), each(1, 16, 50))
  var set = Television(kit, beats), stepped = Television(kit), played = List<(Frame, F64)>()
  set.play(until, (frame, viewer) => played.push((frame, viewer.lines_behind())))
  for (frame, behind) in played {
    expect stepped.next_frame(until) == frame and stepped.viewer.lines_behind() == behind
  }

  expect stepped.next_frame(until) is none and set.afterimage() == stepped.afterimage()
  expect run_until(edit set, 13.0) == run_until(edit stepped, 13.0)
    and set.viewer.lines_behind() == stepped.viewer.lines_behind()
}
