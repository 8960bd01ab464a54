import sim
import ./drilling { Drilling }
import ./kit { Dropout, parse }
import ./motor { Drag, Faults }
import ./plain_television
import ./raster { Line }
import ./viewer { LockChange }
import ./sample_kits { Mishap, any_kit, any_start, harbor, kit_with, rough_kit, walker }
import ./samples { any_between, spiral_plan, still }
import ./standard { line_length }
import ./stage { Silhouette, Waypoint }

// Runs until the set has been on for this long, and returns the lock's changes on the way.
pub fn run_until(edit set: Television, until: Seconds) -> List<LockChange> {
  var changes = List<LockChange>()
  while set.next_frame(until) is some(frame) { changes.extend(frame.lock_changes) }
  changes
}

// The same, with just whether each change left it locked.
pub fn locks_until(edit set: Television, until: Seconds) -> List<Bool> {
  run_until(edit set, until).map(change => change.is_locked)
}

// Runs to the end of the next frame, but for no more than these ticks.
pub fn next_frame_within(edit set: Television, ticks: Int) -> Frame? {
  set.next_frame_by(set.viewer.tick + ticks)
}

// Runs one tick, and returns whether the receiver's disc completed a turn.
pub fn run_tick(edit set: Television) -> Bool {
  next_frame_within(edit set, 1)?.completed_turn == true
}

// The afterimage's light, with the camera's gains.
fn Television.light_seen(self) -> List<F32> {
  Afterimage { light, gains } = @afterimage()
  List.filled_by(light.size, step => F32(light[step]) * (gains?.get(step) else 1.0))
}

// The last line that each hole finished.
pub fn last_turn(set: Television) -> List<Line> {
  (this_turn, turn_before) = set.viewer.exposure().lines(set.camera.value)
  this_turn + turn_before[this_turn.size..]
}

test "it locks once and for all, from any start" {
  var set = Television(Kit {
    ..rough_kit(),
    camera_start_degrees: 30.0 * F64(each(0..12)),
    receiver_start_degrees: each(0.0, 1.0, 90.0, 200.0, -1.0),
  })

  expect locks_until(edit set, 10.0) == [true]
  expect set.viewer.lines_behind().abs() < 1.0 / 16.0
}

test "it locks with few holes or many, light discs or heavy, and weak motors or strong" {
  var kit = rough_kit(each(3, 24))
  kit.receiver_motor = Faults { error_percent: each(-30.0, 30.0), lag_seconds: each(0.0, 0.1, 2.0) }
  var set = Television(kit)
  _ = run_until(edit set, 20.0)
  expect set.is_locked() and run_until(edit set, 23.0).is_empty()
}

// A motor that NOTES.md calls reasonable, and is no worse than `worst`.
fn any_reasonable_motor(worst: Faults, holes: Int, pictures_per_second: F64) -> Faults {
  lines_per_second = pictures_per_second * F64(holes)
  lag_lines = any_between(0.0, sim.one_of([2.0, 50.0, min(25.0 * F64(holes), 2000.0)]))
  roughness = if lag_lines < 50.0 { 0.0 } else { sim.one_of([1.0, any_between(0.0, 1.0)]) }
  Faults {
    error_percent: worst.error_percent * any_between(-1.0, 1.0),
    wobble_percent: worst.wobble_percent * roughness,
    wobble_hz: lines_per_second * F64.pow(10.0, any_between(-4.0, 0.0)),
    jitter_percent: worst.jitter_percent * roughness,
    lag_seconds: lag_lines / lines_per_second,
  }
}

// After some pictures' time, the set has to stay locked, and really in step, for as long again.
fn expect_rest_after(kit: Kit, pictures: F64) {
  var set = Television(kit)
  seconds = pictures / kit.pictures_per_second
  _ = run_until(edit set, seconds)
  while set.next_frame(2.0 * seconds) is some(frame) {
    expect set.is_locked() and frame.lock_changes.is_empty()
    expect set.viewer.lines_behind().abs() < 1.0 / 16.0
  }
}

test "any reasonable motors have the picture at rest within 100 pictures" (_run: u8) {
  holes = sim.one_of([3, 4 + Sim.below(12), 16 + Sim.below(120), sim.one_of([32, 300, 1000])])
  rate = sim.one_of([0.1, 12.5, 1000.0])
  worst_camera = Faults { error_percent: 5.0, wobble_percent: 0.2, jitter_percent: 1.0 }
  worst_receiver = Faults { error_percent: 20.0, wobble_percent: 1.0, jitter_percent: 2.0 }
  kit = Kit {
    disc: spiral_plan(holes),
    pictures_per_second: rate,
    camera_motor: any_reasonable_motor(worst_camera, holes, rate),
    receiver_motor: any_reasonable_motor(worst_receiver, holes, rate),
    camera_start_degrees: any_between(-360.0, 360.0),
    receiver_start_degrees: any_start(holes),
  }

  expect_rest_after(kit, pictures: 100.0)
}

// The roughest and lightest motors that are reasonable, at 10,000 lines a second.
fn shakiest_kit(holes: Int) -> Kit {
  Kit {
    disc: spiral_plan(holes),
    pictures_per_second: 10_000.0 / F64(holes),
    camera_motor: Faults {
      error_percent: 5.0,
      wobble_percent: 0.2,
      wobble_hz: 10.0,
      jitter_percent: 1.0,
      lag_seconds: 0.005,
    },
    receiver_motor: Faults {
      error_percent: -20.0,
      wobble_percent: 1.0,
      wobble_hz: 40.0,
      jitter_percent: 2.0,
      lag_seconds: 0.005,
    },
  }
}

test "a thousand holes keep their lock, with motors that are only just reasonable" {
  var set = Television(shakiest_kit(1000))
  expect locks_until(edit set, 10.0) == [true]
  expect run_until(edit set, 120.0) == []
}

// A slip may be too rare for a test to meet, so this asks for a quarter of the tolerance to spare.
test "over 120 holes, the worst reasonable motors never come close to a slip" (_run: u8) {
  set_time_limit(120s)
  holes = sim.one_of([1000, 121, 121 + Sim.below(880)])
  var kit = Kit { ..shakiest_kit(holes), camera_start_degrees: any_between(-360.0, 360.0) }
  for is_camera in [true, false] {
    edit motor = if is_camera { kit.camera_motor } else { kit.receiver_motor }
    motor.error_percent *= sim.one_of([1.0, any_between(-1.0, 1.0)])
    motor.wobble_hz *= sim.one_of([1.0, F64.pow(10.0, any_between(-1.0, 1.0))])
    motor.lag_seconds *= sim.one_of([1.0, any_between(1.0, 40.0)])
  }

  var set = Television(kit)
  _ = run_until(edit set, 100.0 / kit.pictures_per_second)
  for _ in 0..10_000 {
    expect next_frame_within(edit set, 8 * ticks_per_line) is not none
    expect set.is_locked() and set.viewer.lines_behind().abs() < 0.75 / 16.0
  }
}

test "steady motors bring even a very heavy disc to rest, once it's up to speed" (_run: u8) {
  holes = sim.one_of([1000, 3 + Sim.below(998)])
  lag_lines = F64.pow(10.0, any_between(3.3, 4.8))
  lag_pictures = lag_lines / F64(holes)
  kit = Kit {
    disc: spiral_plan(holes),
    pictures_per_second: 25.0,
    camera_motor: Faults { error_percent: sim.one_of([5.0, any_between(-5.0, 5.0)]) },
    receiver_motor: Faults {
      error_percent: sim.one_of([-20.0, any_between(-20.0, 20.0)]),
      lag_seconds: lag_pictures / 25.0,
    },
    camera_start_degrees: any_between(-360.0, 360.0),
    receiver_start_degrees: any_start(holes),
  }

  expect_rest_after(kit, pictures: 100.0 + 4.0 * lag_pictures)
}

test "a disc with many holes and the default lag locks for good, if its motors are steady" {
  var set = Television(Kit {
    disc: spiral_plan(625),
    pictures_per_second: 25.0,
    camera_motor: Faults { error_percent: 5.0 },
    receiver_motor: Faults { error_percent: -20.0 },
  })

  expect locks_until(edit set, 60.0) == [true]
}

test "a disc that's too light to smooth out its jitter really does shake, and gets no lock" {
  var kit = parse(harbor)
  kit.receiver_motor = Faults { ..kit.receiver_motor, lag_seconds: 0.0, drags: [] }
  var set = Television(kit), starts_in_line = 0, most_pictures = 0
  for beat in 1..=60 * 400 {
    line = set.viewer.camera_rotor().line
    expect run_until(edit set, F64(beat) / 400.0).is_empty()

    // A picture's first pulse is at the start of its second line.
    starts_in_line += Int((set.viewer.camera_rotor().line + 31) % 32 < (line + 31) % 32)

    // Pulses are timed to a step, so the last of the tolerance's 8 steps may look like a slip.
    if set.viewer.lines_behind().abs() > 7.0 / 128.0 { starts_in_line = 0 }
    most_pictures = max(most_pictures, starts_in_line - 1)
  }

  // The servo does pull it in, but it never stays there for five whole pictures.
  expect 0 < most_pictures < 5

  kit.receiver_motor = Faults { ..kit.receiver_motor, wobble_percent: 0.0, jitter_percent: 0.0 }
  var steady = Television(kit)
  expect locks_until(edit steady, 60.0) == [true]
}

test "a drag or a dropout counts for each beat that starts during it, and no other" {
  // The harbor's beats start every 0.0025 seconds, and its second log starts at 5.12.
  (from_seconds, for_seconds, beats) = each(
    (5.0, 1e-6, 1),
    (5.0001, 0.0023, 0),
    (5.1174, 0.0002, 1),
    (5.1199, 0.0002, 1),
    (5.1174, 0.005, 2),
  )
  var kit = parse(harbor)
  kit.dropouts = [Dropout { from_seconds, for_seconds }]
  kit.camera_motor = Faults {
    lag_seconds: 0.0,
    drags: [Drag { from_seconds, for_seconds, percent: 100.0 }],
  }

  var end = CameraEnd(kit, 32), log = Logbook {}, dead_beats = 0
  for _ in 0..2 {
    end.run(usual_beats_per_log, edit log)
    for index, beat in log.camera[..usual_beats_per_log] {
      start = F64(log.first_tick / ticks_per_line + index) / 400.0
      expect beat.is_wire_dead == (from_seconds <= start < from_seconds + for_seconds)
      expect beat.is_wire_dead == (beat.spin.speed() == 0)
      dead_beats += Int(beat.is_wire_dead)
    }
  }

  expect dead_beats == beats
}

test "a motor that can't keep up never gets a lock" {
  var set = Television(Kit { ..rough_kit(), receiver_motor: Faults { error_percent: -50.0 } })
  expect run_until(edit set, 15.0).is_empty()
}

test "a finger on either disc, or a dead wire, ends the lock until the servo wins it back" {
  var kit = rough_kit()
  drag = Drag { from_seconds: 8.0, for_seconds: 1.0, percent: 100.0 }
  match each("camera", "receiver", "wire") {
    "camera" => kit.camera_motor.drags = [drag]
    "receiver" => kit.receiver_motor.drags = [drag]
    else => kit.dropouts = [Dropout { from_seconds: 8.0, for_seconds: 1.0 }]
  }

  var set = Television(kit)
  changes = run_until(edit set, 20.0)
  expect changes.map(change => change.is_locked) == [true, false, true]
  seconds = changes.map(change => set.viewer.seconds_at(change.tick))
  expect 8.0 < seconds[1] < 8.1 and seconds[2] > 9.5
}

test "a locked set shows the silhouette the right way up" {
  var set = Television(Kit {
    ..rough_kit(),
    receiver_start_degrees: each(0.0, 100.0, 180.0, -20.0),
    silhouettes: [still(["..##", "...."])],
  })

  _ = run_until(edit set, 8.0)
  (right, left) = (last_turn(set)[0].light, last_turn(set)[7].light)
  expect [left[100], right[100], left[30], right[30]] == [192, 0, 192, 192]
}

test "a moving silhouette moves on the screen" {
  route = [Waypoint { x: 0.0, y: 0.5 }, Waypoint { seconds: 5.0, x: 1.0, y: 0.5 }]
  bar = Silhouette { poses: [["#", "#", "#", "#", "#"]], height: 0.6, route }
  var set = Television(Kit { ..rough_kit(), silhouettes: [bar] })
  dark_lines = [6.75, 9.5].map(seconds => {
    _ = run_until(edit set, seconds)
    last_turn(set).filter(line => line.light[68] == 0).map(line => line.hole)
  })

  // The bar is 11.4 mm wide. Its center is 105.6 mm from the spindle, and later 128.1 mm.
  expect dark_lines == [[5, 6], [0, 1]]
}

test "the viewer sees a completed turn whole, and nothing once the disc has stopped" {
  var kit = Kit { ..rough_kit(), silhouettes: [still(["..##", "...."])] }
  kit.receiver_motor.lag_seconds = 0.05
  kit.receiver_motor.drags = [Drag { from_seconds: 6.0, for_seconds: 9.0, percent: 100.0 }]
  var set = Television(kit)
  _ = run_until(edit set, 5.0)
  expect set.next_frame(6.0)?.completed_turn == true
  expect set.afterimage().light == last_turn(set).flat_map(line => copy line.light[..])
  _ = run_until(edit set, 8.0)
  expect set.afterimage().light == List.filled(8 * 128, u8(0))
}

test "what's on the stage makes no difference to the steering" {
  var bright = Television(rough_kit())
  var dark = Television(Kit { ..rough_kit(), silhouettes: [still(["####"])] })
  expect run_until(edit bright, 7.0) == run_until(edit dark, 7.0)
    and bright.viewer.lines_behind() == dark.viewer.lines_behind()
}

test "nor does the drilling, to the lock or the turns" (_run: u8) {
  (kit, seconds) = any_kit()
  var drilled = Television(kit)
  var perfect =
    Television(Kit { ..kit, camera_drilling: Drilling {}, receiver_drilling: Drilling {} })
  while perfect.next_frame(seconds) is some(frame) {
    expect drilled.next_frame(seconds) == frame and drilled.seconds() == perfect.seconds()
    expect drilled.viewer.lines_in_last_turn == perfect.viewer.lines_in_last_turn
    expect drilled.viewer.lines_behind() == perfect.viewer.lines_behind()
  }
}

test "with the wire cut, nothing about the camera reaches the receiver" {
  kit = Kit { ..rough_kit(), dropouts: [Dropout { from_seconds: 0.0, for_seconds: 9.0 }] }
  other = Kit { ..kit, camera_motor: Faults { error_percent: -9.0 }, camera_start_degrees: 77.0 }
  var first = Television(kit), second = Television(other)
  expect run_until(edit first, 5.0).is_empty() and run_until(edit second, 5.0).is_empty()
  expect first.viewer.turns == second.viewer.turns
  expect first.viewer.own_rotor() == second.viewer.own_rotor()
}

// A drawn turn is traced from only so far back. Any line from before that has to have faded.
fn expect_no_filler(set: Television, true_lines: [Line]) {
  drawn = last_turn(set)
  faded_by = set.viewer.tick - 3 * true_lines.size * ticks_per_line
  expect drawn.size == true_lines.size
  for hole, line in true_lines { expect drawn[hole] == line or line.finished_tick <= faded_by }
}

fn expect_plain_frames(kit: Kit, beats_per_log: Size, stops: [F64]) {
  var set = Television(kit, beats_per_log), plain = plain_television.Television(kit)
  for until in stops {
    while plain.next_frame(until) is some(frame) {
      expect set.next_frame(until) == frame
      expect set.seconds() == plain.seconds() and set.is_locked() == plain.is_locked()
      expect set.viewer.turns == plain.turns and set.viewer.lines_behind() == plain.lines_behind()
      expect set.viewer.lines_in_last_turn == plain.last_turn.size
      expect set.viewer.drive_percent() == plain.drive_percent()
      expect set.light_seen() == plain.afterimage()
      if frame.completed_turn { expect_no_filler(set, plain.last_turn) }
    }

    expect set.next_frame(until) is none
  }
}

test "every frame is the plain set's" (_run: u8) {
  (kit, seconds) = any_kit()
  expect_plain_frames(kit, sim.one_of([1, 7, 300]), [any_between(0.0, seconds), seconds])
}

test "the examples' frames are the plain set's, as each locks, slips and locks again" {
  set_time_limit(120s)
  expect_plain_frames(parse(each(harbor, walker)), usual_beats_per_log, [11.0])
}

test "the disc starts at rest where the kit says, with nothing drawn" {
  (degrees, lines) = each((90.0, 2.0), (-270.0, 2.0), (22.5, 0.5), (-45.0, 7.0), (360.0, 0.0))
  var kit = Kit { ..rough_kit(), receiver_start_degrees: degrees, camera_start_degrees: degrees }
  kit.receiver_motor.drags = [Drag { from_seconds: 0.0, for_seconds: 9.0, percent: 100.0 }]
  var set = Television(kit)
  expect set.viewer.lines_behind() == 0.0
  for until in [0.0, 0.05, 1.0] {
    expect run_until(edit set, until).is_empty() and set.viewer.turns == 0
    expect F64(set.viewer.own_rotor().angle()) == lines * F64(line_length)
    expect set.afterimage().light == List.filled(8 * 128, u8(0))
  }
}

test "starts that are a whole turn apart are the same" {
  (kit, holes) = (rough_kit(), each(3, 7, 9, 1000))
  for tenths in 0..=3600 {
    rotors = [tenths, tenths - 3600].map(start => {
      var end = ReceiverEnd(Kit { ..kit, receiver_start_degrees: F64(start) / 10.0 }, holes)
      var log = Logbook {}
      end.run(edit log)
      log.own[0].spin.rotor(holes)
    })

    expect rotors[0] == rotors[1]
  }
}

test "the first turn is the first from the zero mark to the zero mark" {
  (degrees, lines) = each((0.0, 8), (0.001, 16), (44.0, 16), (90.0, 14), (-0.001, 9))
  var set = Television(Kit { ..rough_kit(), receiver_start_degrees: degrees }), finished = 0
  while set.viewer.turns == 0 {
    line = set.viewer.own_rotor().line
    _ = run_tick(edit set)
    finished += Int(set.viewer.own_rotor().line != line)
  }

  expect finished == lines and set.viewer.lines_in_last_turn == 8
}

test "a disc that makes two turns in one beat has both of them counted" {
  drag = Drag { from_seconds: 0.0, for_seconds: 1.0, percent: 99.0 }
  racing = Faults { error_percent: 90.0, jitter_percent: 50.0, lag_seconds: 0.0, drags: [drag] }
  kit = Kit {
    disc: spiral_plan(3),
    camera_motor: Faults { error_percent: 90.0 },
    receiver_motor: racing,
  }

  expect_plain_frames(kit, 300, [5.0])
}

test "a disc that ends its lead-in and its first turn in one beat has just the turn counted" {
  drag = Drag { from_seconds: 0.0, for_seconds: 1.0, percent: 100.0 }
  kit = Kit {
    disc: spiral_plan(3),
    camera_motor: Faults { error_percent: 90.0 },
    receiver_motor: Faults { error_percent: 90.0, lag_seconds: 0.0, drags: [drag] },
    receiver_start_degrees: 359.0,
  }

  var set = Television(kit)
  _ = run_until(edit set, 38.0 / 37.5)
  expect set.viewer.turns == 0
  _ = run_until(edit set, 39.0 / 37.5)
  expect set.viewer.turns == 1
  expect_plain_frames(kit, each(1, 300), [2.0])
}

test "playing on several cores gives the same frames, and leaves the set able to go on" {
  kit = kit_with([Mishap { part: :receiver, start: 0, length: 200, strength: 200 }])
  (until, beats) = (each(0.0, 0.5, 9.0, 9.001), each(1, 16, 50))
  var set = Television(kit, beats), stepped = Television(kit), played = List<(Frame, F64)>()
  set.play(until, (frame, viewer) => played.push((frame, viewer.lines_behind())))
  for (frame, behind) in played {
    expect stepped.next_frame(until) == frame and stepped.viewer.lines_behind() == behind
  }

  expect stepped.next_frame(until) is none and set.afterimage() == stepped.afterimage()
  expect run_until(edit set, 13.0) == run_until(edit stepped, 13.0)
    and set.viewer.lines_behind() == stepped.viewer.lines_behind()
}
