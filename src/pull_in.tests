// Whether the servo pulls the picture in, and then holds it there.
import sim
import ./kit { Dropout, Kit, parse }
import ./motor { Drag, Faults }
import ./sample_kits { any_start, harbor, rough_kit }
import ./samples { any_between, spiral_plan }
import ./standard { ticks_per_line }
import ./television { Television, locks_until, next_frame_within, run_until }

test "a set locks once and for all, from any start" {
  var set = Television(Kit {
    ..rough_kit(),
    camera_start_degrees: 30.0 * F64(each(0..12)),
    receiver_start_degrees: each(0.0, 1.0, 90.0, 200.0, -1.0),
  })

  expect locks_until(edit set, 10.0) == [true]
  expect set.viewer.lines_behind().abs() < 1.0 / 16.0
}

test "a set locks with few holes or many, light discs or heavy, and weak motors or strong" {
  var kit = rough_kit(each(3, 24))
  kit.receiver_motor = Faults { error_percent: each(-30.0, 30.0), lag_seconds: each(0.0, 0.1, 2.0) }
  var set = Television(kit)
  _ = run_until(edit set, 20.0)
  expect set.is_locked() and run_until(edit set, 23.0).is_empty()
}

// A motor that NOTES.md calls reasonable, and is no worse than `worst`.
fn any_reasonable_motor(worst: Faults, holes: Int, pictures_per_second: F64) -> Faults {
  lines_per_second = pictures_per_second * F64(holes)
  lag_lines = any_between(0.0, sim.one_of([2.0, 50.0, min(25.0 * F64(holes), 2000.0)]))
  roughness = if lag_lines < 50.0 { 0.0 } else { sim.one_of([1.0, any_between(0.0, 1.0)]) }
  Faults {
    error_percent: worst.error_percent * any_between(-1.0, 1.0),
    wobble_percent: worst.wobble_percent * roughness,
    wobble_hz: lines_per_second * F64.pow(10.0, any_between(-4.0, 0.0)),
    jitter_percent: worst.jitter_percent * roughness,
    lag_seconds: lag_lines / lines_per_second,
  }
}

// After some pictures' time, the set has to stay locked, and really in step, for as long again.
fn expect_rest_after(kit: Kit, pictures: F64) {
  var set = Television(kit)
  seconds = pictures / kit.pictures_per_second
  _ = run_until(edit set, seconds)
  while set.next_frame(2.0 * seconds) is some(frame) {
    expect set.is_locked() and frame.lock_changes.is_empty()
    expect set.viewer.lines_behind().abs() < 1.0 / 16.0
  }
}

test "any reasonable motors have the picture at rest within 100 pictures" (_run: u8) {
  holes = sim.one_of([3, 4 + Sim.below(12), 16 + Sim.below(120), sim.one_of([32, 300, 1000])])
  rate = sim.one_of([0.1, 12.5, 1000.0])
  worst_camera = Faults { error_percent: 5.0, wobble_percent: 0.2, jitter_percent: 1.0 }
  worst_receiver = Faults { error_percent: 20.0, wobble_percent: 1.0, jitter_percent: 2.0 }
  kit = Kit {
    disc: spiral_plan(holes),
    pictures_per_second: rate,
    camera_motor: any_reasonable_motor(worst_camera, holes, rate),
    receiver_motor: any_reasonable_motor(worst_receiver, holes, rate),
    camera_start_degrees: any_between(-360.0, 360.0),
    receiver_start_degrees: any_start(holes),
  }

  expect_rest_after(kit, pictures: 100.0)
}

// The roughest and lightest motors that are reasonable, at 10,000 lines a second.
fn shakiest_kit(holes: Int) -> Kit {
  Kit {
    disc: spiral_plan(holes),
    pictures_per_second: 10_000.0 / F64(holes),
    camera_motor: Faults {
      error_percent: 5.0,
      wobble_percent: 0.2,
      wobble_hz: 10.0,
      jitter_percent: 1.0,
      lag_seconds: 0.005,
    },
    receiver_motor: Faults {
      error_percent: -20.0,
      wobble_percent: 1.0,
      wobble_hz: 40.0,
      jitter_percent: 2.0,
      lag_seconds: 0.005,
    },
  }
}

test "a thousand holes keep their lock, with motors that are only just reasonable" {
  var set = Television(shakiest_kit(1000))
  expect locks_until(edit set, 10.0) == [true]
  expect run_until(edit set, 120.0) == []
}

// A slip may be too rare for a test to meet, so this asks for a quarter of the tolerance to spare.
test "over 120 holes, the worst reasonable motors never come close to a slip" (_run: u8) {
  set_time_limit(120s)
  holes = sim.one_of([1000, 121, 121 + Sim.below(880)])
  var kit = Kit { ..shakiest_kit(holes), camera_start_degrees: any_between(-360.0, 360.0) }
  for is_camera in [true, false] {
    edit motor = if is_camera { kit.camera_motor } else { kit.receiver_motor }
    motor.error_percent *= sim.one_of([1.0, any_between(-1.0, 1.0)])
    motor.wobble_hz *= sim.one_of([1.0, F64.pow(10.0, any_between(-1.0, 1.0))])
    motor.lag_seconds *= sim.one_of([1.0, any_between(1.0, 40.0)])
  }

  var set = Television(kit)
  _ = run_until(edit set, 100.0 / kit.pictures_per_second)
  for _ in 0..10_000 {
    expect next_frame_within(edit set, 8 * ticks_per_line) is not none
    expect set.is_locked() and set.viewer.lines_behind().abs() < 0.75 / 16.0
  }
}

test "steady motors bring even a very heavy disc to rest, once it's up to speed" (_run: u8) {
  holes = sim.one_of([1000, 3 + Sim.below(998)])
  lag_lines = F64.pow(10.0, any_between(3.3, 4.8))
  lag_pictures = lag_lines / F64(holes)
  kit = Kit {
    disc: spiral_plan(holes),
    pictures_per_second: 25.0,
    camera_motor: Faults { error_percent: sim.one_of([5.0, any_between(-5.0, 5.0)]) },
    receiver_motor: Faults {
      error_percent: sim.one_of([-20.0, any_between(-20.0, 20.0)]),
      lag_seconds: lag_pictures / 25.0,
    },
    camera_start_degrees: any_between(-360.0, 360.0),
    receiver_start_degrees: any_start(holes),
  }

  expect_rest_after(kit, pictures: 100.0 + 4.0 * lag_pictures)
}

test "a disc with many holes and the default lag locks for good, if its motors are steady" {
  var set = Television(Kit {
    disc: spiral_plan(625),
    pictures_per_second: 25.0,
    camera_motor: Faults { error_percent: 5.0 },
    receiver_motor: Faults { error_percent: -20.0 },
  })

  expect locks_until(edit set, 60.0) == [true]
}

test "a disc that's too light to smooth out its jitter really does shake, and gets no lock" {
  var kit = parse(harbor)
  kit.receiver_motor = Faults { ..kit.receiver_motor, lag_seconds: 0.0, drags: [] }
  var set = Television(kit), starts_in_line = 0, most_pictures = 0
  for beat in 1..=60 * 400 {
    line = set.viewer.camera_rotor().line
    expect run_until(edit set, F64(beat) / 400.0).is_empty()

    // A picture's first pulse is at the start of its second line.
    starts_in_line += Int((set.viewer.camera_rotor().line + 31) % 32 < (line + 31) % 32)

    // Pulses are timed to a step, so the last of the tolerance's 8 steps may look like a slip.
    if set.viewer.lines_behind().abs() > 7.0 / 128.0 { starts_in_line = 0 }
    most_pictures = max(most_pictures, starts_in_line - 1)
  }

  // The servo does pull it in, but it never stays there for five whole pictures.
  expect 0 < most_pictures < 5

  kit.receiver_motor = Faults { ..kit.receiver_motor, wobble_percent: 0.0, jitter_percent: 0.0 }
  var steady = Television(kit)
  expect locks_until(edit steady, 60.0) == [true]
}

test "a motor that can't keep up never gets a lock" {
  var set = Television(Kit { ..rough_kit(), receiver_motor: Faults { error_percent: -50.0 } })
  expect run_until(edit set, 15.0).is_empty()
}

test "a finger on either disc, or a dead wire, ends the lock until the servo wins it back" {
  var kit = rough_kit()
  drag = Drag { from_seconds: 8.0, for_seconds: 1.0, percent: 100.0 }
  match each("camera", "receiver", "wire") {
    "camera" => kit.camera_motor.drags = [drag]
    "receiver" => kit.receiver_motor.drags = [drag]
    else => kit.dropouts = [Dropout { from_seconds: 8.0, for_seconds: 1.0 }]
  }

  var set = Television(kit)
  changes = run_until(edit set, 20.0)
  expect changes.map(change => change.is_locked) == [true, false, true]
  seconds = changes.map(change => set.viewer.seconds_at(change.tick))
  expect 8.0 < seconds[1] < 8.1 and seconds[2] > 9.5
}
