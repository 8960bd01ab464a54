// Whole sets' locks, held against where their discs really are, which the receiver can't see. There
// are three judges. They share no reasoning or margin, and each catches what the other two can't.
//
// 1. The angles at every tick. Only this one sees a brief slip between two pulses. It allows 10
//    steps before a lock and 32 during one, which holds only for heavy discs near the rated speed.
// 2. The witness, which times the timing holes. Only this one suits any kit at all, so it catches a
//    lock that's won or kept after a light disc has stopped dead. It allows a sixteenth of a line's
//    time and a tick, and two and a half lines for a hole to come. Between holes it sees nothing.
// 3. The angles at every beat, on a wire that hides and clips pulses by design. Only this one meets
//    a lock at a fraction of the camera's speed, or a slip that a clipped pulse hides. Its margins
//    are the tightest, 8.5 steps and two ticks before a lock and 16 steps during one, so it needs a
//    steady camera.
import random
import sim
import server/scenarios
import ./commands { expect_rows, spiral }
import ./kit { Dropout, Kit }
import ./motor { Drag, Faults, Seconds }
import ./sample_kits {
  Mishap, Mishaps, any_kit, any_start, dropouts_between, kit_with, seconds_at, steady_kit,
}
import ./samples { any_between, spiral_plan }
import ./standard { ticks_per_line }
import ./television { Television, last_turn, locks_until, run_tick, run_until }
import ./witness { Witness }

// 1. The angles at every tick.

test "whatever goes wrong, a lock follows five pictures in line at every tick" (mishaps: Mishaps) {
  var set = Television(kit_with(mishaps)), good_lines = 0
  while set.seconds() < 12.0 {
    (was_locked, line) = (set.is_locked(), set.viewer.camera_rotor().line)
    if run_tick(edit set) {
      expect last_turn(set).map(seen => seen.hole) == [0, 1, 2, 3, 4, 5, 6, 7]
    }

    // The tolerance is 8 steps, and each disc's pulses can be timed about a step late.
    steps_apart = set.viewer.lines_behind().abs() * 128.0
    good_lines = if steps_apart > 10.0 {
      0
    } else {
      good_lines + Int(set.viewer.camera_rotor().line != line)
    }

    if set.is_locked() and not was_locked { expect good_lines >= 5 * 8 }

    // A slip can grow unseen until the next pulse, but a heavy disc's never gets this far.
    if set.is_locked() { expect steps_apart < 32.0 }
  }
}

// 2. The witness.

// The rough kit and its mishaps, with other discs, lags and starts. It still shows 80 lines a
// second.
fn any_kit_with(mishaps: Mishaps, lags: [F64]) -> Kit {
  holes = sim.one_of([3, 4, 5, 13])
  var kit = Kit {
    ..kit_with(mishaps),
    disc: spiral_plan(holes),
    pictures_per_second: 80.0 / F64(holes),
    camera_start_degrees: any_between(-360.0, 360.0),
    receiver_start_degrees: any_start(holes),
  }

  kit.camera_motor.lag_seconds = sim.one_of(lags)
  kit.receiver_motor.lag_seconds = sim.one_of(lags)
  kit
}

// Returns how far apart the discs ever were during a lock, in lines.
fn run_with_witness(kit: Kit, until: Seconds) -> F64 {
  var set = Television(kit), witness = Witness(), is_wire_dead = false, worst = 0.0
  while set.seconds() < until {
    tick = set.viewer.tick
    if tick % ticks_per_line == 0 {
      is_wire_dead =
        kit.dropouts.any(gap => 0.0 <= set.seconds() - gap.from_seconds < gap.for_seconds)
    }

    witness.watch(tick, set.viewer.camera_rotor(), set.viewer.own_rotor(), is_wire_dead)
    _ = run_tick(edit set)
    if not set.is_locked() { continue }
    witness.expect_fair_lock(tick, set.viewer.holes)
    worst = max(worst, set.viewer.lines_behind().abs())
  }

  worst
}

test "a heavy disc's lock is never a quarter of a line out, from any start" (mishaps: Mishaps) {
  expect run_with_witness(any_kit_with(mishaps, [0.5, 0.8, 2.0]), 12.0) < 0.25
}

test "a light disc's lock is as honest as its pulses allow" (mishaps: Mishaps) {
  _ = run_with_witness(any_kit_with(mishaps, [0.0, 0.01, 0.1, 0.5]), 12.0)
}

test "any kit's lock is as honest as its pulses allow" (_run: u8) {
  (kit, seconds) = any_kit()
  _ = run_with_witness(kit, seconds)
}

test "no lock is won during a slip that no pulse has shown yet" {
  var kit = kit_with([Mishap { part: :wire, start: 89, length: 217, strength: 0 }])
  (kit.disc, kit.pictures_per_second) = (spiral_plan(4), 20.0)

  // The drag starts three beats before the one in which the lock would be won back.
  var undragged = Television(kit)
  won = run_until(edit undragged, 10.0)[2].tick
  from_seconds = F64(won / ticks_per_line - 3) / 80.0 - 0.002
  kit.receiver_motor.drags = [Drag { from_seconds, for_seconds: 0.015, percent: 49.8 }]
  var set = Television(kit)
  expect locks_until(edit set, from_seconds + 0.16) == [true, false]
  expect run_with_witness(kit, from_seconds + 0.16) < 11.0 / 128.0
}

test "a disc that stops dead can be over a line out before the lock is lost" {
  var worst = 0.0
  is_camera = each(true, false)
  for line in 0..8 {
    stall = Drag { from_seconds: 6.0 + F64(line) / 80.0, for_seconds: 1.0, percent: 100.0 }
    var kit = Kit { disc: spiral_plan(8), pictures_per_second: 10.0, camera_start_degrees: 1.0 }
    edit motor = if is_camera { kit.camera_motor } else { kit.receiver_motor }
    motor = Faults { lag_seconds: 0.0, drags: [stall] }
    worst = max(worst, run_with_witness(kit, 6.5))
  }

  expect 1.0 < worst <= 2.5 + 1.0 / 16.0
}

// 3. The angles at every beat.

// The wire lets through every pulse, or every second, third or fourth, and may cut their starts or
// their ends. The receiver's motor suits the speed that those pulses suggest.
test "whatever the dropouts, a lock follows five pictures that really lined up" (seed: u32) {
  (holes, stride) = (sim.one_of([3, 4, 5, 8, 15]), sim.one_of([1, 1, 2, 3, 4]))
  speed = sim.one_of([1.0, 0.5, 0.25, 0.125, any_between(0.95, 1.05), any_between(0.11, 1.89)])
  start = F64(Sim.below(holes)) + sim.one_of([any_between(0.0, 1.0 / 16.0), any_between(0.0, 1.0)])
  (first, loss, rarity) = (Sim.below(stride), sim.one_of(["start", "end", ""]), sim.one_of([1, 5]))

  var rng = random.new(seed), is_live = List.filled(3000, false)
  for line in first..6000 by stride {
    beats = [0.0, 1.0 / 16.0].map(
      part => ((F64(line) + part - start) / speed).floor().to_int() else panic("it's small")
    )
    cut = if rng.below(rarity) == 0 { loss } else { "" }
    for beat in beats[Int(cut == "start")]..=beats[Int(cut != "end")] {
      if 0 <= beat < is_live.size { is_live[beat] = true }
    }
  }

  var set = Television(Kit {
    ..steady_kit(holes),
    camera_motor: Faults { error_percent: 100.0 * (speed - 1.0) },
    receiver_motor: Faults {
      error_percent: max(100.0 * (speed / F64(stride) - 1.0), -90.0),
      lag_seconds: seconds_at(sim.one_of([0, 5, 40])),
    },
    camera_start_degrees: 360.0 * start / F64(holes),
    dropouts: dropouts_between(is_live),
  })

  // The tolerance is 8 steps. A pulse's length may be half a step off, and each edge a tick late.
  most_steps = 8.5 + 2.0 * speed
  var lines_in_step = 0.0
  for beat in 1..=is_live.size {
    has_won = locks_until(edit set, seconds_at(beat)).has(true)
    if has_won { expect lines_in_step + speed >= F64(5 * holes) }
    steps_apart = set.viewer.lines_behind().abs() * 128.0
    lines_in_step = if steps_apart > most_steps { 0.0 } else { lines_in_step + speed }

    // A slip can grow unseen until the next pulse.
    if set.is_locked() { expect steps_apart < 16.0 }
  }
}

// Kits that must never lock, and one like them that must.

test "a disc that stops dead just before it would have locked never locks" {
  var kit = Kit { disc: spiral_plan(8), receiver_motor: Faults { lag_seconds: 0.0 } }
  var set = Television(kit)
  won = run_until(edit set, 10.0)[0].tick
  from_seconds = set.viewer.seconds_at(won - 3 * ticks_per_line / 2)
  kit.receiver_motor.drags = [Drag { from_seconds, for_seconds: 10.0, percent: 100.0 }]
  var stopped = Television(kit)
  expect run_until(edit stopped, 10.0) == []
}

// With 16 beats from one to the next, this would be the very signal of a slow camera in the dark.
test "dropouts can't chop a stopped camera's timing hole into a lock" {
  period = each(2, 3, 5, 8, 14, 18, 24)
  stop = Drag { from_seconds: 0.0, for_seconds: 1e9, percent: 100.0 }
  var set = Television(Kit {
    ..steady_kit(3),
    camera_motor: Faults { lag_seconds: 0.0, drags: [stop] },
    receiver_motor: Faults {
      error_percent: max(100.0 / F64(period) - 100.0, -90.0),
      lag_seconds: 0.0,
    },
    camera_start_degrees: 121.0,
    dropouts: dropouts_between(
      List.filled_by(4000, beat => beat % period == 0 and beat / period % 3 != 0)
    ),
  })

  expect run_until(edit set, seconds_at(4000)) == []
}

test "dropouts that leave every third pulse give no lock" {
  var set = Television(Kit {
    disc: spiral_plan(32),
    receiver_motor: Faults { lag_seconds: 0.1 },
    dropouts: List.filled_by(8000, index => Dropout {
      from_seconds: 0.00125 + 0.0075 * F64(index),
      for_seconds: 0.005,
    }),
  })

  expect run_until(edit set, 60.0) == []
}

const five_holes = spiral(5, hole_mm: 1.0, radii_mm: (90.0, 67.0), diameter_mm: 200.0)

const dark_scene = `
  "pictures_per_second": 10,
  "camera_start_degrees": 36,
  "silhouettes": [{"poses": [["####"]], "height": 2, "route": [{"x": 0.5, "y": 0.5}]}]
  `

const five_dark_lines: List<Text> = [
  "           #####",
  "        #########",
  "     #############",
  "   ################",
  "    ################",
  "     ###############",
  "      ###############",
  "       ###############",
  "        ##############",
  "        ##############",
  "         ##############",
  "         ##############",
  "         ##############",
  "         ##############",
  "         ##############",
  "         ##############",
  "         ##############",
  "         ##############",
  "        ##############",
  "        ##############",
  "       ###############",
  "      ###############",
  "     ###############",
  "    ################",
  "   ################",
  "     #############",
  "        #########",
  "           #####",
]

test "dropouts over every other pulse give no lock at half speed" with scenarios {
  motor = `"receiver_motor": {"error_percent": -75, "lag_seconds": 0.1}`
  dropouts = List.filled_by(104, index => {
    "\{\"from_seconds\": {F64(max(40 * index - 5, 0)) / 1000.0}, \"for_seconds\": 0.01}"
  })

  fields: List<Text> = [five_holes, dark_scene, motor, "\"dropouts\": [{dropouts.join(", ")}]"]
  expect_rows("run --seconds 4.1", fields, five_dark_lines + ["   4.10 s  19 turns, searching"])
}

test "a camera that really is at half speed gets a lock" with scenarios {
  var rows = five_dark_lines + ["  20.00 s  100 turns, locked"]
  rows.insert(0, "   2.82 s  locked")
  expect_rows(
    "run --seconds 20",
    [five_holes, dark_scene, `"camera_motor": {"error_percent": -50}`],
    rows,
  )
}
