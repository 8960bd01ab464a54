// Whole sets on a wire that crackles, judged only by where their discs really are.
import random
import sim
import ./kit { Dropout, Kit }
import ./motor { Drag, Faults }
import ./sample_kits { dropout, dropouts_between, seconds_at, steady_kit }
import ./samples { any_between }
import ./television { Television, locks_until, run_until }

// The wire lets through every pulse, or every second, third or fourth, and may cut their starts or
// their ends. The receiver's motor suits the speed that those pulses suggest.
test "whatever the dropouts, a lock follows five pictures that really lined up" (seed: u32) {
  (holes, stride) = (sim.one_of([3, 4, 5, 8, 15]), sim.one_of([1, 1, 2, 3, 4]))
  speed = sim.one_of([1.0, 0.5, 0.25, 0.125, any_between(0.95, 1.05), any_between(0.11, 1.89)])
  start = F64(Sim.below(holes)) + sim.one_of([any_between(0.0, 1.0 / 16.0), any_between(0.0, 1.0)])
  (first, loss, rarity) = (Sim.below(stride), sim.one_of(["start", "end", ""]), sim.one_of([1, 5]))

  var rng = random.new(seed), is_live = List.filled(3000, false)
  for line in first..6000 by stride {
    beats = [0.0, 1.0 / 16.0].map(
      part => ((F64(line) + part - start) / speed).floor().to_int() else panic("it's small")
    )
    cut = if rng.below(rarity) == 0 { loss } else { "" }
    for beat in beats[Int(cut == "start")]..=beats[Int(cut != "end")] {
      if 0 <= beat < is_live.size { is_live[beat] = true }
    }
  }

  var set = Television(Kit {
    ..steady_kit(holes),
    camera_motor: Faults { error_percent: 100.0 * (speed - 1.0) },
    receiver_motor: Faults {
      error_percent: max(100.0 * (speed / F64(stride) - 1.0), -90.0),
      lag_seconds: seconds_at(sim.one_of([0, 5, 40])),
    },
    camera_start_degrees: 360.0 * start / F64(holes),
    dropouts: dropouts_between(is_live),
  })

  // The tolerance is 8 steps. A pulse's length may be half a step off, and each edge a tick late.
  most_steps = 8.5 + 2.0 * speed
  var lines_in_step = 0.0
  for beat in 1..=is_live.size {
    has_won = locks_until(edit set, seconds_at(beat)).has(true)
    if has_won { expect lines_in_step + speed >= F64(5 * holes) }
    steps_apart = set.viewer.lines_behind().abs() * 128.0
    lines_in_step = if steps_apart > most_steps { 0.0 } else { lines_in_step + speed }

    // A slip can grow unseen until the next pulse.
    if set.is_locked() { expect steps_apart < 16.0 }
  }
}

// With 16 beats from one to the next, this would be the very signal of a slow camera in the dark.
test "dropouts can't chop a stopped camera's timing hole into a lock" {
  period = each(2, 3, 5, 8, 14, 18, 24)
  stop = Drag { from_seconds: 0.0, for_seconds: 1e9, percent: 100.0 }
  var set = Television(Kit {
    ..steady_kit(3),
    camera_motor: Faults { lag_seconds: 0.0, drags: [stop] },
    receiver_motor: Faults {
      error_percent: max(100.0 / F64(period) - 100.0, -90.0),
      lag_seconds: 0.0,
    },
    camera_start_degrees: 121.0,
    dropouts: dropouts_between(
      List.filled_by(4000, beat => beat % period == 0 and beat / period % 3 != 0)
    ),
  })

  expect run_until(edit set, seconds_at(4000)) == []
}

// The wire is dead and live by turns, for times that are drawn afresh or repeat.
fn any_crackle(edit rng: random.Rng) -> List<Bool> {
  longest = [sim.one_of([1, 2, 3, 10, 80]), sim.one_of([1, 2, 5, 16, 50])]
  is_regular = Sim.below(3) == 0
  var is_live = List<Bool>()
  for spell in 0..2 * Sim.below(sim.one_of([4, 60])) {
    most = longest[spell % 2]
    is_live.grow_by(if is_regular { most } else { 1 + rng.below(most) }, spell % 2 == 1)
  }

  is_live
}

test "a set that was locked holds the camera's speed on a dead wire, however it crackled" (
  seed: u32,
) {
  holes = sim.one_of([3, 4, 5, 8, 32, 3 + Sim.below(150)])
  speed = sim.one_of([1.0, any_between(0.95, 1.05)])
  start = sim.one_of([any_between(0.0, 1.0 / 16.0), any_between(0.0, F64(holes))])
  var rng = random.new(seed)
  crackle = List.filled(100 * holes + Sim.below(holes), true) + any_crackle(edit rng)
  (dies, revives) = (crackle.size, crackle.size + 300 + 5 * holes)
  var set = Television(Kit {
    ..steady_kit(holes),
    camera_motor: Faults { error_percent: 100.0 * (speed - 1.0) },
    receiver_motor: Faults {
      error_percent: any_between(-20.0, 20.0),
      lag_seconds: any_between(0.0, seconds_at(min(25 * holes, 2000))),
    },
    camera_start_degrees: 360.0 * start / F64(holes),
    dropouts: dropouts_between(crackle) + [dropout(dies, revives - dies)],
  })

  // It may have been pulling the picture in as the wire died, and takes a little while to stop.
  _ = run_until(edit set, seconds_at(dies + 50))
  var turn_times = List<F64>()
  while set.next_frame(seconds_at(revives)) is some(frame) {
    if frame.completed_turn { turn_times.push(set.seconds()) }
  }

  expect turn_times.size > 3
  for turn in 1..turn_times.size {
    held = seconds_at(holes) / (turn_times[turn] - turn_times[turn - 1])
    expect (held / speed - 1.0).abs() < 0.02
  }

  _ = run_until(edit set, seconds_at(revives + 100 * holes))
  expect set.is_locked()
}

test "a camera that has really slowed down is followed, with or without a dropout" {
  drag = Drag { from_seconds: 8.0, for_seconds: 99.0, percent: each(10.0, 50.0) }
  var set = Television(Kit {
    ..steady_kit(each(3, 5, 8)),
    camera_motor: Faults { lag_seconds: 0.0, drags: [drag] },
    dropouts: List.filled(each(0, 1), Dropout { from_seconds: 7.9, for_seconds: 0.5 }),
  })

  expect locks_until(edit set, 30.0) == [true, false, true]
}

// Such a camera's pulses vary in length, and mustn't be taken for a crackle's. These are the number
// of the lock's changes, and the last one's time, from a receiver that never timed a pulse's end.
test "on a live wire, a camera whose speed swings within a line has all of its locks" {
  (error_percent, wobble_percent, wobble_hz, jitter_percent, start, expected) = each(
    (-75.0, 50.0, 32.0, 0.0, 90.0, "1, to 1.88"),
    (-75.0, 50.0, 32.0, 0.0, 70.0, "1, to 2.26"),
    (-80.0, 50.0, 57.0, 10.0, 0.0, "2, to 88.70"),
    (-75.0, 0.0, 1.0, 20.0, 0.0, "2, to 184.87"),
    (-50.0, 20.0, 63.5, 0.0, 0.0, "1, to 1.09"),
    (50.05, 50.0, 192.01, 0.0, 36.0, "61, to 298.03"),
    (0.0, 0.0, 1.0, 5.0, 0.0, "274, to 299.83"),
  )
  var set = Television(Kit {
    ..steady_kit(3),
    camera_motor: Faults {
      error_percent,
      wobble_percent,
      wobble_hz,
      jitter_percent,
      lag_seconds: 0.0,
    },
    receiver_motor: Faults { error_percent, lag_seconds: 0.04 },
    camera_start_degrees: start,
  })

  ticks = run_until(edit set, 300.0).map(change => change.tick)
  expect "{ticks.size}, to {set.viewer.seconds_at(ticks[ticks.size - 1]).to_fixed(2)}" == expected
}
