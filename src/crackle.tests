// The speed that a set holds once its wire crackles, and the cameras that mustn't be taken for a
// crackle. Whether its lock is honest then is tested in honest_lock.tests.
import random
import sim
import server/scenarios
import ./commands { eight_holes, expect_rows, spiral }
import ./kit { Dropout, Kit }
import ./motor { Drag, Faults }
import ./sample_kits { dropout, dropouts_between, seconds_at, steady_kit }
import ./samples { any_between }
import ./television { Television, locks_until, run_until }

// The wire is dead and live by turns, for times that are drawn afresh or repeat.
fn any_crackle(edit rng: random.Rng) -> List<Bool> {
  longest = [sim.one_of([1, 2, 3, 10, 80]), sim.one_of([1, 2, 5, 16, 50])]
  is_regular = Sim.below(3) == 0
  var is_live = List<Bool>()
  for spell in 0..2 * Sim.below(sim.one_of([4, 60])) {
    most = longest[spell % 2]
    is_live.grow_by(if is_regular { most } else { 1 + rng.below(most) }, spell % 2 == 1)
  }

  is_live
}

test "a set that was locked holds the camera's speed on a dead wire, however it crackled" (
  seed: u32,
) {
  holes = sim.one_of([3, 4, 5, 8, 32, 3 + Sim.below(150)])
  speed = sim.one_of([1.0, any_between(0.95, 1.05)])
  start = sim.one_of([any_between(0.0, 1.0 / 16.0), any_between(0.0, F64(holes))])
  var rng = random.new(seed)
  crackle = List.filled(100 * holes + Sim.below(holes), true) + any_crackle(edit rng)
  (dies, revives) = (crackle.size, crackle.size + 300 + 5 * holes)
  var set = Television(Kit {
    ..steady_kit(holes),
    camera_motor: Faults { error_percent: 100.0 * (speed - 1.0) },
    receiver_motor: Faults {
      error_percent: any_between(-20.0, 20.0),
      lag_seconds: any_between(0.0, seconds_at(min(25 * holes, 2000))),
    },
    camera_start_degrees: 360.0 * start / F64(holes),
    dropouts: dropouts_between(crackle) + [dropout(dies, revives - dies)],
  })

  // It may have been pulling the picture in as the wire died, and takes a little while to stop.
  _ = run_until(edit set, seconds_at(dies + 50))
  var turn_times = List<F64>()
  while set.next_frame(seconds_at(revives)) is some(frame) {
    if frame.completed_turn { turn_times.push(set.seconds()) }
  }

  expect turn_times.size > 3
  for turn in 1..turn_times.size {
    held = seconds_at(holes) / (turn_times[turn] - turn_times[turn - 1])
    expect (held / speed - 1.0).abs() < 0.02
  }

  _ = run_until(edit set, seconds_at(revives + 100 * holes))
  expect set.is_locked()
}

test "a camera that has really slowed down is followed, with or without a dropout" {
  drag = Drag { from_seconds: 8.0, for_seconds: 99.0, percent: each(10.0, 50.0) }
  var set = Television(Kit {
    ..steady_kit(each(3, 5, 8)),
    camera_motor: Faults { lag_seconds: 0.0, drags: [drag] },
    dropouts: List.filled(each(0, 1), Dropout { from_seconds: 7.9, for_seconds: 0.5 }),
  })

  expect locks_until(edit set, 30.0) == [true, false, true]
}

// Such a camera's pulses vary in length, and mustn't be taken for a crackle's. These are the number
// of the lock's changes, and the last one's time, from a receiver that never timed a pulse's end.
test "on a live wire, a camera whose speed swings within a line has all of its locks" {
  (error_percent, wobble_percent, wobble_hz, jitter_percent, start, expected) = each(
    (-75.0, 50.0, 32.0, 0.0, 90.0, "1, to 1.88"),
    (-75.0, 50.0, 32.0, 0.0, 70.0, "1, to 2.26"),
    (-80.0, 50.0, 57.0, 10.0, 0.0, "2, to 88.70"),
    (-75.0, 0.0, 1.0, 20.0, 0.0, "2, to 184.87"),
    (-50.0, 20.0, 63.5, 0.0, 0.0, "1, to 1.09"),
    (50.05, 50.0, 192.01, 0.0, 36.0, "61, to 298.03"),
    (0.0, 0.0, 1.0, 5.0, 0.0, "274, to 299.83"),
  )
  var set = Television(Kit {
    ..steady_kit(3),
    camera_motor: Faults {
      error_percent,
      wobble_percent,
      wobble_hz,
      jitter_percent,
      lag_seconds: 0.0,
    },
    receiver_motor: Faults { error_percent, lag_seconds: 0.04 },
    camera_start_degrees: start,
  })

  ticks = run_until(edit set, 300.0).map(change => change.tick)
  expect "{ticks.size}, to {set.viewer.seconds_at(ticks[ticks.size - 1]).to_fixed(2)}" == expected
}

test "the receiver keeps its speed after the wire crackles and dies" with scenarios {
  disc = spiral(32, hole_mm: 1.0, radii_mm: (130.0, 100.0), diameter_mm: 300.0)
  dropouts = `
    "dropouts": [
      {"from_seconds": 10.001, "for_seconds": 0.098},
      {"from_seconds": 10.101, "for_seconds": 0.198},
      {"from_seconds": 10.301, "for_seconds": 100}
    ]
    `

  rows = [
    "   1.68 s  locked",
    "  10.00 s  lock lost",
    "                                              ######################",
    "                        ############################################",
    "   #################################################################",
    "   #################################################################",
    "    ################################################################",
    "    ################################################################",
    "    #################################################################",
    "    #################################################################",
    "    #################################################################",
    "    #################################################################",
    "    #################################################################",
    "    #################################################################",
    "    #################################################################",
    "    #################################################################",
    "    #################################################################",
    "    #################################################################",
    "    #################################################################",
    "    #################################################################",
    "    ################################################################",
    "    ################################################################",
    "   #################################################################",
    "   #################################################################",
    "                        ############################################",
    "                                              ######################",
    "  11.08 s  136 turns, searching",
  ]

  expect_rows("run --seconds 11.08", [disc, dropouts], rows)
}

test "a set locks again soon after a wire that crackled and died comes back" with scenarios {
  fields = `
    "camera_motor": {"error_percent": 4},
    "dropouts": [
      {"from_seconds": 5.005, "for_seconds": 0.02}, {"from_seconds": 5.035, "for_seconds": 1}
    ]
    `

  rows = [
    "   1.93 s  locked",
    "   5.01 s  lock lost",
    "   6.47 s  locked",
    "                         -",
    "                    ......",
    "               ............",
    "          #................-",
    "     -......................",
    "   -.........................",
    "    .........................",
    "     ........................-",
    "     .........................",
    "      ........................",
    "      ........................-",
    "      -.......................-",
    "      -........................",
    "       ........................",
    "       ........................",
    "       ........................",
    "       ........................",
    "      -........................",
    "      -.......................-",
    "      ........................-",
    "      ........................",
    "     .........................",
    "     ........................-",
    "    .........................",
    "   -.........................",
    "     .......................",
    "          .................-",
    "               ............",
    "                    ......",
    "                         -",
    "   9.00 s  114 turns, locked",
  ]

  expect_rows("run --seconds 9", [eight_holes, fields], rows)
}
