// Where the receiver's disc starts, and which of its turns are counted.
import ./kit { Kit }
import ./machinery { Logbook, ReceiverEnd }
import ./motor { Drag, Faults }
import ./plain_comparison { expect_plain_frames }
import ./sample_kits { rough_kit }
import ./samples { spiral_plan }
import ./standard { line_length }
import ./television { Television, run_tick, run_until }

test "the disc starts at rest where the kit says, with nothing drawn" {
  (degrees, lines) = each((90.0, 2.0), (-270.0, 2.0), (22.5, 0.5), (-45.0, 7.0), (360.0, 0.0))
  var kit = Kit { ..rough_kit(), receiver_start_degrees: degrees, camera_start_degrees: degrees }
  kit.receiver_motor.drags = [Drag { from_seconds: 0.0, for_seconds: 9.0, percent: 100.0 }]
  var set = Television(kit)
  expect set.viewer.lines_behind() == 0.0
  for until in [0.0, 0.05, 1.0] {
    expect run_until(edit set, until).is_empty() and set.viewer.turns == 0
    expect F64(set.viewer.own_rotor().angle()) == lines * F64(line_length)
    expect set.afterimage().light == List.filled(8 * 128, u8(0))
  }
}

test "starts that are a whole turn apart are the same" {
  (kit, holes) = (rough_kit(), each(3, 7, 9, 1000))
  for tenths in 0..=3600 {
    rotors = [tenths, tenths - 3600].map(start => {
      var end = ReceiverEnd(Kit { ..kit, receiver_start_degrees: F64(start) / 10.0 }, holes)
      var log = Logbook {}
      end.run(edit log)
      log.own[0].spin.rotor(holes)
    })

    expect rotors[0] == rotors[1]
  }
}

test "the first turn is the first from the zero mark to the zero mark" {
  (degrees, lines) = each((0.0, 8), (0.001, 16), (44.0, 16), (90.0, 14), (-0.001, 9))
  var set = Television(Kit { ..rough_kit(), receiver_start_degrees: degrees }), finished = 0
  while set.viewer.turns == 0 {
    line = set.viewer.own_rotor().line
    _ = run_tick(edit set)
    finished += Int(set.viewer.own_rotor().line != line)
  }

  expect finished == lines and set.viewer.lines_in_last_turn == 8
}

test "a disc that makes two turns in one beat has both of them counted" {
  drag = Drag { from_seconds: 0.0, for_seconds: 1.0, percent: 99.0 }
  racing = Faults { error_percent: 90.0, jitter_percent: 50.0, lag_seconds: 0.0, drags: [drag] }
  kit = Kit {
    disc: spiral_plan(3),
    camera_motor: Faults { error_percent: 90.0 },
    receiver_motor: racing,
  }

  expect_plain_frames(kit, 300, [5.0])
}

test "a disc that ends its lead-in and its first turn in one beat has just the turn counted" {
  drag = Drag { from_seconds: 0.0, for_seconds: 1.0, percent: 100.0 }
  kit = Kit {
    disc: spiral_plan(3),
    camera_motor: Faults { error_percent: 90.0 },
    receiver_motor: Faults { error_percent: 90.0, lag_seconds: 0.0, drags: [drag] },
    receiver_start_degrees: 359.0,
  }

  var set = Television(kit)
  _ = run_until(edit set, 38.0 / 37.5)
  expect set.viewer.turns == 0
  _ = run_until(edit set, 39.0 / 37.5)
  expect set.viewer.turns == 1
  expect_plain_frames(kit, each(1, 300), [2.0])
}
