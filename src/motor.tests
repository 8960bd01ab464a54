// The speed after each hundredth of a second from rest, as a fraction of the rated speed.
fn speeds(faults: Faults, drive: Drive = rated_speed) -> List<F64> {
  var motor = Motor(faults, interval: 0.01), unsteadiness = Unsteadiness(faults, seed: 1)
  var pulls = List.filled(400, 0.0)
  times = List.filled_by(400, update => F64(update) / 100.0)
  unsteadiness.pull_at(times, edit pulls)
  List.filled_by(400, update => {
    drags = motor.drags_near(times[update..update + 1])
    speed = motor.update(drive, pulls[update], drags, () => times[update])
    (F64(speed) / F64(rated_speed)).round_to(3)
  })
}

test "a motor covers 63% of the way in its lag, and settles at its error" {
  run = speeds(Faults { error_percent: -10.0, lag_seconds: 0.25 })
  expect run[24] == 0.569 and run[399] == 0.9
}

test "a wobble swings the speed both ways" {
  run = speeds(Faults { wobble_percent: 5.0, wobble_hz: 0.5, lag_seconds: 0.0 })
  expect run[50] == 1.05 and run[100] == 1.0 and run[150] == 0.95
}

test "jitter fills its range and stays in it" {
  run = speeds(Faults { jitter_percent: 10.0, lag_seconds: 0.0 })
  expect run.all(speed => 0.9 <= speed <= 1.1)
  expect run.any(speed => speed < 0.91) and run.any(speed => speed > 1.09)
}

test "a drag slows the motor only while it lasts" {
  drag = Drag { from_seconds: 1.0, for_seconds: 0.5, percent: 75.0 }
  run = speeds(Faults { drags: [drag], lag_seconds: 0.0 })
  expect [run[99], run[100], run[149], run[150]] == [1.0, 0.25, 0.25, 1.0]
}

test "no faults make a motor skip a timing hole" (faults: Faults, drive: Drive) {
  expect speeds(faults, drive).all(speed => 0.0 <= speed < 8.0)
}
