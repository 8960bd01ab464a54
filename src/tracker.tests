import ./rotor { Rotor }
import ./standard { rated_speed, step_length }

// Feeds a tracker a tick at a time. A pulse that began before the first tick can't be timed.
data Listener { tracker: Tracker, was_in_pulse: Bool = true }

fn Listener.new(holes: HoleCount) -> Listener { Listener { tracker: Tracker(holes) } }
fn Listener.angle(self) -> Int? { @tracker.angle() }
fn Listener.current_speed(self) -> Int { @tracker.current_speed() }

fn Listener.listen(edit self, is_in_pulse: Bool) -> Bool {
  was_in_pulse = replace(edit @was_in_pulse, is_in_pulse)
  if is_in_pulse and not was_in_pulse { return @tracker.hear().picture_began }
  @tracker.wait(1)
  false
}

// Plays lines to a tracker of four holes, where | has a pulse and _ doesn't. Returns what it makes
// of each: S for a picture's first pulse, or else the line that it's in, or ? if it has lost count.
fn follow(lines: Str) -> Text {
  var tracker = Listener(4), heard = ""
  for line in lines.bytes {
    var started = false
    for tick in 0..100 { started |= tracker.listen(line == '|' and 1 <= tick < 7) }
    heard.add(match tracker.angle() {
      _ if started => "S"
      some(angle) => "{angle / line_length % 4}"
      none => "?"
    })
  }

  heard
}

test "the missing pulse gives the start of each picture" {
  expect follow("|||_|||_|||") == "????S230S23"
}

test "pulses with none missing never give a start" { expect follow("|||||||||") == "?????????" }

test "it loses count when the pulses stop, and finds it again" {
  expect follow("||_|||___||_||") == "???S230?????S2"
}

test "a pulse that's lost in mid-picture isn't taken for the start" {
  expect follow("||_|_|_|||_||") == "???S2??????S2"
}

test "a pulse where the gap should be shows that the count was wrong" {
  expect follow("||_|||||_|") == "???S23???S"
}

type CruisingSpeed = Int where rated_speed / 2 <= it <= rated_speed * 3 / 2

test "it knows a steady disc's angle to within three steps" (speed: CruisingSpeed, start: u32) {
  var rotor = Rotor(8, start), tracker = Listener(8)
  turn = rotor.turn_length()
  for tick in 0..5 * turn / speed {
    _ = tracker.listen(rotor.is_at_timing_hole())
    if tick * speed > 3 * turn {
      angle = tracker.angle() else panic("it has lost count")
      error = (angle - rotor.angle() + turn / 2).floor_mod(turn) - turn / 2
      expect error.abs() <= 3 * step_length
        and (tracker.current_speed() - speed).abs() <= speed / 200
    }

    _ = rotor.advance(speed)
  }
}

test "the speed falls away when the disc stops" {
  var tracker = Listener(4)
  for tick in 0..1000 { _ = tracker.listen(tick % 128 < 8) }
  expect tracker.current_speed() == rated_speed
  for _ in 0..3200 { _ = tracker.listen(false) }
  expect tracker.current_speed() < rated_speed / 10
}

test "it loses count when the pulses stop, even if the disc was barely moving" {
  var tracker = Tracker(3)
  beats_per_line = line_length / each(2, 3) / 128
  for line in "||_||".bytes {
    for _ in 0..beats_per_line - 1 { tracker.wait(128) }
    if line == '|' { _ = tracker.hear() }
  }

  expect tracker.angle() == 2 * line_length
  for _ in 0..beats_per_line * 5 / 2 + 2 { tracker.wait(128) }
  expect tracker.angle() is none
}
