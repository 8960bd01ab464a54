// Holds each of the set's frames against the plain set's, which does all of its work at every tick.
import sim
import ./exposure { Afterimage }
import ./kit { Kit, parse }
import ./plain_television
import ./raster { Line }
import ./sample_kits { any_kit, harbor, walker }
import ./samples { any_between }
import ./standard { ticks_per_line }
import ./television { Television, last_turn, usual_beats_per_log }

// The afterimage's light, with the camera's gains.
fn light_seen(set: Television) -> List<F32> {
  Afterimage { light, gains } = set.afterimage()
  List.filled_by(light.size, step => F32(light[step]) * (gains?.get(step) else 1.0))
}

// A drawn turn is traced from only so far back. Any line from before that has to have faded.
fn expect_no_filler(set: Television, true_lines: [Line]) {
  drawn = last_turn(set)
  faded_by = set.viewer.tick - 3 * true_lines.size * ticks_per_line
  expect drawn.size == true_lines.size
  for hole, line in true_lines { expect drawn[hole] == line or line.finished_tick <= faded_by }
}

pub fn expect_plain_frames(kit: Kit, beats_per_log: Size, stops: [F64]) {
  var set = Television(kit, beats_per_log), plain = plain_television.Television(kit)
  for until in stops {
    while plain.next_frame(until) is some(frame) {
      expect set.next_frame(until) == frame
      expect set.seconds() == plain.seconds() and set.is_locked() == plain.is_locked()
      expect set.viewer.turns == plain.turns and set.viewer.lines_behind() == plain.lines_behind()
      expect set.viewer.lines_in_last_turn == plain.last_turn.size
      expect set.viewer.drive_percent() == plain.drive_percent()
      expect light_seen(set) == plain.afterimage()
      if frame.completed_turn { expect_no_filler(set, plain.last_turn) }
    }

    expect set.next_frame(until) is none
  }
}

test "every frame is the plain set's" (_run: u8) {
  (kit, seconds) = any_kit()
  expect_plain_frames(kit, sim.one_of([1, 7, 300]), [any_between(0.0, seconds), seconds])
}

test "the examples' frames are the plain set's, as each locks, slips and locks again" {
  set_time_limit(120s)
  expect_plain_frames(parse(each(harbor, walker)), usual_beats_per_log, [11.0])
}
