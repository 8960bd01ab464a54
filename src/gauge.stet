// Checks how long the signal's pulses last. Dropouts can hide pulses, so that the rest begin just
// as a slower camera's would. But they can't stretch one, and each should last a sixteenth of a
// line.
must not panic

import ./pulses { Signal }
import ./standard { Tick, rated_speed, sync_length, ticks_per_line }
import ./tracker { MeasuredSpeed, Tracker }

// How far a steady camera's pulse may seem from its length, beside one tick for its timing.
const slack = sync_length / 16

// A pulse is far too short if it has under this much of its length. If pulses are hidden, those
// that are left seem to have half of it at most. A wobble alone leaves them two thirds.
const shortest_fit_percent = 60

// No camera can keep up more than this, with its error and its wobble together.
const fastest_camera = rated_speed * 285 / 100

// After this many pulses in count, the tracker has the speed to about half a percent.
const pulses_to_settle = 12

pub type Verdict =
  | sound
  | clipped  // Its start may have been cut off, so the camera may be further on than it seems.
  | misfit   // It's the wrong length for the speed that the pulses' starts give.

// The verdict on a pulse that isn't sound, and the tick at which it ended.
pub data Doubt { tick: Tick, verdict: Verdict }

// The wire only dies or comes back as a beat starts, so an edge at any other tick is a true one.
data Pulse { ticks: PulseTicks, began_on_beat: Bool, ended_on_beat: Bool }

type PulseTicks = Int where 1 <= it <= 1 << 25
type Settling = Int where 0 <= it <= pulses_to_settle
type Roughness = Int where 0 <= it <= sync_length

pub type Gauge {
  good_pulses: Settling = 0,  // those in a row that were in count, and weren't misfits

  // The most that an uncut one of them fell short by. A camera whose speed swings within a line has
  // short pulses of its own, and those mustn't cost it a lock.
  roughness: Roughness = 0,
}

pub fn Gauge.new() -> Gauge { Gauge {} }

pub fn Gauge.is_settled(self) -> Bool { @good_pulses == pulses_to_settle }

// Takes a beat, with the signal's tracker as that starts. It times the first pulse to end in it.
pub inline fn Gauge.read(edit self, camera_disc: Tracker, signal: Signal) -> Doubt? {
  if camera_disc.line is none { self = Gauge() }

  (tick, start) = (try signal.first_end, signal.starts.first())
  began = if start < tick { start } else { -1 - camera_disc.gap }

  // Nearly every pulse is right to within a tick, and changes nothing.
  pace = camera_disc.average_speed
  if @is_settled() and ((tick - began) * pace - sync_length).abs() <= pace { return none }

  pulse = Pulse {
    ticks: tick - began,
    began_on_beat: began % ticks_per_line == 0,
    ended_on_beat: tick == 0,
  }

  verdict = @verdict_on(pulse, pace)
  if verdict == :misfit {
    self = Gauge()
  } else if not @is_settled() {
    @good_pulses += 1
  } else if not (pulse.began_on_beat or pulse.ended_on_beat) {
    @roughness = max(@roughness, sync_length - (pulse.ticks + 1) * pace)
  }

  if verdict == :sound { none } else { Doubt { tick, verdict } }
}

inline fn Gauge.verdict_on(self, pulse: Pulse, pace: MeasuredSpeed) -> Verdict {
  // However it's cut, no pulse passes for that of a camera with half of the real one's speed, or
  // less. No steady camera is over 90% fast.
  claim every speed in 2 * pace..=rated_speed * 19 / 10 {
    if (pulse.ticks - 1) * speed < sync_length { result == :misfit }
  }

  // If the pace is the real one, a whole pulse is sound, however slow that is.
  claim if pace <= 2 * rated_speed and (pulse.ticks * pace - sync_length).abs() < pace {
    result == :sound
  }

  // At that pace, the disc would have gone this far during the pulse, give or take a tick.
  span = pulse.ticks * pace
  (least, most) = (span - pace, span + pace)
  allowance = slack + 2 * @roughness
  is_short = most < sync_length - allowance

  // A rough camera's allowance may excuse a span that's under the limit, but not one that could be
  // just half of a pulse.
  is_far_too_short =
    100 * span < shortest_fit_percent * sync_length and (is_short or 2 * least < sync_length)
  if is_far_too_short and 2 * pace <= fastest_camera { return :misfit }
  if not pulse.began_on_beat { return :sound }

  // With no true edge, it may be just a piece of a much longer pulse.
  if pulse.ended_on_beat and (is_short or least > sync_length + allowance) { return :misfit }
  if is_short { :clipped } else { :sound }
}
