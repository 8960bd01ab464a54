// Kits that the tests of whole sets share.
import sim
import ./disc { Disc }
import ./drilling { Drilling }
import ./kit { Dropout, Kit }
import ./motor { Drag, Faults }
import ./samples { any_between, any_drilling, any_plan, any_silhouettes, spiral_plan }

pub const harbor: [u8] = embed "../examples/harbor.json"
pub const walker: [u8] = embed "../examples/walker.json"

// A small set whose motors disagree, wobble and jitter. It shows ten pictures a second.
pub fn rough_kit(holes: Int = 8) -> Kit {
  Kit {
    disc: spiral_plan(holes),
    pictures_per_second: 10.0,
    camera_motor: Faults { error_percent: 3.0, wobble_percent: 0.2, jitter_percent: 1.0 },
    receiver_motor: Faults { error_percent: -8.0, wobble_percent: 1.0, jitter_percent: 1.0 },
  }
}

pub type Part = camera | receiver | wire
pub data Mishap { part: Part, start: u8, length: u8, strength: u8 }
pub type Mishaps = List<Mishap> where it.size <= 4

// The rough kit, with these mishaps from 7 seconds on.
pub fn kit_with(mishaps: Mishaps) -> Kit {
  var kit = rough_kit()
  for mishap in mishaps {
    (from_seconds, for_seconds) = (7.0 + F64(mishap.start) / 83.0, F64(mishap.length) / 400.0)
    drag = Drag { from_seconds, for_seconds, percent: F64(mishap.strength) * 100.0 / 255.0 }
    match mishap.part {
      :camera => kit.camera_motor.drags.push(drag)
      :receiver => kit.receiver_motor.drags.push(drag)
      :wire => kit.dropouts.push(Dropout { from_seconds, for_seconds })
    }
  }

  kit
}

// A generated start. It's often the zero mark, or at the edge of a line or of a timing hole.
pub fn any_start(holes: Int) -> F64 {
  line = F64(sim.one_of([0, 1, holes - 1, Sim.below(holes)]))
  near_line = line + sim.one_of([0.0, -1e-6, 1e-6, 1.0 / 32.0, 1.0 / 16.0])
  sim.one_of([0.0, near_line * 360.0 / F64(holes), any_between(-360.0, 360.0)])
}

// Faults that are mild enough to lock, or else as bad as a kit may have.
fn any_faults(seconds: F64) -> Faults {
  worst = sim.one_of([0.0, 0.02, 0.1, 1.0])
  Faults {
    error_percent: worst * any_between(-90.0, 90.0),
    wobble_percent: worst * any_between(0.0, 50.0),
    wobble_hz: any_between(0.0, sim.one_of([20.0 / seconds, 1e9])),
    jitter_percent: worst * any_between(0.0, 50.0),
    lag_seconds: seconds * sim.one_of([0.0, 0.003, 0.03]),
    drags: List.filled_by(Sim.below(3), _ => Drag {
      from_seconds: any_between(0.0, seconds),
      for_seconds: any_between(0.0, seconds / 3.0),
      percent: sim.one_of([5.0, 60.0, 99.5, 100.0]),
    }),
  }
}

// A generated kit, and the time that 700 of its lines take.
pub fn any_kit() -> (Kit, F64) {
  (disc, pictures_per_second) = (any_plan(), sim.one_of([0.1, 12.5, 1000.0]))
  holes = Disc(disc).holes.size
  seconds = 700.0 / pictures_per_second / F64(holes)
  kit = Kit {
    disc,
    camera_drilling: sim.one_of([Drilling {}, any_drilling(Disc(disc))]),
    receiver_drilling: sim.one_of([Drilling {}, any_drilling(Disc(disc))]),
    pictures_per_second,
    camera_motor: any_faults(seconds),
    receiver_motor: any_faults(seconds),
    camera_start_degrees: any_between(-360.0, 360.0),
    receiver_start_degrees: any_start(holes),
    dropouts: List.filled_by(Sim.below(3), _ => Dropout {
      from_seconds: any_between(0.0, seconds),
      for_seconds: any_between(0.0, seconds / 40.0),
    }),
    silhouettes: any_silhouettes(),
  }

  (kit, seconds)
}

const beats_per_second = 128.0

// A kit with perfect motors, for the tests that cut its wire at chosen beats.
pub fn steady_kit(holes: Int) -> Kit {
  Kit { disc: spiral_plan(holes), pictures_per_second: beats_per_second / F64(holes) }
}

// When one of that kit's beats starts.
pub fn seconds_at(beat: Int) -> F64 { F64(beat) / beats_per_second }

pub fn dropout(from_beat: Int, beats: Int) -> Dropout {
  from_seconds = max(seconds_at(from_beat) - 0.001, 0.0)
  Dropout { from_seconds, for_seconds: seconds_at(beats) - 0.001 }
}

pub fn dropouts_between(is_live: [Bool]) -> List<Dropout> {
  var dropouts = List<Dropout>(), beat = 0
  for run in is_live.chunks_by(live => live) {
    if not run[0] { dropouts.push(dropout(beat, run.size)) }
    beat += run.size
  }

  dropouts
}
