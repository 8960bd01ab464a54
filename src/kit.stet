// The kit file, which is everything that the kit maker supplies. The types of its parts have the
// ranges of their numbers, so each is checked as it's read.
import json { Json }
import ./disc { Degrees, Disc, Plan }
import ./drilling { Discs, Drilling }
import ./motor { Faults, Seconds }
import ./stage { Silhouette }
import ./standard { HoleCount, ticks_per_line }

pub type PictureRate = F64 where 0.1 <= it <= 1000.0

// A time when the wire from the camera is dead.
pub data Dropout { from_seconds: Seconds, for_seconds: Seconds }

pub data Kit {
  disc: Plan,
  camera_drilling: Drilling = Drilling {},
  receiver_drilling: Drilling = Drilling {},
  pictures_per_second: PictureRate = 12.5,
  camera_motor: Faults = Faults {},
  receiver_motor: Faults = Faults {},
  camera_start_degrees: Degrees = 0.0,
  receiver_start_degrees: Degrees = 0.0,
  dropouts: List<Dropout> = [],
  silhouettes: List<Silhouette> = [],
}

Kit is Json

pub fn parse(source: [u8]) -> Kit { json.decode_strict<Kit>(source, accepts_non_finite: false) }

pub fn Kit.lines_per_second(self, holes: HoleCount) -> F64 { @pictures_per_second * F64(holes) }

pub fn Kit.ticks_per_second(self, holes: HoleCount) -> F64 {
  @lines_per_second(holes) * F64(ticks_per_line)
}

pub fn Kit.discs(self) -> Discs { Discs(Disc(@disc), @camera_drilling, @receiver_drilling) }
