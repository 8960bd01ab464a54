// Parts that several modules' tests build on.
import ./camera { Camera }
import ./disc { Disc, Hole, Plan, Spiral }
import ./rotor { Rotor }
import ./stage { Pose, Silhouette, Waypoint }
import ./standard { HoleCount, step_length }

// A spiral from 130 mm in to 100 mm, whose lines just meet.
pub fn spiral_plan(count: HoleCount) -> Plan {
  Plan {
    diameter_mm: 300.0,
    spindle_mm: 8.0,
    hole_mm: 30.0 / F64(count - 1),
    holes: :spiral(Spiral { count, first_radius_mm: 130.0, last_radius_mm: 100.0 }),
  }
}

pub fn spiral_disc(count: HoleCount) -> Disc { Disc(spiral_plan(count)) }

// A disc with a 2 mm hole at each (degrees, radius).
pub fn listed_disc(places: [(F64, F64)]) -> Disc {
  holes = places.map(((degrees, radius_mm)) => Hole { degrees, radius_mm })
  Disc(Plan { diameter_mm: 200.0, spindle_mm: 8.0, hole_mm: 2.0, holes: :listed(holes) })
}

// Its holes are neither evenly spaced nor in order of radius.
pub fn uneven_disc() -> Disc {
  listed_disc([(355.0, 90.0), (100.0, 70.0), (180.0, 80.0), (262.0, 60.0)])
}

// A silhouette that stands in the middle of the picture, and is as tall as it.
pub fn still(pose: Pose) -> Silhouette {
  Silhouette { poses: [pose], height: 1.0, route: [Waypoint { x: 0.5, y: 0.5 }] }
}

// What a camera sends at each step of one turn.
pub fn signal_of_turn(disc: Disc, silhouettes: [Silhouette]) -> List<u8> {
  var camera = Camera(disc, silhouettes)
  List.filled_by(disc.holes.size * 128, step => {
    if step % 128 == 0 { camera.begin_line(step / 128, now: 0.0) }
    camera.signal(Rotor(disc.holes.size, step * step_length))
  })
}
