// Parts that several modules' tests build on.
import math { tau }
import sim
import ./camera { Camera }
import ./disc { Disc, Hole, Plan, Spiral }
import ./drilling { Discs, Drilled, Drilling, Miss }
import ./stage { Pose, Silhouette, Waypoint }
import ./standard { HoleCount }

// A spiral from 130 mm in to 100 mm, whose lines just meet.
pub fn spiral_plan(count: HoleCount) -> Plan {
  Plan {
    diameter_mm: 300.0,
    spindle_mm: 8.0,
    hole_mm: 30.0 / F64(count - 1),
    holes: :spiral(Spiral { count, first_radius_mm: 130.0, last_radius_mm: 100.0 }),
  }
}

pub fn spiral_disc(count: HoleCount) -> Disc { Disc(spiral_plan(count)) }

// Its holes are 4 mm across, at 52, 48, 44 and 40 mm, and its rim is at 60.
pub fn four_hole_disc() -> Disc {
  spiral = Spiral { count: 4, first_radius_mm: 52.0, last_radius_mm: 40.0 }
  Disc(Plan { diameter_mm: 120.0, spindle_mm: 8.0, hole_mm: 4.0, holes: :spiral(spiral) })
}

// A disc with a 2 mm hole at each (degrees, radius).
pub fn listed_disc(places: [(F64, F64)]) -> Disc {
  holes = places.map(((degrees, radius_mm)) => Hole { degrees, radius_mm })
  Disc(Plan { diameter_mm: 200.0, spindle_mm: 8.0, hole_mm: 2.0, holes: :listed(holes) })
}

// Its holes are neither evenly spaced nor in order of radius.
pub fn uneven_disc() -> Disc {
  listed_disc([(355.0, 90.0), (100.0, 70.0), (180.0, 80.0), (262.0, 60.0)])
}

// A silhouette that stands in the middle of the picture, and is as tall as it.
pub fn still(pose: Pose) -> Silhouette {
  Silhouette { poses: [pose], height: 1.0, route: [Waypoint { x: 0.5, y: 0.5 }] }
}

// What a camera sends at each step of one turn.
pub fn signal_of_turn(
  disc: Disc,
  silhouettes: [Silhouette],
  drilling: Drilling = Drilling {},
) -> List<u8> {
  camera = Camera(Drilled(disc, drilling, :camera), silhouettes)
  var signal = List<u8>()
  for hole in 0..disc.holes.size {
    signal.extend(camera.scan(hole, 0.0, camera.reaches(0.0, 0.0)))
  }

  signal
}

// A generated number from `low` to `high`. It's often a round one, which makes ties.
pub fn any_between(low: F64, high: F64) -> F64 {
  parts = sim.one_of([4, 1009])
  low + (high - low) * F64(Sim.below(parts + 1)) / F64(parts)
}

// A generated disc, which may have holes that are as early or as late as they can be.
pub fn any_plan() -> Plan {
  count = sim.one_of([3, 4, 8, 13])
  if Sim.below(2) == 0 { return spiral_plan(count) }
  holes = List.filled_by(count, hole => Hole {
    degrees: (F64(hole) + any_between(-0.25, 0.25)) * 360.0 / F64(count),
    radius_mm: 130.0 - 3.0 * F64(hole * 5 % count),
  })

  Plan { ..spiral_plan(count), hole_mm: sim.one_of([0.001, 3.0, 6.0]), holes: :listed(holes) }
}

// A generated disc of any size that can be made. Its holes may be uneven, and in any order of
// radius.
pub fn any_sized_plan() -> Plan {
  (count, outer) = (sim.one_of([3, 4, 5 + Sim.below(56)]), sim.one_of([9.0, 130.0, 30_000.0]))
  inner = outer * any_between(0.5, 0.9)
  pitch = (outer - inner) / F64(count - 1)
  var radii = List.filled_by(count, index => inner + pitch * F64(index))
  listed = List.filled_by(count, hole => {
    degrees = (F64(hole) + any_between(-0.25, 0.25)) * 360.0 / F64(count)
    Hole {
      degrees: degrees.floor_mod(360.0) - sim.one_of([0.0, 360.0]),
      radius_mm: radii.remove(Sim.below(radii.size)),
    }
  })

  (first_radius_mm, last_radius_mm) = sim.one_of([(outer, inner), (inner, outer)])
  spiral = Spiral { count, first_radius_mm, last_radius_mm }
  Plan {
    diameter_mm: outer * any_between(2.5, 3.0),
    spindle_mm: inner * any_between(0.01, 0.85),
    hole_mm: pitch * any_between(0.2, 1.9),
    holes: if Sim.below(2) == 0 { :spiral(spiral) } else { :listed(listed) },
  }
}

// A generated drilling. Its holes may be plugged or twice as wide, as early or as late as they can
// be, on other holes' paths, or behind the mask.
pub fn any_drilling(disc: Disc) -> Drilling {
  var drilling = Drilling { seed: Sim.below(1000) }
  for index, hole in disc.holes {
    if Sim.below(3) == 0 { continue }
    to_other_path = disc.holes[Sim.below(disc.holes.size)].radius_mm - hole.radius_mm
    drilling.misses.push(Miss {
      hole: index + 1,
      out_mm: sim.one_of([0.0, to_other_path]) + disc.hole_mm * any_between(-1.0, 1.0),
      late_mm: tau * hole.radius_mm / F64(16 * disc.holes.size) * any_between(-1.0, 1.0),
      hole_mm: disc.hole_mm * sim.one_of([1.0, any_between(0.0, 2.0)]),
    })

    if not is_possible(disc, drilling) { _ = drilling.misses.pop() }
  }

  scattered = Drilling { ..drilling, scatter_mm: disc.hole_mm * any_between(0.0, 0.2) }
  if is_possible(disc, scattered) { scattered } else { drilling }
}

fn is_possible(disc: Disc, drilling: Drilling) -> Bool {
  _ = Drilled(disc, drilling, :camera) catch _ { return false }
  true
}

pub fn perfect(disc: Disc) -> Discs { Discs(disc, Drilling {}, Drilling {}) }

pub fn any_discs(disc: Disc) -> Discs { Discs(disc, any_drilling(disc), any_drilling(disc)) }

// Where a plan asks for its holes, worked out without the Disc.
pub fn planned_holes(plan: Plan) -> List<Hole> {
  match plan.holes {
    :listed(holes) => holes
    :spiral(Spiral { count, first_radius_mm, last_radius_mm }) => List.filled_by(count, hole => {
      total = first_radius_mm * F64(count - 1 - hole) + last_radius_mm * F64(hole)
      Hole { degrees: F64(360 * hole) / F64(count), radius_mm: total / F64(count - 1) }
    })
  }
}

fn any_pose() -> Pose {
  (columns, rows, sparseness) =
    (sim.one_of([1, 3, 12]), sim.one_of([1, 4, 11, 30, 31]), 1 + Sim.below(4))
  List.filled_by(rows, _ => {
    List.filled_by(columns, _ => if Sim.below(sparseness) == 0 { "#" } else { "." }).join("")
  })
}

pub fn any_silhouettes() -> List<Silhouette> {
  List.filled_by(Sim.below(4), _ => {
    (pace, far) = (sim.one_of([0.003, 0.25, 1.7]), sim.one_of([0.0, 0.0, 0.0, 0.5, 0.5, 9e5]))
    Silhouette {
      poses: List.filled_by(1 + Sim.below(2), _ => any_pose()),
      poses_per_second: sim.one_of([0.0, 4.0, 333.0, 1e9]),
      height: sim.one_of([0.1, 0.33, 0.5, 0.8, 1.0, 2.5, 1e-6, 1e6]),
      route: List.filled_by(1 + Sim.below(4), leg => Waypoint {
        seconds: F64(leg) * pace,
        x: any_between(-far, 1.0 + far),
        y: any_between(-far, 1.0 + far),
      }),
    }
  })
}
