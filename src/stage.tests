import json
import ./rays { ray_count }
import ./samples { still }
import ./standard { steps_per_line }

const frame = Bounds { left: 100.0, top: -10.0, width: 20.0, height: 20.0 }

test "a silhouette follows its route and its poses, and starts again" {
  route = [
    Waypoint { x: 0.0, y: 0.0 },
    Waypoint { seconds: 1.0, x: 1.0, y: 0.0 },
    Waypoint { seconds: 3.0, x: 1.0, y: 1.0 },
  ]
  walker = Silhouette { poses: [["#"], ["."], ["##"]], poses_per_second: 2.0, height: 1.0, route }
  expect [0.5, 1.0, 2.0, 3.25].map(now => walker.center_at(now))
    == [(0.5, 0.0), (1.0, 0.0), (1.0, 0.5), (0.25, 0.0)]
  expect [0.4, 0.5, 1.0, 1.5].map(now => walker.pose_at(now)) == [0, 1, 2, 0]
}

test "the time into a lap is exact, even at its very end" (laps: u32, part: u8) {
  lap = each(4.2, 0.1, 3.0, 1e-300, 5e-324, 1e9)
  whole = F64(laps) * lap
  for now in [whole, whole * (1.0 - F64.epsilon()), whole + F64(part) / 77.0] {
    expect remainder(now, lap) == now.floor_mod(lap)
  }
}

type Stage { figures: List<Figure> }

fn Stage.new(silhouettes: [Silhouette], bounds: Bounds) -> Stage {
  Stage { figures: silhouettes.map(silhouette => Figure(silhouette, bounds, widest_hole_mm: 1.0)) }
}

fn Stage.rays_at(self, center: Point) -> Int {
  var shadow: Shadow = [0; steps_per_line]
  for figure in @figures { figure.block(0.0, HolePath(_ => center), 1.0, edit shadow) }
  ray_count - shadow[0].count_ones()
}

test "an edge across the middle of a hole stops half of its light" {
  stage = Stage([still(["#.", ".."])], frame)
  expect [105.0, 110.0, 115.0].map(x => stage.rays_at(Point { x, y: -5.0 })) == [0, 4, 8]
  expect [-20.0, -10.0, 5.0].map(y => stage.rays_at(Point { x: 105.0, y })) == [8, 4, 8]
}

test "silhouettes that overlap don't stop a ray twice" {
  edge = Point { x: 110.0, y: -5.0 }
  expect Stage([still(["#.", ".."]), still(["#.", ".."])], frame).rays_at(edge) == 4
  expect Stage([still(["#.", ".."]), still([".#", ".."])], frame).rays_at(edge) == 0
}

test "bad poses and routes are refused" {
  poses = each(`[]`, `[[]]`, `[[""]]`, `[["#", "##"]]`, `[["x"]]`)
  expect json.try_decode<Silhouette>(
    `{"height": 1, "route": [{"x": 0, "y": 0}], "poses": ` + poses + "}"
  ) is none
  start = Waypoint { x: 0.0, y: 0.0 }
  expect is_in_order([start]) and not is_in_order([]) and not is_in_order([start, start])
  expect not is_in_order([Waypoint { ..start, seconds: 1.0 }])
}
