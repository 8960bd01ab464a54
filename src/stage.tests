import json
import ./samples { still }

const frame = Bounds { left: 100.0, top: -10.0, width: 20.0, height: 20.0 }

test "a silhouette follows its route and its poses, and starts again" {
  route = [
    Waypoint { x: 0.0, y: 0.0 },
    Waypoint { seconds: 1.0, x: 1.0, y: 0.0 },
    Waypoint { seconds: 3.0, x: 1.0, y: 1.0 },
  ]
  walker = Silhouette { poses: [["#"], ["."], ["##"]], poses_per_second: 2.0, height: 1.0, route }
  expect [0.5, 1.0, 2.0, 3.25].map(now => walker.center_at(now))
    == [(0.5, 0.0), (1.0, 0.0), (1.0, 0.5), (0.25, 0.0)]
  expect [0.4, 0.5, 1.0, 1.5].map(now => walker.pose_at(now)) == [0, 1, 2, 0]
}

fn Stage.rays_at(self, center: Point) -> u8 { @clear_rays(Run([center; run_steps], 1.0), 1.0)[0] }

test "an edge across the middle of a hole stops half of its light" {
  stage = Stage([still(["#.", ".."])], frame)
  expect [105.0, 110.0, 115.0].map(x => stage.rays_at(Point { x, y: -5.0 })) == [0, 4, 8]
  expect [-20.0, -10.0, 5.0].map(y => stage.rays_at(Point { x: 105.0, y })) == [8, 4, 8]
}

test "silhouettes that overlap don't stop a ray twice" {
  edge = Point { x: 110.0, y: -5.0 }
  expect Stage([still(["#.", ".."]), still(["#.", ".."])], frame).rays_at(edge) == 4
  expect Stage([still(["#.", ".."]), still([".#", ".."])], frame).rays_at(edge) == 0
}

test "bad poses and routes are refused" {
  poses = each(`[]`, `[[]]`, `[[""]]`, `[["#", "##"]]`, `[["x"]]`)
  expect json.try_decode<Silhouette>(
    `{"height": 1, "route": [{"x": 0, "y": 0}], "poses": ` + poses + "}"
  ) is none
  start = Waypoint { x: 0.0, y: 0.0 }
  expect is_in_order([start]) and not is_in_order([]) and not is_in_order([start, start])
  expect not is_in_order([Waypoint { ..start, seconds: 1.0 }])
}
