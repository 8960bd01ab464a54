{
  "pictures_per_second": 12.5,
  "disc": {
    "diameter_mm": 280,
    "spindle_mm": 8,
    "hole_mm": 0.8,
    "holes": {"count": 32, "first_radius_mm": 134, "last_radius_mm": 109}
  },
  "camera_drilling": {
    "scatter_mm": 0.08,
    "misses": [{"hole": 12, "late_mm": 1.2}, {"hole": 27, "hole_mm": 0.6}]
  },
  "receiver_drilling": {
    "scatter_mm": 0.08,
    "misses": [{"hole": 6, "out_mm": 0.5}, {"hole": 19, "hole_mm": 0}]
  },
  "camera_motor": {"error_percent": 1.5, "wobble_percent": 0.2, "wobble_hz": 0.7, "jitter_percent": 1},
  "receiver_motor": {
    "error_percent": -6,
    "wobble_percent": 1,
    "wobble_hz": 1.3,
    "jitter_percent": 2,
    "lag_seconds": 0.6,
    "drags": [{"from_seconds": 7, "for_seconds": 0.4, "percent": 60}]
  },
  "camera_start_degrees": 40,
  "silhouettes": [
    {
      "height": 0.8,
      "route": [{"x": 0.2, "y": 0.52}],
      "poses": [[
        "....#....",
        "...###...",
        "..#####..",
        "..#...#..",
        "..#...#..",
        ".#######.",
        "...###...",
        "...###...",
        "...###...",
        "...###...",
        "..#####..",
        "..##.##..",
        "..##.##..",
        "..#####..",
        "..#####..",
        "..#####..",
        ".#######.",
        "#########",
        "#########"
      ]]
    },
    {
      "height": 0.56,
      "route": [
        {"seconds": 0, "x": 1.05, "y": 0.64},
        {"seconds": 2, "x": 0.9, "y": 0.6},
        {"seconds": 4, "x": 0.78, "y": 0.64},
        {"seconds": 6, "x": 0.68, "y": 0.6},
        {"seconds": 8, "x": 0.62, "y": 0.64},
        {"seconds": 10, "x": 0.6, "y": 0.6},
        {"seconds": 12, "x": 0.62, "y": 0.64},
        {"seconds": 15, "x": 0.68, "y": 0.6},
        {"seconds": 20, "x": 1.05, "y": 0.64}
      ],
      "poses": [[
        "......#.......",
        "......##......",
        "....#.##......",
        "....#.###.....",
        "...##.####....",
        "...##.####....",
        "..###.#####...",
        ".####.######..",
        ".####.#######.",
        "......#.......",
        "##############",
        ".############.",
        "..###########.",
        "...#########.."
      ]]
    },
    {
      "height": 0.14,
      "poses_per_second": 5,
      "route": [{"x": -0.2, "y": 0.3}, {"seconds": 2, "x": 0.5, "y": 0.13}, {"seconds": 4.2, "x": 1.2, "y": 0.22}],
      "poses": [
        [
          "##...##",
          ".##.##.",
          "..###..",
          "...#..."
        ],
        [
          ".......",
          ".##.##.",
          "#######",
          "#..#..#"
        ]
      ]
    },
    {
      "height": 0.12,
      "route": [{"x": 0.5, "y": 0.94}, {"seconds": 1.5, "x": 0.65, "y": 0.94}, {"seconds": 3, "x": 0.5, "y": 0.94}],
      "poses": [[
        "##...##...##...##...##...##...##...##...",
        "########################################",
        "########################################"
      ]]
    }
  ]
}
