{
  "pictures_per_second": 15,
  "disc": {
    "diameter_mm": 184,
    "spindle_mm": 5,
    "hole_mm": 0.6,
    "holes": [
      {"degrees": 0, "radius_mm": 88},
      {"degrees": 12, "radius_mm": 86.8},
      {"degrees": 24, "radius_mm": 85.6},
      {"degrees": 36, "radius_mm": 84.4},
      {"degrees": 48, "radius_mm": 83.2},
      {"degrees": 60, "radius_mm": 82},
      {"degrees": 72, "radius_mm": 80.8},
      {"degrees": 84, "radius_mm": 79.6},
      {"degrees": 96, "radius_mm": 78.4},
      {"degrees": 108, "radius_mm": 77.2},
      {"degrees": 120, "radius_mm": 76},
      {"degrees": 132, "radius_mm": 74.8},
      {"degrees": 144, "radius_mm": 73.6},
      {"degrees": 156, "radius_mm": 72.4},
      {"degrees": 168, "radius_mm": 71.2},
      {"degrees": 180, "radius_mm": 87.4},
      {"degrees": 192, "radius_mm": 86.2},
      {"degrees": 204, "radius_mm": 85},
      {"degrees": 216, "radius_mm": 83.8},
      {"degrees": 228, "radius_mm": 82.6},
      {"degrees": 240, "radius_mm": 81.4},
      {"degrees": 252, "radius_mm": 80.2},
      {"degrees": 264, "radius_mm": 79},
      {"degrees": 276, "radius_mm": 77.8},
      {"degrees": 288, "radius_mm": 76.6},
      {"degrees": 300, "radius_mm": 75.4},
      {"degrees": 312, "radius_mm": 74.2},
      {"degrees": 324, "radius_mm": 73},
      {"degrees": 336, "radius_mm": 71.8},
      {"degrees": 348, "radius_mm": 70.6}
    ]
  },
  "camera_motor": {"error_percent": -2, "jitter_percent": 1},
  "receiver_motor": {"error_percent": 10, "wobble_percent": 1, "lag_seconds": 0.3},
  "camera_start_degrees": 330,
  "dropouts": [{"from_seconds": 8, "for_seconds": 1}],
  "silhouettes": [
    {
      "height": 0.76,
      "poses_per_second": 6,
      "route": [{"x": -0.2, "y": 0.5}, {"seconds": 6, "x": 1.2, "y": 0.5}],
      "poses": [
        [
          "....###....",
          "....###....",
          "...######..",
          "....###....",
          "....####...",
          "....###....",
          ".....#.....",
          "....###....",
          "...#####...",
          "..#.###.#..",
          ".##.###.##.",
          "....###....",
          "....###....",
          "...##.##...",
          "...##.##...",
          "..##...##..",
          ".##.....##.",
          ".###....###"
        ],
        [
          "....###....",
          "....###....",
          "...######..",
          "....###....",
          "....####...",
          "....###....",
          ".....#.....",
          "....###....",
          "....###....",
          "...#####...",
          "...#####...",
          "....###....",
          "....###....",
          "....####...",
          "...##.##...",
          "..##..##...",
          "..##..##...",
          "......###.."
        ],
        [
          "....###....",
          "....###....",
          "...######..",
          "....###....",
          "....####...",
          "....###....",
          ".....#.....",
          "....###....",
          "....###....",
          "....###....",
          "....###....",
          "....###....",
          "....###....",
          "....####...",
          "....#####..",
          "....####...",
          "....##.....",
          "....###...."
        ]
      ]
    },
    {"height": 0.14, "route": [{"x": 0.5, "y": 0.95}], "poses": [["##########"]]}
  ]
}
