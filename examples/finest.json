{
  "pictures_per_second": 50,
  "disc": {
    "diameter_mm": 2800,
    "spindle_mm": 8,
    "hole_mm": 0.008,
    "holes": {"count": 1000, "first_radius_mm": 1300, "last_radius_mm": 1292.35}
  },
  "camera_drilling": {"scatter_mm": 0.004},
  "receiver_drilling": {"scatter_mm": 0.004}
}
