{
  "pictures_per_second": 1000,
  "disc": {
    "diameter_mm": 280,
    "spindle_mm": 8,
    "hole_mm": 0.025,
    "holes": {"count": 1000, "first_radius_mm": 134, "last_radius_mm": 109}
  },
  "camera_motor": {"error_percent": 1.5, "jitter_percent": 1},
  "receiver_motor": {"error_percent": -6, "jitter_percent": 2}
}
