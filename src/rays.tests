expect ray_x.min() == ray_x[leftmost_ray] and ray_x.max() == ray_x[rightmost_ray]
expect ray_y.min() == ray_y[highest_ray] and ray_y.max() == ray_y[lowest_ray]

test "a ray that's on a cell's edge, or a hair from it, goes where the exact trace says" {
  bitmap = Bitmap(["#.#", ".#.", "#.#"], height_mm: 3.0)
  (ray, hair) = (each(0..ray_count), each(-1e-6, -1e-7, -1e-15, 0.0, 1e-15, 1e-7, 1e-6))
  is_upright_edge = each(true, false)
  path = HolePath(step => Point {
    x: if is_upright_edge { 0.5 + hair - ray_x[ray] } else { 0.013 },
    y: F64(64 - step) / 16.0 + if is_upright_edge { 0.013 } else { hair - ray_y[ray] },
  })

  var corners = Corners { x: ray_x, y: ray_y }, fast: Shadow = [0; 128], exact: Shadow = [0; 128]
  for k in 0..ray_count {
    (corners.x[k], corners.y[k]) = (-2.5 - ray_x[k], -2.5 - ray_y[k])
  }

  bitmap.block(Point { x: 0.0, y: 0.0 }, path, 1.0, edit fast)
  bitmap.trace(corners, path, 0, 128, edit exact)
  expect fast == exact and exact != [0; 128]
}
