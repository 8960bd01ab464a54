// What hand-drilled discs do to a whole set's picture.
import math { tau }
import ./disc { Disc }
import ./drilling { Drilling, Miss }
import ./kit { Kit }
import ./samples { any_between, perfect, spiral_plan, still }
import ./screen { Screen, brightest_shade, darkest_shade }
import ./stage { Pose }
import ./television { Television, run_until }

// A set with 31 holes of 1 mm, from 130 mm in to 100 mm.
fn drilled_kit(take camera: List<Miss>, take receiver: List<Miss>) -> Kit {
  Kit {
    disc: spiral_plan(31),
    camera_drilling: Drilling { misses: camera },
    receiver_drilling: Drilling { misses: receiver },
  }
}

// The shades that it shows once it has locked.
fn locked_picture(kit: Kit) -> List<u8> {
  var set = Television(kit)
  _ = run_until(edit set, 8.0)
  expect set.is_locked()
  Screen(set.discs, 200, 200).draw(set.afterimage())
}

// The brightest glow, from 0 to 28, if these are the camera's only open holes.
fn brightest_glow(camera: [Miss], take receiver: List<Miss>) -> Int {
  misses = List.filled_by(31, index => {
    camera.first_where(miss => miss.hole == index + 1) else Miss { hole: index + 1, hole_mm: 0.0 }
  })

  Int(locked_picture(drilled_kit(misses, receiver)).max() else panic("it has pixels"))
    - darkest_shade
}

test "a line's light is in proportion to both of its holes' areas, up to the brightest" {
  (camera_mm, receiver_mm, glow) = each(
    (1.0, 1.0, 28),
    (0.5, 1.0, 7),
    (1.0, 0.5, 7),
    (0.5, 0.5, 2),
    (2.0, 0.5, 28),
    (0.5, 2.0, 28),
    (2.0, 0.25, 7),
    (0.25, 2.0, 7),
    (2.0, 2.0, 28),
    (0.0, 2.0, 0),
    (2.0, 0.0, 0),
  )

  expect brightest_glow(
    [Miss { hole: 9, hole_mm: camera_mm }],
    [Miss { hole: 9, hole_mm: receiver_mm }],
  ) == glow
}

test "lines that are each too faint to see add up" {
  // Each of the 28 has a 112th of the full light, and is drawn at 115 mm.
  camera = List.filled_by(28, index => Miss { hole: index + 2, hole_mm: F64.sqrt(1.0 / 112.0) })
  receiver = List.filled_by(28, index => Miss { hole: index + 2, out_mm: F64(index - 14) })
  expect brightest_glow(camera, []) == 0 and brightest_glow(camera, receiver) == 7
}

// A checkerboard, with the ninth line's hole moved on each disc. All the other lines are dark.
fn ninth_line(camera: Miss, receiver: Miss) -> List<u8> {
  others = List
    .filled_by(31, index => Miss { hole: index + 1, hole_mm: 0.0 })
    .filter(miss => miss.hole != 9)
  locked_picture(Kit { ..drilled_kit(others + [camera], [receiver]), silhouettes: [still(board)] })
}

const board: Pose = ["#.#.", ".#.#", "#.#."]

// How many pixels differ from the board as it stands on the stage, and how many were judged. Those
// are on the path at this radius, and not near a square's edge.
fn misplaced_pixels(shades: [u8], radius: F64) -> (Int, Int) {
  disc = Disc(spiral_plan(31))
  (window, screen) = (disc.window(), Screen(perfect(disc), 200, 200))
  frame = window.bounds()
  (pixel_mm, cell_mm) = (1.1 * frame.width / 200.0, frame.height / 3.0)
  var misplaced = 0, judged = 0
  for pixel, shade in shades {
    x = (F64(pixel % screen.width) + 0.5 - F64(screen.width) / 2.0) * pixel_mm
    y = (F64(pixel / screen.width) + 0.5 - F64(screen.height) / 2.0) * pixel_mm
    (column, row) = (x / cell_mm + 2.0, y / cell_mm + 1.5)
    is_near_edge = [column, row].any(at => (at - at.round()).abs() * cell_mm < 0.7)
    from_spindle = (frame.left + frame.width / 2.0 + x).hypot(frame.top + frame.height / 2.0 + y)

    // An early or late hole loses one end of its line to a sync pulse.
    if is_near_edge or (from_spindle - radius).abs() > 0.1 or y.abs() > 0.38 * radius * tau / 31.0 {
      continue
    }

    is_dark = board[row.to_int_clamped()].get(column.floor().to_int_clamped()) == '#'
    misplaced += Int(shade != if is_dark { darkest_shade } else { brightest_shade })
    judged += 1
  }

  (misplaced, judged)
}

// It's planned at 122 mm, where a sixteenth of a line is 1.545 mm.
test "equal misses on both discs leave the scene in its place" (_run: u8) {
  miss = Miss { hole: 9, out_mm: any_between(-21.0, 8.0), late_mm: any_between(-1.545, 1.545) }
  expect misplaced_pixels(ninth_line(miss, miss), 122.0 + miss.out_mm).0 == 0
}

test "unequal misses on the two discs move the scene" {
  (exact, miss) =
    (Miss { hole: 9 }, each(Miss { hole: 9, out_mm: -8.0 }, Miss { hole: 9, late_mm: 1.5 }))
  expect misplaced_pixels(ninth_line(exact, exact), 122.0) is (0, judged) and judged > 50
  expect misplaced_pixels(ninth_line(miss, exact), 122.0).0 > 0
  expect misplaced_pixels(ninth_line(exact, miss), 122.0 + miss.out_mm).0 > 0
}
