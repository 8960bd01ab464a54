// What hand-drilled discs do to a whole set's picture.
import ./drilling { Drilling, Miss }
import ./kit { Kit }
import ./samples { spiral_plan }
import ./screen { Screen, darkest_shade }
import ./television { Television }

// A set with 31 holes of 1 mm, from 130 mm in to 100 mm.
fn drilled_kit(take camera: List<Miss>, take receiver: List<Miss>) -> Kit {
  Kit {
    disc: spiral_plan(31),
    camera_drilling: Drilling { misses: camera },
    receiver_drilling: Drilling { misses: receiver },
  }
}

// The shades that it shows once it has locked.
fn locked_picture(kit: Kit) -> List<u8> {
  var set = Television(kit)
  while set.next_frame(8.0) is not none {}
  expect set.is_locked()
  Screen(set.discs, 200, 200).draw(set.afterimage())
}

// The brightest glow, from 0 to 28, if these are the camera's only open holes.
fn brightest_glow(camera: [Miss], take receiver: List<Miss>) -> Int {
  misses = List.filled_by(31, index => {
    camera.first_where(miss => miss.hole == index + 1) else Miss { hole: index + 1, hole_mm: 0.0 }
  })

  Int(locked_picture(drilled_kit(misses, receiver)).max() else panic("it has pixels"))
    - darkest_shade
}

test "a line's light is in proportion to both of its holes' areas, up to the brightest" {
  (camera_mm, receiver_mm, glow) = each(
    (1.0, 1.0, 28),
    (0.5, 1.0, 7),
    (1.0, 0.5, 7),
    (0.5, 0.5, 2),
    (2.0, 0.5, 28),
    (0.5, 2.0, 28),
    (2.0, 0.25, 7),
    (0.25, 2.0, 7),
    (2.0, 2.0, 28),
    (0.0, 2.0, 0),
    (2.0, 0.0, 0),
  )

  expect brightest_glow(
    [Miss { hole: 9, hole_mm: camera_mm }],
    [Miss { hole: 9, hole_mm: receiver_mm }],
  ) == glow
}

test "lines that are each too faint to see add up" {
  // Each of the 28 has a 112th of the full light, and is drawn at 115 mm.
  camera = List.filled_by(28, index => Miss { hole: index + 2, hole_mm: F64.sqrt(1.0 / 112.0) })
  receiver = List.filled_by(28, index => Miss { hole: index + 2, out_mm: F64(index - 14) })
  expect brightest_glow(camera, []) == 0 and brightest_glow(camera, receiver) == 7
}
