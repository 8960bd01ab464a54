// Whole reports, as `inspect` prints them. The rules behind them are tested in inspection.tests.
import server/scenarios
import ./commands { eight_holes, expect_rows, four_holes, listed, spiral, starting_at }

const six_holes =
  listed(2.0, [(0, 50.0), (60, 45.0), (120, 40.0), (180, 47.5), (240, 42.5), (300, 37.5)])

test "inspect finds the stripes that the plan itself leaves" with scenarios {
  expect_rows(
    "inspect",
    [six_holes],
    [
      "1: camera 0.000 out 0.000 late, receiver 0.000 out 0.000 late, shift 0.000, light 100%",
      "2: camera 0.000 out 0.000 late, receiver 0.000 out 0.000 late, shift 0.000, light 100%",
      "3: camera 0.000 out 0.000 late, receiver 0.000 out 0.000 late, shift 0.000, light 100%",
      "4: camera 0.000 out 0.000 late, receiver 0.000 out 0.000 late, shift 0.000, light 100%",
      "5: camera 0.000 out 0.000 late, receiver 0.000 out 0.000 late, shift 0.000, light 100%",
      "6: camera 0.000 out 0.000 late, receiver 0.000 out 0.000 late, shift 0.000, light 100%",
      "widest dark stripe: 0.500 mm",
      "poor lines: none",
    ],
  )
}

test "inspect rounds what it prints, and never prints -0.000" with scenarios {
  drillings = `
    "camera_drilling": {"misses": [
      {"hole": 4, "out_mm": -0.6},
      {"hole": 3, "hole_mm": 3.6},
      {"hole": 1, "out_mm": -0.0002}
    ]},
    "receiver_drilling": {"misses": [
      {"hole": 1, "out_mm": 0.9998},
      {"hole": 2, "out_mm": 0.3, "late_mm": -0.4},
      {"hole": 4, "out_mm": 0.5, "hole_mm": 4.2}
    ]}
    `

  expect_rows(
    "inspect",
    [four_holes, drillings],
    [
      "1: camera 0.000 out 0.000 late, receiver 1.000 out 0.000 late, shift 1.000, light 100%",
      "2: camera 0.000 out 0.000 late, receiver 0.300 out -0.400 late, shift 0.501, light 100%",
      "3: camera 0.000 out 0.000 late, receiver 0.000 out 0.000 late, shift 0.000, light 81%",
      "4: camera -0.600 out 0.000 late, receiver 0.500 out 0.000 late, shift 1.100, light 110%",
      "widest dark stripe: 0.700 mm",
      "poor lines: 4",
    ],
  )
}

test "inspect finds no poor line where both discs miss alike" with scenarios {
  drillings = `
    "camera_drilling": {"misses": [
      {"hole": 2, "out_mm": 3.5, "late_mm": 4.5},
      {"hole": 3, "out_mm": 7, "late_mm": -1}
    ]},
    "receiver_drilling": {"misses": [
      {"hole": 2, "out_mm": 3.5, "late_mm": 4.5},
      {"hole": 3, "out_mm": 7, "late_mm": -1}
    ]}
    `

  expect_rows(
    "inspect",
    [four_holes, drillings],
    [
      "1: camera 0.000 out 0.000 late, receiver 0.000 out 0.000 late, shift 0.000, light 100%",
      "2: camera 3.500 out 4.500 late, receiver 3.500 out 4.500 late, shift 0.000, light 100%",
      "3: camera 7.000 out -1.000 late, receiver 7.000 out -1.000 late, shift 0.000, light 100%",
      "4: camera 0.000 out 0.000 late, receiver 0.000 out 0.000 late, shift 0.000, light 100%",
      "widest dark stripe: 7.000 mm",
      "poor lines: none",
    ],
  )
}

test "inspect counts shifted, bright and plugged lines as poor" with scenarios {
  drillings = `
    "camera_drilling": {"misses": [
      {"hole": 5, "hole_mm": 0}
    ]},
    "receiver_drilling": {"misses": [
      {"hole": 1, "out_mm": 4},
      {"hole": 3, "hole_mm": 3},
      {"hole": 6, "late_mm": 0.25}
    ]}
    `

  expect_rows(
    "inspect",
    [six_holes, drillings],
    [
      "1: camera 0.000 out 0.000 late, receiver 4.000 out 0.000 late, shift 4.000, light 100%, masked",
      "2: camera 0.000 out 0.000 late, receiver 0.000 out 0.000 late, shift 0.000, light 100%",
      "3: camera 0.000 out 0.000 late, receiver 0.000 out 0.000 late, shift 0.000, light 225%",
      "4: camera 0.000 out 0.000 late, receiver 0.000 out 0.000 late, shift 0.000, light 100%",
      "5: camera 0.000 out 0.000 late, receiver 0.000 out 0.000 late, shift 0.000, light 0%",
      "6: camera 0.000 out 0.000 late, receiver 0.000 out 0.250 late, shift 0.250, light 100%",
      "widest dark stripe: 2.500 mm",
      "poor lines: 1, 3, 5",
    ],
  )
}

test "inspect calls a line poor if the mask hides it, though both discs miss alike" with scenarios {
  disc = spiral(8, hole_mm: 1.0, radii_mm: (130.0, 100.0), diameter_mm: 300.0)
  drillings = `
    "camera_drilling": {"misses": [{"hole": 1, "out_mm": 2}]},
    "receiver_drilling": {"misses": [{"hole": 1, "out_mm": 2}]}
    `

  rows = [
    "1: camera 2.000 out 0.000 late, receiver 2.000 out 0.000 late, shift 0.000, light 100%, masked",
    "2: camera 0.000 out 0.000 late, receiver 0.000 out 0.000 late, shift 0.000, light 100%",
    "3: camera 0.000 out 0.000 late, receiver 0.000 out 0.000 late, shift 0.000, light 100%",
    "4: camera 0.000 out 0.000 late, receiver 0.000 out 0.000 late, shift 0.000, light 100%",
    "5: camera 0.000 out 0.000 late, receiver 0.000 out 0.000 late, shift 0.000, light 100%",
    "6: camera 0.000 out 0.000 late, receiver 0.000 out 0.000 late, shift 0.000, light 100%",
    "7: camera 0.000 out 0.000 late, receiver 0.000 out 0.000 late, shift 0.000, light 100%",
    "8: camera 0.000 out 0.000 late, receiver 0.000 out 0.000 late, shift 0.000, light 100%",
    "widest dark stripe: 4.286 mm",
    "poor lines: 1",
  ]

  expect_rows("inspect", [disc, drillings], rows)
}

test "a line is masked by either disc, and only past a quarter of a hole" with scenarios {
  drillings = `
    "camera_drilling": {"misses": [
      {"hole": 1, "out_mm": 1.0004}, {"hole": 3, "out_mm": -5.5}, {"hole": 4, "out_mm": -0.5}
    ]},
    "receiver_drilling": {"misses": [
      {"hole": 1, "out_mm": 1}, {"hole": 3, "out_mm": -4.75}, {"hole": 4, "out_mm": -1.001}
    ]}
    `

  rows = [
    "1: camera 1.000 out 0.000 late, receiver 1.000 out 0.000 late, shift 0.000, light 100%",
    "2: camera 0.000 out 0.000 late, receiver 0.000 out 0.000 late, shift 0.000, light 100%",
    "3: camera -5.500 out 0.000 late, receiver -4.750 out 0.000 late, shift 0.750, light 100%, masked",
    "4: camera -0.500 out 0.000 late, receiver -1.001 out 0.000 late, shift 0.501, light 100%, masked",
    "widest dark stripe: 4.750 mm",
    "poor lines: 3, 4",
  ]

  expect_rows("inspect", [four_holes, drillings], rows)
}

test "a line is masked by its radius and not its number, and never by a plug" with scenarios {
  disc = listed(4.0, [(0, 44.0), (90, 52.0), (180, 40.0), (270, 48.0)])
  drilling = `
    {"misses": [
      {"hole": 1, "out_mm": 2}, {"hole": 2, "out_mm": 2},
      {"hole": 3, "out_mm": -2, "hole_mm": 0}, {"hole": 4, "out_mm": -2}
    ]}
    `

  rows = [
    "1: camera 2.000 out 0.000 late, receiver 2.000 out 0.000 late, shift 0.000, light 100%",
    "2: camera 2.000 out 0.000 late, receiver 2.000 out 0.000 late, shift 0.000, light 100%, masked",
    "3: camera -2.000 out 0.000 late, receiver -2.000 out 0.000 late, shift 0.000, light 0%",
    "4: camera -2.000 out 0.000 late, receiver -2.000 out 0.000 late, shift 0.000, light 100%",
    "widest dark stripe: 6.000 mm",
    "poor lines: 2, 3",
  ]

  drillings = "\"camera_drilling\": {drilling}, \"receiver_drilling\": {drilling}"
  expect_rows("inspect", [disc, drillings], rows)
}

test "the receiver's start doesn't change what inspect prints" with scenarios {
  drilling = `"receiver_drilling": {"misses": [{"hole": 3, "out_mm": 0.6}]}`
  fields: List<Text> = [eight_holes, starting_at("123.4"), drilling]
  rows = [
    "1: camera 0.000 out 0.000 late, receiver 0.000 out 0.000 late, shift 0.000, light 100%",
    "2: camera 0.000 out 0.000 late, receiver 0.000 out 0.000 late, shift 0.000, light 100%",
    "3: camera 0.000 out 0.000 late, receiver 0.600 out 0.000 late, shift 0.600, light 100%",
    "4: camera 0.000 out 0.000 late, receiver 0.000 out 0.000 late, shift 0.000, light 100%",
    "5: camera 0.000 out 0.000 late, receiver 0.000 out 0.000 late, shift 0.000, light 100%",
    "6: camera 0.000 out 0.000 late, receiver 0.000 out 0.000 late, shift 0.000, light 100%",
    "7: camera 0.000 out 0.000 late, receiver 0.000 out 0.000 late, shift 0.000, light 100%",
    "8: camera 0.000 out 0.000 late, receiver 0.000 out 0.000 late, shift 0.000, light 100%",
    "widest dark stripe: 0.600 mm",
    "poor lines: 3",
  ]

  expect_rows("inspect", fields, rows)
}

test "equal seeds scatter both discs alike, but for a hole that's listed" with scenarios {
  drillings = `
    "camera_drilling": {"scatter_mm": 0.4, "seed": 7},
    "receiver_drilling": {"scatter_mm": 0.4, "seed": 7, "misses": [{"hole": 3, "out_mm": 0.6}]}
    `

  rows = [
    "1: camera 0.160 out -0.177 late, receiver 0.160 out -0.177 late, shift 0.000, light 100%",
    "2: camera 0.180 out 0.059 late, receiver 0.180 out 0.059 late, shift 0.000, light 100%",
    "3: camera 0.156 out -0.184 late, receiver 0.600 out 0.000 late, shift 0.481, light 100%",
    "4: camera 0.297 out 0.085 late, receiver 0.297 out 0.085 late, shift 0.000, light 100%",
    "5: camera 0.273 out -0.094 late, receiver 0.273 out -0.094 late, shift 0.000, light 100%",
    "6: camera 0.047 out 0.036 late, receiver 0.047 out 0.036 late, shift 0.000, light 100%",
    "7: camera -0.004 out 0.274 late, receiver -0.004 out 0.274 late, shift 0.000, light 100%",
    "8: camera 0.065 out 0.352 late, receiver 0.065 out 0.352 late, shift 0.000, light 100%",
    "widest dark stripe: 0.303 mm",
    "poor lines: none",
  ]

  expect_rows("inspect", [eight_holes, drillings], rows)
}
