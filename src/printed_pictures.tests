// Whole runs, down to each character of the picture that they print.
import server/scenarios
import ./commands { eight_holes, expect_rows, four_holes, spiral, starting_at }

test "a disc that starts a quarter of a turn on draws with hole 3 first" with scenarios {
  rows = [
    "                         #",
    "                    ######",
    "               .....+######",
    "          #*.........*######",
    "     #######+........-######",
    "   ##########-##+.....*######",
    "    #########*.........%#####",
    "     #########-........*######",
    "     #########*........+######",
    "      ########%.........*#####",
    "      #########+..*##+..*######",
    "      #########*........+######",
    "      #########*........+######",
    "       ########*.....+#########",
    "       ########%........-######",
    "       ########%........-######",
    "       ########*........-######",
    "      #########*........+######",
    "      #########*........+######",
    "      #########+..*##+..*######",
    "      ########%.........*#####",
    "     #########*........+######",
    "     #########-........*######",
    "    #########*........#######",
    "   ##########-........*######",
    "     #######+........-######",
    "          ##......%#.*######",
    "               ##+..+######",
    "                    ######",
    "                         #",
    "   0.14 s  0 turns, searching",
  ]

  expect_rows("run --seconds 0.14 --turns", [eight_holes, starting_at(each("90", "-270"))], rows)
}

test "a start of 360 degrees is the zero mark" with scenarios {
  fields: List<Text> = [eight_holes, `"camera_start_degrees": 100`, starting_at("360")]
  rows = [
    "   0.22 s  turn 1: 8 lines, 0.16 lines behind, drive 200%",
    "   0.32 s  turn 2: 8 lines, 1.95 lines behind, drive 200%",
    "   0.40 s  turn 3: 8 lines, 1.92 lines behind, drive 134%",
    "   0.47 s  turn 4: 8 lines, 1.54 lines behind, drive 78%",
    "                         -",
    "                    ......",
    "               ............",
    "          .................-",
    "     .......................",
    "   -.........................",
    "    .........................",
    "     ........................-",
    "     .........................",
    "      ........................",
    "      ........................-",
    "      -.......................-",
    "      -........................",
    "       ........................",
    "       .................-###-..",
    "       .................-######",
    "       ##*.................-###",
    "      -..*##*..................",
    "      -.....*##*..............-",
    "      ........####+...........-",
    "      ........-###............",
    "     ............+##*.........",
    "     ............*##+........-",
    "    ...............-###-.....",
    "   -.................#*......",
    "     .......................",
    "          .................-",
    "               ............",
    "                    ......",
    "                         -",
    "   0.50 s  4 turns, searching",
  ]

  expect_rows("run --seconds 0.5 --turns", fields, rows)
}

test "a start of -360 degrees is the zero mark" with scenarios {
  scene = `
    "camera_start_degrees": 100,
    "silhouettes": [{"poses": [["#.", "##"]], "height": 0.4, "route": [{"x": 0.5, "y": 0.5}]}]
    `

  rows = [
    "   2.39 s  locked",
    "                         -",
    "                    ......",
    "               ............",
    "          .................-",
    "     .......................",
    "   -.........................",
    "    .........................",
    "     ........................-",
    "     ..-..-...................",
    "      *%%%%%**%*++............",
    "      #########%**-...........-",
    "      #########%**-...........-",
    "      #########%**-............",
    "       ########%++-............",
    "       ########%**+-.--.--.-...",
    "       #####################-.-",
    "       #####################---",
    "      #####################%--+",
    "      #####################%--+",
    "      #####################%++*",
    "      *%%%%%**%*%%*%%%%%%%%*++",
    "     ..-..-...................",
    "     ........................-",
    "    .........................",
    "   -.........................",
    "     .......................",
    "          .................-",
    "               ............",
    "                    ......",
    "                         -",
    "   6.00 s  73 turns, locked",
  ]

  expect_rows("run --seconds 6", [eight_holes, scene, starting_at("-360")], rows)
}

test "a hole keeps its drilling, wherever the disc starts" with scenarios {
  drilling = `"receiver_drilling": {"misses": [{"hole": 6, "hole_mm": 0}]}`
  rows = [
    "                         #",
    "                    ######",
    "               ############",
    "          #*..-#############",
    "     #######+..+############",
    "   ##########-..*############",
    "    #########*..+############",
    "     #########-###############",
    "     #########*..+############",
    "      ########%...############",
    "      #########+..*############",
    "      #########*..*############",
    "      #########*..+############",
    "       ########*..+############",
    "       ########%..-############",
    "       ########%..-############",
    "       ########*..+############",
    "      #########*..+############",
    "      ###########.*############",
    "      #########+..*############",
    "      ########%...############",
    "     #########*..+############",
    "     ##########..*############",
    "    #########*..+############",
    "   ##########-..*############",
    "     #######+#.+############",
    "          #*..-#############",
    "               ############",
    "                    ######",
    "                         #",
    "   0.12 s  0 turns, searching",
  ]

  expect_rows("run --seconds 0.12", [eight_holes, starting_at("180"), drilling], rows)
}

test "a set whose lines are all plugged is dark, and locks all the same" with scenarios {
  drillings = `
    "camera_drilling": {"misses": [
      {"hole": 1, "hole_mm": 0}, {"hole": 2, "hole_mm": 0}, {"hole": 3, "late_mm": 4}
    ]},
    "receiver_drilling": {"misses": [
      {"hole": 1, "late_mm": -5}, {"hole": 3, "hole_mm": 0}, {"hole": 4, "hole_mm": 0}
    ]}
    `

  rows = [
    "   2.42 s  locked",
    "          ####",
    "        ########",
    "      ###########",
    "    ##############",
    "    ###############",
    "      ##############",
    "       ##############",
    "        ##############",
    "         #############",
    "          #############",
    "          #############",
    "           #############",
    "           #############",
    "           #############",
    "           #############",
    "           #############",
    "           #############",
    "          #############",
    "          #############",
    "         #############",
    "        ##############",
    "       ##############",
    "      ##############",
    "    ###############",
    "    ##############",
    "      ###########",
    "        ########",
    "          ####",
    "   3.00 s  35 turns, locked",
  ]

  expect_rows("run --seconds 3", [four_holes, drillings], rows)
}

test "a rough set locks again after a drag, and shows a silhouette's later pose and place"
    with scenarios {
  fields = `
    "camera_motor": {"error_percent": 2},
    "receiver_motor": {
      "error_percent": -6, "wobble_percent": 1, "jitter_percent": 2,
      "drags": [{"from_seconds": 5, "for_seconds": 0.4, "percent": 60}]
    },
    "silhouettes": [{
      "poses": [["##", "##"], ["#.", "##"]], "poses_per_second": 0.3, "height": 0.35,
      "route": [{"x": 0.5, "y": 0.1}, {"seconds": 16, "x": 0.5, "y": 0.9}]
    }]
    `

  rows = [
    "   2.36 s  locked",
    "   5.03 s  lock lost",
    "   8.25 s  locked",
    "                         #",
    "                    ###...",
    "               ##+.........",
    "          #*...............-",
    "     #......................",
    "   -.........................",
    "    .........................",
    "     ........................-",
    "     .........................",
    "      ........................",
    "      ........................-",
    "      -.......................-",
    "      -........................",
    "       ........................",
    "       ........................",
    "       -.-----.--..............",
    "       #####%%%*++-............",
    "      #########%++-............",
    "      #########%**-...........-",
    "      %%%######%**-...........-",
    "      **%######%**-.-.........",
    "     ***%#########%%%%%%%**...",
    "     ++*##################*-.-",
    "    -.-%##################*--",
    "   -..+##################%+++",
    "     .**####%%###########%**",
    "          ++-+--+*+-++-++--+",
    "               ............",
    "                    ......",
    "                         -",
    "  12.00 s  149 turns, locked",
  ]

  expect_rows("run --seconds 12", [eight_holes, fields], rows)
}

test "a disc of 121 holes is pulled in turn by turn, and held by the firmer servo" with scenarios {
  disc = spiral(121, hole_mm: 0.25, radii_mm: (130.0, 100.0), diameter_mm: 300.0)
  fields = `
    "pictures_per_second": 50,
    "camera_start_degrees": -350.1,
    "camera_motor": {"error_percent": 5, "jitter_percent": 1, "lag_seconds": 0.01},
    "receiver_motor": {
      "error_percent": -20, "wobble_percent": 1, "wobble_hz": 24, "jitter_percent": 2,
      "lag_seconds": 0.01
    }
    `

  rows = [
    "   0.02 s  turn 1: 121 lines, 34.34 lines behind, drive 129%",
    "   0.04 s  turn 2: 121 lines, 31.99 lines behind, drive 132%",
    "   0.06 s  turn 3: 121 lines, 29.72 lines behind, drive 132%",
    "   0.08 s  turn 4: 121 lines, 27.59 lines behind, drive 135%",
    "   0.10 s  turn 5: 121 lines, 25.47 lines behind, drive 135%",
    "   0.12 s  turn 6: 121 lines, 23.51 lines behind, drive 134%",
    "   0.14 s  turn 7: 121 lines, 21.54 lines behind, drive 131%",
    "   0.15 s  turn 8: 121 lines, 19.74 lines behind, drive 134%",
    "   0.17 s  turn 9: 121 lines, 17.95 lines behind, drive 132%",
    "   0.19 s  turn 10: 121 lines, 16.29 lines behind, drive 132%",
    "   0.21 s  turn 11: 121 lines, 14.70 lines behind, drive 131%",
    "   0.23 s  turn 12: 121 lines, 13.16 lines behind, drive 133%",
    "   0.25 s  turn 13: 121 lines, 11.76 lines behind, drive 134%",
    "   0.27 s  turn 14: 121 lines, 10.38 lines behind, drive 132%",
    "   0.29 s  turn 15: 121 lines, 9.14 lines behind, drive 137%",
    "   0.31 s  turn 16: 121 lines, 7.90 lines behind, drive 131%",
    "   0.32 s  turn 17: 121 lines, 6.84 lines behind, drive 133%",
    "   0.34 s  turn 18: 121 lines, 5.78 lines behind, drive 130%",
    "   0.36 s  turn 19: 121 lines, 4.88 lines behind, drive 135%",
    "   0.38 s  turn 20: 121 lines, 3.99 lines behind, drive 131%",
    "   0.40 s  turn 21: 121 lines, 3.23 lines behind, drive 136%",
    "   0.42 s  turn 22: 121 lines, 2.54 lines behind, drive 134%",
    "   0.44 s  turn 23: 121 lines, 1.91 lines behind, drive 131%",
    "   0.46 s  turn 24: 121 lines, 1.41 lines behind, drive 131%",
    "   0.48 s  turn 25: 121 lines, 0.93 lines behind, drive 130%",
    "   0.49 s  turn 26: 121 lines, 0.62 lines behind, drive 133%",
    "   0.51 s  turn 27: 121 lines, 0.27 lines behind, drive 129%",
    "   0.53 s  turn 28: 121 lines, 0.03 lines behind, drive 131%",
    "   0.55 s  turn 29: 121 lines, 0.01 lines ahead, drive 129%",
    "   0.57 s  turn 30: 121 lines, 0.02 lines behind, drive 133%",
    "   0.59 s  turn 31: 121 lines, 0.01 lines ahead, drive 132%",
    "   0.61 s  turn 32: 121 lines, 0.02 lines behind, drive 133%",
    "   0.63 s  turn 33: 121 lines, 0.01 lines ahead, drive 127%",
    "   0.63 s  locked",
    "   0.65 s  turn 34: 121 lines, 0.01 lines behind, drive 131%",
    "   0.67 s  turn 35: 121 lines, 0.01 lines ahead, drive 130%",
    "   0.69 s  turn 36: 121 lines, 0.00 lines behind, drive 130%",
    "   0.70 s  turn 37: 121 lines, 0.00 lines ahead, drive 133%",
    "   0.72 s  turn 38: 121 lines, 0.01 lines ahead, drive 129%",
    "   0.74 s  turn 39: 121 lines, 0.00 lines behind, drive 132%",
    "   0.76 s  turn 40: 121 lines, 0.01 lines ahead, drive 129%",
    "   0.78 s  turn 41: 121 lines, 0.02 lines behind, drive 133%",
    "   0.80 s  turn 42: 121 lines, 0.01 lines ahead, drive 131%",
    "   ..................................................................",
    "   ..................................................................",
    "   ..................................................................",
    "   ..................................................................",
    "   ..................................................................",
    "   ..................................................................",
    "   0.80 s  42 turns, locked",
  ]

  expect_rows("run --seconds 0.8 --turns", [disc, fields], rows)
}
