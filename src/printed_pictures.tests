// Whole runs, down to each character of the picture that they print.
import server/scenarios
import ./commands { eight_holes, expect_rows, four_holes, starting_at }

test "a disc that starts a quarter of a turn on draws with hole 3 first" with scenarios {
  rows = [
    "                         #",
    "                    ######",
    "               .....+######",
    "          #*.........*######",
    "     #######+........-######",
    "   ##########-##+.....*######",
    "    #########*.........%#####",
    "     #########-........*######",
    "     #########*........+######",
    "      ########%.........*#####",
    "      #########+..*##+..*######",
    "      #########*........+######",
    "      #########*........+######",
    "       ########*.....+#########",
    "       ########%........-######",
    "       ########%........-######",
    "       ########*........-######",
    "      #########*........+######",
    "      #########*........+######",
    "      #########+..*##+..*######",
    "      ########%.........*#####",
    "     #########*........+######",
    "     #########-........*######",
    "    #########*........#######",
    "   ##########-........*######",
    "     #######+........-######",
    "          ##......%#.*######",
    "               ##+..+######",
    "                    ######",
    "                         #",
    "   0.14 s  0 turns, searching",
  ]

  expect_rows("run --seconds 0.14 --turns", [eight_holes, starting_at(each("90", "-270"))], rows)
}

test "a start of 360 degrees is the zero mark" with scenarios {
  fields: List<Text> = [eight_holes, `"camera_start_degrees": 100`, starting_at("360")]
  rows = [
    "   0.22 s  turn 1: 8 lines, 0.16 lines behind, drive 200%",
    "   0.32 s  turn 2: 8 lines, 1.95 lines behind, drive 200%",
    "   0.40 s  turn 3: 8 lines, 1.92 lines behind, drive 134%",
    "   0.47 s  turn 4: 8 lines, 1.54 lines behind, drive 78%",
    "                         -",
    "                    ......",
    "               ............",
    "          .................-",
    "     .......................",
    "   -.........................",
    "    .........................",
    "     ........................-",
    "     .........................",
    "      ........................",
    "      ........................-",
    "      -.......................-",
    "      -........................",
    "       ........................",
    "       .................-###-..",
    "       .................-######",
    "       ##*.................-###",
    "      -..*##*..................",
    "      -.....*##*..............-",
    "      ........####+...........-",
    "      ........-###............",
    "     ............+##*.........",
    "     ............*##+........-",
    "    ...............-###-.....",
    "   -.................#*......",
    "     .......................",
    "          .................-",
    "               ............",
    "                    ......",
    "                         -",
    "   0.50 s  4 turns, searching",
  ]

  expect_rows("run --seconds 0.5 --turns", fields, rows)
}

test "a start of -360 degrees is the zero mark" with scenarios {
  scene = `
    "camera_start_degrees": 100,
    "silhouettes": [{"poses": [["#.", "##"]], "height": 0.4, "route": [{"x": 0.5, "y": 0.5}]}]
    `

  rows = [
    "   2.39 s  locked",
    "                         -",
    "                    ......",
    "               ............",
    "          .................-",
    "     .......................",
    "   -.........................",
    "    .........................",
    "     ........................-",
    "     ..-..-...................",
    "      *%%%%%**%*++............",
    "      #########%**-...........-",
    "      #########%**-...........-",
    "      #########%**-............",
    "       ########%++-............",
    "       ########%**+-.--.--.-...",
    "       #####################-.-",
    "       #####################---",
    "      #####################%--+",
    "      #####################%--+",
    "      #####################%++*",
    "      *%%%%%**%*%%*%%%%%%%%*++",
    "     ..-..-...................",
    "     ........................-",
    "    .........................",
    "   -.........................",
    "     .......................",
    "          .................-",
    "               ............",
    "                    ......",
    "                         -",
    "   6.00 s  73 turns, locked",
  ]

  expect_rows("run --seconds 6", [eight_holes, scene, starting_at("-360")], rows)
}

test "a hole keeps its drilling, wherever the disc starts" with scenarios {
  drilling = `"receiver_drilling": {"misses": [{"hole": 6, "hole_mm": 0}]}`
  rows = [
    "                         #",
    "                    ######",
    "               ############",
    "          #*..-#############",
    "     #######+..+############",
    "   ##########-..*############",
    "    #########*..+############",
    "     #########-###############",
    "     #########*..+############",
    "      ########%...############",
    "      #########+..*############",
    "      #########*..*############",
    "      #########*..+############",
    "       ########*..+############",
    "       ########%..-############",
    "       ########%..-############",
    "       ########*..+############",
    "      #########*..+############",
    "      ###########.*############",
    "      #########+..*############",
    "      ########%...############",
    "     #########*..+############",
    "     ##########..*############",
    "    #########*..+############",
    "   ##########-..*############",
    "     #######+#.+############",
    "          #*..-#############",
    "               ############",
    "                    ######",
    "                         #",
    "   0.12 s  0 turns, searching",
  ]

  expect_rows("run --seconds 0.12", [eight_holes, starting_at("180"), drilling], rows)
}

test "a set whose lines are all plugged is dark, and locks all the same" with scenarios {
  drillings = `
    "camera_drilling": {"misses": [
      {"hole": 1, "hole_mm": 0}, {"hole": 2, "hole_mm": 0}, {"hole": 3, "late_mm": 4}
    ]},
    "receiver_drilling": {"misses": [
      {"hole": 1, "late_mm": -5}, {"hole": 3, "hole_mm": 0}, {"hole": 4, "hole_mm": 0}
    ]}
    `

  rows = [
    "   2.42 s  locked",
    "          ####",
    "        ########",
    "      ###########",
    "    ##############",
    "    ###############",
    "      ##############",
    "       ##############",
    "        ##############",
    "         #############",
    "          #############",
    "          #############",
    "           #############",
    "           #############",
    "           #############",
    "           #############",
    "           #############",
    "           #############",
    "          #############",
    "          #############",
    "         #############",
    "        ##############",
    "       ##############",
    "      ##############",
    "    ###############",
    "    ##############",
    "      ###########",
    "        ########",
    "          ####",
    "   3.00 s  35 turns, locked",
  ]

  expect_rows("run --seconds 3", [four_holes, drillings], rows)
}
