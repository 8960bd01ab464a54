// What `watch` shows, and when.
import sim
import server/scenarios { run_command, write_file }
import ./commands { eight_holes, expect_rows, kit_of, news, wide_disc, with_tool }
import ./simulated_terminal { TerminalSize, any_terminal_size, screens_of_watch }

test "watch redraws the picture in real time" with scenarios {
  with_tool(() => {
    start = Clock.monotonic()
    outcome = run_command("watch kit.json --seconds 2")
    expect outcome.exit_code == 0 and 2s <= Clock.monotonic() - start < 2.1s

    frames = outcome.stdout.split_text("\u{1b}[H").list()
    expect frames.size > 20 and frames[1].contains("searching")
    expect frames[frames.size - 1].contains("2.00 s  23 turns, locked")
  })
}

test "into a pipe, watch draws plain rows for 80 by 24, and erases only after its status"
    with scenarios {
  rows = [
    "\u{1b}[2J\u{1b}[H               ...",
    "          ........-",
    "     ..............",
    "  ##+...............",
    "   ##-..............",
    "   ##*..........*#+.",
    "    #%...............",
    "    ##+..............",
    "    ##+..............",
    "    ##*.......+##..%#",
    "    ##*..............",
    "    ####*............",
    "    ##+.###.*#*......",
    "    #%...###+........",
    "   ##*..............",
    "   ##-..............",
    "  ##+...............",
    "     ..............",
    "          ....%...-",
    "               ...",
    "   0.11 s  0 turns, searching\u{1b}[0m\u{1b}[K",
  ]

  motor = `"receiver_motor": {"lag_seconds": 0.1}`
  expect_rows("watch --seconds 0.11", [eight_holes, motor], rows)
}

fn expect_watch_ends_as_run_does(holes: Int, pictures_per_second: F64, seconds: F64) {
  with_tool(() => {
    rate = "\"pictures_per_second\": {pictures_per_second}"
    write_file("kit.json", kit_of([rate, wide_disc(holes)]))
    watched = news(run_command("watch kit.json --seconds {seconds}").stdout)
    ran = news(run_command("run kit.json --seconds {seconds}").stdout)
    expect watched.last() == ran[ran.size - 1] + "\u{1b}[0m\u{1b}[K"
  })
}

test "watch doesn't drop its last frame, if that one's time rounds down" with scenarios {
  expect_watch_ends_as_run_does(24, 682.6, seconds: 2.5)
}

test "watch ends on the status that run does, at any rate and length" (_run: u8) with scenarios {
  (holes, rate) = (3 + Sim.below(10), F64(1 + Sim.below(10_000)) / 10.0)
  expect_watch_ends_as_run_does(holes, rate, seconds: F64(Sim.below(40)) / 4.0 / rate)
}

test "watch has one status line after its terminal shrinks and grows again" with scenarios {
  with_tool(() => {
    sizes: List<(TerminalSize, Duration)> = [((120, 50), 400ms), ((80, 24), 300ms), ((120, 50), 0s)]
    for screen in screens_of_watch("NO_COLOR=1", sizes) {
      expect news(screen.text()).size == 1 and screen.text().trim_end().ends_with("searching")
    }
  })
}

test "after any resizes, watch shows just what one that began at that size does" (_run: u8)
    with scenarios {
  setting = sim.one_of(["NO_COLOR=1", "TERM=xterm-256color", "COLORTERM=truecolor"])
  last = any_terminal_size()

  // A size may come and go between two frames, and the one before it may be the last.
  sizes = List.filled_by(1 + Sim.below(3), _ => {
    (sim.one_of([any_terminal_size(), last]), sim.one_of([300ms, 1ms]))
  })

  with_tool(() => {
    resized = screens_of_watch(setting, sizes + [(last, 0s)])
    fresh = screens_of_watch(setting, [(last, 0s)])
    expect resized.size > 0
    expect resized.map(screen => screen.runs())
      == fresh.last_items(resized.size).map(screen => screen.runs())

    // If there's room for it, the status is one row, below the picture.
    if last.0 > "searching".size and last.1 >= 3 {
      for screen in fresh {
        text = screen.text()
        (picture, status) = text.trim_end().cut_last('\n')
        expect status?.ends_with("searching") == true and not picture.has('s')
      }
    }
  })
}
