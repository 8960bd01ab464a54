# Reviews

## 2027-01-08, of 9afef8d

### Bug: a set with reasonable motors keeps losing its lock

It's a small one, seen only with 500 holes or more and motors at the edge of what NOTES.md allows.

```json
{"disc": {"diameter_mm": 300, "spindle_mm": 8, "hole_mm": 0.03,
          "holes": {"count": 1000, "first_radius_mm": 130, "last_radius_mm": 100}},
 "pictures_per_second": 10,
 "camera_motor": {"error_percent": 5, "wobble_percent": 0.2, "wobble_hz": 10,
                  "jitter_percent": 1, "lag_seconds": 0.005},
 "receiver_motor": {"error_percent": -20, "wobble_percent": 1, "wobble_hz": 40,
                    "jitter_percent": 2, "lag_seconds": 0.005}}
```

**Right answer.** `run kit.json --seconds 120` should print one `locked`, by 10 s, and no `lock lost`.
There's no drag or dropout, both lags are 50 lines, and every fault is within NOTES.md's "reasonable"
limits. So rule 5 has the picture at rest and locked from 100 pictures on, which is also how
`expect_rest_after` in src/television.tests reads it.

**What it did.** It printed this. With `--seconds 26` it ends `searching`, and in an hour it loses the
lock 35 times.

       1.90 s  locked
      25.72 s  lock lost
      26.29 s  locked
      30.52 s  lock lost
      31.05 s  locked

In as many lines, a receiver lag of 55 lines lost it once, and 60, 75 or 100 never. With 500 holes,
and the same lags and wobbles in lines, it was lost 7 times, and with 240, 120 or 32 never.

### Known gaps that could hurt, for the owner to decide

- **A false lock at half speed** (open in NOTES.md). Take 15 holes, 10 pictures a second and a dropout
  over every other line. It says `locked` from about 3 s on, with 300 turns in 60 s instead of 600.
  `--turns` gives an offset of 0.01 lines or less, so it hides the fault too.
- **The first part of a turn isn't counted** (open in NOTES.md). With 8 holes, 0.5 s gives 4 turns from
  a start of 0 degrees and 3 from 0.001, though that first stretch draws all 8 holes.
- **The largest drilled film is slower than real time on one core**, as README.md says, but rule 7 has
  no such exception. With 1,000 double-width holes, a square window and 50 pictures a second, 5 s
  took 6.8 s with `STET_CORES=1`, and 2.2 s on four cores.

The other gaps were as described, and look harmless: a lock that's kept up to 2 lines out just after
a sudden stall, a dropout between two looks, hunting behind a very slow camera, and no lock for the
harbor with a receiver lag of 0.

### What else was tried, with nothing found

- About 25,000 kits with reasonable motors, mostly at their limits, and 3,000 with heavy, steady
  receivers. Only kits like the one above missed the promised lock.
- 20,000 kits with drags and dropouts. No lock outlived a true slip from one turn's end to the next.
- 4,000 accepted kits with extreme discs, motors, starts, silhouettes and drillings. None panicked,
  every turn was whole, and filming or drilling changed no turn or lock. Each GIF had the right
  length, and two of its frames were decoded by a separate decoder.
- Kits that were cut short, doubled or had a field twice, bad starts in all four commands, the edges
  of `--seconds` and of `inspect`'s poor lines, and a letter F through shuffled, scattered holes.
- Output onto the kit by a link, through links, to pipes and full devices, and two films to one file
  at once. `watch` in terminals from 0 by 0 to 1,000 by 300, with and without color.
- Speed with 1,000 silhouettes, a pose of 2,000 by 2,000 cells, and 100,000 dropouts.

## 2027-01-08, a second review, of e702af1

This one looked where the first didn't. It found three bugs, none of them serious. Each kit below
adds to this one, or changes it.

```json
{"disc": {"diameter_mm": 300, "spindle_mm": 8, "hole_mm": 1,
          "holes": {"count": 32, "first_radius_mm": 130, "last_radius_mm": 100}}}
```

### Bug: after a wire crackles and dies, the receiver slows to a crawl

```json
"dropouts": [{"from_seconds": 10.001, "for_seconds": 0.098},
             {"from_seconds": 10.101, "for_seconds": 0.198},
             {"from_seconds": 10.301, "for_seconds": 100}]
```

**Right answer.** NOTES.md says that without a signal "the receiver holds the camera's last known
speed". The camera never leaves 12.5 turns a second, so `run kit.json --seconds 60 --turns` should
count about 747 turns, as it does with one unbroken dropout from 10.001 s.

**What it did.** It counted 160. It cut the drive at once, and then held about a twentieth of the
camera's speed for as long as the wire was dead.

      10.24 s  turn 126: 32 lines, 0.00 lines ahead, drive 99%
      10.32 s  turn 127: 32 lines, 0.15 lines behind, drive 0%

It needs no special timing, unlike the false lock. Each of 1,000 kits had ten random dropouts, on
average 10 ms long and 5 ms apart, and then a dead wire. In 180 of them it held under 80% of the
camera's speed. It does recover, but late: if the wire above comes back at 12 s, it locks at 13.28 s,
against 12.48 s after an unbroken dropout.

### Bug: resizing the terminal garbles `watch`, and can leave a false "locked" on it

Run `NO_COLOR=1 televisor watch examples/harbor.json` in tmux at 120 by 50. Shrink the window to 80 by
24 at 4 s, and put it back at 5 s.

**Right answer.** A picture that fits the window, and one status line.

**What it did.** While the window was small, the rows wrapped and scrolled, so the picture couldn't be
made out. That happens in color too. Once it was large again, the end of an old frame stayed below the
new ones, so after the drag at 7 s the screen had both of these lines. I saw that only without color.

       7.98 s  98 turns, searching
       4.96 s  60 turns, locked

### Bug: the template's window can have two holes in it together

Set `hole_mm` to 2 and `last_radius_mm` to 68, so that the lines just meet, and run `template`.

**Right answer.** NOTES.md says that "two holes are never in it together, if they're drilled as
planned".

**What it did.** It drew a window of 10.55 degrees, for holes that are 11.25 degrees apart. So halfway
between holes 31 and 32, each reaches over 0.57 mm into it. Only their centers are never in it together.
This matters to a real set that's made from the template, and may need only other words in NOTES.md.

### Known gaps that could hurt, for the owner to decide

- **The false lock doesn't need an odd number of holes**, though README.md and NOTES.md name only that
  case. Give the receiver's motor a `lag_seconds` of 0.1, and add dropouts of 0.005 s from
  0.00125 + 0.0075 i seconds, which leave every third pulse. It says `locked` from 2.65 s on, at a third
  of the speed, with 252 turns in 60 s instead of about 750.
- **`inspect` passes a line that the mask hides completely**, since `light` ignores the mask. Take 8
  holes, and `{"misses": [{"hole": 1, "out_mm": 2}]}` for both drillings, as when a stack is drilled.
  It prints `light 100%` and `poor lines: none`. Yet every frame of the film is the same as with hole 1
  plugged, which it does call poor. Only the row's `2.000 out` and a wider stripe hint at it.

### What else was tried, with nothing found

- Recovery: 8,000 kits with reasonable motors and up to four stalls, drags or dropouts, many of them
  overlapping, of 1 to 200,000 lines. All locked again within 66 pictures of the last fault's end,
  after five of the camera's lags were allowed for it to regain its speed.
- The picture: 1,000 locked films against separate geometry, at 345,000 points. They had routes,
  changing poses, outward, shuffled and uneven holes, and equal misses on both discs (rule 9).
- `inspect`'s shifts, light, stripe and poor lines against a separate model, on 3,000 drillings.
- Rule 10's second half: 200 kits gave the same text, film, template and report as a build of 1f708c4,
  with no receiver's start and with one of 360, -360 or -0. A long run was as fast. All 36,000 frames
  of those films were decoded.
- Kits from pipes and descriptors, with a byte order mark and CRLF, and with odd or very long names.
  Output onto the kit through standard input. A film under `nohup`, with a slow reader, over a file
  size limit, with its folder renamed, and with its hidden file removed.
- `watch` keeps time from 3 to 1,000 holes and 0.1 to 1,000 pictures a second. Films stay far faster
  than real time with 6,500 poses, 100,000 waypoints or 100,000 drags.
