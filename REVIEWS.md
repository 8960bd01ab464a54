# Reviews

## 2027-01-08, of 9afef8d

### Bug: a set with reasonable motors keeps losing its lock

It's a small one, seen only with 500 holes or more and motors at the edge of what NOTES.md allows.

```json
{"disc": {"diameter_mm": 300, "spindle_mm": 8, "hole_mm": 0.03,
          "holes": {"count": 1000, "first_radius_mm": 130, "last_radius_mm": 100}},
 "pictures_per_second": 10,
 "camera_motor": {"error_percent": 5, "wobble_percent": 0.2, "wobble_hz": 10,
                  "jitter_percent": 1, "lag_seconds": 0.005},
 "receiver_motor": {"error_percent": -20, "wobble_percent": 1, "wobble_hz": 40,
                    "jitter_percent": 2, "lag_seconds": 0.005}}
```

**Right answer.** `run kit.json --seconds 120` should print one `locked`, by 10 s, and no `lock lost`.
There's no drag or dropout, both lags are 50 lines, and every fault is within NOTES.md's "reasonable"
limits. So rule 5 has the picture at rest and locked from 100 pictures on, which is also how
`expect_rest_after` in src/television.tests reads it.

**What it did.** It printed this. With `--seconds 26` it ends `searching`, and in an hour it loses the
lock 35 times.

       1.90 s  locked
      25.72 s  lock lost
      26.29 s  locked
      30.52 s  lock lost
      31.05 s  locked

In as many lines, a receiver lag of 55 lines lost it once, and 60, 75 or 100 never. With 500 holes,
and the same lags and wobbles in lines, it was lost 7 times, and with 240, 120 or 32 never.

### Known gaps that could hurt, for the owner to decide

- **A false lock at half speed** (open in NOTES.md). Take 15 holes, 10 pictures a second and a dropout
  over every other line. It says `locked` from about 3 s on, with 300 turns in 60 s instead of 600.
  `--turns` gives an offset of 0.01 lines or less, so it hides the fault too.
- **The first part of a turn isn't counted** (open in NOTES.md). With 8 holes, 0.5 s gives 4 turns from
  a start of 0 degrees and 3 from 0.001, though that first stretch draws all 8 holes.
- **The largest drilled film is slower than real time on one core**, as README.md says, but rule 7 has
  no such exception. With 1,000 double-width holes, a square window and 50 pictures a second, 5 s
  took 6.8 s with `STET_CORES=1`, and 2.2 s on four cores.

The other gaps were as described, and look harmless: a lock that's kept up to 2 lines out just after
a sudden stall, a dropout between two looks, hunting behind a very slow camera, and no lock for the
harbor with a receiver lag of 0.

### What else was tried, with nothing found

- About 25,000 kits with reasonable motors, mostly at their limits, and 3,000 with heavy, steady
  receivers. Only kits like the one above missed the promised lock.
- 20,000 kits with drags and dropouts. No lock outlived a true slip from one turn's end to the next.
- 4,000 accepted kits with extreme discs, motors, starts, silhouettes and drillings. None panicked,
  every turn was whole, and filming or drilling changed no turn or lock. Each GIF had the right
  length, and two of its frames were decoded by a separate decoder.
- Kits that were cut short, doubled or had a field twice, bad starts in all four commands, the edges
  of `--seconds` and of `inspect`'s poor lines, and a letter F through shuffled, scattered holes.
- Output onto the kit by a link, through links, to pipes and full devices, and two films to one file
  at once. `watch` in terminals from 0 by 0 to 1,000 by 300, with and without color.
- Speed with 1,000 silhouettes, a pose of 2,000 by 2,000 cells, and 100,000 dropouts.
