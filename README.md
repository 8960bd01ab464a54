# televisor

This program simulates a toy mechanical television, so that a kit maker can try a design before
building it. A camera scans moving silhouettes through a spinning disc of holes, and sends the light
down a wire. At the other end, a lamp behind a second disc draws the picture again, with one line for
each hole. You describe the discs, the motors and the scene in a *kit*. The program shows what a viewer
would see, and draws a template for drilling the discs.

The two motors disagree, so at first the picture rolls. The camera sends a *sync pulse* before every
line but the first, and the receiver's servo uses that missing pulse to pull the picture into place.
Once five pictures in a row have lined up, the set says that it's *locked*.

## Running it

Build the program, and then run one of the example kits.

    stet build -o tmp/televisor
    tmp/televisor run examples/harbor.json

It prints each change of the lock, and then the last picture, which is a lighthouse and a boat. In this
kit, someone touches the receiver's disc after 7 seconds.

       3.07 s  locked
       7.02 s  lock lost
      10.48 s  locked
                                               .....................
                         ............--++-........+*-...............
       ..............................-*%#*++-..+*###*...............
       ..........-*#*..................-*%##%%*%#%%.................
        .......--%###%*--................+*%###%*-..................
        .....-+*%######**+-................-++*-....................
        .....*####%%*%%#%+-.........................................
        .....*#*.......%#+-.........................................
        .....+#*.......*#+-....................-.....................
        ..+*####*****%%####*+................-*%%*...................
        ....---*#######*----..................*%###*.................
        .......+#######+..................*#+.*%###*.................
        .......+#######+..................*#+.*%####%+...............
        .......+#######+..............--+*%#+.+%#####%*+.............
        .......+#######+..............-+%###+.+%#######*-............
        .....-*%#########+............-+%###+.*%#######%*-...........
        ....-+####***%###*.........-*%######+.*%#########%*-.........
        ....-*###%+++%###*-.......+%########+.*%############%-.......
        ....-*###%***%###*-.......+%########+-*%##############%......
        .....+###########+-..................-**%+...-------.........
        .....*###########+-.....-**%%%%#%**%%%%%#%***%%%%*******+...
        .....*##########%+-.....-*%############################*+...
        ...-+%###########%*+-.....-+%#########################*.....
        .-+%################%.......-+#######################%*-....
       ++%####################+........+####################*.......
       **#####################%*.....-*%###+.....*%###*.....+*%###..
                         #########%%########%##########%%####%####%*
                                               #####################
      15.00 s  187 turns, locked

There are four commands.

    tmp/televisor run examples/harbor.json --gif tmp/harbor.gif
    tmp/televisor watch examples/harbor.json
    tmp/televisor template examples/harbor.json -o tmp/disc.svg
    tmp/televisor inspect examples/hand_drilled.json

- `run` goes at full speed. `--gif` films what the viewer sees, with a dot that's green during a lock.
  `--turns` lists every turn of the receiver's disc, from its zero mark to its zero mark. If the disc
  starts elsewhere, what it draws on its way to the mark is shown, but doesn't count as a turn.
- `watch` plays the set in the terminal, in real time. You can resize the terminal as it plays.
- `template` draws the discs at full size, with the window to cut in the mask, and the ring of timing
  holes that makes the pulses.
- `inspect` says how far each line's holes miss, and which are worth plugging and drilling again.

For `run` and `watch`, the set is on for 15 seconds, unless you give `--seconds N`.

The program exits with 1 for a bad kit, and 2 for a bad command line or a file that can't be read or
saved. A `run` that can't write its text, as on a full disk, exits with 101.

## A kit

A kit is a JSON file, in which only `disc` is required.

```json
{
  "disc": {
    "diameter_mm": 200, "spindle_mm": 8, "hole_mm": 1,
    "holes": {"count": 24, "first_radius_mm": 90, "last_radius_mm": 67}
  },
  "camera_motor": {"error_percent": 2},
  "receiver_motor": {"error_percent": -5, "wobble_percent": 1},
  "silhouettes": [{
    "poses": [[".#.", "###", ".#."], ["#.#", ".#.", "#.#"]],
    "height": 0.5,
    "route": [{"x": 0, "y": 0.5}, {"seconds": 2, "x": 1, "y": 0.5}]
  }]
}
```

| Field | Meaning | Default |
|-|-|-|
| `disc.holes` | A spiral, as above, or a list of `{"degrees", "radius_mm"}` in clockwise order, as in examples/walker.json. 3 to 1,000 holes | |
| `pictures_per_second` | The motors' rated speed, from 0.1 to 1,000 | 12.5 |
| `camera_start_degrees` | How far the camera's disc has turned when the receiver is switched on, from -360 to 360 | 0 |
| `receiver_start_degrees` | The same for the receiver's disc, which starts at rest. With 8 holes and 90, or -270, hole 3 draws first | 0 |
| `dropouts` | When the wire is dead, each as `{"from_seconds", "for_seconds"}` | none |
| `camera_drilling`, `receiver_drilling` | How each disc's picture holes miss the plan, as in examples/hand_drilled.json | perfect |
| **In a drilling** | | |
| `misses` | Holes, each as `{"hole", "out_mm", "late_mm", "hole_mm"}`. `hole` counts from 1, as on the template. It's moved outward and clockwise, by 0 unless given. `hole_mm` is from 0 (plugged) to twice the planned diameter, and is the planned one unless given | none |
| `scatter_mm` | Each other hole's `out_mm` and `late_mm` are drawn evenly between minus and plus this | 0 |
| `seed` | For those draws, from 0 to 1,000,000. Equal seeds act as discs drilled in one stack | 1 for the camera, 2 for the receiver |
| **In a motor** | | |
| `error_percent` | How much too fast it runs, from -90 to 90 | 0 |
| `wobble_percent`, `wobble_hz` | A regular swing in its pull, of up to 50% | 0, 1 |
| `jitter_percent` | A random one, of up to 50% | 0 |
| `lag_seconds` | How long it takes to make 63% of a change in speed | 0.5 |
| `drags` | Fingers on the rim, each as `{"from_seconds", "for_seconds", "percent"}` | none |
| **In a silhouette** | | |
| `poses` | Drawings that are shown in turn, where `#` is dark and `.` is clear | |
| `poses_per_second` | How fast they change | 4 |
| `height` | A fraction of the picture's height | |
| `route` | Where its center is at each time, from 0 seconds. It repeats. The picture runs from (0, 0) at the top left to (1, 1) | |

A listed disc's first hole belongs near 0 degrees. Each hole may be up to a quarter of a line from its
evenly spaced angle, and those angles start at 0. So four holes go within 22.5 degrees of 0, 90, 180
and 270, and a list that starts at 90 is refused.

## Hand-drilled discs

The camera looks where its holes really are, and the receiver draws where its own are, at their real
widths. A line's light is in proportion to both holes' areas, and adds where paths overlap. The mask
hides what strays outside it. A hole can be up to a sixteenth of a line early or late, and an open one
has to stay clear of the rim, the timing holes and the other open holes.

If the plan itself has paths that overlap, they're blended on perfect discs, and add once any hole of
either disc misses. So a drilled picture can differ even far from a miss. For a fair comparison, give
the perfect kit a tiny scatter, such as `"receiver_drilling": {"scatter_mm": 0.0001}`.

`inspect` prints a row for each line, and then two more. Lengths are in millimeters.

    27: camera 0.000 out 0.000 late, receiver -0.047 out 0.049 late, shift 0.068, light 56%
    ...
    widest dark stripe: 0.701 mm
    poor lines: 6, 12, 19, 27

- `shift` is the distance between the two holes' centers, with one disc laid on the other.
- `light` is the product of their areas, each over the planned one.
- The stripe is the widest range of radii in the window that no receiver hole covers. A line with a
  plugged hole covers nothing.
- A row ends with `, masked` if the line's hole on either disc is open, and its center is over a
  quarter of the planned diameter beyond the largest planned radius, or short of the smallest. That
  distance is rounded to 0.001 mm first.
- A line is poor if it's masked, if its shift is over a quarter of the planned diameter, or if its
  light is under 75% or over 125%, as they're printed.

## Speed

Each time is the median of seven runs of `tmp/televisor run`, on a Xeon with four cores.

| Arguments | The set | Time | Memory |
|-|-|-|-|
| `examples/harbor.json --seconds 7200 --turns` | 32 holes, 12.5 pictures a second | 0.25 s | 3 MB |
| `examples/harbor.json --seconds 300 --gif tmp/film.gif` | The same, filmed | 0.52 s | 11 MB |
| `examples/hand_drilled.json --seconds 300 --gif tmp/film.gif` | The same, drilled by hand | 0.94 s | 13 MB |
| `examples/fastest.json --seconds 30` | 1,000 holes, 1,000 pictures a second | 2.1 s | 7 MB |
| `examples/finest.json --seconds 5 --gif tmp/film.gif` | 1,000 holes drilled by hand, in a film 2,000 pixels wide | 2.1 s | 133 MB |

Filming uses every core. With `STET_CORES=1` it takes about three times as long, and the output is
the same.

## Limits

- A dead wire looks just like a black picture. So carefully timed dropouts can win a false lock, if
  the camera is stopped on a timing hole or its speed swings by over 10% within a line.
- Discs of up to 120 holes have a gentle servo. At 120 holes, the worst motors that NOTES.md calls
  reasonable lose the lock for six pictures, about once in 500 million lines.
- The receiver only learns from pulses. If a disc stops dead, the set can still say "locked" until the
  picture is two and a half lines out.
- The largest films, such as that of examples/finest.json, need two cores to keep up with real time.

## What's proved

The compiler proves these for every kit.

- **The lock is earned.** The set says "locked" only after the discs have been within a sixteenth of a
  line for five whole pictures, and stops the moment that they aren't, or that a pulse is too long
  overdue. This is proved of where the receiver reckons the discs to be, from their pulses.
- **Hidden pulses give themselves away.** If dropouts make a steady camera seem to run at half its
  speed or less, each pulse that's left is too short for that speed, and such a pulse ends the lock.
  Measuring how long a pulse lasts is only tested.
- **You see the receiver's own lock.** `run` reports each change once, and the status line and the
  film's dot are given the lock as it was at the end of their frame.
- **Every turn is whole.** Each is counted once and has one line for each hole, wherever the disc
  starts. A `run` with no film never stops early.
- **The scene can't upset the receiver.** No silhouette can imitate a sync pulse or hide one.
- **The receiver doesn't cheat.** Its electronics get nothing but the pulses from the wire and from its
  own disc's sensor, and no pulses can crash them.
- **Drilling can't affect the steering.** The motors and the receiver run alike however the discs are
  drilled.

## What's only tested

These are tested on examples and on generated kits.

- The receiver's reckoning is close to where the discs really are. The pulses reach it unchanged, and
  only its electronics drive its motor.
- Reasonable motors do lock. A set that was locked holds its speed on a dead wire, and locks again.
- The set follows the kit and the options, such as where the discs start and when the wire is dead.
- The pictures, the films, the template, `inspect`'s report and the refusal of a bad kit are right.
- What's printed has the right words, times, offsets and drives, and drilling changes none of its
  locks or turns. A film and `watch` run to the end, and `watch` survives a resize.
- The whole set agrees exactly with a slow, plain version, and runs faster than real time.

A kit's numbers are checked as it's read. Other arithmetic that isn't proved is checked as it runs.

## Changing it

NOTES.md has the rules that the program must keep. To check a change, run `stet prove --thorough`, and
then `stet test --thorough --scripts`.

Time passes in *ticks*, and 128 of them make a *beat*, which is one line's time at the rated speed. The
motors and the receiver advance a beat at once, and log how the discs moved (src/machinery.stet). Light
can't affect the steering, so it's only traced for a picture that somebody sees (src/exposure.stet).

src/judge.stet says what the lock should be at every tick, and src/history.stet what a run's turns are,
so read those as part of the claims. The longer lemmas are in src/proofs/, and most of the plain
versions are in src/plain_*.tests. src/honest_lock.tests holds the lock against the discs' true angles.
