# televisor

A toy mechanical television. A camera scans moving silhouettes through a spinning disc of holes, and
a lamp behind a second disc draws them again. The motors disagree, so the picture rolls until the
receiver's servo finds the missing sync pulse and pulls it into place.

    stet build -o tmp/televisor
    tmp/televisor watch examples/harbor.json
    tmp/televisor run examples/harbor.json --gif tmp/harbor.gif
    tmp/televisor template examples/harbor.json -o tmp/disc.svg
    tmp/televisor inspect examples/hand_drilled.json

- `watch` plays the set in the terminal, in real time. You can resize the terminal as it plays.
- `run` goes at full speed, and prints each change of the lock and then the last picture. `--gif`
  films what the viewer sees, with a dot that's green during a lock. `--turns` lists every turn.
  A turn runs from the zero mark to the zero mark. If the disc starts elsewhere, what it draws on its
  way to the mark is shown, but doesn't count as a turn.
- `template` draws the discs at full size, with their timing holes and the mask's window.
- `inspect` says how far each line's holes miss, and which are worth plugging and drilling again.

The set is on for 15 seconds, or for `--seconds N`. In the harbor, someone touches the disc at 7:

       3.07 s  locked
       7.02 s  lock lost
      10.48 s  locked

It exits with 1 for a bad kit, and 2 for a bad command line or a file that can't be read or saved.
A `run` that can't write its text, as on a full disk, exits with 101.

## A kit

A kit is a JSON file, in which only `disc` is required.

```json
{
  "disc": {
    "diameter_mm": 200, "spindle_mm": 8, "hole_mm": 1,
    "holes": {"count": 24, "first_radius_mm": 90, "last_radius_mm": 67}
  },
  "camera_motor": {"error_percent": 2},
  "receiver_motor": {"error_percent": -5, "wobble_percent": 1},
  "silhouettes": [{
    "poses": [[".#.", "###", ".#."], ["#.#", ".#.", "#.#"]],
    "height": 0.5,
    "route": [{"x": 0, "y": 0.5}, {"seconds": 2, "x": 1, "y": 0.5}]
  }]
}
```

| Field | Meaning | Default |
|-|-|-|
| `disc.holes` | A spiral, as above, or a list of `{"degrees", "radius_mm"}` in clockwise order, as in examples/walker.json. 3 to 1,000 holes | |
| `pictures_per_second` | The motors' rated speed, from 0.1 to 1,000 | 12.5 |
| `camera_start_degrees` | How far the camera's disc has turned when the receiver is switched on, from -360 to 360 | 0 |
| `receiver_start_degrees` | The same for the receiver's disc, which starts at rest. With 8 holes and 90, or -270, hole 3 draws first | 0 |
| `dropouts` | When the wire is dead, each as `{"from_seconds", "for_seconds"}` | none |
| `camera_drilling`, `receiver_drilling` | How each disc's picture holes miss the plan, as in examples/hand_drilled.json | perfect |
| **In a drilling** | | |
| `misses` | Holes, each as `{"hole", "out_mm", "late_mm", "hole_mm"}`. `hole` counts from 1, as on the template. It's moved outward and clockwise, by 0 unless given. `hole_mm` is from 0 (plugged) to twice the planned diameter, and is the planned one unless given | none |
| `scatter_mm` | Each other hole's `out_mm` and `late_mm` are drawn evenly between minus and plus this | 0 |
| `seed` | For those draws, from 0 to 1,000,000. Equal seeds act as discs drilled in one stack | 1 for the camera, 2 for the receiver |
| **In a motor** | | |
| `error_percent` | How much too fast it runs, from -90 to 90 | 0 |
| `wobble_percent`, `wobble_hz` | A regular swing in its pull, of up to 50% | 0, 1 |
| `jitter_percent` | A random one, of up to 50% | 0 |
| `lag_seconds` | How long it takes to make 63% of a change in speed | 0.5 |
| `drags` | Fingers on the rim, each as `{"from_seconds", "for_seconds", "percent"}` | none |
| **In a silhouette** | | |
| `poses` | Drawings that are shown in turn, where `#` is dark and `.` is clear | |
| `poses_per_second` | How fast they change | 4 |
| `height` | A fraction of the picture's height | |
| `route` | Where its center is at each time, from 0 seconds. It repeats. The picture runs from (0, 0) at the top left to (1, 1) | |

## Hand-drilled discs

The camera looks where its holes really are, and the receiver draws where its own are, at their real
widths. A line's light is in proportion to both holes' areas, and adds where paths overlap. The mask
hides what strays outside it. A hole can be up to a sixteenth of a line early or late, and an open one
has to stay clear of the rim, the timing holes and the other open holes.

If the plan itself has paths that overlap, they're blended on perfect discs, and add once any hole of
either disc misses. So a drilled picture can differ even far from a miss. For a fair comparison, give
the perfect kit a tiny scatter, such as `"receiver_drilling": {"scatter_mm": 0.0001}`.

`inspect` prints a row for each line, and then two more. Lengths are in millimeters.

    27: camera 0.000 out 0.000 late, receiver -0.047 out 0.049 late, shift 0.068, light 56%
    ...
    widest dark stripe: 0.701 mm
    poor lines: 6, 12, 19, 27

- `shift` is the distance between the two holes' centers, with one disc laid on the other.
- `light` is the product of their areas, each over the planned one.
- The stripe is the widest range of radii in the window that no receiver hole covers. A line with a
  plugged hole covers nothing.
- A row ends with `, masked` if the line's hole on either disc is open, and its center is over a
  quarter of the planned diameter beyond the largest planned radius, or short of the smallest. That
  distance is rounded to 0.001 mm first.
- A line is poor if it's masked, if its shift is over a quarter of the planned diameter, or if its
  light is under 75% or over 125%, as they're printed.

## Speed

Each time is the median of seven runs of `tmp/televisor run`, on a Xeon with four cores.

| Arguments | The set | Time | Memory |
|-|-|-|-|
| `examples/harbor.json --seconds 7200 --turns` | 32 holes, 12.5 pictures a second | 0.25 s | 3 MB |
| `examples/harbor.json --seconds 300 --gif tmp/film.gif` | The same, filmed | 0.52 s | 11 MB |
| `examples/hand_drilled.json --seconds 300 --gif tmp/film.gif` | The same, drilled by hand | 0.94 s | 13 MB |
| `examples/fastest.json --seconds 30` | 1,000 holes, 1,000 pictures a second | 2.1 s | 7 MB |
| `examples/finest.json --seconds 5 --gif tmp/film.gif` | 1,000 holes drilled by hand, in a film 2,000 pixels wide | 2.1 s | 133 MB |

Filming uses every core. With `STET_CORES=1` it takes about three times as long, and the output is
the same.

## What's proved

A *tick* is 1/128 of a line's time at the rated speed. judge.stet says what the lock should be at
every tick, and history.stet what a run's turns are, so read those as part of the claims. The longer
lemmas are in src/proofs/.

**The lock**

The receiver works out each disc's angle from pulses: the camera's from the signal, and its own from
its sensor. The proofs are about those angles. That they're near the discs' true ones, and that a set
ever locks at all, are only tested. It also times how long the signal's pulses last (gauge.stet).
NOTES.md has the few contrived signals that can still fool it.

- It says "locked" exactly when the two angles have agreed to a sixteenth of a line for five whole
  pictures, no pulse's length has told against that, and both discs have then given the same line's
  pulse. One tick out of line withdraws it.
- Those pictures are whole: since the last slip, or the last pulse that was refused for its length, the
  signal has had five pictures' pulses, and one more.
- A pulse is refused, however it's cut, if it came from a steady camera at twice the measured speed or
  more. A whole pulse at the measured speed never is, up to twice the rated one. Working out a pulse's
  length from its start and its end, and spotting one that has lost its start, are only tested.
- A picture starts at a gap of about two lines, unless the count of pulses says that it's too soon.
  Any other pulse moves the angle to the next line, or makes the receiver lose count.
- With no pulse, it loses count after two and a half lines at the speed that it has measured, and no
  sooner unless the disc counts as stopped.
- The status line and the film's dot are given that same lock, as it is when their frame ends. `run`
  reports each change once, with its tick and whether the lock was won or lost.

**Turns**
- Each turn of the receiver's disc, from zero mark to zero mark, is counted once, at the tick that
  completes it. `--turns` makes one entry for each, filmed or not.
- Wherever the disc starts, it has really gone all the way around for each turn that's counted. Only
  its way to the first zero mark is left out.
- The disc finishes exactly one line for each hole in every turn. `--turns` prints that count. The
  offset and the drive that it prints beside it are only tested.
- A turn that's drawn has one line for each hole, in order. Lines that can't be seen may be left dark,
  and it's only tested that the others have the right light.
- `run` without `--gif` never stops early. That a film and `watch` don't is only tested.

**The signal**
- No silhouette can imitate a sync pulse, or hide one. The receiver hears a pulse exactly when the
  camera's signal falls below black on a live wire. Handing the pulses unchanged from the camera's end
  to the receiver's is only tested.
- On a live wire, each beat's first pulse to end is found at its very tick. Handing that on, and ending
  a pulse when the wire dies, are only tested.
- The receiver gets a pulse from its sensor exactly when one of its own disc's timing holes arrives.
- No train of pulses can crash the receiver's electronics or make them allocate memory. The compiler
  also checks that, once they're on, they have no input but the pulses of the signal and of the sensor.
  That the motor is driven by their output alone is only tested.

**Drilling**
- The simulated motors, sensors and receiver, which make all of the turns and the lock's changes, are
  the same whatever the drilling is. That `run` and `watch` then report the same ones is only tested.

**Where these proofs stop**

Following the kit and the options is only tested: where the discs start, how fast the motors turn
them, when the wire is dead, and how seconds become ticks. So are the wording of a report, writing it
out, and drawing the status and the dot.

## What's only tested

- The set agrees exactly with a plain one that does all of its work at every tick, on the examples
  and on generated kits. So do the screen and the GIF's compression, with plain versions that take a
  pixel at a time. Most of those are in src/plain_*.tests.
- The servo pulls the picture in, on generated kits whose motors NOTES.md calls reasonable, and with
  steady motors for lags of up to 60,000 lines. Both discs' starts are generated too. With over 120
  holes, the worst of those motors leave a quarter of the tolerance to spare.
- Under generated crackle, a steady camera's lock follows five pictures that really lined up, give or
  take half a step and two ticks. A set that was locked holds the camera's speed to 2%, from 50 lines
  after the wire dies, and locks again when it's back (src/crackle.tests).
- After generated resizes, a simulated terminal shows just what a fresh `watch` would.
- On generated kits, with a few faults, a locked set's discs really have reached five pictures' timing
  holes together, and neither's next hole is overdue (src/witness.tests). Between holes, a slip goes
  unseen. With lags of 40 lines or more and brief drags it stays under a quarter of a line, but a disc
  with no lag that stops dead can be up to two and a half lines out.
- On generated discs, the template's holes, window and caption match the kit and the simulated camera.
  A disc is refused just where a model of the rules says, to a millionth of a millimeter or a degree.
- The precomputed hole paths give the same signal as plain trigonometry.
- On generated drillings, refusals, shifts and stripes match models of their rules, and the signal and
  the pixels match plain versions. Equal misses on both discs leave a checkerboard in its place.
  A line is poor if its hole on either disc sees nothing through the mask.
- When drags and dropouts take effect, the light in the lines, the pictures, the GIF and the speed.

A kit's numbers are checked as it's read. Other arithmetic that isn't proved is checked as it runs.
