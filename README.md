# televisor

A toy mechanical television. A camera scans moving silhouettes through a spinning disc of holes, and
a lamp behind a second disc draws them again. The motors disagree, so the picture rolls until the
receiver's servo finds the missing sync pulse and pulls it into place.

    stet build -o tmp/televisor
    tmp/televisor watch examples/harbor.json
    tmp/televisor run examples/harbor.json --gif tmp/harbor.gif
    tmp/televisor template examples/harbor.json -o tmp/disc.svg

- `watch` plays the set in the terminal, in real time.
- `run` goes at full speed, and prints each change of the lock and then the last picture. `--gif`
  films what the viewer sees, with a dot that's green during a lock. `--turns` lists every turn.
- `template` draws the discs at full size, with their timing holes and the mask's window.

The set is on for 15 seconds, or for `--seconds N`. In the harbor, someone touches the disc at 7:

       3.07 s  locked
       7.02 s  lock lost
      10.48 s  locked

It exits with 1 for a bad kit, and 2 for a bad command line or a file that can't be read or saved.

## A kit

A kit is a JSON file, in which only `disc` is required.

```json
{
  "disc": {
    "diameter_mm": 200, "spindle_mm": 8, "hole_mm": 1,
    "holes": {"count": 24, "first_radius_mm": 90, "last_radius_mm": 67}
  },
  "camera_motor": {"error_percent": 2},
  "receiver_motor": {"error_percent": -5, "wobble_percent": 1},
  "silhouettes": [{
    "poses": [[".#.", "###", ".#."], ["#.#", ".#.", "#.#"]],
    "height": 0.5,
    "route": [{"x": 0, "y": 0.5}, {"seconds": 2, "x": 1, "y": 0.5}]
  }]
}
```

| Field | Meaning | Default |
|-|-|-|
| `disc.holes` | A spiral, as above, or a list of `{"degrees", "radius_mm"}` in clockwise order, as in examples/walker.json. 3 to 1,000 holes | |
| `pictures_per_second` | The motors' rated speed, from 0.1 to 1,000 | 12.5 |
| `camera_start_degrees` | How far the camera's disc has turned when the receiver is switched on | 0 |
| `dropouts` | When the wire is dead, each as `{"from_seconds", "for_seconds"}` | none |
| **In a motor** | | |
| `error_percent` | How much too fast it runs, from -90 to 90 | 0 |
| `wobble_percent`, `wobble_hz` | A regular swing in its pull, of up to 50% | 0, 1 |
| `jitter_percent` | A random one, of up to 50% | 0 |
| `lag_seconds` | How long it takes to make 63% of a change in speed | 0.5 |
| `drags` | Fingers on the rim, each as `{"from_seconds", "for_seconds", "percent"}` | none |
| **In a silhouette** | | |
| `poses` | Drawings that are shown in turn, where `#` is dark and `.` is clear | |
| `poses_per_second` | How fast they change | 4 |
| `height` | A fraction of the picture's height | |
| `route` | Where its center is at each time, from 0 seconds. It repeats. The picture runs from (0, 0) at the top left to (1, 1) | |

## Speed

These are for the harbor with a few more drags and dropouts, on four cores with AVX-512.

| Disc | Run | Time | Memory |
|-|-|-|-|
| 32 holes, 12.5 pictures a second | Two hours, with `--turns` | 0.10 s | 3 MB |
| | Five minutes, with `--gif` | 0.30 s | 11 MB |
| 120 holes, 25 pictures a second | Ten minutes | 0.06 s | 3 MB |
| | Two minutes, with `--gif` | 0.10 s | 10 MB |

The fastest set that a kit can describe, 1,000 holes at 1,000 pictures a second, runs about 15 times
as fast as real time. Filming uses every core, at about 2 MB each. With `STET_CORES=1` it takes half
the memory and three times as long, and the output is the same.

The motors and the receiver advance a *beat*, one line's time, at once, and log how the discs moved
(machinery.stet). Light can't affect the steering, so it's only traced for a picture that somebody
sees, from that log and the precomputed hole paths (exposure.stet).

## What's proved

- When a turn of the receiver's disc is drawn, it has exactly one line for each hole, in order. Each
  beat logs exactly as many turns as the disc completed in it. Reading those back from the log, and
  what light is in the lines, are only tested. `--turns` draws nothing, so the number of lines that
  it prints is the number of holes.
- Whenever the receiver ends a beat claiming a lock, the angles that it has worked out from the signal
  and from its sensor agree to a sixteenth of a line. That they agree during the beat, and working
  them out from the pulses, are only tested.
- The lock is claimed exactly when five whole pictures have been reported in line, and one report
  that they're out of line withdraws it. Spotting where each picture starts, and which ticks need
  reporting, are only tested.
- No silhouette can imitate a sync pulse, or hide one. So the signal's pulses are taken from the
  camera's timing ring alone, without tracing the stage. Their timing is only tested.
- No train of pulses can crash the receiver's electronics or make them allocate memory. The compiler
  also checks that their step has no input but the pulses of the signal and of the sensor.

## What's only tested

- The set agrees exactly with a plain one that does all of its work at every tick, on the examples
  and on generated kits. So do the screen and the GIF's compression, with plain versions that take a
  pixel at a time. Most of those are in src/plain_*.tests.
- The servo pulls the picture in from twelve starts, and with light, heavy, weak and strong motors.
- Under generated drags and dropouts, the lock agrees with the discs' true angles.
- The precomputed hole paths give the same signal as plain trigonometry.
- The template's positions, the refusal of bad discs, the pictures, the GIF and the speed.

A kit's numbers are checked as it's read. Other arithmetic that isn't proved is checked as it runs.
